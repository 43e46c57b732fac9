// The forecast in full, beside the balls that have landed.
import fields
import extra/data_table { column }
import ../board { bin_of, row_count }
import ../figures { column_words, exact_percent, expected_balls }
import ../forecast { spread }
import ../game

data Line { offset: Int, bin: Text, tickets: Int, expected: F64, landed: Int? }
Line is fields.Fields

pub view Pockets() {
  live pockets = spread(game.board, row_count)
  live lines = List.filled_by(@pockets.size, pocket => Line {
    offset: game.board.column(row_count, pocket) - game.board.aim,
    bin: if bin_of(pocket) == :losing { "Lose" } else { "Win" },
    tickets: @pockets[pocket],
    expected: expected_balls(@pockets[pocket]),
    landed: game.cascade.map(cascade => cascade.in_pocket[pocket]),
  })

  live columns = [
    column("offset", "From the chute"),
    column("bin", "Bin"),
    column("landed", "Landed", numeric: true),
    column("expected", "Expected", numeric: true),
    column("tickets", "Exact chance", numeric: true),
  ]
  live table = data_table.table(@lines, line => "{line.offset}", @columns)

  <p class="muted">
    "These chances are calculated over every path through the pegs, and aren't rounded."
  </p>
  <data_table.Table table={@table} label="Pockets" cards={false}>
    view cell(line, field) {
      match field {
        "offset" => "{column_words(line.offset)}"
        "expected" => "{line.expected.to_fixed(2)}"
        "tickets" => "{exact_percent(line.tickets)}"
        else => "{@table.cell_text(line, field)}"
      }
    }
  </data_table.Table>
}
