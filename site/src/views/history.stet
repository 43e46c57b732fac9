// Every drop since the page was opened.
import fields
import extra/data_table { column }
import ../board { spell }
import ../figures { column_words, expected_balls }
import ../forecast { chance }
import ../game
import ../round { Round }
import ../shelf { is_home_made }

data Line { number: Int, pair: Text, order: Text, aim: Int, won: Int, expected: F64 }
Line is fields.Fields

pub view History() {
  live lines = game.history.map(round => Line {
    number: round.number,
    pair: pair_name(round),
    order: spell(round.board.order),
    aim: round.board.aim,
    won: round.won,
    expected: expected_balls(chance(round.board, :winning)),
  })

  live columns = [
    column("number", "Drop"),
    column("pair", "Pair"),
    column("order", "Stack"),
    column("aim", "Chute"),
    column("won", "Balls won", numeric: true),
    column("expected", "Expected", numeric: true),
    data_table.actions_column("Try again", width: 110),
  ]
  live table = data_table.table(@lines, line => "{line.number}", @columns, default_sort: "-number")

  <data_table.Table
    table={@table}
    label="Your drops"
    empty="Release some balls, and they'll be noted here."
  >
    view cell(line, field) {
      round = game.history[line.number - 1]
      match field {
        "number" | "pair" | "won" => "{@table.cell_text(line, field)}"
        "order" => <span class="order">
          for row, kind in round.board.order key row {
            <b class="kind-{kind.name}">{kind.letter}</b>
          }
        </span>
        "aim" => "{column_words(line.aim)}"
        "expected" => "{line.expected.to_fixed(1)}"
        else => <button
          class="small"
          aria-label="Restack drop {line.number}"
          on.click={restack(round)}
        >
          "Restack"
        </button>
      }
    }
  </data_table.Table>
  if @table.page_count > 1 { <data_table.Footer table={@table}/> }
}

fn pair_name(round: Round) -> Text {
  (name, pair) = (round.puzzle.name, round.board.pair)
  if is_home_made(pair) { "{name}, {pair.spelling()}" } else { name }
}

fn restack(round: Round) {
  game.restack(round)
  Window.scroll_into_view("cabinet")
}
