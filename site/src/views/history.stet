// Every drop that the player has made since the list was last cleared.
import fields
import extra/data_table { column }
import ../board { Board, Order, spell }
import ../drop { Drop }
import ../drop_list
import ../figures { column_words, expected_balls }
import ../forecast { chance }
import ../game
import ../link
import ../shelf { is_home_made, name_of }
import ./clearing { ClearButton }

data Line { number: Int, pair: Text, order: Text, aim: Int, won: Int, expected: F64? }
Line is fields.Fields

pub view History() {
  live lines = game.history.map(entry => Line {
    number: entry.number,
    pair: played_in(entry.drop),
    order: spell(entry.drop.board.order),
    aim: entry.drop.board.aim,
    won: entry.drop.won,
    expected: expected_of(entry.drop.board),
  })

  live columns = [
    column("number", "Drop"),
    column("pair", "Pair"),
    column("order", "Stack"),
    column("aim", "Chute"),
    column("won", "Balls won", numeric: true),
    column("expected", "Expected", numeric: true),
    data_table.actions_column("Try again", width: 110),
  ]
  live table = data_table.table(@lines, line => "{line.number}", @columns, default_sort: "-number")

  <data_table.Table
    table={@table}
    label="Your drops"
    empty="Release some balls, and they'll be noted here."
  >
    view cell(line, field) {
      drop = drop_list.ledger.drops[line.number - 1]
      match field {
        "number" | "pair" | "won" => "{@table.cell_text(line, field)}"
        "order" => <Letters order={drop.board.order}/>
        "aim" => "{column_words(line.aim)}"
        "expected" => "{line.expected.map(balls => balls.to_fixed(1)) else "hidden"}"
        else => <button
          class="small"
          aria-label="Restack drop {line.number}"
          on.click={restack(drop)}
        >
          "Restack"
        </button>
      }
    }
  </data_table.Table>
  if @table.page_count > 1 { <data_table.Footer table={@table}/> }
  <ClearButton/>
}

pub view Letters(order: Order) {
  <span class="order">
    for row, kind in order key row { <b class="kind-{kind.name}">{kind.letter}</b> }
  </span>
}

// A drop that was made elsewhere doesn't give away a set-up of this challenge.
fn expected_of(board: Board) -> F64? {
  if game.hides(board) { none } else { expected_balls(chance(board, :winning)) }
}

fn played_in(drop: Drop) -> Text {
  pair = drop.board.pair
  if drop.bolts is some(bolts) {
    return "Challenge, {pair.spelling()} {link.spell_bolts(bolts)}"
  }

  if is_home_made(pair) { "{name_of(pair)}, {pair.spelling()}" } else { name_of(pair) }
}

fn restack(drop: Drop) {
  game.restack(drop)
  Window.scroll_into_view("cabinet")
}
