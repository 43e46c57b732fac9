// Every challenge that the player has opened.
import fields
import extra/data_table { column }
import ../bolts { Challenge }
import ../game
import ../link
import ../saved

data Line { number: Int, pair: Text, bolts: Text, standing: Text }
Line is fields.Fields

pub view Challenges() {
  live lines = List.filled_by(saved.challenges.size, at => {
    challenge = saved.challenges[at]
    Line {
      number: at + 1,
      pair: challenge.pair.spelling(),
      bolts: link.spell_bolts(challenge.bolts),
      standing: game.progress_in(challenge).in_words(),
    }
  })

  live columns = [
    column("number", "Challenge"),
    column("pair", "Pair"),
    column("bolts", "Bolts"),
    column("standing", "Result"),
    data_table.actions_column("Play", width: 110),
  ]
  live table = data_table.table(@lines, line => "{line.number}", @columns, default_sort: "-number")

  <data_table.Table
    table={@table}
    label="Your challenges"
    empty="Open a challenge, and it'll be listed here."
  >
    view cell(line, field) {
      match field {
        "number" | "pair" | "standing" => "{@table.cell_text(line, field)}"
        "bolts" => <code>{line.bolts}</code>
        else => <button
          class="small"
          aria-label="Reopen challenge {line.number}"
          on.click={reopen(saved.challenges[line.number - 1])}
        >
          "Reopen"
        </button>
      }
    }
  </data_table.Table>
  if @table.page_count > 1 { <data_table.Footer table={@table}/> }
}

fn reopen(challenge: Challenge) {
  if game.open(challenge) { Window.scroll_into_view("cabinet") }
}
