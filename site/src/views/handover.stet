// Shows what each panel would do with the balls that reach each row, and one row close up.
import ../ball { ticket_count }
import ../board { Board }
import ../figures { percent }
import ../insight { arrivals, most_telling_row, sent_right, with_panel }
import ../panel { Kind }
import ./pairs { Peg }

pub view Handovers(board: Board) {
  var picked: Int? = none
  live shown = @picked else most_telling_row(board)

  <section>
    <h3>"Row by row"</h3>
    <p class="muted">
      "The share of the arriving balls that each panel would send right. "
      "The solid bar is the one you stacked. Taller isn't always better, since each row also sets "
      "up the next, and at the end only the balls near the line matter. Pick a row to look closer."
    </p>
    <div class="rows">
      for row, stacked in board.order key row {
        <button
          class="plain"
          aria-label="Look at row {row + 1}"
          aria-pressed={row == @shown}
          on.click={@picked = row}
        >
          <span class="bars">
            for kind in Kind.all {
              <i
                class="kind-{kind.name}"
                class.stacked={kind == stacked}
                style.height="{share(sent_right(board, row, kind))}%"
              ></i>
            }
          </span>
          "{row + 1}"
        </button>
      }
    </div>
  </section>
  <CloseUp board={board} row={@shown}/>
}

view CloseUp(board: Board, row: Int) {
  live arriving = arrivals(board, row)
  live source = if row == 0 { "the chute" } else { "the {board.order[row - 1].letter} above" }

  <section class="close-up">
    <h3>"Row {row + 1}, close up"</h3>
    <p class="muted">"Where {@source} leaves the balls, and the pegs that each panel has there."</p>
    <div class="crowd places" class.dense={row > 7}>
      for at, tickets in @arriving key at {
        <div>
          <small>"{share(tickets).to_fixed(0)}%"</small>
          <i style.height="{64.0 * share(tickets) / share(@arriving.max() else 1)}px"></i>
        </div>
      }
    </div>
    for kind in Kind.all {
      supposed = with_panel(board, row, kind)
      is_stacked = kind == board.order[row]
      <div class="choice kind-{kind.name}" class.stacked={is_stacked}>
        <div class="places">
          for rights in 0..=row { <Peg odds={supposed.odds(row, rights)}/> }
        </div>
        <p>
          if is_stacked { "Your {kind.letter} sends " } else { "{kind.letter} would send " }
          <b>{percent(sent_right(board, row, kind), ticket_count)}</b> " right"
        </p>
      </div>
    }
  </section>
}

fn share(tickets: Int) -> F64 { 100.0 * F64(tickets) / F64(ticket_count) }
