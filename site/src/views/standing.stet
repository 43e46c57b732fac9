// How the challenge stands, and the drops that it has cost.
import ../ball { ticket_count }
import ../figures { column_words, percent }
import ../forecast { chance }
import ../game
import ./history { Letters }

pub view Standing() {
  progress = game.standing else return
  outcome = progress.outcome()
  landed = progress.landed_drops()

  <section
    class="standing"
    class.won={outcome is some(:won(_))}
    class.lost={outcome is some(:lost)}
    aria-label="This challenge"
  >
    <p role="status">
      match outcome {
        none => <b>{progress.in_words()}</b>
        some(_) => {
          <b>"Challenge {progress.in_words()}."</b> " Drops are now free, and nothing is hidden."
        }
      }
    </p>
    if not landed.is_empty() {
      <ol>
        for entry in landed key entry.number {
          board = entry.drop.board
          <li value={entry.number}>
            <Letters order={board.order}/> " {column_words(board.aim)}: "
            "{entry.drop.won} won, {percent(chance(board, :winning), ticket_count)} chance"
          </li>
        }
      </ol>
    }
  </section>
}
