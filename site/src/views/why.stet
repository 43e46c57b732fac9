// Explains the player's stack, by comparing it with each panel alone.
import ../board { Board }
import ../figures { percent }
import ../forecast { verdict }
import ../game
import ../insight { bounce_count, bounces_off, bounces_right }
import ../panel { Kind, Mood }
import ./handover { Handovers }

pub view Why() {
  <div class="why">
    <section class="overall">
      <div class="words">
        <h2>"A panel also decides which peg comes next"</h2>
        <p class="muted">
          "Some pegs are stingy and some are generous, and every bounce moves a ball one column "
          "along. Under a copy of itself, a panel takes back more than it gives. But the other "
          "panel's teeth are set differently, so it can be generous just where the first one "
          "leaves the balls. Two losing games that add up to a win are called Parrondo's paradox."
        </p>
        <p class="diagnosis">"{diagnosis(game.board)}"</p>
      </div>
      <div class="words">
        <h3>"The pegs that the balls meet, from this chute"</h3>
        for kind in Kind.all {
          <Diet
            name="{kind.letter} alone"
            board={Board.alone(game.board.pair, kind, game.board.aim)}
          />
        }
        <Diet name="Your stack" board={game.board}/>
        <p class="legend muted">
          <span class="stingy">"Stingy, 1–4"</span>
          <span class="fair">"Fair, 5"</span>
          <span class="generous">"Generous, 6–9"</span>
        </p>
      </div>
    </section>
    <Handovers board={game.board}/>
  </div>
}

view Diet(name: Str, board: Board) {
  <div class="diet">
    <p>
      <span>{name}</span> " "
      <span><b>{percent(bounces_right(board), bounce_count)}</b> " of bounces go right"</span>
    </p>
    <div class="moods">
      for mood in Mood.all {
        share = 100.0 * F64(bounces_off(board, mood)) / F64(bounce_count)
        <span class={mood.name} style.width="{share}%">
          if share >= 10.0 {
            "{share.to_fixed(0)}%" <span class="sr-only">" {mood.name}"</span>
          }
        </span>
      }
    </div>
  </div>
}

fn diagnosis(board: Board) -> Text {
  if not Kind.all.all(kind => board.order.has(kind)) {
    return "Your stack is all one panel, so it loses. Try slipping in the other."
  }

  drifts_right = 2 * bounces_right(board) > bounce_count
  match (verdict(board), drifts_right) {
    (:wins, true) => "Your stack makes that reversal. No peg has changed, but the balls are handed "
      + "to better ones, so most bounces go right."
    (:wins, false) => "Your stack wins without drifting right. Most balls finish past the line, "
      + "though on average the losers fall further from it."
    (:ties, _) => "Your stack is exactly even. A ball is as likely to win as to lose."
    (:loses, true) => "Your stack drifts right, and still loses. Most balls finish left of the "
      + "line, though on average the winners fall further from it."
    (:loses, false) => "Your stack is a mixture, but it still hands too many balls to stingy pegs. "
      + "The chart below shows where."
  }
}
