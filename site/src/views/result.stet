// The button that releases the balls, and how they did beside how they were expected to.
import ../ball { ticket_count }
import ../cascade { ball_count }
import ../figures { expected_balls, percent }
import ../forecast { Verdict, chance, judge, verdict }
import ../game

pub view Release() {
  fn release(pressed_at: F64) {
    game.release(pressed_at)

    // On a narrow screen, the button can be in view when the tray isn't.
    if Window.matches_media("(max-width: 960px)") { Window.scroll_into_view("cabinet") }
  }

  <div class="release">
    <button class="primary" aria-disabled={game.is_falling} on.click={release(event.time_stamp)}>
      "Release {ball_count} balls"
    </button>
    <button disabled={not game.is_falling} on.click={game.land_all()}>"Skip"</button>
  </div>
}

pub view Result() {
  live expected = if game.is_forecast_hidden { none } else { some(verdict(game.board)) }

  <section
    class="result"
    class.wins={@expected is some(:wins)}
    class.loses={@expected is some(:loses)}
    aria-label="Result"
  >
    if @expected is none {
      <p class="chance"><b aria-hidden="true">"?"</b> " The forecast is hidden"</p>
      <div class="tally" aria-hidden="true">
        <span>"Expected"</span><span></span><div class="bar"></div>
      </div>
    } else {
      <Forecast/>
    }
    <Split
      label="Landed"
      lost={F64(game.cascade?.lost else 0)}
      won={F64(game.cascade?.won else 0)}
    />
    <p class="remark" role="status">{remark(@expected)}</p>
  </section>
}

view Forecast() {
  live to_win = chance(game.board, :winning)
  live to_lose = chance(game.board, :losing)

  <p class="chance"><b>{percent(@to_win, ticket_count)}</b> " chance that a ball wins"</p>
  <Split
    label="Expected"
    lost={expected_balls(@to_lose)}
    won={expected_balls(@to_win)}
    decimals={1}
  />
}

fn remark(forecast: Verdict?) -> Text {
  if game.is_falling { return "There they go…" }
  expected = forecast else return "You'll see it once a drop on this set-up has landed."
  cascade = game.cascade else return before_drop(expected)
  seen = judge(cascade.lost, cascade.won)
  if game.challenge is none {
    after_drop(expected, seen)
  } else {
    after_challenge_drop(expected, seen)
  }
}

// The two bins fill a bar from its ends, and the one that passes the middle has the most.
view Split(label: Str, lost: F64, won: F64, decimals: Int = 0) {
  <div class="tally">
    <span>{label}</span>
    <b class="lost">{lost.to_fixed(decimals)} <span class="sr-only">" lose"</span></b>
    <div class="bar">
      <i class="lost" style.width="{100.0 * lost / F64(ball_count)}%"></i>
      <i class="won" style.width="{100.0 * won / F64(ball_count)}%"></i>
    </div>
    <b class="won">{won.to_fixed(decimals)} <span class="sr-only">" win"</span></b>
  </div>
}

table before_drop(expected: Verdict) -> Str {
  :loses => "This stack should lose. Swap panels until more than half the balls would win."
  :ties  => "This stack is exactly even."
  :wins  => "This stack should win! Release the balls and see."
}

table after_drop(expected: Verdict, seen: Verdict) -> Str {
  :wins  | :wins  => "You win! Two losers have made a winner."
  _      | :wins  => "You win, but only by luck. The odds weren't on your side."
  :loses | :loses => "The stall wins, as expected. Try another order, or another aim."
  _      | :loses => "The stall wins, but only by luck. Release them again."
  _      | :ties  => "A dead heat! Release them again."
}

// These leave "You win" to the outcome, and don't urge a drop, since it may cost one.
table after_challenge_drop(expected: Verdict, seen: Verdict) -> Str {
  :wins  | :wins  => "Most balls won, as expected."
  _      | :wins  => "Most balls won, but only by luck, which doesn't win a challenge."
  :loses | :loses => "The stall wins, as expected."
  _      | :loses => "The stall wins, but only by luck."
  _      | :ties  => "A dead heat, which isn't a win."
}
