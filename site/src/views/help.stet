// Help for a player who is stuck.
import icons { Icon }
import ../ball { ticket_count }
import ../figures { percent }
import ../game
import ../hint { next_hint }

pub view Help() {
  live survey = game.puzzle.offer.survey
  live step = if game.is_undecided { none } else { next_hint(game.board, @survey) }

  fn take_step() {
    match @step else return {
      :aim_at(column) => game.aim_at(column)
      :swap(row) => game.swap_panel(row)
    }
  }

  <div class="help">
    <div class="row">
      <button class="small" disabled={@step is none} on.click={take_step()}>
        <Icon name={icons.lightbulb}/>"Take a hint"
      </button>
      <button class="small" disabled={@step is none} on.click={game.show_best()}>
        <Icon name={icons.eye}/>"Show the best"
      </button>
    </div>
    <p class="muted">
      "Only {@survey.winners.with_commas()} of {@survey.tried.with_commas()} set-ups win. "
      if @step is none and not game.is_undecided {
        "None beats this one."
      } else {
        "The best reaches {percent(@survey.best_chance, ticket_count)}."
      }
    </p>
  </div>
}
