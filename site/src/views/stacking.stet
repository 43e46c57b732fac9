// Ways to restack all the panels at once, and to take a change back.
import icons { Icon }
import ../board { repeat_pattern, row_count }
import ../game
import ../panel { Kind }

pub view Stacking() {
  var pattern = ""
  var is_refused = false

  fn repeat() {
    order = repeat_pattern(@pattern)
    @is_refused = order is none
    game.stack(order else return)
  }

  <form class="stacking" on.submit={repeat()}>
    for kind in Kind.all {
      <button type="button" on.click={game.stack(List.filled(row_count, kind))}>
        "All {kind.letter}"
      </button>
    }
    <button
      type="button"
      class="icon"
      aria-label="Stack at random"
      data-tip="Stack at random"
      on.click={game.stack_at_random()}
    >
      <Icon name={icons.dices}/>
    </button>
    <input
      aria-label="Pattern"
      placeholder="e.g. ABB"
      autocomplete="off"
      spellcheck="false"
      aria-invalid={@is_refused}
      value={edit @pattern}
      on.input={@is_refused = false}
    />
    <button data-tip="Repeat this pattern down the stack">"Repeat"</button>
    if @is_refused {
      <small role="alert" class="danger">"Type 1 to {row_count} letters, each an A or a B."</small>
    }
    <div class="steps">
      <button type="button" disabled={not game.can_undo} on.click={game.undo()}>
        <Icon name={icons.undo_2}/>"Undo"
      </button>
      <button type="button" disabled={not game.can_redo} on.click={game.redo()}>
        <Icon name={icons.redo_2}/>"Redo"
      </button>
    </div>
  </form>
}
