// The button that clears "Your drops", and its question.
import widgets/dialog
import ../drop_list
import ../game

pub view ClearButton() {
  var is_asking = false
  live count = game.history.size
  live can_clear = @count > 0 and not game.is_falling

  // This isn't `dialog.confirm`, since another tab may change the number while it's on show.
  live question = if @count == 1 {
    "Clear 1 drop?"
  } else {
    "Clear all {@count.with_commas()} drops?"
  }

  fn clear() {
    drop_list.clear()
    @is_asking = false

    // The focus can't go back to the button, which is now disabled.
    Window.focus_match(".notebook [role=tab][aria-selected=true]", 0)
  }

  task withdraw_question {
    run while @is_asking and not @can_clear

    @is_asking = false
  }

  <div class="row">
    <button class="small" disabled={not @can_clear} on.click={@is_asking = true}>
      "Clear the list"
    </button>
    if @is_asking {
      <dialog.AlertDialog aria-label={@question} on.close={@is_asking = false}>
        <h2>{@question}</h2>
        <p class="muted">"This can't be undone. You keep your stars, stacks and challenges."</p>
        <footer>
          <button autofocus on.click={@is_asking = false}>"Keep"</button>
          <button class="danger" on.click={clear()}>"Clear"</button>
        </footer>
      </dialog.AlertDialog>
    }
  </div>
}
