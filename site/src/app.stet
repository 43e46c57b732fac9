import widgets/toasts
import widgets/tooltips
import ./attempts { Attempts }
import ./game
import ./saved
import ./stacks { Stacks }
import ./stall { Stall }
import ./picture/lettering { CanvasLettering, Lettering }
import ./views/cabinet { Cabinet }
import ./views/extras { Extras }
import ./views/help { Help }
import ./views/notebook { Notebook }
import ./views/pairs { Pairs }
import ./views/result { Release, Result }
import ./views/stacking { Stacking }
import ./views/standing { Standing }

with Lettering = CanvasLettering {}

// A control can only change the board through `game.step_and_save`. The other two put up a board
// that the player hasn't changed.
claim never uses Stall.set_up except [
  game.step_and_save,
  game.show_saved,
  game.step_and_save_if_untouched,
]

// Nothing else saves a board as one that the player has changed.
claim never uses Stacks.keep except [saved.keep_change]
claim never uses Attempts.keep except [saved.keep_change]

view Page() {
  <main class="dark">
    <div class="stall">
      <header>
        <h1>"Two Losing Peg Boards"</h1>
        <p class="muted">
          "Alone, either panel carries balls left, into the losing bin. "
          "Stack them in the right order and they win."
        </p>
        <Pairs/>
      </header>
      <Cabinet/>
      <div class="counter">
        <Stacking/>
        <Release/>
        <Standing/>
        <Result/>
        <Help/>
        <Extras/>
      </div>
    </div>
    <Notebook/>
    <toasts.ToastList/>
    <tooltips.Tooltips/>
  </main>
}
