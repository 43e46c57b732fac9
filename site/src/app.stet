import widgets/toasts
import widgets/tooltips
import ./picture/lettering { CanvasLettering, Lettering }
import ./views/cabinet { Cabinet }
import ./views/extras { Extras }
import ./views/help { Help }
import ./views/notebook { Notebook }
import ./views/pairs { Pairs }
import ./views/result { Release, Result }
import ./views/stacking { Stacking }

with Lettering = CanvasLettering {}

view Page() {
  <main class="dark">
    <div class="stall">
      <header>
        <h1>"Two Losing Peg Boards"</h1>
        <p class="muted">
          "Alone, either panel carries balls left, into the losing bin. "
          "Stack them in the right order and they win."
        </p>
        <Pairs/>
      </header>
      <Cabinet/>
      <div class="counter">
        <Stacking/>
        <Release/>
        <Result/>
        <Help/>
        <Extras/>
      </div>
    </div>
    <Notebook/>
    <toasts.ToastList/>
    <tooltips.Tooltips/>
  </main>
}
