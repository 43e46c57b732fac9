// The chute is painted on the canvas. An unseen slider lies over it, so that it can be dragged or
// moved with the arrow keys.
import icons { Icon }
import ../board { widest_aim }
import ../figures { column_words }
import ../game
import ../picture/layout

pub view AimControls() {
  aim: Int = game.board.aim
  travel = 100.0 * F64(2 * widest_aim) / F64(layout.column_count)

  <div class="aim" style.--travel="{travel}%">
    <button
      class="ghost icon"
      aria-label="Aim left"
      disabled={aim == -widest_aim}
      on.click={game.aim_at(game.board.aim - 1)}
    >
      <Icon name={icons.chevron_left}/>
    </button>
    <input
      type="range"
      aria-label="Chute"
      aria-valuetext={column_words(aim)}
      min={-widest_aim}
      max={widest_aim}
      value={aim}
      on.input={game.aim_at(value)}
    />
    <button
      class="ghost icon"
      aria-label="Aim right"
      disabled={aim == widest_aim}
      on.click={game.aim_at(game.board.aim + 1)}
    >
      <Icon name={icons.chevron_right}/>
    </button>
    <p class="aimed">"Chute " <b>{column_words(aim)}</b></p>
  </div>
}
