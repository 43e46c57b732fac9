// A burst of paper from the winning bin. It plays once, when it appears.
import ../panel { Kind }

pub view Confetti() {
  <div class="confetti" aria-hidden="true">
    for scrap in 0..70 {
      // These multipliers have no meaning, and only scatter the scraps.
      <i
        class="kind-{Kind.all[scrap % 2].name}"
        style.--across="{scrap * 137 % 620 - 420}px"
        style.--up="{-180 - scrap * 89 % 400}px"
        style.--spin="{360 + scrap * 53 % 900}deg"
        style.animation-duration="{1800 + scrap * 211 % 1100}ms"
      ></i>
    }
  </div>
}
