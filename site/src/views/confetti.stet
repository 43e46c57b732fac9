// A burst of paper from the winning bin. It plays once, when it appears.

data Scrap { across: Int, up: Int, spin: Int, milliseconds: Int }

fn random_scrap() -> Scrap {
  Scrap {
    across: Random.below(620) - 420,
    up: 180 + Random.below(400),
    spin: 360 + Random.below(900),
    milliseconds: 1800 + Random.below(1100),
  }
}

pub view Confetti() {
  var scraps = List.filled_by(90, _ => random_scrap())

  <div class="confetti" aria-hidden="true">
    for index, scrap in @scraps key index {
      <i
        class={if index % 2 == 0 { "kind-a" } else { "kind-b" }}
        style.--across="{scrap.across}px"
        style.--up="{-scrap.up}px"
        style.--spin="{scrap.spin}deg"
        style.animation-duration="{scrap.milliseconds}ms"
      ></i>
    }
  </div>
}
