// The player cuts a pair of their own here, and sees it inspected as they go.
import icons { Icon }
import widgets/dialog
import ../ball { ticket_count }
import ../figures { percent }
import ../game
import ../offer { Offer, Refusal, best_alone, inspect, loses_alone }
import ../panel { Kind, Odds, Pair, Tooth, longest_tooth, shortest_tooth }
import ../saved
import ./pairs { Peg }

type Finding = offered(Offer) | refused(Refusal)

fn finding_for(pair: Pair) -> Finding {
  passed = inspect(pair) catch refusal { return :refused(refusal) }
  :offered(passed)
}

pub view Workshop(on.close) {
  live draft = saved.draft_pair else game.board.pair
  live finding = finding_for(@draft)

  fn cut(a: Tooth, b: Tooth) { saved.keep_draft(Pair(a, b)) }

  fn clear_and_close() {
    saved.keep_draft(none)
    on.close()
  }

  fn play() {
    game.choose(@draft)
    clear_and_close()
  }

  <dialog.Dialog aria-label="Make a pair" class="workshop" on.close={on.close()}>
    <h2>"Make a pair"</h2>
    <p class="muted">
      "Set the pegs of each panel's tooth. The stall only takes a pair that passes all three checks."
    </p>
    <div class="teeth">
      <ToothEditor kind={:a} tooth={@draft.a.tooth} on.cut={cut(value, @draft.b.tooth)}/>
      <ToothEditor kind={:b} tooth={@draft.b.tooth} on.cut={cut(@draft.a.tooth, value)}/>
    </div>
    <ul class="checks" aria-live="polite">
      for kind in Kind.all {
        best = percent(best_alone(@draft, kind), ticket_count)
        does_lose = loses_alone(@draft, kind)
        <Check has_passed={does_lose}>
          if does_lose {
            "{kind.letter} loses alone. "
          } else {
            "{kind.letter} doesn't lose alone. "
          }
          "At its best aim, {best} win."
        </Check>
      }
      <Check has_passed={@finding is :offered(_)}>"{about_mixtures(@finding)}"</Check>
    </ul>
    <footer>
      <button on.click={clear_and_close()}>"Cancel"</button>
      <button class="primary" disabled={@finding is :refused(_)} on.click={play()}>
        "Play this pair"
      </button>
    </footer>
  </dialog.Dialog>
}

fn about_mixtures(finding: Finding) -> Text {
  match finding {
    :offered(passed) =>
      "A mixture wins. The best reaches {percent(passed.survey.best_chance, ticket_count)}."
    :refused(:no_mixture_wins(best)) =>
      "No mixture wins. The best reaches {percent(best, ticket_count)}."
    :refused(:does_not_lose(_)) => "Mixtures are tried once both panels lose."
  }
}

view Check(has_passed: Bool, children: view()) {
  <li class.passed={has_passed}>
    <Icon name={if has_passed { icons.circle_check } else { icons.circle_x }} class="mark"/>
    <span>children()</span>
  </li>
}

view ToothEditor(kind: Kind, tooth: Tooth, on.cut: Tooth) {
  fn set_odds(at: Int, odds: Int) {
    var pegs = copy tooth
    pegs[at] = Odds.of(odds) else return
    on.cut(pegs)
  }

  <div class="editor kind-{kind.name}">
    <div class="heading">
      <b class="letter">{kind.letter}</b>
      <button
        class="icon small"
        aria-label="Remove a peg from {kind.letter}"
        disabled={tooth.size == shortest_tooth}
        on.click={on.cut(tooth[..tooth.size - 1])}
      >
        <Icon name={icons.minus}/>
      </button>
      <button
        class="icon small"
        aria-label="Add a peg to {kind.letter}"
        disabled={tooth.size == longest_tooth}
        on.click={on.cut(tooth + [5])}
      >
        <Icon name={icons.plus}/>
      </button>
    </div>
    <div class="sliders">
      for at, odds in tooth key at {
        <div>
          <input
            type="range"
            aria-label="{kind.letter}, peg {at + 1}"
            min="1"
            max="9"
            value={Int(odds)}
            on.input={set_odds(at, value)}
          />
          <Peg odds={odds}/>
        </div>
      }
    </div>
  </div>
}
