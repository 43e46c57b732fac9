// The choice of pairs, and the posted odds of the one that's in use.
import icons { Icon }
import widgets/tabs
import ../ball { ticket_count }
import ../figures { percent }
import ../game
import ../offer { best_alone }
import ../panel { Kind, Odds, mood_of }
import ../prizes

pub view Pairs() {
  <div class="pairs">
    <tabs.Tabs
      id="pairs"
      aria-label="Pairs of panels"
      items={game.puzzles}
      selected={game.puzzle}
      on.select={game.choose(value)}
    >
      view label(puzzle) {
        {puzzle.name}
        if prizes.has_beaten(puzzle.offer.pair) {
          <Icon name={icons.star} class="star"/>
          <span class="sr-only">" beaten"</span>
        }
      }
    </tabs.Tabs>
    <tabs.Panel id="pairs" class="posted">
      for kind in Kind.all { <Card kind={kind}/> }
      <p class="muted">
        "A peg marked " <Peg odds={7}/> " sends 7 balls in 10 to the right. "
        <em>{game.puzzle.clue}</em>
      </p>
    </tabs.Panel>
  </div>
}

view Card(kind: Kind) {
  live pair = game.board.pair
  live alone = percent(best_alone(@pair, kind), ticket_count)

  <div class="panel-card kind-{kind.name}">
    <div class="tooth">
      <b class="letter">{kind.letter}</b>
      for at, odds in @pair.panel(kind).tooth key at { <Peg odds={odds}/> }
      <span class="muted" data-tip="These pegs repeat along the panel">"…"</span>
    </div>
    <small>"Alone, at most " <b>{@alone}</b> " win"</small>
  </div>
}

pub view Peg(odds: Odds) { <span class="peg {mood_of(odds).name}">"{odds}"</span> }
