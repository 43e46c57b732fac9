// The choice of pairs, and the posted odds of the one that's in use.
import icons { Icon }
import widgets/tabs
import ../ball { ticket_count }
import ../figures { percent }
import ../game
import ../offer { best_alone }
import ../panel { Kind, Odds, mood_of }
import ../shelf { is_home_made, name_of }

pub view Pairs() {
  // The home-made pairs share a tab, since there may be any number of them.
  live is_yours = game.challenge is none and is_home_made(game.board.pair)
  live yours = if @is_yours { game.board.pair } else { game.home_made.first() }
  live stock = shelf.puzzles.map(puzzle => puzzle.offer.pair)
  live pairs = (if @yours is some(pair) { @stock + [pair] } else { @stock }).map(pair => some(pair))

  // A challenge has a tab of its own while it's played, so that its pair can still be chosen.
  live chosen = if game.challenge is none { some(game.board.pair) } else { none }

  <div class="pairs">
    <tabs.Tabs
      id="pairs"
      aria-label="Pairs of panels"
      items={if @chosen is none { @pairs + [none] } else { @pairs }}
      selected={@chosen}
      on.select={game.choose(value else return)}
    >
      view label(item) {
        "{item.map(name_of) else game.puzzle.name}"
        if item is some(pair) and game.has_star(pair) {
          <Icon name={icons.star} class="star"/>
          <span class="sr-only">" beaten"</span>
        }
      }
    </tabs.Tabs>
    <tabs.Panel id="pairs" class="posted">
      if @is_yours and game.home_made.size > 1 { <YourPairs/> }
      for kind in Kind.all { <Card kind={kind}/> }
      <p class="muted">
        "These pegs repeat along each panel. "
        "A peg marked " <Peg odds={7}/> " sends 7 balls in 10 to the right. "
        <em>{game.puzzle.clue}</em>
      </p>
    </tabs.Panel>
  </div>
}

view YourPairs() {
  live pairs = game.home_made.sorted_by(pair => pair.spelling())

  fn choose(spelling: Str) {
    game.choose(
      @pairs.first_where(pair => pair.spelling() == spelling) else panic("it's not listed")
    )
  }

  <label>
    "Your pairs"
    <select value={game.board.pair.spelling()} on.change={choose(value)}>
      for pair in @pairs key pair.spelling() {
        <option value={pair.spelling()}>{pair.spelling()}</option>
      }
    </select>
  </label>
}

view Card(kind: Kind) {
  live pair = game.board.pair
  live alone = percent(best_alone(@pair, kind), ticket_count)

  <div class="panel-card kind-{kind.name}">
    <div class="tooth">
      <b class="letter">{kind.letter}</b>
      for at, odds in @pair.panel(kind).tooth key at { <Peg odds={odds}/> }
      <span class="muted">"…"</span>
    </div>
    <small>"Alone, at most " <b>{@alone}</b> " win"</small>
  </div>
}

pub view Peg(odds: Odds) { <span class="peg {mood_of(odds).name}">"{odds}"</span> }
