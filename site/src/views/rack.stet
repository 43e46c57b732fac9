// The rack has a tab for each panel, level with its row of pegs.
import icons { Icon }
import extra/sortable { Sortable }
import ../board { row_count }
import ../bolts { bolt_in, free_rows }
import ../game
import ../picture/layout

pub view Rack() {
  live rows = free_rows(game.bolts)

  <div
    class="rack"
    style.--chute-height="{layout.chute_height}px"
    style.--row-height="{layout.row_height}px"
  >
    <p>"Click" <br/> "to swap"</p>
    <FreeTabs key={@rows.size} rows={@rows}/>
    for row in 0..row_count {
      kind = bolt_in(game.bolts, row) else continue
      <div
        class="bolted kind-{kind.name}"
        role="img"
        aria-label="Panel {row + 1}, bolted to {kind.letter}"
        style.top="{layout.row_top(row)}px"
      >
        <Icon name={icons.lock}/>
        <b class="letter">{kind.letter}</b>
      </div>
    }
    <div class="key" style.top="{layout.tray_floor + 5.0}px" aria-hidden="true">
      if game.cascade is not none { "Landed" }
      <br/>
      if not game.is_forecast_hidden { <span>"Expected"</span> }
    </div>
    // On a phone, the card that says this is out of sight while the balls fall.
    if game.standing is some(progress) {
      <b class="corner" aria-hidden="true">{progress.in_words()}</b>
    }
  </div>
}

// Only the free rows are in the list, so that the bolted ones stay still during a drag.
view FreeTabs(rows: List<Int>) {
  // Panels of a kind are all alike, so the game doesn't tell them apart. These ids are only so that
  // the focus follows a panel that's moved.
  var ids = List.filled_by(rows.size, place => Int(place))

  fn place_of(id: Int) -> Int { @ids.find(id) else panic("a panel has left the rack") }

  fn move(to_make: sortable.Move<Int>) {
    to_make.apply(edit @ids, id => id)
    game.move_panel(to_make.from.index, place_of(to_make.id))
  }

  // A style can't be built from a list, so the tracks are written out.
  h = track_heights(rows)

  <Sortable
    items={@ids}
    id={id => id}
    name={id => "Panel {rows[place_of(id)] + 1}"}
    label="The stack"
    style.--top="{h[0]}px {h[1]}px {h[2]}px {h[3]}px {h[4]}px {h[5]}px {h[6]}px"
    style.--bottom="{h[7]}px {h[8]}px {h[9]}px {h[10]}px {h[11]}px {h[12]}px"
    on.move={move(value)}
  >
    view row(id) { <Tab row={rows[place_of(id)]}/> }
  </Sortable>
}

// Each tab sits at the foot of a track that also spans the bolted rows just above it. The tracks
// that are left over have no height.
fn track_heights(rows: [Int]) -> List<F64> {
  List.filled_by(row_count, place => match rows.get(place) {
    some(row) => F64(row - (rows.get(place - 1) else -1)) * layout.row_height
    none => 0.0
  })
}

view Tab(row: Int) {
  kind = game.board.order[row]

  <button
    class="plain letter kind-{kind.name}"
    aria-label="Swap panel {row + 1}, now {kind.letter}"
    on.click={game.swap_panel(row)}
  >
    {kind.letter}
  </button>
}
