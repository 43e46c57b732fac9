// The rack has a tab for each panel, level with its row of pegs.
import extra/sortable { Sortable }
import ../board { row_count }
import ../game
import ../picture/layout

pub view Rack() {
  // Panels of a kind are all alike, so the game doesn't tell them apart. These ids are only so that
  // the focus follows a panel that's moved.
  var ids = List.filled_by(row_count, row => Int(row))

  fn row_of(id: Int) -> Int { @ids.find(id) else panic("a panel has left the rack") }

  fn move(to_make: sortable.Move<Int>) {
    to_make.apply(edit @ids, id => id)
    game.move_panel(to_make.from.index, row_of(to_make.id))
  }

  <div
    class="rack"
    style.--chute-height="{layout.chute_height}px"
    style.--row-height="{layout.row_height}px"
  >
    <p>"Click" <br/> "to swap"</p>
    <Sortable
      items={@ids}
      id={id => id}
      name={id => "Panel {row_of(id) + 1}"}
      label="The stack"
      on.move={move(value)}
    >
      view row(id) { <Tab row={row_of(id)}/> }
    </Sortable>
    <div class="key" style.top="{layout.tray_floor + 5.0}px" aria-hidden="true">
      if game.drop is not none { "Landed" }
      <br/>
      <span>"Expected"</span>
    </div>
  </div>
}

view Tab(row: Int) {
  kind = game.board.order[row]

  <button
    class="plain letter kind-{kind.name}"
    aria-label="Swap panel {row + 1}, now {kind.letter}"
    on.click={game.swap_panel(row)}
  >
    {kind.letter}
  </button>
}
