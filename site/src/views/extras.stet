// Things to do once the stall's own puzzles are solved.
import icons { Icon }
import ../game
import ../sharing
import ./workshop { Workshop }

pub view Extras() {
  var is_making = false

  <div class="row">
    <button class="small" on.click={if game.deal() { Window.scroll_into_view("cabinet") }}>
      <Icon name={icons.lock}/>"New challenge"
    </button>
    <button class="small" on.click={@is_making = true}>
      <Icon name={icons.hammer}/>"Make a pair"
    </button>
    <button class="small" on.click={sharing.copy_link()}>
      <Icon name={icons.link}/>"Copy link"
    </button>
    if @is_making { <Workshop on.close={@is_making = false}/> }
  </div>
}
