// Keeps the board in the page's address, so that it outlasts a reload and can be sent to a friend.
// A challenge goes there without its board, which would spoil it.
import browser
import router
import widgets/toasts
import ./game
import ./link
import ./shelf { puzzle_for }

live query: Href = match game.challenge {
  some(challenge) => "?challenge={link.write_challenge(challenge)}"
  none => "?board={link.write(game.board)}"
}

task open_link {
  // This stays on show if there's no link, or it's a bad one.
  game.show_saved(game.puzzle)

  if router.query("challenge") is some(text) {
    open_challenge(text)
  } else if router.query("board") is some(text) {
    open_board(text)
  }
}

fn open_challenge(text: Str) {
  match link.parse_challenge(text) {
    some(challenge) => game.open(challenge)
    none => toasts.show("That link doesn't describe a challenge.", kind: :warning)
  }
}

fn open_board(text: Str) {
  board = link.parse(text) else {
    toasts.show("That link doesn't describe a board.", kind: :warning)
    return
  }

  puzzle = puzzle_for(board.pair) catch _ {
    toasts.show("The pair in that link didn't pass inspection.", kind: :warning)
    return
  }

  game.step_and_save_if_untouched(puzzle, board.order, board.aim)
}

task update_address {
  restart on @query

  router.replace(@query)
}

pub action copy_link() {
  skip if running

  address = "{window.location.origin}{window.location.pathname}{@query}"
  if await Clipboard.write(address) {
    linked = if game.challenge is none { "stack" } else { "challenge" }
    toasts.show("Copied a link to this {linked}.", kind: :success)
  } else {
    toasts.show("This browser wouldn't copy it, but it's in the address bar.", kind: :warning)
  }
}
