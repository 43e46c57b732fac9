// Keeps the board in the page's address, so that it outlasts a reload and can be sent to a friend.
import browser
import router
import widgets/toasts
import ./game
import ./link
import ./shelf { puzzle_for }

task open_link {
  // This stays on show if there's no link, or it's a bad one.
  game.resume(game.puzzle)

  text = router.query("board") else return
  board = link.parse(text) else {
    toasts.show("That link doesn't describe a board.", kind: :warning)
    return
  }

  puzzle = puzzle_for(board.pair) catch _ {
    toasts.show("The pair in that link didn't pass inspection.", kind: :warning)
    return
  }

  game.show_linked(puzzle, board.order, board.aim)
}

task update_address {
  restart on game.board

  router.replace("?board={link.write(game.board)}")
}

pub action copy_link() {
  skip if running

  address = "{window.location.origin}{window.location.pathname}?board={link.write(game.board)}"
  if await Clipboard.write(address) {
    toasts.show("Copied a link to this stack.", kind: :success)
  } else {
    toasts.show("This browser wouldn't copy it, but it's in the address bar.", kind: :warning)
  }
}
