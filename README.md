# Two Losing Peg Boards

A fairground stall has two kinds of sawtooth peg panel. A stack of either one carries most balls left, into the losing bin. Stacked in the right order, they win. That's Parrondo's paradox, and this page lets you find it with your own hands.

It's written in Stet, whose pages are experimental. It has only been tried in Chromium.

    stet run --watch    # serves the page, and prints its address
    stet prove          # proves the claims
    stet test           # runs the tests, which need Node 22.15 and Chromium
    stet release        # writes the site to site/dist
    stet build && slow/tabs.py site/tmp/site    # races real tabs, with real full storage

## How to play

- **Stack** thirteen panels. Click one to swap it for the other kind, drag its tab to move it, or type a pattern to repeat. A peg marked 7 sends seven balls in ten to the right.
- **Aim** the chute, by dragging it or with its arrows.
- **Undo** and **Redo** any change to the stack or the chute.
- **Release** 500 balls. They pile up against gold marks, which show the exact expected spread.
- **Compare** your drops under "Your drops", and **clear the list** when it grows too long.
- **Read why,** below the board. It compares your stack with each panel alone, and shows what either panel would do with the balls that reach each row.

There are four pairs, each with hints. You get a pair's star when more than half the balls win, on a stack that was expected to. You can also make a pair of your own, and copy a link to any stack.

For a harder game, press **New challenge.** Some rows are bolted, the forecast is hidden, and you have three drops to win.

## What the brief left open

- A panel is one row of pegs, and the stack is always full. With thirteen rows, no ball can finish straight below the chute.
- The bins move with the chute: left of it loses, and right of it wins. So aiming chooses which pegs the balls meet, and never gives them a head start.
- A stack *loses* if a ball's chance of the losing bin is over a half, and *wins* if its chance of the winning bin is.
- A pair doesn't have to reverse the drift, since winning by count is winning. For many home-made pairs, such as 4543-2811, the average ball still ends left of the chute on every stack. The explanation says when a stack wins without drifting right.
- If you change the board while balls are falling, they land at once on the old board, and the result goes in "Your drops".
- A double-click on "Release" is one release. With reduced motion the balls land at once, so a press on the same board within three quarters of a second of that release does nothing.
- The address holds the board. The browser keeps your stars, your drops, and the stack and aim that you last had for each pair.
- Every home-made or linked pair that you've played stays under "Yours", where it goes by its pegs, as in 18-71. The workshop's draft is kept until you play it or press Cancel.
- A link's stack only takes the place of your own once you change it or its chute. A press that leaves the board as it was saves nothing.
- No tab's save loses a pair, a stack or a star that another has saved, even in the same instant. If two tabs change the same pair or challenge, the later stack is kept. Choosing a pair or opening a link is no change.

### Limits of saving

- **A browser that's killed can lose about its last minute,** including a clearing.
- **A tab that's closed or reloaded in the very instant of a save,** its own or another tab's, can't put back what was overwritten. That can lose its latest drop, or those that it had just saved after a clearing. A pair, a stack or a star is only lost if the other tab goes in that instant too.
- A tab that still runs an older version says that it can't save a stack once this version has saved one. A stack that an older version left all A under the middle counts as never worked on.

### Your drops

- Every release is listed exactly once until you clear it, with its own board and its true count, whenever you reload. Drops are numbered in the order of their release, across all tabs and visits.
- A drop and its star are saved as the balls leave the chute, so a reload or a closed tab loses neither. The board comes back with no balls on it. The tab that they're falling in shows neither until the last one lands, though other tabs do.
- Only "Clear the list" removes drops. A browser has room for about 22,000, or 16,000 in challenges, by which time a release can take a second to start.
- If storage is full or blocked, the list lasts until a reload. Drops that couldn't be saved go in with the next one that can. But if another tab has saved a drop meanwhile, this tab keeps its own list, and says that it can't save, until it's reloaded or the list is cleared.
- If two tabs release in the very same instant, the one whose save was overwritten puts its drop back, under the next number.
- "Restack" inspects a home-made pair again, so nothing that's saved lets you play one that fails. A saved list that can't be read at all is set aside, and a new one begins.

### Clearing the list

- "Clear the list" asks first, and then empties the whole list, in every tab and for good. It's no Undo step, and it's disabled while the list is empty or this tab's balls are falling.
- A cleared drop never comes back. The next drop is number 1, and every later one is listed exactly once.
- Nothing else changes, so **every challenge stands as it did.** Its first three drops leave the list, but still count, and still show in the challenge. They're all that stays in storage, in a shorter form.
- The question's number follows the other tabs while it's open. Drops that another tab has released are cleared too, even if they're still falling there or it couldn't save them.
- It works when storage is full, and every open tab then saves the stars, stacks, challenges and draft that it couldn't, whatever other tabs have saved meanwhile. It also removes a list that was set aside. If storage is blocked, the list is cleared for this visit.
- **If two tabs both have unsaved play on one pair or challenge, the later stack is kept, and every star and drop counts.** A challenge's saved drops come first, then those of the tab that cleared, and then the others', and the first three decide. So no drop is given back, but the two tabs now agree on one outcome.
- If one tab releases in the very instant that another clears, that drop is either cleared or becomes number 1. It counts in its challenge either way. If its save overwrites the clearing, the tab that cleared does so again, provided that it's still open.
- **Limits.** Other tabs only hear of a clearing that changes what's saved, so they keep their unsaved drops if there was never room for a list. A browser that refuses even a shorter list has it removed, unless that would give a challenge its drops back, and then it counts as blocked. A tab that still runs a version from before clearing puts its own drops back, and loses the cleared ones of challenges.

### Undo and Redo

- Each change to the stack or the chute is one step, whichever control made it. That includes "Show the best", "Restack", and each column that the chute is dragged through. What changes nothing is no step, and a new change clears what could be redone.
- Undo gives back exactly the stack and chute that you had, and Redo exactly what you undid. They're changes like any other: they're saved, and they land any falling balls. They never change the pair, or take away a drop or a star.
- Each pair has its own steps, which last until a reload. Choosing a pair is no step, and restacking another pair's drop is a step of that pair.
- A link that differs from your own board is one step on from it, or from all A under the middle if you haven't played that pair. If you leave the link's board unchanged and come back from another pair, you find your own, and Redo has the link's.
- If another tab has changed a pair while you were on a different one, you come back to that tab's board, with your steps on either side of it.

### Challenges

- A challenge is a pair with one to six rows bolted to A or B. Its link gives the rows from the top, with x for a free one: `?challenge=17-71_xxBxxxAxxxxxB`. It's offered only if its pair passes inspection and some set-up that keeps the bolts wins. That's checked again whenever it's reopened.
- It starts with its free rows A, under the middle. No control, link or saved data moves a bolt. "All A", "All B", the dice and "Repeat" give each free row the letter that it would have had, and a dragged panel moves among the free rows.
- Your first three drops decide it. One that would earn a star wins, and three that wouldn't lose. A drop is spent at its release, in whichever tab, and the outcome is told when its last ball lands. After that, drops are free, nothing is hidden, and hints and "Show the best" work within the bolts.
- Until then, a set-up's forecast is hidden unless a drop on it has landed in this challenge. While you're in the challenge, that includes the "Expected" of a drop on the same set-up that you made elsewhere.
- **You could look the answer up in ordinary play,** by choosing or making the same pair and stacking it the same way. Nothing stops that.
- Each challenge has its own board and Undo steps. It never touches its pair's board or star, or adds to "Yours". Choosing a pair leaves it, and "Your challenges" or "Restack" brings it back. The address and "Copy link" give the challenge without your board.
- "New challenge" deals at random from a deck of 240, leaving out any that this browser has opened, and says so once there are none left. Each has a non-stock pair and three bolts. Its start loses, its best reaches 60%, at most 5% of its set-ups win, and at most one of the ten that repeat AB or BA wins.
- A challenge's drops follow the rules of "Your drops", but still count once they're cleared. So changing the board or reloading lands one at once, and another tab treats it as landed from its release. If two tabs release in the same instant, their order in that list settles which came first. A saved list that can't be read takes the spent drops with it.
- **A limit:** play goes on when the browser can't save, and the page says that it couldn't. A reload then gives back the challenge's drops that weren't saved.

## The rules, and how they're kept

The proofs cover the game's calculations and records. They leave three gaps, which all the rules below share:

- **Controls and the screen.** It's only tested that each control does what it says, and that the page shows what was worked out.
- **Saving, reloads and other tabs.** It's only tested that things are saved and read back, and that tabs hear of each other's changes and don't lose them. The same goes for full storage. Storage that can't even be read was only tried by hand.
- **Hangs and crashes.** A proof says what's true if the code finishes. That it does finish is only tested, except as the first rule says. Ranges and preconditions that couldn't be proved are checked as the page runs.

**Every ball ends in exactly one bin** (ball.stet, drop.stet). It's proved that a drop has 500 balls, that each goes one column left or right in every row, and that each pocket and bin counts just the landed balls whose paths end there. When all have landed, the two bins add up to 500. Working out the paths and landing the balls always finish, and can't crash unless the browser's call stack overflows. That the animation follows those paths, and goes on until all have landed, is only tested.

**Expected results come from the odds that the balls use** (board.stet, drop.stet, forecast.stet). Each ball draws a random ticket, with a digit for each row, and goes right where its digit is less than the peg's number. It's proved that a peg's odds are those of its row's panel in its column, and that every ball of a drop bounces as its ticket and the pegs of that drop's board say. It's also proved that the forecast for each pocket, and for each bin, is exactly how many of the 10¹³ tickets would take a ball there. That tickets are drawn evenly, and afresh for each drop, is only tested.

**Every release is listed once, with its own board and its true count** (stall.stet, ledger.stet, clerk.stet). It's proved that the balls on show fell through the board on show. Each release makes one record of that board and of how many balls win, and later play never alters it. Adding a tab's records to the list adds each missing one once, and nothing else. Only a clearing removes or renumbers a line. A tab shows every drop in its list under a number of its own, except the one that's still falling there. It's only tested that two releases never share an id, which is how they're told apart.

**A cleared drop never comes back** (ledger.stet, clerk.stet). It's proved that clearing empties the list. A tab that clears, or finds another tab's clearing, never adds its earlier drops again, and does add every later one. If its own clearing has been overwritten, it takes the cleared drops out again. It's only tested that it does so just once, and "Clearing the list" above gives the cases where a drop can still come back.

**Clearing changes no challenge, star or stack** (ledger.stet, spent.stet, clerk.stet, progress.stet). It's proved that emptying the list keeps each challenge's first three saved drops, and that the first three alone settle how a challenge stands. It's also proved that a tab notices whenever the list lacks one of its cleared drops that should count, and that adding those leaves none out. It's only tested that it then saves them, that later saves go on keeping them, and that stars and stacks stay and are saved.

**A star takes a winning drop on a winning stack** (round.stet, prizes.stet). It's proved that a drop earns one exactly when it's outside a challenge, more than 250 balls win, and its stack's chance is over a half. The page awards one for no other drop. It's only tested that an earned star is always given, to the right pair, and is hidden until the last ball lands.

**A pair is offered only if each panel loses alone and some mixture wins** (offer.stet, search.stet). Each pair is checked by calculation: the stall's own when the page is built, and home-made, linked or saved ones before they can be played. These are proved for every pair:

- One that passes has two panels that each lose alone from all five aims, and a stack that wins. The stall's board never has any other pair.
- A refusal is true, so no good pair is refused. Either the panel that it names ties or wins from some aim, or no order wins from any aim, and the chance that it quotes is the best there is.
- The search's best is unbeaten among all 40,960 set-ups, and its chance and the count of winners are exact. So is a panel's best chance alone.

A test of every possible panel shows that one that loses alone also drifts left on average.

**Each pair is found as you left it** (stacks.stet, game.stet). It's proved that keeping one pair's board loses or alters no other's, that choosing a pair alters none, and that a link's board replaces yours only if yours is all A under the middle and you've never changed it. The compiler also checks that only three functions set the board up: the one that saves it, the one that brings a pair back, and the one that opens a link (app.stet). Only one function saves a board as your change, and it's proved to be given two different boards. That those are the boards before and after your press is only tested, and so is that the workshop's draft is kept.

**No tab loses what another has saved** (stacks.stet, attempts.stet, prizes.stet, saving.stet). It's proved that merging two tabs' records keeps every pair, challenge and star of both, and the board that was changed later, and that a change counts as later than the one that it replaces. It's only tested that each tab merges when it should, and saves the result.

**Undo gives back what you had, and Redo what you undid** (trail.stet). It's proved that Undo after a step gives the board from before it, that Redo exactly reverses an Undo and Undo a Redo, that a step clears Redo, and that asking for the board that you have changes nothing. It's only tested that a long run of Undos goes back in order, that each control makes one step of the right pair, and where the steps stand when you come back to a pair.

**Every challenge that's offered can be won, and nothing moves a bolt** (bolts.stet, offer.stet, stall.stet). What's proved of pairs above is proved with any bolts too, for the set-ups that keep them: one that's offered has a winning set-up, a refusal is true, and the best chance and the count of winners are exact. It's also proved that the stall's board always keeps its challenge's bolts, whatever order it's asked for, and that each free row gets the letter that was asked for. Reading the bolts from a link, and where a dragged panel goes, are only tested. So is that a challenge is fit to be dealt, though the test tries every set-up of the whole deck.

**The first three drops decide a challenge** (progress.stet, attempts.stet). It's proved that each release records its challenge's bolts, and that a challenge counts just the recorded drops with its pair and bolts. It's won by the first of its first three that would earn a star, and lost if none would, once those have landed. As long as those records aren't lost, later drops never raise the number left or change the outcome. Keeping one challenge's board alters no other's. It's only tested that every spent drop is shown, and that a challenge leaves its pair's board alone.

**Until it's decided, only the forecasts that you've dropped on are shown** (progress.stet). It's proved that a set-up counts as hidden exactly when its challenge has no outcome yet, and no drop on it has landed in that challenge. That every part of the page and the canvas then hides its forecast is only tested.

Everything else is only tested: the explanation's figures, hints and the boards that they lead to, links, and controls, including that a double-click is one release. Tests read the canvas's pegs, streams, bins, marks and piles by their pixels. Its lettering goes through a port, where tests read each figure and its place, and pixels show that each kind of figure is really painted. The shapes of the letters and the confetti's motion were only checked by eye.

## The code

In site/src, the rules are in panel, board, bolts, ball, drop, forecast, search, offer, shelf, deck, stall, stacks, attempts, round, ledger, spent, clerk, progress, trail, hint, insight and link. None has vars or views. game, prizes and sharing hold the state, saving merges it with other tabs', picture/ paints the canvas, and views/ has the markup.

The page uses Stet's look, sortable, data_table, undo, tabs, dialog, toasts, tooltips and icons. It leaves out widgets/shortcuts, since there are few controls, and each can be reached by the keyboard already. "Your pairs" is a plain select and not a combobox, since a pair has no name to search by. "Clear the list" draws an AlertDialog and doesn't call `dialog.confirm`, whose words can't follow another tab's drops.
