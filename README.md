# Two Losing Peg Boards

A fairground stall has two kinds of sawtooth peg panel. A stack of either kind carries most balls left, into the losing bin, but the two can win if they're stacked in the right order. That's Parrondo's paradox, and this page lets you find it with your own hands.

The page is written in Stet, whose pages are experimental. It has only been tried in Chromium.

## Run it, and win a drop

You need Stet and Node 22.15 or later. Start the page from this folder:

    stet run

1. Open http://127.0.0.1:8080. On a first visit it shows the pair Zigzag, stacked all A, with an 11.6% chance that a ball wins.
2. Type `BA` in the box beside "Repeat", and press **Repeat**. The chance rises to 93.8%, and 468.8 balls are expected to win.
3. Press **Release 500 balls**. When the last one lands, about eight seconds later, the page says "You win! Two losers have made a winner." and Zigzag gets its star.

## How to play

- **Stack** thirteen panels. Click one to swap it for the other kind, drag its tab to move it, or type a pattern to repeat. A peg marked 7 sends seven balls in ten to the right.
- **Aim** the chute by dragging it, or with its arrows. **Undo** takes back any change to the stack or the chute.
- **Release** 500 balls, which is called a *drop*. They pile up against gold marks, which show the exact expected spread.
- **Read why** below the board, where your stack is compared with each panel alone, row by row. "Your drops" lists your results until you clear it.

There are four pairs of panels, and each has hints. You earn a pair's star when more than half the balls win on a stack that was expected to. You can also make a pair of your own, and copy a link to any stack.

For a harder game, press **New challenge**. Some rows are then bolted, the forecast is hidden, and you have three drops to win.

## What's proved, and what's only tested

The proofs cover the game's calculations and records, for every input. Three things lie outside all of them:

- It's only tested that each control does what it says, and that the page shows what was worked out.
- It's only tested that things are saved and read back, even when storage is full, and that tabs hear of each other's changes. Storage that can't even be read was only tried by hand.
- A proof says what's true if the code finishes. Except where noted below, it's only tested that it does. Ranges and preconditions that couldn't be proved are checked as the page runs.

**Every ball ends in exactly one bin.** It's proved that a drop has 500 balls, that each goes one column left or right in every row, and that each pocket and bin counts just the landed balls whose paths end there, so the two bins end up with 500. It's also proved that working out the paths and landing the balls always finish, and can't crash unless the call stack overflows. It's only tested that the animation follows those paths until all have landed.

**Expected results come from the odds that the balls use.** Each ball draws a random ticket with a digit for each row, and goes right where its digit is less than the peg's number. It's proved that every ball bounces as its ticket and its board's pegs say, and that the forecast for each pocket and bin is exactly how many of the 10¹³ tickets would take a ball there. It's only tested that tickets are drawn evenly, and afresh for each drop.

**A pair is offered only if each panel loses alone and some mixture wins.** It's proved that the board only ever has a pair whose panels each lose alone from all five aims, and which has a winning stack. It's also proved that every refusal is true, that the search's best is unbeaten among all 40,960 set-ups, and that the best chances and the count of winners are exact. A test of every possible panel shows that one that loses alone also drifts left on average.

**Every challenge that's offered can be won, and nothing moves a bolt.** What's proved of pairs is also proved with any bolts, for the set-ups that keep them. It's proved that the board always keeps its bolts, and that each free row gets the letter that was asked for. Reading bolts from a link and placing a dragged panel are only tested. So is that a challenge is fit to be dealt, though that test tries every set-up of the whole deck.

**The first three drops decide a challenge.** It's proved that a challenge counts just the recorded drops with its pair and bolts, and that its outcome follows the rule under "Challenges" below. As long as those records aren't lost, later drops never raise the number left or change the outcome. It's also proved which set-ups count as hidden. It's only tested that every part of the page then hides their forecasts, that every drop that counted is shown, and that a challenge leaves its pair's board alone.

**A star takes a winning drop on a winning stack.** It's proved that a drop earns one exactly when it's outside a challenge, more than 250 balls win, and its stack's chance is over a half. The page awards one for no other drop. It's only tested that an earned star is always given, to the right pair, once the last ball lands.

**Every drop is listed once, with its own board and its true count.** It's proved that each release makes one such record, which later play never alters, and that adding a tab's records to the list adds each missing one once and nothing else. Only a clearing removes or renumbers a line. A tab shows every drop under a number of its own, except the one that's still falling there. It's only tested that two drops never share an id, which is how they're told apart.

**A cleared drop never comes back, and still counts in its challenge.** It's proved that clearing empties the list and keeps each challenge's first three saved drops, which alone settle how it stands. It's also proved that a tab that knows of a clearing lists all of its later drops and none of its earlier ones, makes its own clearing again if it was overwritten, and notices when a cleared drop that should count is missing. It's only tested that it clears again just once, that it saves the missing drops and later saves keep them, and that stars and stacks stay. "Limits of saving" gives the exceptions.

**Each pair and challenge is found as you left it, whatever other tabs save.** It's proved that keeping one board alters no other, that choosing a pair alters none, and that a link's board replaces only an untouched one. It's also proved that merging two tabs' records keeps every pair, challenge and star of both, and the board that was changed later, and that a change counts as later than the one that it replaces. The compiler checks that just three functions put a board up, and that just one saves a board as your change, which is proved to be given two different boards. It's only tested that those are the boards before and after your press, that each tab merges when it should, and that the workshop's draft is kept.

**Undo gives back what you had, and Redo what you undid.** That's proved of a single step, and so is that a new step clears Redo, and that asking for the board that you have changes nothing. It's only tested that a long run of Undos goes back in order, that each control makes one step of the right pair, and where the steps stand when you come back to a pair.

Everything else is only tested, including the explanation's figures, hints, links and double-clicks. Tests read the canvas by its pixels, and its lettering through a port. The shapes of the letters and the confetti's motion were only checked by eye.

To check it all yourself, with Chromium installed, run these:

    stet prove                                  # proves the claims
    stet test                                   # runs the tests
    stet build && slow/tabs.py site/tmp/site    # races real tabs, with real full storage

## The rules in full

### The board

- A panel is one row of pegs, and the stack is always full. With thirteen rows, no ball can finish straight below the chute.
- The bins move with the chute: left of it loses, and right of it wins. So aiming chooses which pegs the balls meet, and never gives them a head start.
- A stack *loses* if a ball's chance of the losing bin is over a half, and *wins* if its chance of the winning bin is. It needn't drift right to win, and the explanation says when it doesn't. With many home-made pairs, such as 4543-2811, no stack does.
- If you change the board while balls are falling, they land at once on the old board, and the drop is listed.
- A double-click on "Release" is one drop. With reduced motion the balls land at once, so the same board ignores another press for three quarters of a second.
- The address holds the board. A link's board takes the place of your own only once you change its stack or its chute, unless yours is *untouched*, which means all A under the middle and never changed. A press that leaves the board as it was saves nothing.
- The stall's own pairs are inspected when the page is built. Any other pair, and every challenge, is inspected each time that it's played, whether it comes from the workshop, a link, "Restack" or storage.
- Every home-made or linked pair that you've played stays under "Yours", where it goes by its pegs, as in 18-71. The workshop's draft is kept until you play it or press Cancel.

### Your drops

- Drops are numbered in the order of their release, across all tabs and visits. Each is listed exactly once until you clear the list, and nothing else removes one.
- A drop and its star are saved as the balls leave the chute, so a reload or a closed tab loses neither, though the board comes back with no balls on it. The tab that they're falling in shows neither until the last one lands, but other tabs do.
- "Clear the list" asks first, and then empties the whole list, in every tab and for good. The next drop is number 1. Clearing is no Undo step, and it's disabled while the list is empty or this tab's balls are falling.
- Clearing changes no star, stack or challenge. A challenge's first three drops leave the list, but still count and still show in the challenge. They're the only drops that stay in storage, in a shorter form.

### Undo and Redo

- Each change to the stack or the chute is one step, whichever control made it. That includes "Show the best", "Restack", and each column that the chute is dragged through. What changes nothing is no step, and a new change clears what could be redone.
- Undo and Redo are changes like any other, so they're saved, and they land any falling balls. They never change the pair, or take away a drop or a star.
- Each pair has its own steps, which last until a reload. Choosing a pair is no step, and restacking another pair's drop is a step of that pair.
- A link that differs from your own board is one step on from it, or from all A under the middle if you haven't played that pair. If you leave the link's board unchanged and come back from another pair, you find your own, and Redo has the link's.
- If another tab has changed a pair while you were on a different one, you come back to that tab's board, with your steps on either side of it.

### Challenges

- A challenge is a pair with one to six rows bolted to A or B. Its link gives the rows from the top, with x for a free one, as in `?challenge=17-71_xxBxxxAxxxxxB`. It's offered only if its pair passes inspection and some set-up that keeps the bolts wins.
- It starts with its free rows A, under the middle. No control, link or saved data moves a bolt. "All A", "All B", the dice and "Repeat" give each free row the letter that it would have had, and a dragged panel moves among the free rows.
- Your first three drops decide it. One that would earn a star wins, and three that wouldn't lose. A drop is spent at its release, in whichever tab, and the outcome is told when its last ball lands. Another tab treats it as landed from its release. Once the challenge is decided, drops are free, nothing is hidden, and hints and "Show the best" work within the bolts.
- Until then, a set-up's forecast is hidden unless a drop on it has landed in this challenge. While you're in the challenge, that includes the "Expected" of a drop on the same set-up that you made elsewhere. Nothing stops you from looking the answer up in ordinary play.
- Each challenge has its own board and Undo steps. It never touches its pair's board or star, or adds to "Yours". Choosing a pair leaves it, and "Your challenges" or "Restack" brings it back. The address and "Copy link" give the challenge without your board.
- "New challenge" deals at random from a deck of 240, leaving out any that this browser has opened, and says so once there are none left. Each has three bolts, and a pair that isn't one of the stall's own. Its start loses, its best reaches 60%, at most 5% of its set-ups win, and at most one of the ten that repeat AB or BA wins.

## Tabs and storage

The browser keeps your drops, your stars, the workshop's draft, and the board that you last had for each pair and challenge.

### Two tabs

- No tab's save loses a pair, a challenge, a star or a drop that another has saved, even in the same instant. If both change one board, the later change is kept, whether or not there was room to save it then. Choosing a pair or opening a link is no change.
- If two tabs release in the same instant, the one whose save was overwritten puts its drop back under the next number. That order also settles which came first in a challenge.
- While the question about clearing is open, its number follows the other tabs. Their drops are cleared too, even those that are still falling or couldn't be saved.
- If one tab releases in the instant that another clears, that drop is either cleared or becomes number 1, and counts in its challenge either way. If its save overwrites the clearing, the tab that cleared does so again.

### Full storage

- A browser has room for about 26,000 to 28,000 drops, or 19,000 to 20,000 in challenges. By then a release can take a second to start.
- If storage is full or blocked, play goes on, and the page says that it couldn't save. Drops that couldn't be saved go in with the next one that can. But if another tab has saved a drop meanwhile, this tab keeps its own list, and goes on warning, until it's reloaded or the list is cleared.
- Clearing works when storage is full. Every open tab then saves the stars, boards and draft that it couldn't, whatever other tabs have saved meanwhile.
- After a clearing, every tab's unsaved drops count in their challenges. The saved drops come first, then those of the tab that cleared, and then the others'. So no drop is given back, but a tab's outcome can change to the one that they all now share.

### Limits of saving

- A reload loses whatever couldn't be saved, and so gives a challenge its unsaved drops back.
- A browser that's killed can lose about its last minute, including a clearing.
- A tab that's closed or reloaded in the instant of a save, its own or another tab's, can't put back what was overwritten. That can lose its latest drop, its clearing, or the drops that it had just saved after one. A pair, a stack or a star is only lost if the other tab goes in that instant too.
- A saved list that can't be read is set aside until the next clearing removes it, and a new one begins. The challenges then get their drops back.
- If storage is blocked, a clearing lasts only for the visit. A browser that refuses even a shorter list has the list removed, unless that would give a challenge its drops back, and then it counts as blocked.
- Other tabs only hear of a clearing that changes what's saved, so they keep their unsaved drops if there was never room for a list.
- A tab may still be running an old build. One from before "Clear the list" puts its own drops back, and loses the cleared ones of challenges. One from before boards were saved with their time says that it can't save a stack once a newer tab has saved one, and a stack that it left all A under the middle counts as untouched.

## The code

The program is in site/src. `stet run --watch` serves it as you edit, and `stet release` writes the site to site/dist.

The rules are in files that have no vars or views, and their claims are there too.

| Files | What they hold |
|-|-|
| panel, board, bolts, link | These describe a board or a challenge, and spell it for a link. |
| ball, cascade, forecast | These work out a ball's path, a drop's 500 balls (a `Cascade`), and the exact spread. |
| search, offer, shelf, deck, hint, insight | These inspect pairs, list the stall's own pairs and challenges, and work out the hints and the explanation. |
| stall, trail | These hold the board on show with its balls, and its Undo steps. |
| drop, ledger, cleared, clerk, progress | These hold one `Drop`, the list, the cleared drops that still count, one tab's part in keeping the list, and how a challenge stands. |
| kept, stacks, attempts | `Kept` is a board as the player left it. The other two list those of pairs and of challenges. |
| prizes, draft, merging | These hold the stars and the workshop's draft, and say what it takes to merge two tabs' values. |

The rest runs the page.

| Files | What they do |
|-|-|
| game, sharing | These set the board up, release the balls, and keep the address. |
| drop_list | This saves and clears "Your drops". |
| saved, merged_slot | The first lists everything else that the browser keeps, and says how to add to it. The second merges each with other tabs'. |
| app, views/, picture/, figures | These have the markup, paint the canvas, and format numbers. |

A file's tests are beside it, in a .tests file of the same name. Those that span several files are named for their subject: random_player, clearing_in_tabs, clearing_for_room and old_saves, which keeps players' saved data as fixed text. Their shared helpers are in helpers.tests, playing.tests and racing.tests.

The page uses Stet's look, sortable, data_table, undo, tabs, dialog, toasts, tooltips and icons. It leaves out widgets/shortcuts, since there are few controls, and the keyboard can already reach each. "Your pairs" is a plain select and not a combobox, since a pair has no name to search by. "Clear the list" draws an AlertDialog and doesn't call `dialog.confirm`, whose words can't follow another tab's drops.
