# Two Losing Peg Boards

A fairground stall has two kinds of sawtooth peg panel. A stack of either one carries most balls left, into the losing bin. Stacked in the right order, they win. That's Parrondo's paradox, and this page lets you find it with your own hands.

It's written in Stet, whose pages are experimental. It has only been tried in Chromium.

    stet run --watch    # serves the page, and prints its address
    stet prove          # proves the claims
    stet test           # runs the tests, which need Node 22.15 and Chromium
    stet release        # writes the site to site/dist

## How to play

- **Stack** thirteen panels. Click one to swap it for the other kind, drag its tab to move it, or type a pattern to repeat. A peg marked 7 sends seven balls in ten to the right.
- **Aim** the chute, by dragging it or with its arrows.
- **Release** 500 balls. They pile up against gold marks, which show the exact expected spread.
- **Read why,** below the board. It compares your stack with each panel alone, and shows what either panel would do with the balls that reach each row.

There are four pairs, each with hints. You get a pair's star when more than half the balls win, on a stack that was expected to. You can also make a pair of your own, and copy a link to any stack.

## What the brief left open

- A panel is one row of pegs, and the stack is always full. With thirteen rows, no ball can finish straight below the chute.
- The bins move with the chute: left of it loses, and right of it wins. So aiming chooses which pegs the balls meet, and never gives them a head start.
- A stack *loses* if a ball's chance of the losing bin is over a half, and *wins* if its chance of the winning bin is.
- If you change the board while balls are falling, they land at once on the old board, and the result goes in "Your drops".
- The address holds the board, and the browser keeps your stars. The list of drops lasts until you reload.

## The rules, and how they're kept

The proofs are about calls that return. That the code doesn't panic is only tested.

**Every ball ends in exactly one bin** (ball.stet, drop.stet). It's proved that a drop has 500 balls, that each goes one column left or right in every row, and that each pocket and bin counts just the landed balls whose paths end there. When all have landed, the two bins add up to 500. That the animation follows those paths, and goes on until all have landed, is only tested.

**Expected results come from the odds that the balls use** (forecast.stet). A ball's path is settled by a ticket of thirteen digits. It's proved that the forecast for each pocket, and for each bin, is exactly how many of the 10¹³ tickets would take a ball there. Both ask one function for a peg's odds. It's only tested that this finds the peg that's posted, and that a drop uses the board on show and draws its tickets evenly.

**A pair is offered only if each panel loses alone and some mixture wins** (offer.stet). Each pair is checked by calculation: the stall's own when the page is built, and home-made or linked ones before they can be played. It's proved that a pair which passes has two panels that each lose alone from all five aims, and a stack that wins. It's only tested that good pairs do pass, that the search of all 40,960 set-ups finds the best and counts the winners, and that the page plays nothing else.

Everything else is only tested: the explanation's figures, hints, links, stars and controls. Tests read the canvas's pegs, streams, bins, marks and piles by their pixels. Its lettering and the confetti's motion were only checked by eye.

## The code

In site/src, the rules are in the files named above, with panel, board, search, shelf, hint, insight and link. None has vars or views. game, prizes and sharing hold the state, picture/ paints the canvas, and views/ has the markup.

The page uses Stet's look, sortable, data_table, tabs, dialog, toasts, tooltips and icons. It leaves out widgets/shortcuts, since there are few controls, and each can be reached by the keyboard already.
