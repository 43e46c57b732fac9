# Reviews

The four bugs below have since been fixed, and the owner has settled the questions. README.md says what holds now.

## 2027-01-08, at 4f5d4d3

I found two bugs. Both take full storage, two tabs, and a press of "Clear the list". I found no fault in the spec's three rules.

### Bugs

To drop is to release and skip. These were seen in the built site, in Chromium, with its real quota. Neither needs quick clicks: "Clear" was pressed a second or more after the last drop.

**1. Clearing gives a challenge its drops back, and a lost one can then be won.**

- *Input.* Open `?challenge=17-71_xxBxxxAxxxxxB` in one tab, and `?challenge=18-71_xxxBxxAxxxxxB` in another. Have storage full: 28,490 saved Zigzag drops do it, or 10,000 and filler, as in the ticket's case 7. Drop once in the second tab. Drop three times in the first, which says "Challenge lost." Clear the list in the first.
- *Right answer.* It's still lost. README.md says that "every challenge stands as it did", and that clearing works when storage is full. Its limit for unsaved drops is about a reload, and there was none. With one tab, or with the second in ordinary play, it does stay lost.
- *What it did.* The first tab goes to "3 drops left", its forecast is hidden again, and the warning that it couldn't save goes away. Reload, repeat BA and drop: "Challenge won in 1." Clearing from the second tab gives that tab's drop back instead. The drops came back in every run where both challenges had unsaved ones, over a dozen in all.

**2. Clearing takes away a star and a stack.**

- *Input.* Start with 10,000 saved drops and the rest of storage full, as in case 7, and open the page in two tabs. In the second, choose Ripsaw, press "Show the best" and drop. In the first, repeat BA on Zigzag and drop. Each tab shows its own new star. Clear the list in the first.
- *Right answer.* Both stars and both stacks stay, and are saved now that there's room. The ticket says "Nothing else changes. I keep my stars, my stacks", and README.md says that whatever couldn't be saved is tried again.
- *What it did.* Zigzag's star vanishes at once, and neither tab warns of anything unsaved any more. On the next visit only Ripsaw has a star, and Zigzag's stack is all A. That was so in 15 runs of 15, with the second tab in view or hidden.

### For the owner to decide

README.md names or allows each of these, and each could hurt a player.

- **A damaged list resets every challenge, without a word.** With the saved list cut short by five characters, "Your drops" was empty, and a challenge with one drop left had three. Nothing on the page said why.
- **A reload gives back a challenge's unsaved drops.** With full storage, "Challenge lost." became "3 drops left". The page had warned that it couldn't save.
- **A tab that couldn't save can stay that way once there's room.** If another tab has saved a drop meanwhile, one challenge reads "lost" in the first tab and "2 drops left" in the other. Stacks do the same, even after a clearing: the tab goes on warning, and its later stacks are gone on the next visit.
- **A cleared drop can stay or come back** in these ways, though the ticket says never:
  - One tab clears within about 0.1 s of another's release, and is closed at once. All 15,000 drops came back. With the tab left open, they never did.
  - There was never room to save a list. The other tab went on listing its drop.
  - The browser refuses every write, and the list has a challenge's drop. It's back after a reload. I had to fake this, since Chromium takes the shorter write.
  - A tab still runs the build from before clearing. It kept its list and said that it couldn't save, but harmed nothing that was saved.
- **A rollback to that build gives challenges their cleared drops back.** A lost one had three left, and after a drop there, the new build didn't restore them.

### What else I tried

- Eighty random pairs, half with bolts, against a separate calculation. The 42 refusals were right. For the other 38, so were the exact spread, the count of winners, the best chance and where the hints led, and each drop had 500 balls near its forecast.
- 900 random steps in three tabs, against a model: drops, reloads in mid-drop, clearings, challenges, Restack, Undo and Redo. Lists, stars, bolts, outcomes and hidden forecasts all agreed.
- Going Back to a cached page after a clearing, blocked storage, malformed links, a draft across a reload, a drop left to fall by itself, and widths from 320 to 1,280 px.
- Clearing 22,001 drops from full storage in one tab, which took 0.3 s and saved that tab's unsaved star and stack.
- Two slips in a scratch copy, which the claims of clerk.stet and ledger.stet both let through: every save forgetting the challenges' cleared drops, and an overwritten clearing being made again without limit. README.md now says that those parts aren't proved.

## 2027-01-08, again, at 356b8dc

I looked where the review above didn't, and found two more bugs. Both can lose a player's stack, and neither needs full storage or a clearing. The code hasn't changed, so the two above are still open. I found no fault in the spec's three rules.

### Bugs

These were seen in the built site, in Chromium. Each starts with nothing saved, and neither gives any warning.

**3. Opening a link can erase what another tab saves meanwhile: a pair under "Yours", or a change to a stack.**

- *Input.* From another site, middle-click `?board=18-71_BA_0` and `?board=3715-327_BA_0`, so that they load together. On a connection where the page's script takes 1.5 s to arrive, the clicks can be a second apart. Drop once in each tab, which earns 18-71 its star. Close both, open the page with no link, and choose "Yours".
- *Right answer.* Both pairs are there. README.md says that "Every home-made or linked pair that you've played stays under 'Yours'", and its only exception for two tabs is when they play the same pair.
- *What it did.* One pair was gone. Where I looked, that was 18-71, and so its star was nowhere to be seen. It happened in 10 runs of 10 with the links opened together, and in 10 of 10 on the slow connection. On a fast one, links half a second apart were safe. "Restack" on the pair's drop brings it back, but only until the list is cleared.
- *A stack goes the same way.* On Zigzag, press "All B". Open `?board=18-71_BA_0` in a background tab, and swap Zigzag's top panel while that loads. Choose Ripsaw, and then Zigzag. It should be ABBBBBBBBBBBB, and was all B in 17 runs of 18, with the swap 0.13 to 0.19 s after the link was opened.

**4. A press that changes nothing lets a link's stack replace your own.**

- *Input.* On Zigzag, repeat BBA. Open `?board=17-71_AB_1`, drop, and press "Restack" on that drop. The stack and the chute stay just as the link gave them. Then open the page with no link.
- *Right answer.* BBABBABBABBAB, under the middle. README.md says that "A link's stack only takes the place of your own once you change it", and that what changes nothing is no step. Without the "Restack", that's what comes back.
- *What it did.* It showed the link's ABABABABABABA, 1 right, and BBA was gone. A reload of the link's tab has Undo disabled too. Repeating AB on that link does the same, and so does "All A" on `?board=17-71_A_0`.

### For the owner to decide

- **A browser that's killed undoes the latest play, and even a clearing.** I cleared four drops and then lost a challenge. With Chromium killed 2 s or 20 s later, the four cleared drops were back, the two newer ones were gone, and "Challenge lost." was "2 drops left". After 70 s, or an ordinary quit, all was kept. The browser writes to disk late, but README.md doesn't give this among its limits, and the ticket says that a cleared drop never comes back.
- **With reduced motion, a double-click on "Release" spends two of a challenge's three drops,** on the same set-up. Without that setting it spends one.
- **On a phone, a tap near the top or bottom edge of a bolted row's tab swaps the free panel next to it.** No bolt moves, and Undo takes it back. A tap in the middle does nothing, as it should.

### What else I tried

- About a hundred drags of a panel by mouse and by emulated touch, with no bolts and past three sets of them, and a click near both edges of every row. Also moving a panel by keyboard, changing pair with one lifted, and dragging the chute.
- The explanation's shares of bounces that go right, and all thirteen close-ups, on 25 random boards against a separate calculation. They agreed.
- 7,800 drops on one Misfits board. Each had 500 balls and was saved with the count on show, and the pockets and the scatter of the counts fit the exact spread.
- 130 drops sorted by five columns, with "Restack" from a second page, and a clearing from there.
- 15,000 drops across 238 challenges, where nothing took much over a second, and dealing the deck's last challenge.
- Three challenge links opened together, which were all kept. A tab that was frozen through two clearings, which put nothing back.
- What a screen reader is given while a forecast is hidden, which had none of its figures, and 240 quick changes followed by a reload.
