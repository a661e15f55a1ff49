# Reviews

## 2027-01-08, of 533dbad

No wrong score, lost game or panic was found. There are two bugs in aiming, and a small one in the
layout. Games are written as in a link, after `?game=`.

### What was tried

All of it was on the served page in Chromium, by mouse, keys and touch.

- 60 random whole games, alone and with a friend, with clearing and mostly with commissions, against
  a separate model of the rules. At each move the open plots, previews, points, progress and save
  agreed. None of them met Ring road, Fish market, Old town or Cosmopolitans.
- The ticket's cases 1 and 6 in part, and its links. Garbled and overlong links, and odd river numbers.
- Two tabs, Back, blocked storage, two unreadable saves in a row, and killing the browser.
- Double clicks on dialogs, held keys, pinching and panning with Clear, and Undo in the time-lapse.
- Windows from 320 to 1920 pixels wide, and dark mode.

### Bugs, worst first

1. **Moving the mouse to Build can turn a bridge into two piers.**
   - Input: at 1280 by 800 or 1920 by 1000, open `664.alone.sG7.bF7-35.sC5.sD5` and click E5. The
     notebook says "Joins with a pavilion". Move the mouse in a straight line to Build, and click.
   - Right answer: the pavilion. The player read that preview and chose no other, and SPEC.md says
     that the joint is as previewed.
   - What happened: the aim swung to 12° upstream as the mouse crossed the river, and stayed there.
     The heading changed to "A hopeless miss", and the click played `bE5-12`: "Gone fishing".
   - Likewise E5 in `1.alone.sH5.sG4.bF513.sC5.sD5` offers a kink, and builds a pavilion. Undo mends
     either, if the player notices.
2. **A mouse that's lying on the river decides where the keyboard's aim starts.**
   - Input: at 1280 by 800, open `1.alone.sH3.sG3.bF3-23.sC2.sD2`, and leave the mouse at (442, 230).
     Go to E2 by Tab and the arrows, and press Enter twice, without touching the mouse.
   - Right answer: a stair, `bE20`, as when the mouse is elsewhere. README.md says that aiming starts
     on an aim that joins, if any does.
   - What happened: the first Enter showed "A hopeless miss" at 12° downstream, and the second played
     `bE212`, which made two piers.
3. **On a phone that's held sideways, a zoom button covers a plot.**
   - Input: at 915 by 412, open `2c.alone`, choose House, and tap the middle of J9, which is empty.
   - Right answer: a house on J9.
   - What happened: the map zoomed in, and nothing was built. Without commissions it's I9's middle
     that's covered, there and at 926 by 428 and 932 by 430.

### For the owner to decide

README.md gives each of these, or the rule that it follows from.

- **Clear refuses some houses that the ticket says it removes.** With Clear, F6 in this game has no
  dot, and a click says "Fish market is met, and has to stay met. It needs this house." So a house
  that's in the way can still cost every move since, which is what the ticket set out to cure.
  `14c.alone.sC8.sC9.sD9.sH8.sG7.bF837.bE90.sB1.sC1.sG2.bF2-23.sG6.sD1.bE1-12.sC2.sG5.bF5-35.hF6.sC3.sC4.sD4.hG4.hF4.hJ9.bE4-12.sB9.sB4.hF1.hG1.hH1.hE5.hE3`
- **After a crash, a friend's link is dropped without a word.** The browser was killed a second after
  a move, and started again on a link that had one more move. The page showed the recovered game with
  no message, and the link's move wasn't in it. That happened in all six tries with a link, four of
  them to a different game.
- **A friend's link can play your turn and clear your houses, unasked.** With `1.friend.hC5.hC4.hA1`
  saved, the link `1.friend.hC5.hC4.hA1.hF1.hF2.hF3.xC5.xC4.xA1` opens with no question or notice.
- **A finger clears a house at once.** It never sees "Clearing this house gives up 3 points" first.

## 2027-01-08, of c7161a3, a second look

The code is the same as above, so those bugs still stand. This review looked elsewhere, and found
three more, one of which loses a game without warning. It found no wrong score or panic.

### What was tried

The release build, in Chromium. Fingers and the pen were emulated, and no real device was used.

- 82 whole games with commissions, most of them between friends, against a separate model. They
  followed the tests' written-out games, half with random changes late on, and had 179 clearings.
  Each of the nine commissions was met at least three times. The shares, progress, "Meets" notes,
  houses' previews, Clear's dots, arrows and save agreed at every move, and the marks at every fourth.
  That covers two gaps in README.md: arrows between friends, and which clearings a commission forbids.
- The tests that pin the rivers, aims and old saves, run as JavaScript. They passed.
- Short windows, large text, forced colors, a processor slowed six times, and swiping over the map.
- A finger on each buoy of two quays on a phone, and a pen. Holding Enter on Undo and on New game,
  and Ctrl+Z in dialogs.
- Full storage, Copy link over plain HTTP and in the time-lapse, and links with something added.

### Bugs, worst first

1. **In a short window, New game can wipe a game before its warning is ever in view.**
   - Input: at 844 by 390, which is a phone held sideways, open `1.alone.sC5.sD5.bE50`. Press New
     game, change the river number to 7, and press Enter in that field.
   - Right answer: the player sees "This will replace the game that you're playing" first. README.md
     says that New game warns first if any move has been made, and that it's final.
   - What happened: the warning and both buttons were out of sight, with the warning 120 pixels below
     the dialog's bottom edge. Enter saved `7c.alone` over the game, and Undo couldn't bring it back.
   - Likewise for a finished game, at 915 by 412, and with a mouse at 640 by 400, which is 1280 by 800
     zoomed to 200%.
2. **A pen's first tap on a buoy builds it, and not the joint that's previewed.**
   - Input: at 1024 by 768, open `1.alone.sH3.sG3.bF3-23.sC2.sD2`, and tap E2 with a pen that doesn't
     hover. The notebook says "Joins with a stair". Tap the downstream buoy once.
   - Right answer: that aim's preview, with nothing built, as for a finger. README.md says "You see
     what will come of it before you build", and SPEC.md that the joint is as previewed.
   - What happened: the one tap played `bE212`, and made two piers. Other buoys that would miss or
     wait did the same. Undo mends it.
3. **A link replaces a save that can't be opened, and the player is never told.**
   - Input: set "stet-account/:unsent/game" in localStorage to `"1.alone.sC5.zZ9"`, which stands for
     a damaged save or a later version's. Then open the link `2.alone.hA1`.
   - Right answer: "Your last game can't be opened", as when the page is opened without a link.
     README.md says that the player is told.
   - What happened: the link's game opened with no notice or question, then or on the next visit.
     The old save was kept under "game.unread".

### For the owner to decide

- **Enter can clear a different house from the one that the notebook describes.** README.md names
  the gap: that the page plays the move that you meant is only tested. In
  `1.alone.sC5.sD5.bE50.sH5.sG4.bF513.hE6.hE4.hF4.hF6.hD4.hD6.hG5`, click E6, press C, and point at
  G5. The notebook says "Clearing this house gives up 2 points", and Enter clears E6, which scores 3.
  Both plots are outlined, and E6 does have the focus.
