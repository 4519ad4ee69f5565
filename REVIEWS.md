# Reviews

## 2027-01-08, of a3e518f

**No bug found.** Three limits that README.md names can hurt a player, and are listed below for the owner.

### What was tried

All of it was on the built page, in Chromium.

- **Two whole games,** one with the first rivals and one with drawn ones, each played until no pour could make it stronger (133 and 141). That was 143 pours, with random dice, misses, twins, hints and reloads, and Ruby or Sky was poured again 15 times. The counts, marks, verdicts, scores, hints and strengths all matched rules that were written separately, and a second tab kept the same dice.
- **Doing things twice:** double clicks and taps on "Stop pouring", "Plan it first", "Pour Ruby again", "Keep the old Ruby" and "See the whole circle", and on "Play again" in windows where "Give it up" opens under the pointer. No die was lost. One double tap in ten on "Stop pouring" also dropped the plan, on a busy machine, and that couldn't be repeated.
- **Saves** that were cut short, erased, out of order, too long or given false rivals, and storage that was full or forbidden. None put a false circle on the table or stopped the game.
- **Tabs:** two that finish a pour together, one that comes back by Back, and one that runs the build from before this ticket (f13ed4a).
- The keyboard, the 3,600 rolls, and a plan on a 390 by 664 phone, a 320 by 568 one and one that's held sideways.

### For the owner to decide

1. **Should the stronger circle be saved again when two tabs save at the same instant?** Open the ticket's circle of strength 32 in two tabs. Pour Ruby again as 1 2 2 2 7 7 in one (36), and Sky as 0 1 2 6 6 6 in the other (34), so that the last pips land together. In 3 tries of 8, the save was left with the 34 and the old Ruby, and its Strongest ever was 34. The first tab still showed 36, and neither had a notice, so nothing warns that a reload would lose that Ruby. A script timed this, and a person would seldom manage it.
2. **Is a false notice acceptable while a tab still runs the older build?** Open that circle in both builds, and pour Ruby again as 1 2 2 2 7 7 in the new one. The old tab says "Another tab began a different game, so this circle was cleared away.", though it has all twelve dice. Then plan Mint in the new tab, and take a hint in the old one. The new tab says the same, drops its plan and goes back to the finale. No die is lost.
3. **Should the player be told when a save can't be read?** Cut the last character off a save of twelve dice. The page opens on the first game with an empty scorecard, and says nothing. The next pour writes over the save. The old text is kept in storage as `progress.unread`, but the page has no way to get it back.

Two more were seen, which the owner has already settled. An erased save lets a second tab's New game clear an open circle, with a notice. And once a save has failed and another tab has saved, this tab's later dice aren't saved either, as it says: five dice were three after a reload.

### What's called proved

Each of these slips was made in a scratch copy of progress.stet. `stet prove` passed with every one, and a test caught every one. So README.md shouldn't call these three things proved:

- **Strongest ever is the circle's strength.** `record_set_by` gave half of it.
- **A save that has only its two rivals is opened, or taken up, as that game.** `Progress.standing` ignored such a save, and in another try `first_challenge` swapped the rivals.
- **A longer circle always replaces the saved one.** `Progress.pieces` counted a saved five as six, so the sixth die wasn't saved.

## 2027-01-08, a second review, of 72fe612

**Three bugs found.** The code is the same as in the review above, and this one looked where that one didn't. All of it was on the built page, in Chromium.

All three have since been fixed, with the hidden headline below and the first review's third question.

### Bugs, worst first

1. **If the browser is killed, the latest dice are lost without a word.**
   - **Input:** open the ticket's circle of strength 32, and pour the first six dice of its case 6 (Mint, Jade, Toffee, Lilac, Rose and Cobalt), for 81. That took 40 seconds at Steady. Five seconds later, kill all of the browser's processes with SIGKILL, as a crash or a forced quit would. Open the page again in the same profile.
   - **Right answer:** the circle of 81. README.md says that a die that works "is saved at once", and its limits on saving don't mention a crash.
   - **What it did:** it opened on a circle of 44, with only the new Mint. Five dice were gone, Strongest ever had fallen from 81 to 44, and there was no notice. That happened in 3 tries of 3.
   - A growing circle loses dice too. Seven dice came back as two or four in 4 tries of 4, when the kill came 1 or 10 seconds after the last pour. Nothing was lost by a normal quit, by a kill 30 or 70 seconds later, or when only one die had been poured after a long pause.
2. **In high-contrast mode, the grids of 36 pairings are blank.**
   - **Input:** turn on forced colors, as Windows' contrast themes do. Here Chromium emulated `forced-colors: active`. In the first game, pour 3 3 3 4 4 4.
   - **Right answer:** each grid shows who wins each pair of rolls. SPEC.md asks for "a grid showing every possible pair of rolls".
   - **What it did:** all 72 cells looked empty, in the light theme and the dark one, and so did the key beside the totals. Only the faces and the totals showed. In the dark theme, the falling pips and the counts "to pour" and "on face 1" are also nearly black on black, and the player times a press by those. In the light one, the Sound button can hardly be seen.
3. **On a phone, How to play opens at its end.** This one is small, since the player can scroll back.
   - **Input:** tap How to play on a 390 by 664 screen.
   - **Right answer:** it opens at its title, and the paragraph that says what the game is.
   - **What it did:** it opened 192 pixels down, with both out of sight. It was 285 pixels at 360 by 640, 402 at 320 by 568, and 328 at 844 by 390, so there the start of the instructions is hidden too. At 320 by 568, choosing Sky in the first game likewise opens with its title and all but a sliver of its grid out of sight, and the second die cut off at the right.

### Also seen, and not counted as bugs

- On a 390 by 664 phone, "Play again with new rivals" leaves the page scrolled down, with the new challenge's headline out of sight.
- With the browser's text at 24 pixels on that phone, the finale is wider than the screen, and a plan's scores and the grids' totals overlap.
- A die's dialog stays open on the old dice when another tab begins a new game.

### What was tried, and held

- **Saves from three real older builds** (205e5cd, b40629a and e382551). A game with drawn rivals was played to twelve in each, and all 30 saves opened with the same dice, order and challenge. Ruby or Sky could then be poured again, and outlasted a reload.
- **Timing:** the rate of each pace for the third die and the twelfth, and six awkward dice poured by the red lines alone, such as 0 0 0 0 0 21, 21 0 0 0 0 0 and 7 0 0 7 0 7. Also a processor that's six times slower, a minimized window, and a tab that's frozen mid-pour while another saves.
- **Input:** Space after clicks on disabled controls and after each dialog, Enter held down on New game, two thumbs at once, and a long press.
- **The 3,600 rolls on all twelve links,** whose totals added up and came near the grid's.
- **Thirteen screen sizes** from 320 by 568 to 1920 by 1080, and reduced motion.
