# Reviews

## 2027-01-08, of a3e518f

**No bug found.** Three limits that README.md names can hurt a player, and are listed below for the owner.

### What was tried

All of it was on the built page, in Chromium.

- **Two whole games,** one with the first rivals and one with drawn ones, each played until no pour could make it stronger (133 and 141). That was 143 pours, with random dice, misses, twins, hints and reloads, and Ruby or Sky was poured again 15 times. The counts, marks, verdicts, scores, hints and strengths all matched rules that were written separately, and a second tab kept the same dice.
- **Doing things twice:** double clicks and taps on "Stop pouring", "Plan it first", "Pour Ruby again", "Keep the old Ruby" and "See the whole circle", and on "Play again" in windows where "Give it up" opens under the pointer. No die was lost. One double tap in ten on "Stop pouring" also dropped the plan, on a busy machine, and that couldn't be repeated.
- **Saves** that were cut short, erased, out of order, too long or given false rivals, and storage that was full or forbidden. None put a false circle on the table or stopped the game.
- **Tabs:** two that finish a pour together, one that comes back by Back, and one that runs the build from before this ticket (f13ed4a).
- The keyboard, the 3,600 rolls, and a plan on a 390 by 664 phone, a 320 by 568 one and one that's held sideways.

### For the owner to decide

1. **Should the stronger circle be saved again when two tabs save at the same instant?** Open the ticket's circle of strength 32 in two tabs. Pour Ruby again as 1 2 2 2 7 7 in one (36), and Sky as 0 1 2 6 6 6 in the other (34), so that the last pips land together. In 3 tries of 8, the save was left with the 34 and the old Ruby, and its Strongest ever was 34. The first tab still showed 36, and neither had a notice, so nothing warns that a reload would lose that Ruby. A script timed this, and a person would seldom manage it.
2. **Is a false notice acceptable while a tab still runs the older build?** Open that circle in both builds, and pour Ruby again as 1 2 2 2 7 7 in the new one. The old tab says "Another tab began a different game, so this circle was cleared away.", though it has all twelve dice. Then plan Mint in the new tab, and take a hint in the old one. The new tab says the same, drops its plan and goes back to the finale. No die is lost.
3. **Should the player be told when a save can't be read?** Cut the last character off a save of twelve dice. The page opens on the first game with an empty scorecard, and says nothing. The next pour writes over the save. The old text is kept in storage as `progress.unread`, but the page has no way to get it back.

Two more were seen, which the owner has already settled. An erased save lets a second tab's New game clear an open circle, with a notice. And once a save has failed and another tab has saved, this tab's later dice aren't saved either, as it says: five dice were three after a reload.

### What's called proved

Each of these slips was made in a scratch copy of progress.stet. `stet prove` passed with every one, and a test caught every one. So README.md shouldn't call these three things proved:

- **Strongest ever is the circle's strength.** `record_set_by` gave half of it.
- **A save that has only its two rivals is opened, or taken up, as that game.** `Progress.standing` ignored such a save, and in another try `first_challenge` swapped the rivals.
- **A longer circle always replaces the saved one.** `Progress.pieces` counted a saved five as six, so the sixth die wasn't saved.
