# Reviews

## 2027-01-08, at b8f58c6: no bug found

### What I tried
- **Rounds.** The ticket's eight cases in the built game, rounds until refused in both directions, and `>` and `<` behind each box.
- **Advice.** Up to 250 random turns, rounds and undos on each of 2,760 wheels, at all premises. On the 2,601 that kept their spokes, following advice trued every one, 77 times by way of undos. The slowest answer took 0.2 s. Saving and resuming along the way changed nothing.
- **A career,** in the built game, from day 9,997 to the win, with a kill at one settlement each day. The savings matched my own sum after every customer and purchase.
- **The file.** Cut at every length, and 712 changes of one byte with the checksum mended. Links, a pipe, devices, odd names, a file from before rounds, a second game, and a file that's moved, removed or replaced during play. A failing write, and 150 stops by signal during play.
- **The terminal.** 2,500 random inputs while resizing from 0 by 0 to 200 by 70, a hangup, and redirected input and output.

### For the owner to decide
None of these is a bug, since NOTES.md or README.md allows each, but they could hurt a player. Worst first, with turns written as in TICKET.md.

1. **A file that's put in FILE's place during play is overwritten, with no warning.** I moved a won career over a new one that was open, and pressed ↓. The won career was gone. The same happened to a text file, which the game would have refused at the start. Should that be "Not saved" instead?
2. **If FILE is removed during play, q loses the career without asking,** unless something has changed since. The screen never says "Not saved". Should q save it again first?
3. **A refused round wipes advice that was paid for.** Day 1, Finn: `>` twice, `a`, `>`, `a`. The third `>` is refused, and the same advice takes the tip's turns from 17 to 12. In a career it costs another $1.00. The ticket says that a refused round "changes nothing and costs nothing". Should the advice stay, or be free the second time?
4. **A held key runs past the warning of a snap.** Day 1, Nell: eight presses of → in a burst snap spoke 1 for good, and the warning is up for just the last. A held `>` stops safely. Should a turn that would snap a spoke need a second look?
5. **"Undo 1 turn" can mean a whole round** (the open question in NOTES.md). Day 9, Nell: 1 to 5 +11 each, a turn of each at a time, and advice says to undo 5 turns. After `<` and `>` the wheel is the same, and it says to undo 1 turn, which is 16 quarter turns. Both counts are right. But "the same wheel always gets the same advice", in NOTES.md, holds only for the turn that it names.
6. **Tightening a slack spoke can move the rim outward,** though the help says inward. Day 1, Nell: 4 -13, 3 +3, 4 +1 takes the roundness at spoke 4 from +1.34 to +1.42. The stand does say that the spoke is slack.

## 2027-01-08, at 4bc4a43: one small bug

This looked where the review above didn't. Its six questions are still open.

### Bug: 47 columns don't show all the figures
- **Input.** In a terminal of 47 by 24, play day 1. Make 4 -3, 5 +2, 3 +1, 14 +1 on Nell's wheel and ride it. Ride the other five untouched.
- **Right answer.** The ledger shows Nell's tip of $2.00, since README.md says that the game "needs 47 columns to show all the figures".
- **What it did.** Her line ends in `$8.00    $…`, and no tip can be read. The ledger needs 50 columns. The day's total is right.
- **The title line too.** At that size, start `--career d/c`, remove the folder d, and press Enter. The savings are cut to `Savings …`. With 9999 as DAY, the warning itself is cut to `Not sav…`, though every screen should say "Not saved".

### What I tried
- **Small screens.** The arrival, stand, help, settlement and ledger at 47 by 24, 60 by 16 and 80 by 12.
- **What's drawn,** in the built game, for 96 customers on 16 random days. The arrows, the `!` marks and their counts agreed with the figures after each of 412 moves. So did each settlement's worst figure, lists of spokes and pay, and the takings.
- **A bad disk,** by making the built game's system calls fail: access denied, a read error, no locks, a full disk, and a failed sync or rename. Also a sync that took 40 s, and a kill just before and after the rename. The career always stayed whole, a failed save said so, and the next save cleared away a kill's leftover draft.
- **Several games.** Four started at once on one FILE, 200 times, and never did two get in. Three times none did. A game that's stopped by Ctrl-Z keeps others out, and so does one that's reached by a hard link, until its first save parts the two names.
- **Keys.** A paste, the mouse, capitals, keys with modifiers, other terminals' codes, and a snap or a ride in the same burst as q or Ctrl-C.
- **Advice to undo.** On 40 days' wheels, tightened at random to about the top of the safe range, it said "far too tight" only if a spoke was above that range. After 20,000 turns it still answered at once, though it had only 24 to count back.

### For the owner to decide
1. **Pointing a link at another career during play destroys that career.** Make `one` on day 5 and `two` on day 7, and play `--career current`, a link to `one`. Run `ln -sf two current`, and press ↓ at the stand. Both files now hold day 5, with no warning. NOTES.md allows it, as it does the first question above, but here nobody moved or wrote to the file that's lost. Should the game keep to the file that it opened?
2. **Backspace doesn't undo on a terminal that sends Ctrl-H for it.** Nothing happens, and u still works. Should Ctrl-H undo too?
