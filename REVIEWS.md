# Reviews

## 2027-01-08, at b8f58c6: no bug found

### What I tried
- **Rounds.** The ticket's eight cases in the built game, rounds until refused in both directions, and `>` and `<` behind each box.
- **Advice.** Up to 250 random turns, rounds and undos on each of 2,760 wheels, at all premises. On the 2,601 that kept their spokes, following advice trued every one, 77 times by way of undos. The slowest answer took 0.2 s. Saving and resuming along the way changed nothing.
- **A career,** in the built game, from day 9,997 to the win, with a kill at one settlement each day. The savings matched my own sum after every customer and purchase.
- **The file.** Cut at every length, and 712 changes of one byte with the checksum mended. Links, a pipe, devices, odd names, a file from before rounds, a second game, and a file that's moved, removed or replaced during play. A failing write, and 150 stops by signal during play.
- **The terminal.** 2,500 random inputs while resizing from 0 by 0 to 200 by 70, a hangup, and redirected input and output.

### For the owner to decide
None of these is a bug, since NOTES.md or README.md allows each, but they could hurt a player. Worst first, with turns written as in TICKET.md.

1. **A file that's put in FILE's place during play is overwritten, with no warning.** I moved a won career over a new one that was open, and pressed ↓. The won career was gone. The same happened to a text file, which the game would have refused at the start. Should that be "Not saved" instead?
2. **If FILE is removed during play, q loses the career without asking,** unless something has changed since. The screen never says "Not saved". Should q save it again first?
3. **A refused round wipes advice that was paid for.** Day 1, Finn: `>` twice, `a`, `>`, `a`. The third `>` is refused, and the same advice takes the tip's turns from 17 to 12. In a career it costs another $1.00. The ticket says that a refused round "changes nothing and costs nothing". Should the advice stay, or be free the second time?
4. **A held key runs past the warning of a snap.** Day 1, Nell: eight presses of → in a burst snap spoke 1 for good, and the warning is up for just the last. A held `>` stops safely. Should a turn that would snap a spoke need a second look?
5. **"Undo 1 turn" can mean a whole round** (the open question in NOTES.md). Day 9, Nell: 1 to 5 +11 each, a turn of each at a time, and advice says to undo 5 turns. After `<` and `>` the wheel is the same, and it says to undo 1 turn, which is 16 quarter turns. Both counts are right. But "the same wheel always gets the same advice", in NOTES.md, holds only for the turn that it names.
6. **Tightening a slack spoke can move the rim outward,** though the help says inward. Day 1, Nell: 4 -13, 3 +3, 4 +1 takes the roundness at spoke 4 from +1.34 to +1.42. The stand does say that the spoke is slack.
