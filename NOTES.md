# Notes

## Rules that must always hold
1. Undo gives me back exactly the wheel I had before a turn or a round, unless that turn snapped a spoke. A snap is final: neither that turn nor anything before it can be undone, though later turns and rounds can.
2. At all premises, every wheel, as it arrives, can be brought within tolerance by turning only its free spokes, in time for the tip. That isn't promised after a snap.
3. The ride depends on the tensions I left, and never on luck or on how I got there.
4. A straighter ride never pays less, and a wheel that the stand calls ready stays straight and earns the whole fee.
5. A rusted or snapped spoke never turns, by itself or in a round.
6. Tightening a spoke that's pulling draws the rim to its side and toward the hub, and slackens its neighbors. Taking up slack may move the rim the other way, or not at all.
7. A round never snaps a spoke. It leaves the same wheel, and costs the same patience, as making its turns one at a time in any order in which none is refused or snaps a spoke.
8. At all premises, following advice, pressing u as many times as it says, trues any wheel that has all its spokes, and snaps none. Within five turns of ready, each advised turn leaves it one turn nearer, counting only single turns that aren't refused and snap nothing.
9. I never pay twice for advice without changing the wheel in between.
10. My savings are exactly my pay and tips, less what I've spent, and never below zero.
11. No single key but Ctrl-C can lose a day that I've begun. q never loses a career's work without asking.
12. Every change to a career is saved before it's shown, or else the screen says "Not saved".
13. Leaving a saved career and coming back changes nothing that happens next. It never takes back a snap, a wait or a ride, and nobody pays twice.
14. No file crashes the game, and only one game plays a career at a time. A file that's refused is left as it was, and a save destroys nothing but this game's own earlier save.

## Other rules
### At the stand
- Every wheel arrives at least three times as far out as the roadside's tolerance, judged by its ride.
- Loosening a spoke can snap a neighbor, even a rusted one. The stand warns of any turn of the chosen spoke that would snap one, whatever else it's saying, but allows it.
- A spoke with no tension can't be loosened further.
- A round is refused even for a rusted spoke that it would pass over and snap. The stand names the lowest spoke that would snap, and gives no warning beforehand.
- Neither a round nor its undo changes which spoke is chosen.
- What the stand says of a refused turn or round takes the place of any advice on the screen.
- A snapped spoke holds nothing on the road, so it nearly always costs the whole fee. There's no advice for such a wheel, or for one that's ready.
- Advice to undo gives the fewest undos after which the wheel is ready or advice names a turn, and undoes nothing itself. Their number depends on how the wheel got there.
- The price beside the key for advice is what new advice would really cost, even once this wheel's is paid for. With less than $1.00 saved, the $1.00 rule shows above that, unless a warning needs the row.
- An arrow beside a wobble or a roundness says whether it got bigger (↑) or smaller (↓), whichever side it's on. There's none if its size changed by less than 0.03 mm.
- With no turns of patience left, the stand says "tip if ridden now".

### The ride and the day
- On each leg, the ride counts the spokes that snapped, or if none did, those that went slack. One that snapped earlier counts as slack.
- The settlement finds the worst place by the exact figures, and not the rounded ones. Ties go to the earliest moment, then the lowest spoke, then wobble.
- The settlement's snapped spokes include those that snapped on the stand, and aren't listed as slack too. It leaves out an empty list.
- A customer leaves, and their money is counted, at the Enter after the settlement.
- Takings start again each day, and day 1 follows day 9,999.
- The days that a career has lasted count the first and the current one, whatever their numbers.
- Money has a comma from $1,000.00 up.

### Boxes
- Only y, n and Esc answer the question about quitting. It takes the place of any open box, costs no patience and changes nothing, though a ride runs on behind it.
- A box covers whatever is behind it, figures included, but "Not saved" always shows. Below 80 columns the help starts with its figures, and the rest scrolls.

### A career's file
- If FILE holds the career as it stands, q writes nothing and quits, even while the screen says "Not saved". The exception is a save that failed at its last step, and that a power cut could take back, which q makes again.
- After a save fails, the next change tries again, even if it only chooses another spoke. A career that can be read but not written opens, and its saves fail.
- A save may replace an exact copy of this game's last save, unless another game is playing that copy, but not an older save of the same career. If FILE is a link to nothing, the save goes where the link leads.
- A career's file holds at most 1 MiB, which is about 250,000 turns or rounds of one wheel that haven't been undone. Past that a save fails, and a larger file isn't a career.
- A new FILE is made before the game takes over the terminal, so it's there even if that then fails.
