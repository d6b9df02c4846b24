# Notes

## Rules that must always hold
1. Undo gives me back exactly the wheel I had before a turn or a round, unless that turn snapped a spoke. A snap is final: neither that turn nor anything before it can be undone, though later turns and rounds can.
2. At all premises, every wheel, as it arrives, can be brought within tolerance by turning only its free spokes, in time for the tip. That isn't promised after a snap.
3. The ride depends on the tensions I left, and never on luck or on how I got there.
4. A wheel that the stand calls ready stays straight, and earns the whole fee.
5. A straighter ride never pays less.
6. A rusted spoke never turns.
7. Tightening a spoke that's pulling draws the rim to its side and toward the hub, and slackens its neighbors. Taking up slack may move the rim the other way, or not at all.
8. When the wheel is within five turns of ready, each advised turn leaves it one turn nearer. Only single turns that aren't refused and snap nothing count.
9. At all premises, following advice, pressing u as many times as it says, trues any wheel that has all its spokes, and snaps none.
10. No single key but Ctrl-C can lose a day that I've begun. q never loses a career's work without asking.
11. Leaving a saved career and coming back changes nothing that happens next. It never takes back a snap, a wait or a ride, and nobody pays twice.
12. My savings are exactly my pay and tips, less what I've spent, and never below zero.
13. Every change to a career is saved before it's shown, or else the screen says "Not saved".
14. No file crashes the game, a file that's refused is left as it was, and only one game plays a career at a time.
15. A round never snaps a spoke, and never turns a rusted or snapped one.
16. A round leaves the same wheel, and costs the same patience, as making its turns one at a time in any order in which none is refused or snaps a spoke.
17. A save destroys nothing but this game's own earlier save.
18. I never pay twice for advice without changing the wheel in between.

## Other rules
- "Within tolerance" covers wobble and roundness at every spoke, and a range of tensions that's safe for the customer's load and road.
- Pay goes by the worst wobble or hop at any point of the ride. It falls evenly from the whole fee at the tolerance to nothing at three times that, and every wheel arrives at least that bent, even by the roadside's tolerance.
- The tip is a quarter of the fee, for a ride that stays within tolerance after a wait that's within the customer's patience.
- Waiting costs only the tip, and is counted in turns of the wrench, not by the clock.
- A quarter turn costs one turn of patience, a round one for each spoke that it turns, and advice five. Undo and a refused turn or round cost none, and undo gives none back.
- Loosening a spoke tightens its neighbors, and can snap one, even a rusted one. The stand warns of any turn of the chosen spoke that would snap one, whatever else it's saying, but allows it, even from a held key.
- A spoke with no tension can't be loosened further.
- A round tightens every free spoke, or loosens every free spoke that has any tension as the key is pressed. Only the tensions that it ends with count, so it may be allowed where one of its turns alone would snap a spoke.
- A round is refused if it would turn no spoke, or would snap any, even a rusted one that it passes over. The stand names the lowest, and gives no warning beforehand. What it says takes the place of any advice on the screen, as for a refused turn.
- One u takes back a whole round. Neither that nor the round changes which spoke is chosen.
- A snapped spoke holds nothing on the road, so it nearly always costs the whole fee. There's no advice for such a wheel.
- The same wheel always gets the same advised turn, but the number of undos may differ. Advice is never a round. More than five turns from ready, it heads for the cure that the wheel was built with, which may not be the nearest.
- That far out, advice gives a turn only if heading for the cure would true the wheel. On a wheel that's too tight for that, it gives the fewest undos after which the wheel is ready or advice names a turn. Advice that gives no turn is free, and undoes nothing itself.
- "Undo N turns" means N presses of u, even where one takes back a round.
- With less than $1.00 saved, the stand shows what advice would really cost beside its key, and the $1.00 rule above that, unless a warning needs the row.
- An arrow beside a wobble or a hop says whether it got bigger (↑) or smaller (↓), whichever side it's on. There's none if its size changed by less than 0.03 mm.
- On each leg, the ride counts the spokes that snapped, or if none did, those that went slack. One that snapped earlier counts as slack.
- The settlement says where the rim was worst, by the exact figures and not the rounded ones. Ties go to the earliest moment, then the lowest spoke, then wobble, so a perfect wheel was worst in wobble at spoke 1.
- The settlement lists the spokes that are snapped, on the stand or the road, and separately any others that went slack. It leaves out an empty list.
- With no turns of patience left, the stand says "tip if ridden now".
- A wheel that isn't ready is ridden only after the player confirms it.
- Only y, n and Esc answer "Quit and lose today's work?" or "Quit and lose unsaved work?". The question takes the place of any open box, costs no patience and changes nothing, though a ride runs on behind it.
- Without `--career`, nothing is saved. Takings start again each day, and day 1 follows day 9,999.
- The days that a career has lasted count the first and the current one, whatever their numbers.
- Pay and tip go into the savings at the Enter that sees the customer off, and not at the settlement.
- Once I've bought premises, that evening's closing screen offers nothing more, and b does nothing.
- A box covers whatever is behind it, figures included, but "Not saved" always shows. Below 80 columns the help starts with its figures, and the rest scrolls.
- Money has a comma from $1,000.00 up.
- If FILE holds the career as it stands, q quits at once and writes nothing, even while the screen says "Not saved". The exception is a save that failed at its last step, and that a power cut could take back, which q makes again.
- After a save fails, the next change tries again, even if it only chooses another spoke. A career that can be read but not written opens, and its saves fail.
- A save replaces only a file that holds exactly what this game last read or wrote at FILE, and that no other game is playing. So an exact copy will do, but an older save of the same career won't. If FILE is missing, the next save puts it back, and if it's a link to nothing, where the link leads.
- A career's file holds at most 1 MiB, which is about 250,000 turns or rounds of one wheel that haven't been undone. Past that a save fails, and a larger file isn't a career. Nor is one that's been damaged.
- A new FILE is made before the game takes over the terminal, so it's there even if that then fails.
