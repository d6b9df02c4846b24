# Notes

## Rules that must always hold
1. Undo gives me back exactly the wheel I had, unless that turn snapped a spoke. A snap is final: neither that turn nor any before it can be undone, though later turns can.
2. Every wheel, as it arrives, can be brought within tolerance by turning only its free spokes. That isn't promised after a snap.
3. The ride depends on the tensions I left, and never on luck or on how I got there.
4. A wheel that the stand calls ready stays straight, and earns the whole fee.
5. A straighter ride never pays less.
6. A rusted spoke never turns.
7. Tightening a spoke that's pulling draws the rim to its side and toward the hub, and slackens its neighbors. Taking up slack may move the rim the other way, or not at all.
8. When the wheel is within five turns of ready, each advised turn leaves it one turn nearer. Only turns that aren't refused and snap nothing count.
9. Following advice, undoing as many turns as it says, trues any wheel that has all its spokes, and snaps none.
10. No single key but Ctrl-C can end a day that I've begun.

## Other rules
- "Within tolerance" covers wobble and roundness at every spoke, and a range of tensions that's safe for the customer's load and road.
- Pay goes by the worst wobble or hop at any point of the ride. It falls evenly from the whole fee at the tolerance to nothing at three times that, and every wheel arrives at least that bent.
- The tip is a quarter of the fee, for a ride that stays within tolerance after a wait that's within the customer's patience.
- Waiting costs only the tip, and is counted in turns of the wrench, not by the clock.
- A quarter turn costs one turn of patience, and advice five. Undo and a refused turn cost none, and undo gives none back.
- Loosening a spoke tightens its neighbors, and can snap one, even a rusted one. The stand warns of any turn of the chosen spoke that would snap one, whatever else it's saying, but allows it.
- A spoke with no tension can't be loosened further.
- A snapped spoke holds nothing on the road, so it nearly always costs the whole fee. There's no advice for such a wheel.
- The same wheel always gets the same advice. More than five turns from ready, it heads for the cure that the wheel was built with, which may not be the nearest.
- That far out, advice gives a turn only if heading for the cure would true the wheel. On a wheel that's too tight for that, it gives the fewest undos after which the wheel is ready or advice names a turn. Advice that gives no turn is free, and undoes nothing itself.
- An arrow beside a wobble or a hop says whether it got bigger (↑) or smaller (↓), whichever side it's on. There's none if its size changed by less than 0.03 mm.
- On each leg, the ride counts the spokes that snapped, or if none did, those that went slack. One that snapped earlier counts as slack.
- A wheel that isn't ready is ridden only after the player confirms it.
- Only y, n and Esc answer "Quit and lose today's work?". It takes the place of any open box, costs no patience and changes nothing, though a ride runs on behind it.
- Nothing is saved. Takings start again each day, and day 1 follows day 9,999.
