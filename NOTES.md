# Notes

## Open questions about the spec
- What does undo do once a spoke has snapped? Here a snap is final: neither that turn nor any before it can be undone, though later turns can. There are no spare spokes.
- Does "every wheel can be brought within tolerance" still hold after a snap? Here it's a promise about the wheel as it arrives.
- What does it cost to keep a customer waiting? Here it costs only a tip, and waiting is counted in turns of the wrench, not by the clock. The fee depends on the ride alone.

## Rules that must always hold
1. Undo gives me back exactly the wheel I had, unless that turn snapped a spoke.
2. Every wheel that arrives can be brought within tolerance by turning only its free spokes.
3. The ride depends on the tensions I left, and never on luck or on how I got there.
4. A wheel that the stand calls ready stays straight, and earns the whole fee.
5. A straighter ride never pays less.
6. A rusted spoke never turns.
7. Tightening a spoke pulls the rim to its side and toward the hub, and slackens its neighbors.
