# True the Wheel

A repair game for the terminal. Six customers bring bent bicycle wheels to your roadside stand. You give the spokes quarter turns, and each one pulls the rim sideways, changes its roundness and slackens its neighbors. Some spokes are rusted solid. Then the wheel is loaded and ridden, and you're paid for how straight it stays.

    stet build
    tmp/main       # a day picked at random
    tmp/main 42    # day 42, which always brings the same wheels

It looks best at 80 by 24 or larger, and needs 47 columns to show all the figures.

     Spoke   Turns  Tension          Wobble                  Roundness
                    80-134 kgf       ±0.40 mm                ±0.40 mm
    > 1 L       +2  116 ↑███████▎    L 0.44!↑    ▐██│  ┊      -0.32 ↑    ┊██│  ┊
      2  R       ·   96 ↓██████      L 0.35 ↑    ┊██│  ┊      -0.18 ↑    ┊ █│  ┊

Clear every `!` and the wheel is ready. Where the rim leans left, tighten an R spoke and loosen an L. At a flat spot (-), loosen one of each. A spoke snaps above 160.

If five turns or fewer can make the wheel ready, advice takes a shortest way. Further out, it heads for a cure that may be longer than yours. On a wheel that's far too tight, it says how many turns to undo, for free.

| Key | What it does |
|-|-|
| ↑ ↓, or k j | Chooses a spoke |
| →, l or + | Tightens it a quarter turn |
| ←, h or - | Loosens it a quarter turn |
| u or Backspace | Undoes a turn |
| a | Gives advice, while the customer waits |
| Enter | Rides the wheel, or carries on |
| ? | Explains how to true a wheel |
| q | Quits. It asks first, except at the first customer's arrival and once the stand has closed |
| Ctrl-C | Quits at once |

## What's proved
- **Undo.** Undoing a turn that snapped nothing restores exactly the earlier wheel, and what could be undone before it, even if you've chosen another spoke or taken advice since.
- **Every wheel can be trued.** A wheel arrives with every spoke whole. Some turns of its free spokes bring it within tolerance with nothing snapped, and making them earns the whole fee and the tip.
- **No luck.** The same rim with the same tensions gets the same ride and the same pay from a customer, however you got there.
- **Pay.** It goes by the rim's worst wobble or hop, at the start or after any leg of the ride. A straighter ride never pays less, and only one that stays within tolerance earns the whole fee. A wheel that's ready gets no worse on the road, so it always does. The customers come in order, and each pays once, as they leave, for the wheel as it then stands.
- **The tip.** It's a quarter of the fee if the ride stays within tolerance and the wait was within the customer's patience, whether or not the wheel was ready. Otherwise there's none.
- **Patience.** A quarter turn costs one turn of it, and advice that names a turn costs five. Nothing else costs any, not even asking again while that advice is showing, and nothing gives any back.
- **Advice near the end.** If a wheel needs work and has all its spokes, and five turns or fewer can make it ready with none refused and no snap, then advice names a turn. That turn leaves it one turn nearer.
- **A turn.** Tightening a spoke pulls the rim at that spoke to its side and toward the hub, slackens each neighbor that's pulling, and leaves the other spokes alone. Loosening does the reverse. This leaves out a turn that snaps a spoke, or that takes up or lets out slack, which can move the rim the other way, or not at all (see NOTES.md).
- **Rust and snaps.** A rusted or snapped spoke is never turned, and no turn or undo mends one. No spoke snaps on the stand at 160 or less, and the turn that advice suggests is for the spoke that it chooses, and never snaps one.

The proofs stop at the game's actions in src/app.stet. They don't cover which key does what, or anything that's drawn. They're about calls that return, so they don't rule out a crash.

## What's checked at run time
- That a wheel arrives too bent to earn anything. The game draws wheels until one is.
- That heading for the cure would true a wheel that's more than five turns from ready. If it wouldn't, the advice is to undo.
- Overflows and indexes.

## What's only tested
- That all six wheels of all 9,999 days do arrive, and have advice as they do.
- How far a turn moves the tensions and the rim, that a spoke does snap above 160, what the road does to a slack or tight one, and how much of the fee a partly trued wheel earns.
- That the number of undos in advice is the fewest that will do, and that following advice, undos included, trues any wheel that has all its spokes.
- That the same wheel always gets the same advice.
- That no single key but Ctrl-C ends a day that you've begun, and that no key reaches the wheel behind the question.
- That the stand warns of just the turns that would snap a spoke.
- The keys, that they can't touch a wheel during its ride, the screens, and adding up the day's takings.

One test plays generated keys on the game and on a plain model (src/model.tests), and compares the figures on the screen, from the table of spokes to the pay. In another, the model tries every way of up to five turns, and finds none shorter than advice's.
