# True the Wheel

A repair game for the terminal. Six customers bring bent bicycle wheels to your roadside stand. You give the spokes quarter turns, and each one pulls the rim sideways, changes its roundness and slackens its neighbors. Some spokes are rusted solid. Then the wheel is loaded and ridden, and you're paid for how straight it stays.

    stet build
    tmp/main       # a day picked at random
    tmp/main 42    # day 42, which always brings the same wheels

It looks best at 80 by 24 or larger.

     Spoke   Turns  Tension          Wobble                  Roundness
                    80-134 kgf       ±0.40 mm                ±0.40 mm
    > 1 L       +2  116 ↑███████▎    L 0.44!↑    ▐██│  ┊      -0.32 ↑    ┊██│  ┊
      2  R       ·   96 ↓██████      L 0.35 ↑    ┊██│  ┊      -0.18 ↑    ┊ █│  ┊

Clear every `!` and the wheel is ready. Where the rim leans left, tighten an R spoke and loosen an L. At a flat spot (-), loosen one of each. A spoke snaps above 160.

| Key | What it does |
|-|-|
| ↑ ↓, or k j | Chooses a spoke |
| →, l or + | Tightens it a quarter turn |
| ←, h or - | Loosens it a quarter turn |
| u or Backspace | Undoes a turn |
| a | Gives advice, while the customer waits |
| Enter | Rides the wheel, or carries on |
| ? | Explains how to true a wheel |
| q | Quits |

## What's proved
- Undoing a turn that snapped nothing restores exactly the earlier wheel, and what could be undone before it.
- For every wheel that arrives, some turns of its free spokes bring it within tolerance, with nothing snapped and in time for the tip.
- The same rim with the same tensions gets the same ride and the same pay from a customer, however you got there. Only the tip depends on the time taken.
- A wheel that's ready stays as straight as it left the stand, and earns the whole fee.
- A straighter ride never pays less, and one that's out of tolerance pays less than the whole fee.
- A rusted or snapped spoke is never turned, and the turn that advice suggests never snaps one.

The proofs are about calls that return, so they don't rule out a crash. Overflows and indexes are checked at run time.

## What's only tested
- That all six wheels of all 9,999 days do arrive, and need work.
- How a turn changes the tensions and the rim, when a spoke snaps, and what the road does to a slack or tight one.
- That following the advice trues a wheel.
- The keys, the screens, the customer's patience and the day's takings.
