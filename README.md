# True the Wheel

True the Wheel is a repair game for the terminal. Each day, six customers bring bent bicycle wheels to your roadside stand. You give the spokes quarter turns, and each turn pulls the rim sideways, changes its roundness and slackens the neighboring spokes. Some spokes are rusted solid. Then the wheel is loaded and ridden, and you're paid for how straight it stays.

## Building and starting it
The game is written in Stet. Build it, and then start it in one of these ways.

    stet build
    tmp/main                       # a day picked at random
    tmp/main 42                    # day 42, which always brings the same wheels
    tmp/main --career my.career    # a career, which is the only kind of game that's saved

It looks best at 80 by 24 or larger, and shows every figure whole down to 47 by 24, with savings of up to $99,999.99. On a narrow screen, words may be shortened or wrapped, and the table of spokes scrolls.

## Your first repair
Start `tmp/main 1`. Nell arrives with her wheel. Press Enter to put it on the stand, where the table begins like this.

     Spoke   Turns  Tension          Wobble                  Roundness
     < > turn all   47-145 kgf       ±0.50 mm                ±0.50 mm
    > 1 L        ·   97  ██████      R 0.28      ┊  │█▌┊      -0.10      ┊ ▐│  ┊
      2  R       ·   97  ██████      R 0.90!     ┊  │███      -0.12      ┊ ▐│  ┊
      3 L        ·   89  █████▌      R 1.40!     ┊  │████▌    -0.08      ┊ ▐│  ┊
      4  R       ·  101  ██████▎     R 1.56!     ┊  │█████    -0.21      ┊ █│  ┊
      5 L        ·   85  █████▎      R 1.34!     ┊  │████▌    -0.03      ┊ ▐│  ┊

Each heading gives its limits, and a `!` marks a figure that's outside them. This rim leans right, and is worst at spoke 4. So loosen that R spoke, and tighten the L spokes beside it.

1. Press ↓ three times to choose spoke 4, and ← three times to loosen it.
2. Press ↓ to choose spoke 5, and → twice to tighten it.
3. Press ↑ twice to choose spoke 3, and → once. The stand says "Ready to ride."
4. Press Enter, and watch the ride. It ends with "Paid $8.00 of $8.00, and $2.00 tip".
5. Press Enter to see Nell off. Your takings are $10.00, and the next customer arrives.

## How to play
| Key | What it does |
|-|-|
| ↑ ↓, or k j | Chooses a spoke |
| →, l, + or = | Tightens it a quarter turn |
| ←, h or - | Loosens it a quarter turn |
| > | Tightens every free spoke a quarter turn |
| < | Loosens every free spoke that has any tension a quarter turn |
| u, Backspace or Ctrl-H | Undoes a turn, or a whole round |
| a | Gives advice, while the customer waits |
| Enter | Rides the wheel, asking first if it isn't ready, or carries on |
| b | Buys the next premises, on a career's closing screen |
| ? | Explains how to true a wheel |
| q | Quits. It asks first, except at the first customer's arrival and once the stand has closed. In a career it first saves, unless FILE is up to date, and asks only if that fails |
| Ctrl-C | Quits at once |

**Truing.** A wheel is ready once you've cleared every `!`. Its wobble and roundness are then within the customer's tolerance, and its tensions are safe for their load and road. Where the rim leans left, tighten an R spoke and loosen an L. At a flat spot (-), loosen one of each. A spoke snaps above 160, and that can't be undone.

**Rounds.** On a wheel that's slack or tight all over, `>` or `<` makes a *round*. Its turns happen all at once, so only the tensions that it ends with count. A round that would snap a spoke, or turn none, is refused.

**Pay.** It goes by the rim's worst wobble or roundness, at the start of the ride or after any leg. It falls evenly from the whole fee at the tolerance to nothing at three times that. The settlement says where the rim was worst, and lists the spokes that snapped or went slack.

**The tip.** A customer adds a quarter of the fee if the ride stays within tolerance and you kept within their patience, whether or not the wheel was ready. Waiting costs only the tip, and is counted in turns, not by the clock. A quarter turn costs one, a round costs one for each spoke that it turns, and advice that names a turn costs five. Nothing else costs any, and undo gives none back.

**Advice.** It names one turn, never a round, and chooses that spoke. If five single turns or fewer can make the wheel ready, it takes a shortest way. Further out, it heads for a cure that may be longer than yours. On a wheel that's far too tight, it says for free how many turns to undo, counting a round as one. Advice that you've paid for is free to see again until the customer leaves, or you make a turn, a round or an undo that isn't refused.

## A career
`--career FILE` resumes the career in FILE. If there's no such file, it starts one at the roadside with no savings, on DAY if you give one, or else on day 1.

Pay and tips go into your savings as each customer leaves. Advice that costs patience also costs $1.00, or all you have if that's less. Once each evening you can buy the next premises, whose terms start in the morning. Buying your own shop wins, and you can play on.

| Premises | Price | Fees | Tolerance | Patience |
|-|-|-|-|-|
| Market stall | $200 | double | three quarters | 5 turns less |
| Workshop | $600 | triple | half | 10 turns less |
| Your own shop | $1,200 | triple | half | 10 turns less |

Those terms are relative to the roadside's, with tolerances rounded down to 0.01 mm. A day brings the same wheels, loads and roads everywhere.

Every change is saved before it's shown. You come back to the same screen, spoke, advice, patience and undos, except that boxes are closed and a ride resumes at its settlement. If a save fails, play goes on, and every screen says "Not saved" until a later one works.

A save replaces only what this game last read or wrote in FILE. If you put anything else there during play, or point FILE's link at it, it's left as it is, and saves fail until it's gone or yours is back. If FILE is removed, the next change or q puts it back. The game looks just before it replaces the file, so a change in that very instant can be missed, and is then lost.

The game won't start, and exits with 1, if FILE can't be read or created, isn't a whole career, is being played by another game, or exists when DAY is given.

## What's proved
`stet prove` proves these rules of the game's actions. The proofs don't cover which key does what, the file or anything that's drawn, and they don't rule out a crash.

- **Undo** restores exactly the wheel from before a round, or before a turn that snapped nothing.
- **Every wheel that arrives can be trued** by its free spokes, at all premises, for the whole fee and the tip.
- **There's no luck.** For one customer, the same rim and tensions get the same ride and the same pay.
- **A straighter ride never pays less,** and a ready wheel earns the whole fee. Each customer pays once. The tip and the costs in patience are as described above.
- **Tightening a spoke** pulls the rim there to its side and toward the hub, and slackens each neighbor that's pulling. Loosening does the reverse. This leaves out a turn that snaps a spoke, and one that takes up or lets out slack, which can move the rim the other way or not at all.
- **A round** snaps nothing. It leaves the same wheel and wait as its turns made singly, in any order in which none is refused or snaps a spoke.
- **A rusted or snapped spoke** is never turned or mended, and no spoke snaps on the stand at 160 or less.
- **An advised turn** snaps nothing, and isn't paid for again until the wheel changes or the customer leaves. If a wheel has all its spokes and is one to five single turns from ready, with none refused and no snap, advice leaves it one turn nearer.
- **Savings** never go below zero, and change only by pay, tips, advice and purchases. You can buy only the next premises, once an evening, and their terms start in the morning.
- **A resumed career** has the day, savings, premises, screen, payments, wait and paid advice that were read from its file. Saving and reading them is only tested, and so is bringing back the wheel.

Some rules are checked as the game runs instead. It draws wheels until one is too bent to earn anything. More than five turns from ready, it names a turn only after checking that its cure would true the wheel. It also checks a file's checksum, moves and counts, and it checks for overflows and bad indexes.

## What's only tested
`stet test --scripts` runs the tests, which are all that cover the following.

- **The wheels.** All six wheels of all 9,999 days do arrive, and have advice when they do.
- **The figures.** These are how far a turn moves the tensions and the rim, that a spoke does snap above 160, what the road does, what a partly trued wheel earns, the day's takings, the table of premises and how a career starts.
- **Advice from further out.** Following it trues any wheel that has all its spokes, and it asks for the fewest undos that will do. The same wheel always gets the same turn.
- **Saving.** Coming back changes nothing. A change is saved before it's shown, and survives a kill or a power cut. A failed save leaves a whole file, and no save replaces another file. A second game is kept out, and a bad file is refused and left alone.
- **Quitting.** No single key but Ctrl-C loses a day that you've begun, and q never loses a career's work without asking.
- **The keys and the screens.** This includes the warning before a snap, the settlement, and the figures at 47 by 24.

Some of the tests play generated keys on both the game and a plain model of it (src/model.tests), and compare the figures, the pay, and the cost and length of advice.
