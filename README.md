# True the Wheel

A repair game for the terminal. Six customers bring bent bicycle wheels to your roadside stand. You give the spokes quarter turns, and each one pulls the rim sideways, changes its roundness and slackens its neighbors. Some spokes are rusted solid. Then the wheel is loaded and ridden, and you're paid for how straight it stays.

    stet build
    tmp/main       # a day picked at random
    tmp/main 42    # day 42, which always brings the same wheels
    tmp/main --career my.career    # a career that's saved

It looks best at 80 by 24 or larger, and shows every figure whole down to 47 by 24, with savings of up to $99,999.99. On a narrow screen, words may be shortened or wrapped, and the table of spokes scrolls.

     Spoke   Turns  Tension          Wobble                  Roundness
     < > turn all   80-134 kgf       ±0.40 mm                ±0.40 mm
    > 1 L       +2  116 ↑███████▎    L 0.44!↑    ▐██│  ┊      -0.32 ↑    ┊██│  ┊
      2  R       ·   96 ↓██████      L 0.35 ↑    ┊██│  ┊      -0.18 ↑    ┊ █│  ┊

Clear every `!` and the wheel is ready. Where the rim leans left, tighten an R spoke and loosen an L. At a flat spot (-), loosen one of each. A spoke snaps above 160.

On a wheel that's slack or tight all over, `>` or `<` makes a *round*: a quarter turn of every spoke that will take one. Its turns happen all at once, so only the tensions that it ends with count. It costs a turn of patience for each spoke turned, and one `u` takes it all back. A round that would snap a spoke, or turn none, is refused and costs nothing.

If five single turns or fewer can make the wheel ready, advice takes a shortest way. Further out, it heads for a cure that may be longer than yours. On a wheel that's far too tight, it says how many turns to undo, for free, counting a round as one. It never suggests a round.

Once you've paid for advice, asking again is free until you make a turn, a round or an undo that isn't refused, or the customer leaves. It shows the same advice and chooses its spoke again, even after you come back to a career. The price beside the key doesn't change.

After the ride, the settlement says where the rim was worst, and lists the spokes that snapped or went slack.

| Key | What it does |
|-|-|
| ↑ ↓, or k j | Chooses a spoke |
| →, l or + | Tightens it a quarter turn |
| ←, h or - | Loosens it a quarter turn |
| > | Tightens every free spoke a quarter turn |
| < | Loosens every free spoke that has any tension a quarter turn |
| u, Backspace or Ctrl-H | Undoes a turn, or a whole round |
| a | Gives advice, while the customer waits |
| Enter | Rides the wheel, or carries on |
| b | Buys the next premises, on a career's closing screen |
| ? | Explains how to true a wheel |
| q | Quits. It asks first, except at the first customer's arrival and once the stand has closed. In a career it first saves, unless FILE is up to date, and asks only if that fails |
| Ctrl-C | Quits at once |

## A career
`--career FILE` resumes the career in FILE. If there's no such file, it starts one at the roadside with no savings, on DAY if that's given, or else on day 1.

Pay and tips go into your savings as each customer leaves. Advice that costs patience also costs $1.00, or all you have if that's less. Each evening you can buy the next premises, whose terms start in the morning. Buying your own shop wins, and you can play on.

| Premises | Price | Fees | Tolerance | Patience |
|-|-|-|-|-|
| Market stall | $200 | double | three quarters | 5 turns less |
| Workshop | $600 | triple | half | 10 turns less |
| Your own shop | $1,200 | triple | half | 10 turns less |

Those terms are relative to the roadside's, with tolerances rounded down to 0.01 mm. A day brings the same wheels, loads and roads everywhere.

Every change is saved before it's shown. You come back to the same screen, spoke, advice, patience and undos, except that boxes are closed and a ride resumes at its settlement. If a save fails, play goes on, and every screen says "Not saved" until a later one works.

A save replaces only what this game last read or wrote in FILE. If you put anything else there during play, or point FILE's link at it, it's left as it is, and saves fail until it's gone or yours is back. If FILE is removed, the next change or q puts it back. The game looks just before it replaces the file, so a change in that very instant can be missed, and is then lost.

The game won't start, and exits with 1, if FILE can't be read or created, isn't a whole career, is being played by another game, or exists when DAY is given.

## What's proved
- **Undo.** Undoing a round, or a turn that snapped nothing, restores exactly the earlier wheel, even if you've chosen another spoke or taken advice since. You can then undo whatever you could before.
- **Every wheel can be trued.** At all premises, a wheel arrives with every spoke whole. There's a way to bring it within tolerance by turning its free spokes, which snaps nothing and earns the whole fee and the tip.
- **No luck.** For a given customer, the same rim with the same tensions gets the same ride and the same pay, however you got there.
- **Pay.** It goes by the rim's worst wobble or hop, at the start or after any leg of the ride. A straighter ride never pays less, and only one that stays within tolerance earns the whole fee. A wheel that the stand calls ready always earns it. The customers come in order, and each pays once, as they leave, for the wheel that you gave them.
- **The tip.** It's a quarter of the fee if the ride stays within tolerance and the wait was within the customer's patience, whether or not the wheel was ready. Otherwise there's none.
- **Patience.** A quarter turn costs one turn of it, a round one for each spoke that it turns, and advice that names a turn costs five, unless you've already paid for it. Nothing else costs any, and nothing gives any back.
- **Paying once.** Advice stays paid for through choosing other spokes, and through turns, rounds and undos that are refused. Asking again then costs no patience or money, shows the same turn and chooses its spoke. After one that isn't refused, it's no longer paid for.
- **Advice.** When it names a turn, it chooses that spoke, and the turn snaps nothing. If a wheel has all its spokes and is one to five single turns from ready, with none refused and no snap, advice names a turn that leaves it one nearer. That advice trues a wheel from further out is only tested.
- **Savings.** They're never below zero. They go up by just the pay and tip as a customer leaves. They go down by the price of premises that you buy, and by $1.00 (or all you have, if that's less) when advice costs patience. Nothing else that you do changes them.
- **Moving up.** You can buy only the next premises, at closing, and once an evening at most. If you ask then and have the price, you get them. Customers have the terms of the day's premises, which change only in the morning. The win records the career's count of days, which goes up by one each morning. The figures in the table above are only tested, as is that a career starts on its first day with no savings.
- **Coming back to a career.** If the game resumes, it has the day, savings, premises, screen, day's payments, time waited and paid advice that it read from the file. That it saves and reads them rightly is only tested. So is that your wheel comes back as you left it, with its snaps and undos.
- **A turn.** Tightening a spoke pulls the rim at that spoke to its side and toward the hub, slackens each neighbor that's pulling, and leaves the other spokes alone. Loosening does the reverse. This leaves out a turn that snaps a spoke. It also leaves out one that takes up or lets out slack, which can move the rim the other way, or not at all.
- **A round.** It turns every free spoke, or when loosening, every free spoke with tension, and no others. It snaps none. It's refused only if it would turn none, or leave a whole spoke above 160, and then it changes neither the wheel nor the wait. It leaves the same wheel, and costs the same patience, as its turns made one at a time in any order in which none is refused or snaps a spoke. Neither it nor its undo changes the chosen spoke.
- **Rust and snaps.** A rusted or snapped spoke is never turned, and no turn, round or undo mends one. No spoke snaps on the stand at 160 or less.

These proofs are about the game's actions, in src/app.stet and src/snapshot.stet. They don't cover which key does what, the file, or anything that's drawn, and they don't rule out a crash.

## What's checked at run time
- That a wheel arrives too bent to earn anything. The game draws wheels until one is.
- That heading for the cure would true a wheel that's more than five turns from ready. If it wouldn't, the advice is to undo.
- That a career's file has the right checksum, that its turns and rounds are ones that the stand allows, and that its counts are in range.
- Overflows and indexes.

## What's only tested
- That all six wheels of all 9,999 days do arrive, and have advice as they do, at all premises.
- How far a turn moves the tensions and the rim, that a spoke does snap above 160, what the road does to a slack or tight one, and how much of the fee a partly trued wheel earns.
- That the number of undos in advice is the fewest that will do, and that following advice, undos included, trues any wheel that has all its spokes.
- That advice always names the same turn for the same wheel. The number of undos depends on how you got there.
- That no single key but Ctrl-C loses a day that you've begun, and that no key reaches the wheel behind the question.
- That coming back to a career changes nothing. After each generated key, a test saves and resumes the game, and compares the whole of it.
- That a change is saved before it's shown, and survives a kill or a power cut. That a failed save leaves a whole file, and that a second game is kept out, even during a save.
- That a save replaces nothing but this game's last one, whatever is moved, copied or linked into its place.
- That q either asks first or leaves the whole career in FILE, whatever has happened to the file, its folder or the disk.
- That bad files are refused and left alone, and that none crashes the game.
- Where the settlement says the rim was worst, and its lists of spokes.
- What the stand says of a round, and the arrows after one.
- That every figure, and "Not saved", is whole at 47 by 24 or larger.
- That the stand warns of just the turns that would snap a spoke.
- The keys, that they can't touch a wheel during its ride, the screens, and adding up the day's takings.

One test plays generated keys, rounds included, on the game and on a plain model (src/model.tests), and compares the figures on the screen, from the table of spokes to the pay, at all premises. A second compares what advice costs, with other keys and coming back in between. In a third, the model tries every way of up to five turns, and finds none shorter than advice's.
