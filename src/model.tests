// A slow, plain version of one repair, for against_model.tests to compare the game with. It takes
// its rules from README.md and NOTES.md, and must not call the game's code or use its constants, or
// it would share a slip.
import ./order { Order }
import ./rim { Shape }
import ./wheel { Spoke, Wheel }

type Spokes = [Spoke; 16]

pub data Model {
  order: Order,
  bare_rim: Shape,
  spokes: Spokes,
  patience_left: Int,
  selected: Int = 0,
  turns: [Int; 16] = [0; 16],
  // For each turn or round that can be undone, the spokes and turns before it, and the spoke that
  // undoing it chooses.
  past: List<(Spokes, [Int; 16], Int?)> = [],
  savings: Int = 0,
  // The spoke and the sign of the advice that's been paid for since the wheel last changed.
  advice: (Int, Int)? = none,
}

pub fn Model.new(order: Order, wheel: Wheel, patience: Int) -> Model {
  Model { order, bare_rim: wheel.bare_rim, spokes: wheel.spokes, patience_left: patience }
}

// Changes the roadside's terms to those of the premises with this name.
pub fn Model.move_to(edit self, premises: Str) {
  (times, percent, turns_less) = match premises {
    "roadside" => (1, 100, 0)
    "market_stall" => (2, 75, 5)
    else => (3, 50, 10)
  }

  @order.fee *= times
  @order.tolerance = @order.tolerance * percent / 1000 * 10
  @patience_left -= turns_less
}

pub fn Model.tension(self, at: Int) -> Int {
  if @spokes[at].condition is :snapped { 0 } else { max(0, @spokes[at].stretch) }
}

// `sign` is 1 to tighten the selected spoke, and -1 to loosen it.
pub fn Model.turn(edit self, sign: Int) {
  if @spokes[@selected].condition is not :free or (sign < 0 and @tension(@selected) == 0) { return }

  @past.push((@spokes, @turns, @selected))
  @patience_left -= 1
  @advice = none
  @turns[@selected] += sign
  for (steps, gain) in [(0, 8), (1, -2), (15, -2)] {
    at = (@selected + steps) % 16
    @spokes[at].stretch += sign * gain
    if @tension(at) > 160 {
      @spokes[at].condition = :snapped
      @past.clear()
    }
  }
}

// Makes a round's turns one by one, and looks for a snap only at the end. Returns what the stand
// says.
pub fn Model.go_around(edit self, sign: Int) -> Text {
  var spokes = @spokes, turns = @turns, count = 0
  for at in 0..16 {
    if @spokes[at].condition is :free and (sign > 0 or @tension(at) > 0) {
      for (steps, gain) in [(0, 8), (1, -2), (15, -2)] {
        spokes[(at + steps) % 16].stretch += sign * gain
      }

      turns[at] += sign
      count += 1
    }
  }

  if count == 0 { return "There's no spoke to turn." }
  for at, spoke in spokes {
    if spoke.condition is not :snapped and spoke.stretch > 160 {
      return "That would snap spoke {at + 1}."
    }
  }

  @past.push((@spokes, @turns, none))
  (@spokes, @turns) = (spokes, turns)
  @patience_left -= count
  @advice = none
  "{if sign > 0 { "Tightened" } else { "Loosened" }} {count} spoke{if count > 1 { "s" } else { "" }}."
}

pub fn Model.undo(edit self) {
  (spokes, turns, chosen) = @past.pop() else return
  (@spokes, @turns) = (spokes, turns)
  @selected = chosen else @selected
  @advice = none
}

// The model can't work advice out, so it's told what this wheel's would be. Returns what the stand
// says.
pub fn Model.take_advice(edit self, offered: (Int, Int)) -> Text {
  if @advice is none {
    @patience_left -= 5
    @savings = max(0, @savings - 100)
  }

  (spoke, sign) = @advice else offered
  (@advice, @selected) = ((spoke, sign), spoke)
  "It says to {if sign > 0 { "tighten" } else { "loosen" }} spoke {spoke + 1}."
}

// Returns the wobble and the hop at one spoke.
pub fn Model.faults(self, at: Int) -> (Int, Int) {
  sideways = [20, 15, 7, 1, -3, -3, -1, 0, 0, 0, -1, -3, -3, 1, 7, 15]
  inward = [30, 20, 5, -5, -10, -10, -8, -5, -4, -5, -8, -10, -10, -5, 5, 20]
  var wobble = @bare_rim[at].wobble, hop = @bare_rim[at].hop
  for steps in 0..16 {
    spoke = (at + steps) % 16
    wobble += rightward(spoke) * sideways[steps] * @tension(spoke)
    hop -= inward[steps] * @tension(spoke)
  }

  (wobble, hop)
}

fn rightward(spoke: Int) -> Int { [-1, 1][spoke % 2] }

fn Model.runout(self) -> Int {
  var worst = 0
  for at in 0..16 {
    (wobble, hop) = @faults(at)
    worst = max(worst, max(wobble.abs(), hop.abs()))
  }

  worst
}

// The tension that each leg of the road takes off a spoke.
fn Model.dips(self) -> List<Int> {
  @order.route.terrain.map(terrain => {
    percent = match terrain {
      :lane => 50
      :descent => 65
      :gravel => 75
      :cobbles => 85
      :ruts => 90
      :curb => 95
      :pothole => 100
    }

    @order.route.load * percent / 100
  })
}

pub fn Model.is_unsafe(self, at: Int) -> Bool {
  @dips().any(dip => @tension(at) < dip or @tension(at) + dip / 3 > 160)
}

fn Model.is_ready(self) -> Bool {
  for at in 0..16 {
    (wobble, hop) = @faults(at)
    if max(wobble.abs(), hop.abs()) > @order.tolerance or @is_unsafe(at) { return false }
  }

  true
}

// Returns the fewest turns that make the wheel ready, if five can. It tries every way.
pub fn Model.turns_from_ready(self) -> Int? {
  if @is_ready() { return 0 }

  var trial = copy self, reached = Set.of([@spokes])
  for turns in 1..=5 {
    var next = Set<Spokes>()
    for spokes in reached {
      for spoke in 0..16 {
        for sign in [1, -1] {
          (trial.spokes, trial.selected) = (spokes, spoke)
          trial.past.clear()
          trial.turn(sign)

          // Only a turn that was allowed, and snapped nothing, can be undone.
          if trial.past.is_empty() or next.has(trial.spokes) { continue }
          if trial.is_ready() { return turns }
          next.add(trial.spokes)
        }
      }
    }

    reached = next
  }

  none
}

// Returns the wheel at the start of the ride, and after each leg.
fn Model.moments(self) -> List<Model> {
  var ridden = copy self, moments: List<Model> = [self]
  for dip in @dips() {
    for at in 0..16 {
      missing = max(0, dip - ridden.tension(at))
      ridden.bare_rim[at].wobble -= rightward(at) * 30 * missing
      ridden.bare_rim[at].hop -= 15 * missing
      if ridden.tension(at) + dip / 3 > 160 { ridden.spokes[at].condition = :snapped }
    }

    moments.push(ridden)
  }

  moments
}

pub fn Model.ride(self) -> List<Int> { @moments().map(moment => moment.runout()) }

pub fn Model.worst_place(self) -> Text {
  // The least of these is the largest fault, then the earliest, the lowest spoke, and wobble.
  var faults = List<(Int, Int, Int, Int)>()
  for time, moment in @moments() {
    for at in 0..16 {
      (wobble, hop) = moment.faults(at)
      faults.push((-wobble.abs(), time, at, 0))
      faults.push((-hop.abs(), time, at, 1))
    }
  }

  (_, _, at, kind) = faults.sorted()[0]
  "{["wobble", "roundness"][kind]} at spoke {at + 1}"
}

// Returns the numbers of the spokes that end the ride snapped, and of the others that went slack.
pub fn Model.failed_spokes(self) -> (List<Int>, List<Int>) {
  var snapped = List<Int>(), slack = List<Int>()
  for at, spoke in @moments()[5].spokes {
    if spoke.condition is :snapped {
      snapped.push(at + 1)
    } else if @dips().any(dip => @tension(at) < dip) {
      slack.push(at + 1)
    }
  }

  (snapped, slack)
}

pub fn Model.pay(self, worst: Int) -> Int {
  (@order.fee * (3 * @order.tolerance - worst) / (2 * @order.tolerance)).clamp(0, @order.fee)
}

pub fn Model.tip(self, worst: Int) -> Int {
  if worst <= @order.tolerance and @patience_left >= 0 { @order.fee / 4 } else { 0 }
}
