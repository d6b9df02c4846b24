// The truing stand: a wheel that's being worked on, and the turns that can be undone.
import ./rim { spoke_count }
import ./wheel { Turn, Wheel }

pub data Step { turn: Turn, before: Wheel }

pub type Stand {
  pub readonly wheel: Wheel,
  // The quarter turns that each spoke has had, with loosening counted as negative.
  pub readonly turns: [Int; spoke_count] = [0; spoke_count],
  // The turns since the last snap, oldest first.
  pub readonly history: List<Step> = [],
  // The turns before those, which can't be undone.
  final_turns: List<Turn> = [],
}
  // No undo leads to another rim, or to other rusted or snapped spokes.
  claim every step in @history {
    step.before.bare_rim == @wheel.bare_rim
      and @wheel.spokes[step.turn.spoke].condition is :free
      and every at, spoke in step.before.spokes { spoke.condition == @wheel.spokes[at].condition }
  }

  claim every method { @wheel.bare_rim == old @wheel.bare_rim }

  // A rusted or snapped spoke never turns, and is never mended.
  claim every method {
    every at, spoke in old @wheel.spokes {
      if spoke.condition is not :free {
        @turns[at] == (old @turns)[at]
          and (@wheel.spokes[at].condition == spoke.condition
            or @wheel.spokes[at].condition is :snapped)
      }
    }
  }

pub fn Stand.new(wheel: Wheel) -> Stand { Stand { wheel } }

// Returns a copy with nothing to undo, which is quick to make however long the history is.
pub fn Stand.without_history(self) -> Stand { Stand { wheel: @wheel, turns: @turns } }

// Making these on the wheel as it arrived gives this same stand.
pub fn Stand.turns_made(self) -> List<Turn> { @final_turns + @history.map(step => step.turn) }

pub fn Stand.turn(edit self, turn: Turn) {
  claim fails == ((old @wheel).refusal(turn) is not none)
  claim if fails { identical(self, old self) } else { @wheel == (old @wheel).turned(turn) }

  if @wheel.refusal(turn) is some(reason) { fail reason }

  before = @wheel
  @wheel = before.turned(turn)
  @turns[turn.spoke] += turn.direction.sign
  if @wheel.has_snapped_since(before) {
    @final_turns.append(@history.map(step => step.turn))
    @final_turns.push(turn)
    @history.clear()
  } else {
    @history.push(Step { turn, before })
  }
}

// Returns the turn that was undone, if there was one.
pub fn Stand.undo(edit self) -> Turn? {
  step = try @history.pop()
  @wheel = step.before
  @turns[step.turn.spoke] -= step.turn.direction.sign
  step.turn
}

// Undoing a turn that snapped nothing restores the whole stand. That includes its history, so the
// same goes for any number of turns followed by as many undos.
pub fn undo_restores(stand: Stand, turn: Turn) -> Bool {
  claim if succeeds { result }

  var worked = stand
  worked.turn(turn)
  if worked.wheel.has_snapped_since(stand.wheel) { return true }
  worked.undo() == turn and worked == stand
}
