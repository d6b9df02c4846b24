// The truing stand: a wheel that's being worked on, and the moves that can be undone.
part proofs/stand

import ./rim { Position, spoke_count }
import ./wheel { Direction, Turn, Wheel }

// What one undo takes back: a quarter turn of one spoke, or with no spoke, a round. It isn't a
// variant, so that a saved Turn reads as a Move, and a Move takes no more of a career's file.
pub data Move { spoke: Position?, direction: Direction }

pub fn Move.of(turn: Turn) -> Move { Move { spoke: turn.spoke, direction: turn.direction } }

// There's none for a round.
pub fn Move.turn(self) -> Turn? { Turn { spoke: try @spoke, direction: @direction } }

pub data Step { move: Move, before: Wheel }

type TurnCounts = [Int; spoke_count]

pub type Stand {
  pub readonly wheel: Wheel,
  // The quarter turns that each spoke has had, with loosening counted as negative.
  pub readonly turns: TurnCounts = [0; spoke_count],
  // The moves since the last snap, oldest first.
  pub readonly history: List<Step> = [],
  // The moves before those, which can't be undone.
  final_moves: List<Move> = [],
}
  // No undo leads to another rim, or to other rusted or snapped spokes.
  claim every step in @history {
    step.before.bare_rim == @wheel.bare_rim
      and (if step.move.spoke is some(spoke) { @wheel.spokes[spoke].condition is :free })
      and every at, spoke in step.before.spokes { spoke.condition == @wheel.spokes[at].condition }
  }

  claim every method { @wheel.bare_rim == old @wheel.bare_rim }

  // A rusted or snapped spoke never turns, and is never mended.
  claim every method {
    every at, spoke in old @wheel.spokes {
      if spoke.condition is not :free {
        @turns[at] == (old @turns)[at]
          and (@wheel.spokes[at].condition == spoke.condition
            or @wheel.spokes[at].condition is :snapped)
      }
    }
  }

pub fn Stand.new(wheel: Wheel) -> Stand { Stand { wheel } }

// Returns a copy with nothing to undo, which is quick to make however long the history is.
pub fn Stand.without_history(self) -> Stand { Stand { wheel: @wheel, turns: @turns } }

// Making these on the wheel as it arrived gives this same stand.
pub fn Stand.moves_made(self) -> List<Move> { @final_moves + @history.map(step => step.move) }

pub fn Stand.turn(edit self, turn: Turn) {
  claim fails == ((old @wheel).refusal(turn) is not none)
  claim if fails { identical(self, old self) } else { @wheel == (old @wheel).turned(turn) }

  if @wheel.refusal(turn) is some(reason) { fail reason }

  before = @wheel
  @wheel = before.turned(turn)
  @turns[turn.spoke] += turn.direction.sign
  if @wheel.has_snapped_since(before) {
    @final_moves.append(@history.map(step => step.move))
    @final_moves.push(Move.of(turn))
    @history.clear()
  } else {
    @history.push(Step { move: Move.of(turn), before })
  }
}

// Makes a round, and returns how many spokes it turned.
pub fn Stand.go_around(edit self, direction: Direction) -> Size {
  claim succeeds == (old @wheel).allows_round(direction)
  claim if fails { identical(self, old self) }
  claim if succeeds {
    @wheel == (old @wheel).after_round(direction)
      and result == (old @wheel).round_size(direction)
      and every at, is_turned in (old @wheel).spokes_in_round(direction) {
        @turns[at] == (old @turns)[at] + if is_turned { direction.sign } else { 0 }
      }
  }

  before = @wheel
  @wheel = before.after_round(direction)
  @turns = plus_round(@turns, before.spokes_in_round(direction), direction.sign)
  @history.push(Step { move: Move { spoke: none, direction }, before })
  before.round_size(direction)
}

fn plus_round(turns: TurnCounts, is_turned: [Bool; spoke_count], amount: Int) -> TurnCounts {
  claim every at, count in result {
    count == turns[at] + if is_turned[at] { amount } else { 0 }
  }

  var counts = turns
  for at in 0..spoke_count {
    if is_turned[at] { counts[at] += amount }
  }

  counts
}

// Returns the move that was undone, if there was one.
pub fn Stand.undo(edit self) -> Move? {
  step = try @history.pop()
  @wheel = step.before
  direction = step.move.direction
  match step.move.spoke {
    some(spoke) => @turns[spoke] -= direction.sign
    none => @turns = plus_round(@turns, @wheel.spokes_in_round(direction), -direction.sign)
  }

  step.move
}
