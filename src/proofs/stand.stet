// A promise about the stand that takes two calls to state. The game never calls this, which is
// `pub` only so that it gets proved.
part of stand

// Undoing a turn that snapped nothing restores the whole stand. That includes its history, so the
// same goes for any number of turns followed by as many undos.
pub fn undo_restores(stand: Stand, turn: Turn) -> Bool {
  claim if succeeds { result }

  var worked = stand
  worked.turn(turn)
  if worked.wheel.has_snapped_since(stand.wheel) { return true }
  worked.undo() == Move.of(turn) and worked == stand
}
