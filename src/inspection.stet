// What a look at the wheel after its ride shows: where the rim was worst, and which spokes failed.
import ./ride { Mishap, Ride }
import ./rim { Position, spoke_count }
import ./wheel { Wheel }

pub type Fault = wobble | roundness

pub data Inspection {
  worst_fault: Fault,
  worst_at: Position,
  // On the stand or on the road.
  snapped: List<Position>,
  // A snapped spoke is slack for the rest of the ride, but isn't listed again here.
  slack: List<Position>,
}

// `wheel` is as it left the stand for this ride.
pub fn inspect(wheel: Wheel, ride: Ride) -> Inspection {
  (worst_fault, worst_at) = worst_place(wheel, ride)
  var inspection = Inspection { worst_fault, worst_at, snapped: [], slack: [] }
  for at in 0..spoke_count {
    if wheel.spokes[at].condition is :snapped or has_met(ride, at, :snapped) {
      inspection.snapped.push(at)
    } else if has_met(ride, at, :went_slack) {
      inspection.slack.push(at)
    }
  }

  inspection
}

fn has_met(ride: Ride, spoke: Position, mishap: Mishap) -> Bool {
  ride.legs.any(leg => leg.mishaps[spoke] == mishap)
}

// Ties go to the earliest moment, then the lowest spoke, then wobble.
fn worst_place(wheel: Wheel, ride: Ride) -> (Fault, Position) {
  var shapes = ride.legs.map(leg => leg.shape)
  shapes.insert(0, wheel.shape())
  for shape in shapes {
    for at, offset in shape {
      if offset.wobble.abs() == ride.worst_runout { return (:wobble, at) }
      if offset.hop.abs() == ride.worst_runout { return (:roundness, at) }
    }
  }

  panic("a ride's worst runout is one of its faults")
}
