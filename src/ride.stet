// The test ride, which follows from the rim, the tensions, the load and the road alone.
import ./rim { Position, Shape, Tensions, spoke_count }
import ./wheel { max_tension }

// `jolt` is the percentage of the load that comes off each spoke as it passes under the hub.
pub table Terrain | jolt: Int | title: Str {
  lane            | 50        | "Smooth lane"
  descent         | 65        | "Fast descent"
  gravel          | 75        | "Gravel"
  cobbles         | 85        | "Cobbles"
  ruts            | 90        | "Cart ruts"
  curb            | 95        | "Curb"
  pothole         | 100       | "Pothole"
}

pub const leg_count = 5

pub type Kilograms = Int where 0 <= it <= 100

pub data Route { load: Kilograms, terrain: [Terrain; leg_count] }

// The tensions at which a spoke neither goes slack nor snaps, including both ends.
pub data SafeRange { low: Int, high: Int }

pub fn SafeRange.has(self, tension: Int) -> Bool { @low <= tension <= @high }

// A spoke loses tension under the hub, and gains a third as much on either side of that.
fn safe_range(load: Kilograms, terrain: Terrain) -> SafeRange {
  dip = load * terrain.jolt / 100
  SafeRange { low: dip, high: max_tension - dip / 3 }
}

pub fn Route.safe_range(self) -> SafeRange {
  claim every terrain in @terrain {
    safe_range(@load, terrain).low <= result.low and result.high <= safe_range(@load, terrain).high
  }

  var roughest = @terrain[0]
  for terrain in @terrain {
    if terrain.jolt > roughest.jolt { roughest = terrain }
  }

  safe_range(@load, roughest)
}

// Where a spoke goes slack, the rim bends for good: away from that spoke's side, and flat. These
// are the microns for each kilogram of tension that was missing.
const sideways_bend = 30
const inward_bend = 15

pub type Mishap = went_slack | snapped

// What one stretch of road did to each spoke, and the wheel at the end of it.
pub data Leg { terrain: Terrain, mishaps: [Mishap?; spoke_count], tensions: Tensions, shape: Shape }

// `worst_runout` is the furthest that the rim was from true, at the start or after any leg.
pub data Ride { legs: List<Leg>, worst_runout: Int }

fn ride_leg(
  edit bare_rim: Shape,
  edit tensions: Tensions,
  load: Kilograms,
  terrain: Terrain,
) -> Leg {
  claim if (old tensions).all(tension => safe_range(load, terrain).has(tension)) {
    bare_rim == old bare_rim and tensions == old tensions
  }

  claim result.terrain == terrain and result.shape == rim.pulled(bare_rim, tensions)

  safe = safe_range(load, terrain)
  var mishaps: [Mishap?; spoke_count] = [none; spoke_count]
  for at in 0..spoke_count {
    if tensions[at] > safe.high {
      mishaps[at] = :snapped
      tensions[at] = 0
    } else if tensions[at] < safe.low {
      mishaps[at] = :went_slack
      missing = safe.low - tensions[at]
      bare_rim[at].wobble -= rim.side_of(at).sign * missing * sideways_bend
      bare_rim[at].hop -= missing * inward_bend
    }
  }

  Leg { terrain, mishaps, tensions, shape: rim.pulled(bare_rim, tensions) }
}

// `uses nothing` keeps chance and the clock out of the ride.
pub fn Route.ride(self, bare_rim: Shape, tensions: Tensions) -> Ride uses nothing {
  // With every tension in the safe range, the wheel stays as straight as it left the stand.
  claim if tensions.all(tension => @safe_range().has(tension)) {
    result.worst_runout == rim.runout(rim.pulled(bare_rim, tensions))
  }

  // Every leg of the route is ridden, in order.
  claim result.legs.size == leg_count
  claim every index, leg in result.legs { leg.terrain == @terrain[index] }

  // A lucky knock can't make a wheel count as straighter than it was.
  claim result.worst_runout >= rim.runout(rim.pulled(bare_rim, tensions))
  claim every leg in result.legs { result.worst_runout >= rim.runout(leg.shape) }

  // Nor does it count as worse than it ever was.
  claim result.worst_runout == rim.runout(rim.pulled(bare_rim, tensions))
    or any leg in result.legs { result.worst_runout == rim.runout(leg.shape) }

  var ridden_rim = bare_rim, ridden_tensions = tensions
  var ride = Ride { legs: [], worst_runout: rim.runout(rim.pulled(bare_rim, tensions)) }
  for terrain in @terrain {
    invariant if tensions.all(tension => @safe_range().has(tension)) {
      ridden_rim == bare_rim
        and ridden_tensions == tensions
        and ride.worst_runout == rim.runout(rim.pulled(bare_rim, tensions))
    }

    leg = ride_leg(edit ridden_rim, edit ridden_tensions, @load, terrain)
    ride.worst_runout = max(ride.worst_runout, rim.runout(leg.shape))
    ride.legs.push(leg)
  }

  ride
}
