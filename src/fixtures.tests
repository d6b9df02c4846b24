// Values that several modules' tests start from.
import io
import ./career { Career }
import ./order { Order }
import ./premises { Premises }
import ./ride { Route }
import ./rim { Offset, Position, spoke_count }
import ./wheel { Spoke, Turn, Wheel }

// Returns a perfectly straight wheel with no rust.
pub fn even_wheel(tension: Int) -> Wheel {
  Wheel { bare_rim: [Offset {}; spoke_count], spokes: [Spoke { stretch: tension }; spoke_count] }
}

pub fn tighten(spoke: Position) -> Turn { Turn { spoke, direction: :tighten } }

pub fn loosen(spoke: Position) -> Turn { Turn { spoke, direction: :loosen } }

// Its safe tensions are from 80 to 134.
pub const sample_order = Order {
  fee: 1000,
  tolerance: 400,
  route: Route { load: 80, terrain: [:lane, :cobbles, :pothole, :lane, :lane] },
}

// Returns a career on its first morning at these premises.
pub fn career_at(premises: Premises, savings: Int = 200_000) -> Career {
  var career = Career.new()
  while career.premises != premises and career.offer() is some(offer) {
    career.earn(offer.price)
    career.buy()
    career.start_next_day()
  }

  career.earn(savings)
  career
}

pub fn snap_count(wheel: Wheel) -> Int { wheel.spokes.count(spoke => spoke.condition is :snapped) }

// Writes over a file as cp does, so it's still the same file to whoever has it open.
pub fn write_in_place(path: Path, contents: [u8]) {
  file = io.open_to_write(path)
  file.resize(0)
  file.write_at(0, contents)
}
