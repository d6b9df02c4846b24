// Values that several modules' tests start from.
import io
import ./career { Career }
import ./order { Order }
import ./premises { Premises }
import ./ride { Route }
import ./rim { Offset, Position, spoke_count }
import ./wheel { Spoke, Turn, Wheel }

// Returns a perfectly straight wheel with no rust.
pub fn even_wheel(tension: Int) -> Wheel {
  Wheel { bare_rim: [Offset {}; spoke_count], spokes: [Spoke { stretch: tension }; spoke_count] }
}

pub fn tighten(spoke: Position) -> Turn { Turn { spoke, direction: :tighten } }

pub fn loosen(spoke: Position) -> Turn { Turn { spoke, direction: :loosen } }

// Its safe tensions are from 80 to 134.
pub const sample_order = Order {
  fee: 1000,
  tolerance: 400,
  route: Route { load: 80, terrain: [:lane, :cobbles, :pothole, :lane, :lane] },
}

// It had $2,000.00 before it bought anything.
pub fn career_at(premises: Premises) -> Career {
  var career = Career.new()
  career.earn(200_000)
  while career.premises != premises {
    career.buy()
    career.start_next_day()
  }

  career
}

// Writes over a file as cp does, so it's still the same file to whoever has it open.
pub fn write_in_place(path: Path, contents: [u8]) {
  file = io.open_to_write(path)
  file.resize(0)
  file.write_at(0, contents)
}
