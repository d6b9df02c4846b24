// Wheels and turns that several modules' tests start from.
import ./rim { Offset, Position, spoke_count }
import ./wheel { Spoke, Turn, Wheel }

// Returns a perfectly straight wheel with no rust.
pub fn even_wheel(tension: Int) -> Wheel {
  Wheel { bare_rim: [Offset {}; spoke_count], spokes: [Spoke { stretch: tension }; spoke_count] }
}

pub fn tighten(spoke: Position) -> Turn { Turn { spoke, direction: :tighten } }

pub fn loosen(spoke: Position) -> Turn { Turn { spoke, direction: :loosen } }
