// A picture of a spinning wheel in braille dots, from the side and edge on, with its faults
// exaggerated.
import math { tau }
import extra/term_ui as ui
import extra/tui { Frame, Style }
import ./layout { Layout }
import ./look
import ./order { Order }
import ./rim { Shape, Tensions, around, spoke_count }

const columns = 40
const rows = 14

// These are in dots. A character is two dots wide and four high.
const dot_columns = columns * 2
const dot_rows = rows * 4
const hub_x = 28.0
const hub_y = 28.0
const edge_x = 68.0
const radius = 24.0
const widest_wobble = 10.0
const deepest_hop = 3.4

const frame_time = 80ms
const seconds_per_revolution = 4.0

// How many dots of rim are drawn from one spoke to the next.
const rim_steps = 20

// With fewer rows than this to share with the words, the picture is left out.
const least_rows = 17

// Shows the picture to the left of `words`, if there's room for it.
pub fn show_beside(shape: Shape, tensions: Tensions, order: Order, layout: Layout, words: fn()) {
  style = look.fault_style(rim.runout(shape), order.tolerance)
  ui.with_size((_, free_rows) => ui.row(gap: 1, padding: (0, layout.margin_rows), () => {
    if layout.has_picture and free_rows >= least_rows { show(shape, tensions, style) }
    ui.column(width: :fill, gap: 1, words)
  }))
}

fn show(shape: Shape, tensions: Tensions, style: Style) {
  _ = ui.every("spin", frame_time)
  spin = tau * ui.elapsed().float_seconds() / seconds_per_revolution
  ui.canvas(width: :fixed(columns), height: :fixed(rows + 1), (edit frame) => {
    for row, line in sketch(shape, tensions, spin).lines() { frame.put(0, row, line, style) }
    frame.put(8, rows, "from the side          edge on", look.faint)
  })
}

fn sketch(shape: Shape, tensions: Tensions, spin: F64) -> Dots {
  var dots = Dots {}
  for at in 0..spoke_count {
    next = shape[around(at, 1)]
    for step in 0..rim_steps {
      part = F64(step) / F64(rim_steps)
      angle = spin + tau * (F64(at) + part) / F64(spoke_count)
      reach = radius + deepest_hop * exaggerated(shape[at].hop, next.hop, part)
      sway = widest_wobble * exaggerated(shape[at].wobble, next.wobble, part)
      dots.add(hub_x + reach * angle.cos(), hub_y + reach * angle.sin())
      dots.add(edge_x + sway, hub_y + reach * angle.sin())
      if step == 0 and tensions[at] > 0 { dots.add_spoke(angle, reach) }
    }
  }

  for offset in -3..=3 { dots.add(edge_x + F64(offset), hub_y) }  // the axle
  dots
}

// Blends the faults at two spokes, and squeezes the result between -1 and 1 to fit the picture.
fn exaggerated(from: Int, to: Int, part: F64) -> F64 {
  microns = F64(from) + F64(to - from) * part
  (microns / 1500.0).tanh()
}

// Each cell holds the bits of a braille character.
type Dots { cells: [[u8; columns]; rows] = [[0; columns]; rows] }

const blank_braille: u32 = 0x2800
const dot_bits: [[u8; 2]; 4] = [[0x01, 0x08], [0x02, 0x10], [0x04, 0x20], [0x40, 0x80]]

fn Dots.add(edit self, x: F64, y: F64) {
  column = x.round().to_int_clamped(0, dot_columns - 1)
  row = y.round().to_int_clamped(0, dot_rows - 1)
  @cells[row / 4][column / 2] |= dot_bits[row % 4][column % 2]
}

fn Dots.add_spoke(edit self, angle: F64, length: F64) {
  for tenth in 2..10 {
    reach = length * F64(tenth) / 10.0
    @add(hub_x + reach * angle.cos(), hub_y + reach * angle.sin())
  }
}

fn Dots.lines(self) -> List<Text> {
  @cells.map(row => row.map(bits => "{braille(bits)}").join(""))
}

fn braille(bits: u8) -> Char {
  if bits == 0 { return ' ' }
  Char.of(blank_braille + bits) else panic("every pattern of dots has a character")
}
