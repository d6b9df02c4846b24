// The table of spokes, with a figure and a gauge each for tension, wobble and roundness.
import extra/tui { Frame, Run, Style }
import ./layout { Layout }
import ./look
import ./order { Order, Tolerance }
import ./ride { SafeRange }
import ./rim { Position, spoke_count }
import ./stand { Stand }
import ./wheel { Wheel, max_tension }

const heading_rows = 2

const tension_cells = 10

// A fault's gauge has this many cells on each side of its center, and the first few are in
// tolerance.
const arm_cells = 7
const tolerated_cells = 2

// A fault that changed by fewer microns than this gets no arrow, so the arrows show where to look.
const noticeable_change = 30

// The arrows beside the figures compare the wheel on the stand with `previous`.
pub fn draw(
  edit frame: Frame,
  stand: Stand,
  previous: Wheel,
  order: Order,
  selected: Position,
  layout: Layout,
) {
  draw_headings(edit frame, order, layout)

  safe = order.route.safe_range()
  shape = stand.wheel.shape()
  old_shape = previous.shape()
  first = first_visible(selected, frame.rows - heading_rows)
  for at in first..spoke_count {
    row = heading_rows + at - first
    tension = stand.wheel.spokes[at].tension()
    cells = [
      tension_cell(tension, previous.spokes[at].tension(), safe),
      fault_cell(
        wobble_text(shape[at].wobble),
        shape[at].wobble,
        old_shape[at].wobble,
        order.tolerance,
      ),
      fault_cell(hop_text(shape[at].hop), shape[at].hop, old_shape[at].hop, order.tolerance),
    ]

    frame.put_row(0, row, [spoke_label(stand, at, at == selected)])
    for index, column in layout.column_starts {
      frame.put_row(column, row, cells[index].runs(at == selected, layout.has_gauges))
    }
  }
}

// On a short screen, the table scrolls to keep the selected spoke near the middle.
fn first_visible(selected: Position, rows: Int) -> Position {
  shown = rows.clamp(1, spoke_count)
  (selected - shown / 2).clamp(0, spoke_count - shown)
}

fn draw_headings(edit frame: Frame, order: Order, layout: Layout) {
  safe = order.route.safe_range()
  limit = "±{look.millimeters(order.tolerance)} mm"
  titles = ["Tension", "Wobble", "Roundness"]
  targets = ["{safe.low}-{safe.high} kgf", limit, limit]

  frame.put(1, 0, "Spoke   Turns", look.strong)

  // The stand's line of keys has no room for these.
  frame.put(1, 1, "< > turn all", look.faint)
  for index, column in layout.column_starts {
    frame.put(column, 0, titles[index], look.strong)
    frame.put(column, 1, targets[index], look.faint)
  }
}

fn spoke_label(stand: Stand, at: Position, is_selected: Bool) -> Run {
  count = stand.turns[at]
  turns = match stand.wheel.spokes[at].condition {
    :rusted => Run { text: "rusted", style: look.poor }
    :snapped => Run { text: "snapped", style: look.bad }
    :free if count == 0 => Run { text: "·" }
    :free => Run { text: if count > 0 { "+{count}" } else { "{count}" } }
  }

  pointer = if is_selected { ">" } else { " " }
  side = if rim.side_of(at) is :left { "L " } else { " R" }
  number = "{at + 1}".pad_start(2)
  Run {
    text: "{pointer}{number} {side} {turns.text.pad_start(7)} ",
    style: Style { ..turns.style, reverse: is_selected },
  }
}

// `trend` is positive if the figure has just grown, and negative if it has shrunk.
data Cell { figure: Text, style: Style, trend: Int, is_out: Bool, gauge: List<Run> }

fn Cell.runs(self, is_selected: Bool, has_gauge: Bool) -> List<Run> {
  arrow = if @trend > 0 { "↑" } else if @trend < 0 { "↓" } else { " " }
  var runs: List<Run> = [
    Run { text: @figure, style: Style { ..@style, reverse: is_selected } },
    Run { text: if @is_out { "!" } else { " " }, style: @style },
    Run { text: arrow, style: look.accent },
  ]

  if has_gauge { runs.extend(@gauge) }
  runs
}

const eighth_blocks = ["", "▏", "▎", "▍", "▌", "▋", "▊", "▉"]

fn tension_cell(tension: Int, before: Int, safe: SafeRange) -> Cell {
  style = if safe.has(tension) {
    look.good
  } else if tension < safe.low {
    look.poor
  } else {
    look.bad
  }

  eighths = tension * tension_cells * 8 / max_tension
  Cell {
    figure: "{tension}".pad_start(3),
    style,
    trend: tension - before,
    is_out: not safe.has(tension),
    gauge: [Run { text: "█".repeat(eighths / 8) + eighth_blocks[eighths % 8], style }],
  }
}

fn wobble_text(microns: Int) -> Text {
  side = if microns < 0 { "L" } else if microns > 0 { "R" } else { " " }
  side + look.millimeters(microns).pad_start(5)
}

fn hop_text(microns: Int) -> Text {
  sign = if microns < 0 { "-" } else if microns > 0 { "+" } else { " " }
  (sign + look.millimeters(microns)).pad_start(6)
}

fn fault_cell(figure: Str, microns: Int, before: Int, tolerance: Tolerance) -> Cell {
  growth = microns.abs() - before.abs()
  Cell {
    figure,
    style: look.fault_style(microns, tolerance),
    trend: if growth.abs() >= noticeable_change { growth } else { 0 },
    is_out: microns.abs() > tolerance,
    gauge: fault_gauge(microns, tolerance),
  }
}

// Past the tolerance the scale is fixed, or a fussy customer's bars would all run off the end and
// hide where the fault peaks.
const microns_per_half_cell = 200

fn half_cells(microns: Int, tolerance: Tolerance) -> Int {
  tolerated = 2 * tolerated_cells
  if microns <= tolerance { return (microns * tolerated).ceil_div(tolerance) }
  tolerated + (microns - tolerance).ceil_div(microns_per_half_cell)
}

// Returns a bar that grows from a center line, and covers a dotted one once it's out of tolerance.
fn fault_gauge(microns: Int, tolerance: Tolerance) -> List<Run> {
  style = look.fault_style(microns, tolerance)
  halves = half_cells(microns.abs(), tolerance)
  List.filled_by(2 * arm_cells + 1, index => {
    cell = index - arm_cells
    filled = if cell.sign() == microns.sign() { halves - 2 * (cell.abs() - 1) } else { 0 }
    if cell == 0 { return Run { text: "│", style: look.faint } }
    if filled >= 2 { return Run { text: "█", style } }
    if filled == 1 {
      return Run { text: if cell < 0 { "▐" } else { "▌" }, style }
    }

    Run { text: if cell.abs() == tolerated_cells + 1 { "┊" } else { " " }, style: look.faint }
  })
}
