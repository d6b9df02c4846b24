// All that differs between a full screen and a narrow one.

// A screen with fewer columns than this is narrow.
pub const full_width = 80

// The narrow layout keeps every figure whole down to this many columns.
const least_width = 47

// The longest of the customers' names fills this.
pub const ledger_name_width = 23

pub data Layout {
  // Beside the words of an arrival or a ride, if the screen is tall enough too.
  has_picture: Bool,
  // The blank rows above and below the words of an arrival, a ride or the closing.
  margin_rows: Size,
  // Beside each figure in the table of spokes.
  has_gauges: Bool,
  // Where that table's tension, wobble and roundness start.
  column_starts: [Int; 3],
  // For each of the three figures on a line of the ledger.
  ledger_figure_width: Size,
  // Whether the help starts with its figures, since the rest has to be scrolled.
  has_help_summary: Bool,
}

const full = Layout {
  has_picture: true,
  margin_rows: 1,
  has_gauges: true,
  column_starts: [16, 33, 57],
  ledger_figure_width: 9,
  has_help_summary: false,
}

// The words that wrap need the margins' rows. The table and the ledger just fill `least_width`.
const narrow = Layout {
  has_picture: false,
  margin_rows: 0,
  has_gauges: false,
  column_starts: [16, 28, 38],
  ledger_figure_width: 8,
  has_help_summary: true,
}

expect narrow.column_starts[2] + "Roundness".size == least_width
expect ledger_name_width + 3 * narrow.ledger_figure_width == least_width

pub fn Layout.for_width(columns: Size) -> Layout {
  if columns >= full_width { full } else { narrow }
}
