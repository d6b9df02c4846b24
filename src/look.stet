// The styles, words and number formats that all the screens share.
import extra/tui { Style }
import ./order { Cents }

// Every screen says this after a career's save has failed.
pub const unsaved_warning = "Not saved"

pub const good = Style { color: :green }
pub const poor = Style { color: :yellow }
pub const bad = Style { color: :red }
pub const alarm = Style { color: :red, reverse: true }
pub const faint = Style { dim: true }
pub const strong = Style { bold: true }
pub const accent = Style { color: :cyan, bold: true }

fn hundredths(count: Int) -> Text { "{(count / 100).with_commas()}.{(count % 100).zero_pad(2)}" }

pub fn money(amount: Cents) -> Text { "${hundredths(amount)}" }

// Drops the sign and rounds up, so that a fault just past the tolerance never reads as within it.
pub fn millimeters(microns: Int) -> Text { hundredths(microns.abs().ceil_div(10)) }

pub fn fault_style(microns: Int, tolerance: Int) -> Style {
  if microns.abs() <= tolerance {
    good
  } else if microns.abs() <= 2 * tolerance {
    poor
  } else {
    bad
  }
}

expect money(0) == "$0.00" and money(1205) == "$12.05" and money(120_000) == "$1,200.00"
expect millimeters(400) == "0.40" and millimeters(-401) == "0.41" and millimeters(2500) == "2.50"
