// The boxes that open on top of a screen.
import extra/term_ui as ui
import ./app { App, Dialog }
import ./career
import ./job
import ./layout { Layout, full_width }
import ./look
import ./shortcut
import ./wheel

const lessons: List<(Text, Text)> = [
  (
    "The aim",
    "Clear every ! from the table. Each heading gives its limits, and arrows mark the figures that your last turn moved.",
  ),
  (
    "A turn",
    "Tightening a spoke pulls the rim to its side (L or R) and inward, and slackens its neighbors. Loosening does the reverse.",
  ),
  (
    "A round",
    "> tightens every free spoke, and < loosens all that have tension. Each spoke costs a turn. A round snaps none, and u undoes it all.",
  ),
  (
    "Wobble",
    "Where the rim leans left, tighten an R and loosen an L beside it. Using both keeps the wheel round.",
  ),
  (
    "Roundness",
    "At a high spot (+) tighten an L and an R, and at a flat spot (-) loosen them. Using both keeps the wheel straight.",
  ),
  (
    "Tension",
    "On the road, a slack spoke lets the rim bend and a tight one snaps. If most are out, go all around the wheel with > or <. Above {wheel.max_tension} a spoke snaps at once, and that can't be undone.",
  ),
  (
    "Stuck?",
    "Press a for advice. It keeps the customer waiting {job.advice_turns} turns. Within {shortcut.reach} turns of ready, it takes the shortest way. On a wheel that's far too tight, it says how many times to press u, for free.",
  ),
]

const career_tip = "For savings, premises and a game that's saved, start with --career FILE."

const career_lessons: List<(Text, Text)> = [
  (
    "Savings",
    "Pay and tips go in as each customer leaves. Advice that names a turn also costs {look.money(career.advice_price)}, or all you have if that's less.",
  ),
  (
    "Moving up",
    "At closing, b buys the next premises. They pay more from the next morning, but customers are fussier. Buy your own shop to win.",
  ),
  ("Saving", "Every change is saved. If that fails, the next one tries again."),
]

const question_width = 50

// Returns whether q was pressed. While a box is open, it takes all the keys.
pub fn show(edit app: App, dialog: Dialog, is_unsaved: Bool, layout: Layout) -> Bool {
  // The help covers the title line, which is where the other screens say so.
  warning = if is_unsaved { " · {look.unsaved_warning}" } else { "" }
  work = if app.career is none { "today's" } else { "unsaved" }
  (title, width, gap): (Text, Size, Size) = match dialog {
    :help => ("How to true a wheel{warning}", full_width, 0)
    :confirm_ride => ("Ride it anyway?", question_width, 1)
    :confirm_quit => ("Quit and lose {work} work?", question_width, 0)
  }

  var is_quit_pressed = false
  ui.dialog(dialog.name, title, width: :fixed(width), gap: gap, () => {
    match dialog {
      :help => help(edit app, layout)
      :confirm_ride => confirm_ride(edit app)
      :confirm_quit => confirm_quit(edit app)
    }

    if ui.is_pressed(:escape) { app.dialog = none }
    is_quit_pressed = dialog is not :confirm_quit and ui.is_pressed(:char('q'))
  })

  is_quit_pressed
}

fn help(edit app: App, layout: Layout) {
  if layout.has_help_summary { summary(app) }

  // With a career's lessons, this fills all 24 rows.
  shown = if app.career is none { lessons } else { lessons + career_lessons }
  for (topic, lesson) in shown {
    ui.row(() => {
      ui.label(topic, style: look.strong, width: :fixed(11))
      ui.text(lesson, width: :fill)
    })
  }

  if app.career is none {
    ui.label("")
    ui.label(career_tip, style: look.faint)
  }

  ui.label("Esc closes this. q quits, but asks first if there's work to lose.", style: look.faint)
  if ui.is_pressed(:enter) or ui.is_pressed(:char('?')) { app.dialog = none }
}

fn summary(app: App) {
  price = if app.career is none { "" } else { " and {look.money(career.advice_price)}" }
  ui.label("Advice costs {job.advice_turns} turns{price}.", style: look.accent)
  ui.label("A spoke snaps above {wheel.max_tension}. PgDn scrolls.", style: look.accent)
}

// Enter doesn't answer this, so that pressing it twice at an arrival can't lose the job.
fn confirm_ride(edit app: App) {
  ui.text("This wheel isn't within tolerance yet.")
  ui.label("y ride it  n keep working", style: look.faint)
  if ui.is_pressed(:char('y')) { app.start_ride() }
  if ui.is_pressed(:char('n')) { app.dialog = none }
}

// Neither Enter nor q answers this, so that a key that's pressed twice can't lose the day.
fn confirm_quit(edit app: App) {
  ui.label("y quit  n go back", style: look.faint)
  if ui.is_pressed(:char('y')) { ui.quit() }
  if ui.is_pressed(:char('n')) { app.dialog = none }
}
