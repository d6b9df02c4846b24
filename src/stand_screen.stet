// The screen where the player trues a wheel.
import extra/term_ui as ui
import extra/tui { Run }
import ./app { App, Notice }
import ./career { Career, advice_price }
import ./job { Job }
import ./layout { Layout }
import ./look
import ./rim { Position }
import ./spoke_table
import ./wheel { Turn, Wheel }

pub fn show(edit app: App, layout: Layout) {
  customer_line(app.job)
  ui.canvas((edit frame) => {
    spoke_table.draw(
      edit frame,
      app.job.stand,
      app.previous_wheel,
      app.job.customer.order,
      app.selected,
      layout,
    )
  })

  // The warning takes the rule's row, so that it neither hides a notice nor is hidden by one.
  if snap_warning(app.job.stand.wheel, app.selected) is some(warning) {
    ui.text(warning, style: look.bad)
  } else if app.career is some(career) and career.savings < advice_price {
    ui.label(
      "Advice costs {look.money(advice_price)}, or all you have if that's less.",
      style: look.faint,
    )
  } else {
    ui.separator()
  }

  ui.styled_text([verdict(app.job)])
  ui.styled_text([
    if app.notice is some(notice) {
      notice_text(notice)
    } else {
      spoke_description(app.job.stand.wheel, app.selected)
    },
  ])

  ui.text(key_line(app.career), style: look.faint)

  if ui.is_pressed(:up) or is_typed("k") { app.move_by(-1) }
  if ui.is_pressed(:down) or is_typed("j") { app.move_by(1) }
  if ui.is_pressed(:right) or is_typed("l+=") { app.change_wheel(:turn(:tighten)) }
  if ui.is_pressed(:left) or is_typed("h-") { app.change_wheel(:turn(:loosen)) }
  if is_typed(">") { app.change_wheel(:round(:tighten)) }
  if is_typed("<") { app.change_wheel(:round(:loosen)) }
  if is_backspace_pressed() or is_typed("u") { app.change_wheel(:undo) }
  if is_typed("a") { app.ask_for_advice() }
}

// With a price, this fills all 80 columns.
fn key_line(career: Career?) -> Text {
  work = match career {
    some(payer) => "← loosen → tighten  u undo  a advice {look.money(payer.advice_cost())}"
    none => "← loosen  → tighten  u undo  a advice"
  }

  "↑↓ spoke  {work}  Enter ride  ? help  q quit"
}

// Some terminals send Ctrl-H for it.
fn is_backspace_pressed() -> Bool {
  ui.is_pressed(:backspace) or ui.is_pressed(:char('h'), mods: :ctrl)
}

fn is_typed(keys: Str) -> Bool {
  for key in keys.chars {
    if ui.is_pressed(:char(key)) { return true }
  }

  false
}

fn customer_line(job: Job) {
  tip = if job.tip_on_offer() > 0 {
    "and {look.money(job.tip_on_offer())} tip {deadline(job.patience - job.waited)}"
  } else {
    "but too late for a tip"
  }

  ui.row(gap: 1, () => {
    ui.label(job.customer.name, style: look.strong, width: :fill)
    ui.label("{look.money(job.customer.order.fee)} fee, {tip}")
  })
}

fn deadline(turns_left: Int) -> Text {
  if turns_left == 0 { "if ridden now" } else { "within {turns_left.with_noun("turn", "turns")}" }
}

fn verdict(job: Job) -> Run {
  if job.is_ready() { return Run { text: "Ready to ride.", style: look.good } }

  order = job.customer.order
  shape = job.stand.wheel.shape()
  faults = [
    (
      "tension",
      job.stand.wheel.tensions().count(tension => not order.route.safe_range().has(tension)),
    ),
    ("wobble", shape.count(offset => offset.wobble.abs() > order.tolerance)),
    ("roundness", shape.count(offset => offset.hop.abs() > order.tolerance)),
  ]

  parts = faults.filter(((_, count)) => count > 0).map(((name, count)) => "{count} in {name}")
  Run { text: "Still out of tolerance (!): {parts.join(", ")}.", style: look.poor }
}

fn notice_text(notice: Notice) -> Run {
  text = match notice {
    :refused(spoke, :rusted) => "The wrench slips. Spoke {spoke + 1} won't budge."
    :refused(spoke, :snapped) => "There's nothing left of spoke {spoke + 1} to turn."
    :refused(spoke, :already_slack) => "Spoke {spoke + 1} is already slack."
    :snapped => "PING! A spoke has snapped, and there's no undoing that."
    :undone(turn) => "Undid a quarter turn of spoke {turn.spoke + 1}."
    :nothing_to_undo => "There's no turn that can be undone."
    :advice(turn) =>
      "You thumb through the manual. It says to {turn.direction.name} spoke {turn.spoke + 1}."
    :no_advice => "The manual has nothing to suggest for this wheel."
    :undo_advised(count) =>
      "Some spokes are far too tight. The manual says to undo {count.with_noun("turn", "turns")}."
    :round_made(:tighten, count) => "Tightened {count.with_noun("spoke", "spokes")}."
    :round_made(:loosen, count) => "Loosened {count.with_noun("spoke", "spokes")}."
    :round_refused(:would_snap(spoke)) => "That would snap spoke {spoke + 1}."
    :round_refused(:no_spoke) => "There's no spoke to turn."
    :round_undone(count) => "Undid a round of {count.with_noun("spoke", "spokes")}."
  }

  Run { text, style: if notice is :snapped { look.bad } else { look.accent } }
}

fn snap_warning(wheel: Wheel, spoke: Position) -> Text? {
  var dangers = ""
  if wheel.would_snap(Turn { spoke, direction: :tighten }) {
    dangers.add(" Tightening will snap this spoke.")
  }

  if wheel.would_snap(Turn { spoke, direction: :loosen }) {
    dangers.add(" Loosening will snap a neighbor.")
  }

  if dangers.is_empty() { none } else { "Careful!{dangers}" }
}

fn spoke_description(wheel: Wheel, spoke: Position) -> Run {
  side = rim.side_of(spoke).name
  text = match wheel.spokes[spoke].condition {
    :free if wheel.spokes[spoke].tension() == 0 => "This spoke is slack. Tighten it until it pulls."
    :free => "Tightening this spoke pulls the rim {side} and inward (-)."
    :rusted => "This spoke is rusted solid. Work on the ones around it."
    :snapped => "This spoke has snapped. The rim will bend here on the road."
  }

  Run { text }
}
