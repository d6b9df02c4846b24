// The screen where a wheel is ridden a leg at a time, and the customer settles up.
import extra/term_ui as ui
import extra/tui { Run }
import ./app { App, LegsRidden }
import ./inspection { inspect }
import ./job { Receipt }
import ./layout { Layout }
import ./look { millimeters, money }
import ./order { Order }
import ./picture
import ./ride { Leg, leg_count }
import ./rim { Position, Shape }
import ./wheel { Wheel }

const leg_time = 1s

pub fn show(edit app: App, legs_ridden: LegsRidden, layout: Layout) {
  order = app.job.customer.order
  wheel = app.job.stand.wheel
  receipt = app.job.receipt()
  legs = receipt.ride.legs[..legs_ridden]
  is_over = legs_ridden == leg_count
  (shape, tensions) = if legs.last() is some(leg) {
    (leg.shape, leg.tensions)
  } else {
    (wheel.shape(), wheel.tensions())
  }

  picture.show_beside(shape, tensions, order, layout, () => {
    ui.label(app.job.customer.name, style: look.strong)
    ui.column(() => {
      runout_line("Loaded {order.route.load} kg", wheel.shape(), order, "")
      for leg in legs {
        runout_line(leg.terrain.title, leg.shape, order, mishap_text(leg))
      }
    })

    if is_over { settlement(receipt, wheel, order) }
  })

  ui.label("Enter {if is_over { "carry on" } else { "skip" }}  q quit", style: look.faint)
  if not is_over and ui.every("leg", leg_time) { app.ride_on() }
}

fn runout_line(title: Str, shape: Shape, order: Order, remark: Str) {
  runout = rim.runout(shape)
  ui.styled_text([
    Run { text: title.pad_end(14) },
    Run { text: "{millimeters(runout)} mm  ", style: look.fault_style(runout, order.tolerance) },
    Run { text: remark, style: look.bad },
  ])
}

fn mishap_text(leg: Leg) -> Text {
  snapped = leg.mishaps.count(mishap => mishap == :snapped)
  slack = leg.mishaps.count(mishap => mishap == :went_slack)
  if snapped > 0 { "PING! {snapped} snapped" } else if slack > 0 { "{slack} slack" } else { "" }
}

fn settlement(receipt: Receipt, wheel: Wheel, order: Order) {
  found = inspect(wheel, receipt.ride)
  worst = millimeters(receipt.ride.worst_runout)
  tip = if receipt.tip > 0 { ", and {money(receipt.tip)} tip" } else { "" }
  ui.column(() => {
    ui.text("At its worst it was {worst} mm out, and {millimeters(order.tolerance)} was allowed.")
    ui.text("That was {found.worst_fault.name} at spoke {found.worst_at + 1}.")
    spoke_list(found.snapped, "snapped")
    spoke_list(found.slack, "went slack")
  })

  ui.text("“{parting_words(receipt.pay * 100 / order.fee)}”")
  ui.text("Paid {money(receipt.pay)} of {money(order.fee)}{tip}", style: look.accent)
}

fn spoke_list(spokes: [Position], fate: Str) {
  var numbers = spokes.map(spoke => "{spoke + 1}")
  last = numbers.pop() else return
  subject = if numbers.is_empty() {
    "Spoke {last}"
  } else {
    "Spokes {numbers.join(", ")} and {last}"
  }

  ui.text("{subject} {fate}.", style: look.bad)
}

table parting_words(percent_paid: Int) -> Str {
  100     => "Like riding on glass!"
  70..=99 => "There's still a little tick, but it'll get me there."
  35..=69 => "Is it meant to shimmy like that?"
  1..=34  => "I think I've lost a filling."
  else    => "I'll walk, thanks."
}
