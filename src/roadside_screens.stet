// The screens on either side of a repair: a customer's arrival, their ride, and the end of the day.
import extra/term_ui as ui
import extra/tui { Run }
import ./app { App, LegsRidden }
import ./career { Career }
import ./inspection { inspect }
import ./job { Job, Receipt }
import ./layout { Layout, ledger_name_width }
import ./look { millimeters, money }
import ./order { Order }
import ./picture
import ./premises { Premises }
import ./ride { Leg, leg_count }
import ./rim { Position, Shape, Tensions }
import ./wheel { Wheel }

const leg_time = 1s

// With fewer rows than this for them both, the picture is left out to make room for the words.
const rows_for_picture = 17

pub fn show_arrival(job: Job, career: Career?, layout: Layout) {
  order = job.customer.order
  wheel = job.stand.wheel
  rusted = wheel.spokes.count(spoke => spoke.condition is :rusted)
  beside_picture(wheel.shape(), wheel.tensions(), order, layout, () => {
    ui.label(job.customer.name, style: look.strong)
    ui.text("“{job.customer.story}”")
    ui.column(() => {
      if career?.premises is some(premises) { fact("At", premises.title) }
      fact("Load", "{order.route.load} kg")
      fact("Road", order.route.terrain.map(terrain => terrain.title.lower_ascii()).join(", "))
      fact("Wants", "true within ±{millimeters(order.tolerance)} mm")
      fact("Rusted", rusted.with_noun("spoke", "spokes"))
      fact("Fee", "{money(order.fee)}, and a tip if it's quick")
    })
  })

  ui.label("Enter put the wheel on the stand  ? how to true a wheel  q quit", style: look.faint)
}

fn fact(name: Str, value: Str) {
  ui.row(() => {
    ui.label(name, style: look.faint, width: :fixed(7))
    ui.text(value, width: :fill)
  })
}

fn beside_picture(shape: Shape, tensions: Tensions, order: Order, layout: Layout, children: fn()) {
  style = look.fault_style(rim.runout(shape), order.tolerance)
  ui.with_size((_, rows) => ui.row(gap: 1, padding: (0, layout.margin_rows), () => {
    if layout.has_picture and rows >= rows_for_picture { picture.show(shape, tensions, style) }

    ui.column(width: :fill, gap: 1, children)
  }))
}

pub fn show_ride(edit app: App, legs_ridden: LegsRidden, layout: Layout) {
  order = app.job.customer.order
  wheel = app.job.stand.wheel
  receipt = app.job.receipt()
  legs = receipt.ride.legs[..legs_ridden]
  is_over = legs_ridden == leg_count
  (shape, tensions) = if legs.last() is some(leg) {
    (leg.shape, leg.tensions)
  } else {
    (wheel.shape(), wheel.tensions())
  }

  beside_picture(shape, tensions, order, layout, () => {
    ui.label(app.job.customer.name, style: look.strong)
    ui.column(() => {
      runout_line("Loaded {order.route.load} kg", wheel.shape(), order, "")
      for leg in legs {
        runout_line(leg.terrain.title, leg.shape, order, mishap_text(leg))
      }
    })

    if is_over { settlement(receipt, wheel, order) }
  })

  ui.label("Enter {if is_over { "carry on" } else { "skip" }}  q quit", style: look.faint)
  if not is_over and ui.every("leg", leg_time) { app.ride_on() }
}

fn runout_line(title: Str, shape: Shape, order: Order, remark: Str) {
  runout = rim.runout(shape)
  ui.styled_text([
    Run { text: title.pad_end(14) },
    Run { text: "{millimeters(runout)} mm  ", style: look.fault_style(runout, order.tolerance) },
    Run { text: remark, style: look.bad },
  ])
}

fn mishap_text(leg: Leg) -> Text {
  snapped = leg.mishaps.count(mishap => mishap == :snapped)
  slack = leg.mishaps.count(mishap => mishap == :went_slack)
  if snapped > 0 { "PING! {snapped} snapped" } else if slack > 0 { "{slack} slack" } else { "" }
}

fn settlement(receipt: Receipt, wheel: Wheel, order: Order) {
  found = inspect(wheel, receipt.ride)
  worst = millimeters(receipt.ride.worst_runout)
  tip = if receipt.tip > 0 { ", and {money(receipt.tip)} tip" } else { "" }
  ui.column(() => {
    ui.text("At its worst it was {worst} mm out, and {millimeters(order.tolerance)} was allowed.")
    ui.text("That was {found.worst_fault.name} at spoke {found.worst_at + 1}.")
    spoke_list(found.snapped, "snapped")
    spoke_list(found.slack, "went slack")
  })

  ui.text("“{parting_words(receipt.pay * 100 / order.fee)}”")
  ui.text("Paid {money(receipt.pay)} of {money(order.fee)}{tip}", style: look.accent)
}

fn spoke_list(spokes: [Position], fate: Str) {
  var numbers = spokes.map(spoke => "{spoke + 1}")
  last = numbers.pop() else return
  subject = if numbers.is_empty() {
    "Spoke {last}"
  } else {
    "Spokes {numbers.join(", ")} and {last}"
  }

  ui.text("{subject} {fate}.", style: look.bad)
}

table parting_words(percent_paid: Int) -> Str {
  100     => "Like riding on glass!"
  70..=99 => "There's still a little tick, but it'll get me there."
  35..=69 => "Is it meant to shimmy like that?"
  1..=34  => "I think I've lost a filling."
  else    => "I'll walk, thanks."
}

pub fn show_closing(edit app: App, layout: Layout) {
  customers = app.customers()
  possible = customers.sum(customer => customer.order.fee + customer.order.tip())

  // `with_size` takes only the rows that are left, so on a very short screen the keys keep theirs.
  ui.with_size((_, _) => ui.column(height: :fill, gap: 1, padding: (0, layout.margin_rows), () => {
    is_indoors = app.career?.premises is some(:workshop | :own_shop)
    ui.text(
      "The sun goes down, and you {if is_indoors { "lock up" } else { "fold up the stand" }}."
    )
    ui.column(() => {
      ui.label(ledger_line("Customer", ["Worst mm", "Paid", "Tip"], layout), style: look.strong)
      for index, payment in app.payments {
        customer = customers[index]
        worst = payment.worst_runout
        line = ledger_line(
          customer.name,
          [millimeters(worst), money(payment.pay), money(payment.tip)],
          layout,
        )
        ui.label(line, style: look.fault_style(worst, customer.order.tolerance))
      }
    })

    ui.text("You took {money(app.takings())} of a possible {money(possible)}.", style: look.accent)
    ui.text(reputation(app.takings() * 100 / possible))
    if app.career is some(career) { prospects(career) }
  }))

  buy_key = if app.career?.offer() is none { "" } else { "b buy  " }
  ui.label("{buy_key}Enter open again tomorrow  q quit", style: look.faint)
  if ui.is_pressed(:char('b')) { app.buy() }
}

fn prospects(career: Career) {
  if career.won_after is some(days) {
    ui.text("Your name went over the door after {days.with_noun("day", "days")}.", style: look.good)
  } else if career.offer() is some(offer) {
    ui.column(() => {
      ui.text("For sale: {offer.title}, at {money(offer.price)}.", style: look.strong)
      ui.text(pitch(offer))
    })

    if career.fell_short and career.savings < offer.price {
      ui.text("You need {money(offer.price - career.savings)} more.", style: look.poor)
    }
  } else {
    ui.text("You've bought {career.owned.title}, and open there tomorrow.", style: look.good)
  }
}

table pitch(premises: Premises) -> Str {
  :roadside     => "The passing trade."
  :market_stall => "Double the fees, for three quarters of the tolerance and 5 turns less patience."
  :workshop     => "Triple the roadside's fees, for half its tolerance and 10 turns less patience."
  :own_shop     => "The same terms as the workshop, with your name over the door."
}

fn ledger_line(name: Str, figures: [Text], layout: Layout) -> Text {
  padded = figures.map(figure => figure.pad_start(layout.ledger_figure_width))
  name.pad_end(ledger_name_width) + padded.join("")
}

table reputation(percent_taken: Int) -> Str {
  100     => "Riders are bending their wheels on purpose, just to watch you work."
  80..=99 => "Word is getting around: there's a real wheelwright on this road."
  50..=79 => "An honest day's work. Most of them will get home."
  20..=49 => "You can follow your customers by their wavy tracks."
  else    => "The bus company sends its thanks."
}
