// The screen at the end of a day, with the ledger, and in a career the premises that are for sale.
import extra/term_ui as ui
import ./app { App }
import ./career { Career }
import ./layout { Layout, ledger_name_width }
import ./look { millimeters, money }

pub fn show(edit app: App, layout: Layout) {
  customers = app.customers()
  possible = customers.sum(customer => customer.order.fee + customer.order.tip())

  // `with_size` takes only the rows that are left, so on a very short screen the keys keep theirs.
  ui.with_size((_, _) => ui.column(height: :fill, gap: 1, padding: (0, layout.margin_rows), () => {
    is_indoors = app.career?.premises is some(:workshop | :own_shop)
    ui.text(
      "The sun goes down, and you {if is_indoors { "lock up" } else { "fold up the stand" }}."
    )
    ui.column(() => {
      ui.label(ledger_line("Customer", ["Worst mm", "Paid", "Tip"], layout), style: look.strong)
      for index, payment in app.payments {
        customer = customers[index]
        worst = payment.worst_runout
        line = ledger_line(
          customer.name,
          [millimeters(worst), money(payment.pay), money(payment.tip)],
          layout,
        )
        ui.label(line, style: look.fault_style(worst, customer.order.tolerance))
      }
    })

    ui.text("You took {money(app.takings())} of a possible {money(possible)}.", style: look.accent)
    ui.text(reputation(app.takings() * 100 / possible))
    if app.career is some(career) { prospects(career) }
  }))

  buy_key = if app.career?.offer() is none { "" } else { "b buy  " }
  ui.label("{buy_key}Enter open again tomorrow  q quit", style: look.faint)
  if ui.is_pressed(:char('b')) { app.buy() }
}

fn prospects(career: Career) {
  if career.won_after is some(days) {
    ui.text("Your name went over the door after {days.with_noun("day", "days")}.", style: look.good)
  } else if career.offer() is some(offer) {
    ui.column(() => {
      ui.text("For sale: {offer.title}, at {money(offer.price)}.", style: look.strong)
      ui.text(offer.pitch())
    })

    if career.fell_short and career.savings < offer.price {
      ui.text("You need {money(offer.price - career.savings)} more.", style: look.poor)
    }
  } else {
    ui.text("You've bought {career.owned.title}, and open there tomorrow.", style: look.good)
  }
}

fn ledger_line(name: Str, figures: [Text], layout: Layout) -> Text {
  padded = figures.map(figure => figure.pad_start(layout.ledger_figure_width))
  name.pad_end(ledger_name_width) + padded.join("")
}

table reputation(percent_taken: Int) -> Str {
  100     => "Riders are bending their wheels on purpose, just to watch you work."
  80..=99 => "Word is getting around: there's a real wheelwright on this road."
  50..=79 => "An honest day's work. Most of them will get home."
  20..=49 => "You can follow your customers by their wavy tracks."
  else    => "The bus company sends its thanks."
}
