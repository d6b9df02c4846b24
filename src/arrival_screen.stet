// The screen where a customer arrives, and says what they want.
import extra/term_ui as ui
import ./career { Career }
import ./job { Job }
import ./layout { Layout }
import ./look { millimeters, money }
import ./picture

pub fn show(job: Job, career: Career?, layout: Layout) {
  order = job.customer.order
  wheel = job.stand.wheel
  rusted = wheel.spokes.count(spoke => spoke.condition is :rusted)
  picture.show_beside(wheel.shape(), wheel.tensions(), order, layout, () => {
    ui.label(job.customer.name, style: look.strong)
    ui.text("“{job.customer.story}”")
    ui.column(() => {
      if career?.premises is some(premises) { fact("At", premises.title) }
      fact("Load", "{order.route.load} kg")
      fact("Road", order.route.terrain.map(terrain => terrain.title.lower_ascii()).join(", "))
      fact("Wants", "true within ±{millimeters(order.tolerance)} mm")
      fact("Rusted", rusted.with_noun("spoke", "spokes"))
      fact("Fee", "{money(order.fee)}, and a tip if it's quick")
    })
  })

  ui.label("Enter put the wheel on the stand  ? how to true a wheel  q quit", style: look.faint)
}

fn fact(name: Str, value: Str) {
  ui.row(() => {
    ui.label(name, style: look.faint, width: :fixed(7))
    ui.text(value, width: :fill)
  })
}
