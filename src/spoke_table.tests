import ./fixtures { even_wheel, loosen, sample_order, tighten }

fn table_lines(stand: Stand, size: (Int, Int), selected: Position = 0) -> List<Text> {
  var frame = Frame.new(size)
  draw(edit frame, stand, even_wheel(100), sample_order, selected, Layout.for_width(frame.columns))
  text = frame.text()
  text.lines().map(line => "{line.trim_end()}")
}

fn gauge(microns: Int) -> Text { fault_gauge(microns, 400).map(run => run.text).join("") }

expect gauge(0) == "    ┊  │  ┊    "
expect gauge(400) == "    ┊  │██┊    "
expect gauge(401) == "    ┊  │██▌    "
expect gauge(2000) == "    ┊  │██████ "
expect gauge(-250) == "    ┊▐█│  ┊    "
expect gauge(-9000) == "███████│  ┊    "

test "turning one spoke shows in every column, and in its neighbors' rows" {
  var stand = Stand.new(even_wheel(100))
  stand.turn(tighten(0))
  stand.turn(tighten(0))
  expect table_lines(stand, (80, 18))[..4] == [
    " Spoke   Turns  Tension          Wobble                  Roundness",
    " < > turn all   80-134 kgf       ±0.40 mm                ±0.40 mm",
    "> 1 L       +2  116 ↑███████▎    L 0.44!↑    ▐██│  ┊      -0.32 ↑    ┊██│  ┊",
    "  2  R       ·   96 ↓██████      L 0.35 ↑    ┊██│  ┊      -0.18 ↑    ┊ █│  ┊",
  ]
}

test "a narrow screen keeps all the figures, and names rusted and snapped spokes" {
  var wheel = even_wheel(100)
  wheel.spokes[0].condition = :rusted
  wheel.spokes[1].condition = :snapped
  expect table_lines(Stand.new(wheel), (47, 18))[2..4] == [
    "> 1 L   rusted  100         L 1.50!↑   +2.00!↑",
    "  2  R snapped    0!↓       L 2.00!↑   +3.00!↑",
  ]
}

test "a short screen scrolls to the selected spoke" {
  lines = table_lines(Stand.new(even_wheel(100)), (80, each(3, 4, 9, 17)), each(0..spoke_count))
  expect lines.count(line => line.starts_with(">")) == 1
}
