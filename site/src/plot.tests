import vectors { vec2 }
import ./helpers { stalks }

test "a request that's made while the brush is down ends the sweep, and each is a step to undo" {
  seeds = stalks(true)
  var plot = Plot(Meadow(), random.new(1))
  plot.press(1, vec2(300.0, 400.0), 70, seeds)
  swept = copy plot.meadow
  expect plot.request_rare(2, seeds)
  plot.drag(1, vec2(900.0, 400.0), 70, seeds)
  expect not plot.release(1)
  expect swept.size() > 0 and plot.meadow.ordinary == swept.ordinary
  expect plot.step_back() and plot.meadow == swept
  expect plot.step_back() and plot.meadow == Meadow()
  expect not plot.step_back()
}

test "the last 60 steps can be undone" {
  seeds = stalks(true)
  var plot = Plot(Meadow(), random.new(1))
  for i in 1..=65 { expect plot.request_rare(i % 10, seeds) }
  for _ in 0..60 { expect plot.step_back() }
  expect plot.meadow.rare.size == 5 and not plot.step_back()
}
