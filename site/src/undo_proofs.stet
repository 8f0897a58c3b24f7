// Nothing calls these. Each takes a step, undoes it and redoes it, and is here for its claim that
// this always gives the meadow from before and then the one from after, even if the brush is down.
part of plot

pub fn request_is_one_step(take plot: Plot, wanted: Size, seeds: Seeds) -> Bool {
  claim result

  before = copy plot.meadow
  _ = plot.request_rare(wanted, seeds)
  after = copy plot.meadow
  if after == before { return true }
  _ = plot.step_back()
  is_undone = plot.meadow == before
  _ = plot.step_forward()
  is_undone and plot.meadow == after
}

pub fn regrowing_is_one_step(take plot: Plot, seeds: Seeds) -> Bool {
  claim result

  before = copy plot.meadow
  if plot.regrow(seeds).1 != :regrown { return plot.meadow == before }
  after = copy plot.meadow
  _ = plot.step_back()
  is_undone = plot.meadow == before
  _ = plot.step_forward()
  is_undone and plot.meadow == after
}
