import random
import ./brush { learn }
import ./ground { Patch }
import ./growth { Leeway }
import ./meadow { Meadow, Seeds }
import ./samples { Sample }
import ./shelf { first_brush }

// The meadow that a first visit shows. It's always the same, and leaves room for more.
pub fn first_meadow() -> Meadow {
  clovers = learn(Sample.clovers.examples())
  leeways = clovers.differences.map(_ => Leeway { low: -2.0, high: 2.0 })
  seeds = Seeds { owner: first_brush, brush: Frozen.of(clovers), leeways, size: 56 }
  var planted = Meadow(), rng = random.new(4)
  for (x, y, radius) in [
    (170.0, 500.0, 190.0), (400.0, 560.0, 130.0), (1030.0, 300.0, 150.0), (850.0, 250.0, 90.0),
    (230.0, 260.0, 100.0), (100.0, 285.0, 90.0), (570.0, 590.0, 90.0), (1110.0, 570.0, 110.0),
  ] {
    planted.sow(Patch { x, y, radius }, 140, seeds, edit rng)
  }

  _ = planted.request_rare(3, seeds, edit rng)
  planted
}
