// Draws the staff that a workplace opens with.

import random { Rng }
import ./units { Employees }

// A workplace hires one person after another, until it stops by chance or has the most that it may.
// That's a geometric distribution with a cap, so unless the cap is near the mean, most are small.
pub type Staffing { stop_chance: F64, pub readonly most: Employees }

// The mean has to be from 1 to `most`.
pub fn Staffing.new(mean: F64, most: Employees) -> Staffing {
  // With no cap, the chance would be 1 / mean. This bisects for the one that makes up for the cap.
  var low = 0.0, high = 1.0 / mean
  for _ in 0..64 {
    middle = Staffing { stop_chance: (low + high) / 2.0, most }
    if middle.mean() > mean { low = middle.stop_chance } else { high = middle.stop_chance }
  }

  Staffing { stop_chance: high, most }
}

// This is (1 - (1 - stop_chance)^most) / stop_chance, in a form that's accurate for a tiny chance.
fn Staffing.mean(self) -> F64 {
  -(F64(@most) * (-@stop_chance).log1p()).expm1() / @stop_chance
}

pub fn Staffing.draw(self, edit rng: Rng) -> Employees {
  uncapped = 1.0 + ((1.0 - rng.float()).ln() / (-@stop_chance).log1p()).floor()
  uncapped.to_int_clamped(1, @most)
}
