import ./units { IndustryId }

const shops = Industry { firms: 1, max_employees: 9, death: 0.25, growth: 0.25 }
const slump = Shock { rate: :death, first: 1, last: 1, size: 2.0 }

// Returns the shops' rates under overlapping shocks of these sizes.
fn shocked(rate: Rate, all: [F64]) -> Rates {
  in_force([shops], all.map(size => Shock { ..slump, rate, size }), 1)[0]
}

test "a shock covers its span and each later repeat, and no month before" {
  first = each(1, 2, 13)
  length = each(1, 3)
  shock = Shock { ..slump, first, last: first + length - 1, every: each(0, 3, 4, 12) }
  starts = List.filled_by(60, repeat => first + repeat * shock.every)
  for month in 0..60 {
    expect covers(shock, month) == starts.any(start => start <= month < start + length)
  }
}

test "a shock's months can be as late as an Int allows" {
  latest = Int.max_value()
  expect covers(Shock { ..slump, last: latest, every: each(0, latest) }, each(1, latest))
  expect not covers(Shock { ..slump, first: latest, last: latest, every: 1 }, 5)
  expect not covers(Shock { ..slump, every: latest }, 2)
}

test "a shock changes the industries that it lists, once each, or else all" {
  (listed, deaths): (List<Int>, List<F64>) =
    each(([], [0.5, 0.5, 0.5]), ([1], [0.25, 0.5, 0.25]), ([2, 0, 2], [0.5, 0.25, 0.5]))
  shock = Shock { ..slump, industries: listed.map(at => IndustryId(at)) }
  expect in_force([shops, shops, shops], [shock], 1).map(each => each.death) == deaths
}

test "only the final result is capped" {
  expect shocked(:death, [8.0]).death == 1.0 and shocked(:death, [8.0, 0.25]).death == 0.5
  expect shocked(:growth, [1.0]).growth == 1.0 and shocked(:growth, [-1.0, -1.0]).growth == -1.0
  expect shocked(:growth, [1.0, 1.0, -1.0, -0.5]).growth == 0.75
}

test "a product can go beyond a float's range and come back" {
  (up, down) = (List.filled(2000, 512.0), List.filled(2000, 1.0 / 512.0))
  expect shocked(:death, up).death == 1.0 and shocked(:death, down).death == 0.0
  expect shocked(:death, up + down).death == 0.25 and shocked(:death, down + up).death == 0.25
  expect shocked(:death, up + [0.0] + up).death == 0.0 and multiplied(0.0, up) == 0.0

  // This is the smallest float above 0.
  expect shocked(:death, List.filled(1, 1.0.ldexp(-1074)) + List.filled(1074, 2.0)).death == 0.25
}

test "within a float's range, a product is exactly the plain one" (start: u16, all: [u8; 4]) {
  factors = all.map(each => F64(each) / 100.0)
  var plain = F64(start) / 65535.0
  for count, factor in factors {
    expect multiplied(F64(start) / 65535.0, factors[..count]) == min(plain, 1.0)
    plain *= factor
  }
}
