// Checks that the addresses of whole runs tell nothing about when or how many workplaces opened.

import /firmsim { Simulation }
import /model/settings { Industry, Settings }
import /model/units { Address }

fn place_in_range(address: Address) -> F64 { F64(Int(address)) / F64(1 << 53) }

// The Kolmogorov-Smirnov test, which an even draw from 0 to 1 fails about once in 30 million times.
fn is_spread_evenly(fractions: [F64]) -> Bool {
  count = F64(fractions.size)
  for rank, fraction in fractions.sorted() {
    if (fraction - F64(rank) / count).abs() > 3.0 / count.sqrt() { return false }
  }

  true
}

test "addresses, and the gaps between them, are spread evenly at any time and in any number" {
  (birth, branch_opening) = each((1.0, 0.0), (0.0, 1.0))
  shops = Industry { firms: each(100, 1000), max_employees: 1, birth, branch_opening }
  seed = each(u64(0), 1, 1 << 63)
  var simulation =
    Simulation.new(Settings { seed, industries: [shops, shops], main_industry_months: 1 })

  var all = List<F64>()
  for _ in 0..3 {
    sites = simulation.next_month().truth.events
      .filter_map(event => if event is :workplace_opened(site) { site } else { none })
    for industry in 0..2 {
      own = sites.filter(site => Int(site.industry) == industry)
      expect is_spread_evenly(own.map(site => place_in_range(site.address)))
    }

    all.extend(sites.map(site => place_in_range(site.address)))
  }

  // Gaps wrap around the range, so that a counter can't hide behind a multiplier.
  for lag in [1, 2, 3, 64, 256] {
    gaps = List.filled_by(all.size - lag, at => all[at + lag] - all[at])
    expect is_spread_evenly(gaps.map(gap => gap - gap.floor()))
  }
}
