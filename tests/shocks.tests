// Sets whole runs with shocks beside the runs that they should match.

import /model/settings { Industry, Rate, Settings, Shock }
import ./runs { reports }
import ./scenarios { Scenario }

// Returns the settings that a shock of 0.5 amounts to.
fn shocked(take industry: Industry, rate: Rate) -> Industry {
  match rate {
    :birth => industry.birth *= 0.5
    :death => industry.death *= 0.5
    :merger => industry.merger *= 0.5
    :acquisition => industry.acquisition *= 0.5
    :buyout => industry.buyout *= 0.5
    :spin_off => industry.spin_off *= 0.5
    :branch_opening => industry.branch_opening *= 0.5
    :branch_closure => industry.branch_closure *= 0.5
    :growth => industry.growth += 0.5
    :reopening => industry.reopening *= 0.5
  }

  industry
}

test "a shock that never ends gives the run that setting its rate would" {
  rate = each(Rate.all)
  ordinary = scenarios.busy(1)
  run = reports(Settings {
    ..ordinary,
    shocks: [Shock { rate, first: 1, last: Int.max_value(), size: 0.5 }],
  })

  industries = ordinary.industries.map(industry => shocked(industry, rate))

  // No shock covers month 0, so its rates differ.
  expect run[1..] == reports(Settings { ..ordinary, industries })[1..]
  expect run.map(report => report.truth.events)
    != reports(ordinary).map(report => report.truth.events)
}

test "a shock changes no report before its first month" (
  scenario: Scenario,
  rate: Rate,
  start: u8,
) {
  first = 1 + Int(start) % 8
  season = Shock { rate, first: 1, last: 1, every: 2, size: 0.7 }
  later = Shock { rate, first, last: first + 1, every: 3, size: 0.1 }
  expect reports(Settings { ..scenario.settings(), shocks: [later, season] })[..first]
    == reports(Settings { ..scenario.settings(), shocks: [season] })[..first]
}
