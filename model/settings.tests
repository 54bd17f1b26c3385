const shops = Industry { firms: 10, max_employees: 50 }
const slump = Shock { rate: :death, first: 4, last: 6, size: 2.0 }

// Returns the name of the setting that's refused. The industry and the shock are each the second of
// two.
fn refused(industry: Industry = shops, shock: Shock = slump, months: Int = 12) -> Text? {
  Settings {
    seed: 1,
    industries: [shops, industry],
    main_industry_months: months,
    shocks: [slump, shock],
  }.validate() catch e {
    return e.name
  }

  none
}

test "the ends of each range are allowed" {
  expect refused(Industry { ..shops, firms: 0, birth: 1.0, growth: each(-1.0, 1.0) }, months: 1)
    is none
  expect refused(Industry { ..shops, mean_employees: 1e9, max_employees: 1_000_000_000 }) is none
}

test "a number that's out of range is refused by its name" {
  bad = each(-1.01, F64.nan(), F64.infinity())
  expect refused(Industry { ..shops, death: bad }) == "industries[1].death"
  expect refused(Industry { ..shops, reopening: bad }) == "industries[1].reopening"
  expect refused(Industry { ..shops, growth: bad }) == "industries[1].growth"
  expect refused(Industry { ..shops, mean_workplaces: bad }) == "industries[1].mean_workplaces"
  expect refused(Industry { ..shops, mean_employees: bad }) == "industries[1].mean_employees"
}

test "counts and sizes have to make sense" {
  expect refused(Industry { ..shops, firms: -1 }) == "industries[1].firms"
  expect refused(Industry { ..shops, max_employees: each(0, 1_000_000_001) })
    == "industries[1].max_employees"
  expect refused(Industry { ..shops, mean_new_employees: 51.0 })
    == "industries[1].mean_new_employees"
  expect refused(shops, months: 0) == "main_industry_months"
  expect Settings {
    seed: 1,
    industries: [],
    main_industry_months: 1,
  }.validate() fails InvalidSetting { name: "industries", .. }
}

test "delays have to be weights that can be drawn from" {
  delays: List<F64> = each([0.0], [2.0, -1.0], [F64.nan()], [F64.max_value(), F64.max_value()])
  expect Reporting { closures: Channel { delays } }.validate("reporting") fails InvalidSetting {
    name: "reporting.closures.delays",
    ..,
  }

  Reporting { closures: Channel { delays: [0.0, 5.0, 0.0] } }.validate("reporting")
}

test "a chance can't be above 1, or a mean size below it" {
  expect refused(Industry { ..shops, death: each(-0.01, 1.01) }) == "industries[1].death"
  expect refused(Industry { ..shops, growth: 1.01 }) == "industries[1].growth"
  expect refused(Industry { ..shops, mean_workplaces: 0.99 }) == "industries[1].mean_workplaces"
  expect refused(Industry { ..shops, mean_employees: 0.99 }) == "industries[1].mean_employees"
  expect Reporting { return_months: -1 }.validate("reporting") fails InvalidSetting {
    name: "reporting.return_months",
    ..,
  }
}

test "a shock needs a span that starts after month 0, and doesn't overlap its own repeats" {
  expect refused(shock: Shock { ..slump, first: each(0, Int.min_value()) }) == "shocks[1].first"
  expect refused(shock: Shock { ..slump, last: each(3, Int.min_value()) }) == "shocks[1].last"
  expect refused(shock: Shock { ..slump, every: each(-3, 1, 2) }) == "shocks[1].every"
  expect refused(shock: Shock { ..slump, every: each(0, 3) }) is none
  expect refused(shock: Shock { ..slump, first: 1, last: 1, every: 1 }) is none
  endless = Shock { ..slump, first: 1, last: Int.max_value() }
  expect refused(shock: Shock { ..endless, every: each(0, Int.max_value()) }) is none
}

test "a shock's industries have to exist" {
  expect refused(shock: Shock { ..slump, industries: [IndustryId(1), IndustryId(1)] }) is none
  expect refused(shock: Shock { ..slump, industries: [IndustryId(0), IndustryId(each(-1, 2))] })
    == "shocks[1].industries"
}

test "the range of a shock's size depends on its rate" {
  rate = each(Rate.all)
  (low, high) = if rate is :growth { (-1.0, 1.0) } else { (0.0, 1000.0) }
  expect refused(shock: Shock { ..slump, rate, size: each(low, high) }) is none
  size = each(low - 0.01, high + 0.01, F64.nan(), F64.infinity())
  expect refused(shock: Shock { ..slump, rate, size }) == "shocks[1].size"
}
