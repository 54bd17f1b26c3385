const shops = Industry { firms: 10, max_employees: 50 }

// Returns the name of the setting that's refused, when this is the second industry.
fn refused(industry: Industry, months: Int = 12) -> Text? {
  Settings {
    seed: 1,
    industries: [shops, industry],
    main_industry_months: months,
  }.validate() catch e {
    return e.name
  }

  none
}

test "the ends of each range are allowed" {
  expect refused(Industry { ..shops, firms: 0, birth: 1.0, growth: each(-1.0, 1.0) }, 1) is none
  expect refused(Industry { ..shops, mean_employees: 1e9, max_employees: 1_000_000_000 }) is none
}

test "a number that's out of range is refused by its name" {
  bad = each(-1.01, F64.nan(), F64.infinity())
  expect refused(Industry { ..shops, death: bad }) == "industries[1].death"
  expect refused(Industry { ..shops, growth: bad }) == "industries[1].growth"
  expect refused(Industry { ..shops, mean_workplaces: bad }) == "industries[1].mean_workplaces"
  expect refused(Industry { ..shops, mean_employees: bad }) == "industries[1].mean_employees"
}

test "counts and sizes have to make sense" {
  expect refused(Industry { ..shops, firms: -1 }) == "industries[1].firms"
  expect refused(Industry { ..shops, max_employees: each(0, 1_000_000_001) })
    == "industries[1].max_employees"
  expect refused(Industry { ..shops, mean_new_employees: 51.0 })
    == "industries[1].mean_new_employees"
  expect refused(shops, months: 0) == "main_industry_months"
  expect Settings {
    seed: 1,
    industries: [],
    main_industry_months: 1,
  }.validate() fails InvalidSetting { name: "industries", .. }
}

test "delays have to be weights that can be drawn from" {
  delays: List<F64> = each([0.0], [2.0, -1.0], [F64.nan()], [F64.max_value(), F64.max_value()])
  expect Reporting { closures: Channel { delays } }.validate() fails InvalidSetting {
    name: "reporting.closures.delays",
    ..,
  }

  Reporting { closures: Channel { delays: [0.0, 5.0, 0.0] } }.validate()
}

test "a chance can't be above 1, or a mean size below it" {
  expect refused(Industry { ..shops, death: each(-0.01, 1.01) }) == "industries[1].death"
  expect refused(Industry { ..shops, growth: 1.01 }) == "industries[1].growth"
  expect refused(Industry { ..shops, mean_workplaces: 0.99 }) == "industries[1].mean_workplaces"
  expect refused(Industry { ..shops, mean_employees: 0.99 }) == "industries[1].mean_employees"
  expect Reporting { return_months: -1 }.validate() fails InvalidSetting {
    name: "reporting.return_months",
    ..,
  }
}
