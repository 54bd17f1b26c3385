const chains = Industry {
  firms: 4000,
  mean_workplaces: 3.0,
  mean_employees: 20.0,
  max_employees: 9999,
}

// Returns the economy after some months, and the events of the last one.
fn run(industries: [Industry], months: Int) -> (Economy, List<Event>) {
  settings = Settings { seed: 0, industries, main_industry_months: 3 }
  var market = Market.new(settings, random.new(5)), economy = Economy.new(), events = List<Event>()
  for _ in 0..=months { events = market.run_month(edit economy) }
  (economy, events)
}

fn staff(economy: Economy) -> Int {
  economy.workplaces.sum(workplace => if workplace.closed is none {
    workplace.employees
  } else {
    0
  })
}

// The margin is four standard deviations of a count of rare events.
fn is_about(count: Int, expected: F64) -> Bool {
  (F64(count) - expected).abs() <= 4.0 * expected.sqrt()
}

test "the first firms have the sizes that were asked for" {
  (economy, _) = run([chains], 0)
  expect economy.firms.size == 4000
  expect 11_400 < economy.workplaces.size < 12_600
  expect 19.3 < F64(staff(economy)) / F64(economy.workplaces.size) < 20.7
}

test "with no rates, nothing happens" { expect run([chains], 1).1.is_empty() }

test "births and deaths follow each industry's own rate" {
  (_, events) = run([Industry { ..chains, birth: 0.1 }, Industry { ..chains, death: 0.2 }], 1)
  born =
    events.filter_map(event => if event is :firm_started(start) { start.industry } else { none })
  dead = events.filter_map(event => if event is :firm_ended(end) { end.industry } else { none })
  expect is_about(born.size, 400.0) and born.all(industry => industry == IndustryId(0))
  expect is_about(dead.size, 800.0) and dead.all(industry => industry == IndustryId(1))
}

test "each kind of deal follows its rate" {
  rates = Industry { ..chains, firms: 20_000, merger: 0.01, buyout: 0.02, spin_off: 0.06 }
  deals = run([rates], 1).1
    .filter_map(event => if event is :firm_succeeded(link) { link.deal } else { none })
  expect is_about(deals.count(deal => deal is :merger), 200.0)
  expect is_about(deals.count(deal => deal is :buyout), 400.0)

  // A third of these firms have only one workplace.
  expect is_about(deals.count(deal => deal is :spin_off), 800.0)

  (_, events) = run([Industry { ..chains, acquisition: 0.1 }], 1)
  expect is_about(events.size, 400.0) and events.all(event => event is :parent_changed(_))
}

test "branches open and close at their rates, and never close a firm" {
  (_, events) = run([Industry { ..chains, branch_opening: 0.05 }], 1)
  expect is_about(events.size, 600.0) and events.all(event => event is :workplace_opened(_))
  (economy, _) = run([Industry { ..chains, branch_closure: 1.0 }], 1)
  expect economy.firms.all(firm => firm.ended is none and firm.workplaces.size == 1)
}

test "volatility leaves mean growth alone" {
  before = staff(run([chains], 0).0)
  (economy, _) = run([Industry { ..chains, growth: 0.02, volatility: each(0.0, 0.15) }], 1)
  expect 1.012 < F64(staff(economy)) / F64(before) < 1.028
}

test "staff stays between 1 and the industry's maximum" {
  (growth, expected) = each((1.0, 30), (-1.0, 1))
  (economy, _) = run([Industry { ..chains, firms: 50, max_employees: 30, growth }], 5)
  expect economy.workplaces.all(workplace => workplace.employees == expected)
}

test "firms reach into other industries only by diversifying" {
  diversification = each(0.0, 0.5)
  (merger, branch_opening) = each((0.1, 0.0), (0.0, 0.1))
  rates = Industry { ..chains, firms: 100, merger, branch_opening, diversification }
  (economy, _) = run([rates, rates], 2)
  is_mixed = economy.firms.any(
    firm => firm.workplaces.any(id => economy.workplace(id).industry != firm.main_industry.current)
  )
  expect is_mixed == (diversification > 0.0)
}

test "a vacant address can be reused, but open workplaces never share one" {
  address_reuse = each(0.0, 0.5)
  (economy, _) = run([Industry { ..chains, firms: 100, birth: 0.2, death: 0.2, address_reuse }], 9)
  open = economy.workplaces.filter(workplace => workplace.closed is none)
  expect Set.of(open.map(workplace => workplace.address)).size == open.size
  addresses = Set.of(economy.workplaces.map(workplace => workplace.address))
  expect (addresses.size < economy.workplaces.size) == (address_reuse > 0.0)
}
