import ./history { Site, Succession }

const chains = Industry {
  firms: 4000,
  mean_workplaces: 3.0,
  mean_employees: 20.0,
  max_employees: 9999,
}

fn unshocked(industries: [Industry]) -> List<Rates> { rates.in_force(industries, [], 1) }

// Returns the economy after some months, and the events of the last one.
fn run(industries: [Industry], months: Int) -> (Economy, List<Event>) {
  settings = Settings { seed: 0, industries, main_industry_months: 3 }
  var market = Market.new(settings, random.new(5)), economy = Economy.new(), events = List<Event>()
  for _ in 0..=months {
    events = market.run_month(edit economy, unshocked(industries))
  }

  (economy, events)
}

fn staff(economy: Economy) -> Int {
  economy.workplaces.sum(workplace => if workplace.closed is none {
    workplace.employees
  } else {
    0
  })
}

// The margin is four standard deviations of a count of rare events.
fn is_about(count: Int, expected: F64) -> Bool {
  (F64(count) - expected).abs() <= 4.0 * expected.sqrt()
}

fn opened(events: [Event]) -> List<Site> {
  events.filter_map(event => if event is :workplace_opened(site) { site } else { none })
}

fn closed(events: [Event]) -> List<Site> {
  events.filter_map(event => if event is :workplace_closed(site) { site } else { none })
}

fn links(events: [Event]) -> List<Succession> {
  events.filter_map(event => if event is :firm_succeeded(link) { link } else { none })
}

fn in_industry(sites: [Site], industry: Int) -> List<Site> {
  sites.filter(site => Int(site.industry) == industry)
}

fn starting_addresses(industries: [Industry]) -> Set<Address> {
  Set.of(opened(run(industries, 0).1).map(site => site.address))
}

fn mean_staff(sites: [Site]) -> F64 { F64(sites.sum(site => site.employees)) / F64(sites.size) }

// Returns an economy that has had its month 0, with firms of one shape. The shape gives each
// workplace's industry, and the first workplace is the largest, so it sets the main industry. The
// addresses are negative, so that no market draws one of them as new.
fn firms_of(shape: [Int], count: Int) -> Economy {
  var economy = Economy.new()
  for _ in 0..count {
    first = economy.workplaces.size
    openings = List.filled_by(shape.size, at => Opening {
      industry: IndustryId(shape[at]),
      address: Address(-1 - first - at),
      employees: if at == 0 { 1000 } else { 1 },
    })

    firm = economy.found_firm(openings[0])
    for opening in openings[1..] { _ = economy.open_workplace(firm, opening) }
  }

  economy.end_month(3)
  _ = economy.take_events()
  economy
}

fn next_month(edit economy: Economy, industries: [Industry]) -> List<Event> {
  var market = Market.new(Settings { seed: 0, industries, main_industry_months: 3 }, random.new(5))
  market.run_month(edit economy, unshocked(industries))
}

// ---- Starting sizes and new staff ----

test "the first firms have the sizes that were asked for" {
  (economy, _) = run([chains], 0)
  expect economy.firms.size == 4000
  expect 11_400 < economy.workplaces.size < 12_600
  expect 19.3 < F64(staff(economy)) / F64(economy.workplaces.size) < 20.7
}

test "a maximum that's near the mean staff doesn't lower it" {
  (_, events) = run([Industry { ..chains, mean_employees: 40.0, max_employees: 50 }], 0)
  expect 39.0 < mean_staff(opened(events)) < 41.0
}

test "every kind of opening has its mean staff, wherever that lies from 1 to the maximum" {
  max_employees = each(1, 2, 9, 249, 1_000_000_000)
  mean = 1.0 + each(0.0, 0.01, 0.4, 0.9, 1.0) * F64(max_employees - 1)
  shops = Industry { firms: 2000, max_employees }
  (industry, month) = each(
    (Industry { ..shops, mean_employees: mean }, 0),
    (Industry { ..shops, mean_new_employees: mean, birth: 1.0 }, 1),
    (Industry { ..shops, mean_new_employees: mean, branch_opening: 1.0 }, 1),
  )

  // No distribution with this mean and these bounds has a greater variance.
  variance = (mean - 1.0) * (F64(max_employees) - mean)
  error = mean_staff(opened(run([industry], month).1)) - mean
  expect error.abs() <= 4.0 * (variance / 2000.0).sqrt()
}

test "a workplace that opens later has its own industry's mean for new staff" {
  (birth, branch_opening) = each((1.0, 0.0), (0.0, 0.7))
  industry = Industry { ..chains, birth, branch_opening, diversification: 1.0 }
  (_, events) = run(
    [
      Industry { ..industry, mean_new_employees: 4.0 },
      Industry { ..industry, mean_new_employees: 90.0 },
    ],
    1,
  )
  expect 3.8 < mean_staff(in_industry(opened(events), 0)) < 4.2
  expect 84.0 < mean_staff(in_industry(opened(events), 1)) < 96.0
}

// ---- The course of a month ----

test "with no rates, nothing happens" { expect run([chains], 1).1.is_empty() }

test "growth comes first in a month, and reclassifications last" {
  industry = Industry { ..chains, firms: 200, volatility: 0.5, merger: 0.1, diversification: 1.0 }
  stages = run([industry, industry], 4).1.map(event => match event {
    :workplace_resized(_) => 0
    :industry_changed(_) => 2
    else => 1
  })

  expect stages.is_sorted() and Set.of(stages).size == 3
}

test "events are drawn for just the firms that were open when the month began" {
  (economy, events) = run([Industry { ..chains, firms: 100, birth: 1.0, death: 1.0 }], 3)
  expect opened(events).size == 100 and economy.firms.size == 400
  expect economy.firms[..300].all(firm => firm.ended == firm.started + 1)
  expect economy.firms[300..].all(firm => firm.ended is none and firm.workplaces.size == 1)
}

test "when a firm is drawn for two events, either is as likely to come first" {
  var economy = firms_of([0], 4000)
  events = next_month(edit economy, [Industry { ..chains, death: 1.0, buyout: 1.0 }])
  expect is_about(links(events).size, 2000.0) and links(events).size + closed(events).size == 4000
}

test "an older firm's events are as likely to come late in the month as early" {
  var economy = firms_of([0], 4000)
  closures = closed(next_month(edit economy, [Industry { ..chains, death: 1.0 }]))
  expect is_about(closures[..2000].count(site => Int(site.owner) < 2000), 1000.0)
}

// ---- Growth ----

test "a workplace grows at its own industry's rate, up to that industry's maximum" {
  var economy = firms_of([0, 1, 2], 10)
  doubling = Industry { ..chains, growth: 1.0 }
  _ = next_month(edit economy, [chains, doubling, Industry { ..doubling, max_employees: 1 }])
  expect economy.workplaces.all(each => each.employees == [1000, 2, 1][Int(each.industry)])
}

test "staff stays between 1 and the industry's maximum" {
  (growth, expected) = each((1.0, 30), (-1.0, 1))
  (economy, _) = run([Industry { ..chains, firms: 50, max_employees: 30, growth }], 5)
  expect economy.workplaces.all(workplace => workplace.employees == expected)
}

test "a one-person shop grows as fast as any, on average" {
  shops = Industry { firms: 4000, max_employees: 9, growth: 0.1 }
  expect is_about(run([shops], 1).1.size, 400.0)
}

test "volatility is the standard deviation of the logarithm of growth" {
  var economy = firms_of([0], 4000)
  _ = next_month(edit economy, [Industry { ..chains, volatility: 0.2 }])
  logarithms = economy.workplaces.map(each => (F64(each.employees) / 1000.0).ln())
  mean = logarithms.sum() / 4000.0
  expect 0.19 < (logarithms.sum(each => (each - mean).powi(2)) / 4000.0).sqrt() < 0.21
}

test "volatility leaves mean growth alone" {
  before = staff(run([chains], 0).0)
  (economy, _) = run([Industry { ..chains, growth: 0.02, volatility: each(0.0, 0.15) }], 1)
  expect 1.012 < F64(staff(economy)) / F64(before) < 1.028
}

test "even a high volatility leaves mean growth alone" {
  var economy = firms_of([0], 4000)
  _ = next_month(edit economy, [Industry { ..chains, max_employees: 99_999, volatility: 0.8 }])
  expect 940 * 4000 < staff(economy) < 1060 * 4000
}

// ---- Births, deaths and whose rates apply ----

test "births and deaths follow each industry's own rate" {
  (_, events) = run([Industry { ..chains, birth: 0.1 }, Industry { ..chains, death: 0.2 }], 1)
  born =
    events.filter_map(event => if event is :firm_started(start) { start.industry } else { none })
  dead = events.filter_map(event => if event is :firm_ended(end) { end.industry } else { none })
  expect is_about(born.size, 400.0) and born.all(industry => industry == IndustryId(0))
  expect is_about(dead.size, 800.0) and dead.all(industry => industry == IndustryId(1))
}

test "a firm's births, deaths and deals follow its main industry's rates alone" {
  var economy = firms_of([1, 0], 50)
  eventful = Industry {
    ..chains,
    birth: 1.0,
    death: 1.0,
    merger: 1.0,
    acquisition: 1.0,
    buyout: 1.0,
    spin_off: 1.0,
  }

  expect next_month(edit economy, [eventful, chains]).is_empty()

  // The firms' second workplaces overtake, and three months later their main industry changes.
  for at in 0..50 { economy.resize(WorkplaceId(2 * at + 1), 2000) }
  for _ in 0..3 { economy.end_month(3) }
  _ = economy.take_events()
  expect next_month(edit economy, [chains, eventful]).is_empty()
}

test "a firm's chance of ending doesn't depend on its age or size" {
  (death, merger, buyout) = each((0.05, 0.0, 0.0), (0.0, 0.05, 0.0), (0.0, 0.0, 0.05))
  var economy = firms_of([0, 0, 0, 0], 4000)
  for _ in 0..24 { economy.end_month(3) }
  for at in 0..4000 {
    _ = economy.found_firm(Opening { industry: IndustryId(0), address: Address(at), employees: 1 })
  }

  _ = next_month(edit economy, [Industry { ..chains, death, merger, buyout }])
  for firms in economy.firms[..8000].chunks(4000) {
    expect is_about(firms.count(firm => firm.ended is not none), 200.0)
  }
}

// ---- Deals ----

test "each kind of deal follows its rate" {
  industry = Industry { ..chains, firms: 20_000, merger: 0.01, buyout: 0.02, spin_off: 0.06 }
  deals = links(run([industry], 1).1)
  expect is_about(deals.count(link => link.kind is :merger), 200.0)
  expect is_about(deals.count(link => link.kind is :buyout), 400.0)

  // A third of these firms have only one workplace.
  expect is_about(deals.count(link => link.kind is :spin_off), 800.0)

  (_, events) = run([Industry { ..chains, acquisition: 0.1 }], 1)
  expect is_about(events.size, 400.0) and events.all(event => event is :parent_changed(_))
}

test "the firm that a merger's rate picks is the one that ends" {
  targets = Industry { firms: 200, max_employees: 1, merger: 0.5, diversification: 1.0 }
  deals = links(run([Industry { firms: 200, max_employees: 1 }, targets], 1).1)
  expect deals.all(link => Int(link.predecessor) >= 200)
  expect deals.any(link => Int(link.successor) < 200)
}

test "a buyer is any firm that was open when the month began" {
  var economy = firms_of([0], 4000)
  deals = links(next_month(edit economy, [Industry { ..chains, birth: 1.0, merger: 0.1 }]))
  expect deals.all(link => Int(link.successor) < 4000)
  expect is_about(deals.count(link => Int(link.successor) < 2000), F64(deals.size) / 2.0)
  expect is_about(deals.count(link => link.successor < link.predecessor), F64(deals.size) / 2.0)
}

test "a buyer comes from the whole economy by the chance of its target's industry" {
  targets = Industry { firms: 4000, max_employees: 1, acquisition: 0.5, diversification: 0.4 }
  (economy, events) = run([Industry { firms: 4000, max_employees: 1 }, targets], 1)
  expect events.all(event => event is :parent_changed(change) and Int(change.firm) >= 4000)

  // Half of the whole economy is in the other industry.
  expect is_about(economy.ownership.members[..4000].sum(each => each.subsidiaries.size), 400.0)
}

test "a spin-off takes any number of workplaces from one to half, and any of them" {
  size = each(1..=7)
  var economy = firms_of(List.filled(size, 0), 200)
  _ = next_month(edit economy, [Industry { ..chains, spin_off: 1.0 }])
  offshoots = economy.firms[200..]
  expect offshoots.size == if size == 1 { 0 } else { 200 }
  expect Set.of(offshoots.map(firm => firm.workplaces.size))
    == Set.of(List.filled_by(size / 2, n => n + 1))

  positions = Set.of(offshoots.flat_map(firm => firm.workplaces).map(id => Int(id) % size))
  expect size == 1 or positions.size == size
}

// ---- Branches and diversifying ----

test "branches open and close at their rates, and never close a firm" {
  (_, events) = run([Industry { ..chains, branch_opening: 0.05 }], 1)
  expect is_about(events.size, 600.0) and events.all(event => event is :workplace_opened(_))
  (economy, _) = run([Industry { ..chains, branch_closure: 1.0 }], 1)
  expect economy.firms.all(firm => firm.ended is none and firm.workplaces.size == 1)
}

test "branches open and close at their own industry's rates, and not their firm's" {
  var economy = firms_of([0, 1], 2000)
  (branch_opening, branch_closure) = each((0.2, 0.0), (0.0, 0.2))
  main = Industry { ..chains, diversification: 1.0 }
  events = next_month(edit economy, [main, Industry { ..chains, branch_opening, branch_closure }])
  expect is_about(in_industry(opened(events), 1).size, 2000.0 * branch_opening)
  expect is_about(in_industry(closed(events), 1).size, 2000.0 * branch_closure)
  expect in_industry(opened(events) + closed(events), 0).is_empty()
}

test "firms reach into other industries only by diversifying" {
  diversification = each(0.0, 0.5)
  (merger, branch_opening) = each((0.1, 0.0), (0.0, 0.1))
  industry = Industry { ..chains, firms: 100, merger, branch_opening, diversification }
  (economy, _) = run([industry, industry], 2)
  is_mixed = economy.firms.any(
    firm => firm.workplaces.any(id => economy.workplace(id).industry != firm.main_industry.current)
  )
  expect is_mixed == (diversification > 0.0)
}

test "a diversifying branch takes any industry, and that industry's size" {
  var economy = firms_of([0, 1, 2], 3000)
  origin = Industry { ..chains, branch_opening: 1.0, diversification: 0.3 }
  large = Industry { ..chains, mean_new_employees: 90.0 }
  branches = opened(next_month(edit economy, [origin, chains, large]))
  expect branches.map(site => Int(site.owner)).sorted() == List.filled_by(3000, firm => firm)
  expect is_about(in_industry(branches, 1).size, 300.0)
  expect is_about(in_industry(branches, 2).size, 300.0)
  expect mean_staff(in_industry(branches, 0)) == 1.0 and mean_staff(in_industry(branches, 2)) > 70.0
}

// The first industry's workplaces diversify. The other three's belong to the same firms, and one's
// may all have closed. During the month, the second industry doubles and the last closes down.
test "industries share diversifying branches by their open workplaces when the month began" (
  sizes: [u8; 3],
  emptied: u8,
) {
  shape = List.filled_by(4, at => List.filled(if at == 0 { 300 } else { sizes[at - 1] }, at))
  var economy = firms_of(shape.reversed().join([]), 3)
  for at in 0..economy.workplaces.size {
    id = WorkplaceId(at)
    if Int(economy.workplace(id).industry) == 1 + emptied % 4 { _ = economy.close_branch(id) }
  }

  _ = economy.take_events()
  open = economy.workplaces.filter(each => each.closed is none)
  origin = Industry { ..chains, branch_opening: 1.0, diversification: 1.0 }
  doubling = Industry { ..chains, branch_opening: 1.0 }
  closing = Industry { ..chains, branch_closure: 1.0 }
  branches = opened(next_month(edit economy, [origin, doubling, chains, closing]))

  counts = List.filled_by(4, at => open.count(each => Int(each.industry) == at))
  for at, count in counts {
    arrivals = in_industry(branches, at).size - if at == 1 { count } else { 0 }
    expected = F64(counts[0] * count) / F64(open.size)

    // Many cases are drawn, and some expect only a branch or two, so this is wider than is_about.
    expect (F64(arrivals) - expected).abs() <= 5.0 * expected.sqrt() + 5.0
    expect count > 0 or arrivals == 0
  }
}

// ---- Addresses ----

test "a vacant address can be reused, but open workplaces never share one" {
  address_reuse = each(0.0, 0.5)
  (economy, _) = run([Industry { ..chains, firms: 100, birth: 0.2, death: 0.2, address_reuse }], 9)
  open = economy.workplaces.filter(workplace => workplace.closed is none)
  expect Set.of(open.map(workplace => workplace.address)).size == open.size
  addresses = Set.of(economy.workplaces.map(workplace => workplace.address))
  expect (addresses.size < economy.workplaces.size) == (address_reuse > 0.0)
}

test "a new workplace takes an address that its industry vacated before this month" {
  shops = Industry { firms: 20, max_employees: 1, birth: 1.0, death: 1.0, address_reuse: 1.0 }
  industry = each(0, 1)
  (_, first) = run([shops, shops], 1)
  (_, second) = run([shops, shops], 2)
  starting = starting_addresses([shops, shops])
  expect opened(first).all(site => not starting.has(site.address))
  expect in_industry(opened(second), industry).map(site => site.address).sorted()
    == in_industry(closed(first), industry).map(site => site.address).sorted()
}

test "addresses are reused at their industry's rate" {
  shops = Industry { firms: 2000, max_employees: 1, birth: 1.0, death: 1.0 }
  industries = [shops, Industry { ..shops, address_reuse: 0.3 }]
  starting = starting_addresses(industries)
  reused = opened(run(industries, 2).1).filter(site => starting.has(site.address))
  expect in_industry(reused, 0).is_empty() and is_about(reused.size, 600.0)
}

// ---- Reopenings ----

test "a firm reopens at its workplace's industry's rate, and not its main industry's" {
  var economy = Economy.new()
  mixed = Industry { ..chains, mean_workplaces: 1.0, diversification: 1.0 }
  var market = Market.new(
    Settings { seed: 0, industries: [mixed, mixed], main_industry_months: 99 },
    random.new(5),
  )

  // Each firm opens a branch in either industry, closes either workplace, and dies.
  quiet = unshocked([mixed])[0]
  for rates in [
    quiet,
    Rates { ..quiet, branch_opening: 1.0 },
    Rates { ..quiet, branch_closure: 1.0 },
    Rates { ..quiet, death: 1.0 },
  ] {
    _ = market.run_month(edit economy, [rates, rates])
  }

  events = market.run_month(edit economy, [quiet, Rates { ..quiet, reopening: 0.2 }])
  expect in_industry(opened(events), 0).is_empty() and is_about(opened(events).size, 800.0)
  mains = links(events).map(link => economy.firm(link.predecessor).main_industry.current)
  expect is_about(mains.count(main => main == IndustryId(0)), 200.0)
}

// Half of the firms die in month 1. In month 2, each of those would reopen, and each of the others
// has a birth that would take a vacant address.
test "a reopening and a birth that want one address take their turns, and only the first has it" {
  shops = Industry { firms: 2000, max_employees: 1, address_reuse: 1.0 }
  var economy = Economy.new()
  var market =
    Market.new(Settings { seed: 0, industries: [shops], main_industry_months: 3 }, random.new(5))
  quiet = unshocked([shops])[0]
  _ = market.run_month(edit economy, [quiet])
  dead = closed(market.run_month(edit economy, [Rates { ..quiet, death: 0.5 }]))
  events = market.run_month(edit economy, [Rates { ..quiet, birth: 1.0, reopening: 1.0 }])

  addresses = Set.of(opened(events).map(site => site.address))
  expect addresses.size == opened(events).size and dead.all(site => addresses.has(site.address))

  // In a random order, the vacancies run out when births have taken all but 1 / e of them.
  expect is_about(links(events).size, F64(dead.size) / 1.0.exp())

  // The losers stay dead while their addresses are taken.
  expect market.run_month(edit economy, [Rates { ..quiet, reopening: 1.0 }]).is_empty()
  everyone = market.run_month(edit economy, [Rates { ..quiet, death: 1.0, reopening: 1.0 }])
  expect opened(everyone).is_empty()

  // A month after the newcomers have died too, either tenant of an address is as likely to get it.
  returns = market.run_month(edit economy, [Rates { ..quiet, reopening: 1.0 }])
  expect opened(returns).map(site => site.address).sorted()
    == closed(everyone).map(site => site.address).sorted()
  late = links(returns).count(link => economy.firm(link.predecessor).ended == 1)
  expect is_about(late, F64(dead.size - links(events).size) / 2.0)
}

// ---- Large months ----

// A search of the vacant addresses for each one would take more steps than a test may.
test "600,000 firms can reopen in a month" {
  shops = Industry { firms: 600_000, max_employees: 1, death: 1.0, reopening: 1.0 }
  expect links(run([shops], 2).1).size == 600_000
}

// A search of the firm's list for each workplace would take more steps than a test may.
test "a firm of 600,000 workplaces can close all its branches in a month" {
  var economy = firms_of(List.filled(600_000, 0), 1)
  expect next_month(edit economy, [Industry { ..chains, branch_closure: 1.0 }]).size == 599_999
}

test "a firm of 600,000 workplaces can split, be sold or die in a month" {
  var economy = firms_of(List.filled(600_000, 0), 1)
  (spin_off, buyout, death) = each((1.0, 0.0, 0.0), (0.0, 1.0, 0.0), (0.0, 0.0, 1.0))
  _ = next_month(edit economy, [Industry { ..chains, spin_off, buyout, death }])
  expect economy.firms[0].workplaces.size < 600_000
}
