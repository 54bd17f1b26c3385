const retail = IndustryId(0)
const baking = IndustryId(1)

fn opening(industry: IndustryId, employees: Employees) -> Opening {
  Opening { industry, address: Address(7), employees }
}

fn shop(workplace: Int, owner: FirmId, employees: Employees) -> Site {
  Site {
    workplace: WorkplaceId(workplace),
    owner,
    industry: retail,
    address: Address(7),
    employees,
  }
}

test "a firm's whole life is in the history" {
  var economy = Economy.new()
  firm = economy.found_firm(opening(retail, 3))
  branch = economy.open_workplace(firm, opening(retail, 5))
  economy.resize(branch, 6)
  economy.resize(branch, 6)
  economy.close_firm(firm)
  expect economy.take_events() == [
    :firm_started(FirmStart { firm, industry: retail }),
    :workplace_opened(shop(0, firm, 3)),
    :workplace_opened(shop(1, firm, 5)),
    :workplace_resized(Resize { site: shop(1, firm, 6), from: 5 }),
    :workplace_closed(shop(1, firm, 6)),
    :workplace_closed(shop(0, firm, 3)),
    :firm_ended(FirmEnd { firm, industry: retail }),
  ]
  expect economy.take_events().is_empty()
}

test "a closed firm's identifiers aren't given out again" {
  var economy = Economy.new()
  economy.close_firm(economy.found_firm(opening(retail, 3)))
  expect economy.found_firm(opening(retail, 3)) == FirmId(1)
  expect economy.firm(FirmId(1)).workplaces == [WorkplaceId(1)]
  expect economy.firm(FirmId(0)).ended == 0 and economy.workplace(WorkplaceId(0)).closed == 0
}

test "a firm's last workplace doesn't close as a branch" {
  var economy = Economy.new()
  firm = economy.found_firm(opening(retail, 3))
  branch = economy.open_workplace(firm, opening(retail, 5))
  expect economy.close_branch(WorkplaceId(0))
  expect not economy.close_branch(branch)
  expect economy.firm(firm).workplaces == [branch]
}

test "a shop that opens a larger bakery becomes a baker after the period" {
  var economy = Economy.new()
  firm = economy.found_firm(opening(retail, 3))
  _ = economy.open_workplace(firm, opening(baking, 4))
  _ = economy.take_events()
  economy.end_month(2)
  expect economy.take_events().is_empty()
  economy.end_month(2)
  expect economy.take_events()
    == [:industry_changed(IndustryChange { firm, from: retail, to: baking })]
}

// Returns an economy in which the first firm owns the second, and the second owns the third.
fn group_of_three() -> (Economy, FirmId, FirmId, FirmId) {
  var economy = Economy.new()
  head = economy.found_firm(opening(retail, 1))
  middle = economy.found_firm(opening(retail, 2))
  bottom = economy.found_firm(opening(retail, 3))
  expect economy.acquire(middle, bottom) and economy.acquire(head, middle)
  _ = economy.take_events()
  (economy, head, middle, bottom)
}

test "a firm can't acquire itself or any of its owners" {
  var (economy, head, middle, bottom) = group_of_three()
  expect not economy.acquire(bottom, each(head, middle, bottom))
  expect economy.ownership.chain_from(bottom) == [bottom, middle, head]
  expect economy.take_events().is_empty()
}

test "an acquired subsidiary leaves its former parent" {
  var (economy, head, middle, bottom) = group_of_three()
  expect economy.acquire(head, bottom)
  expect not economy.acquire(head, bottom)
  expect economy.ownership.subsidiaries(middle).is_empty()
  expect economy.take_events() == [:parent_changed(ParentChange { firm: bottom, parent: head })]
}

test "a closed firm's subsidiaries pass to its parent, or become independent" {
  var (economy, head, middle, bottom) = group_of_three()
  economy.close_firm(middle)
  expect economy.ownership.subsidiaries(head) == [bottom]
  economy.close_firm(head)
  expect economy.ownership.parent(bottom) is none
}

test "a subsidiary that ends keeps its last parent, whatever becomes of that" {
  var (economy, head, middle, bottom) = group_of_three()
  for firm in [bottom, middle] {
    match each(0..3) {
      0 => economy.close_firm(firm)
      1 => _ = economy.merge(head, firm)
      else => _ = economy.buy_out(firm)
    }
  }

  economy.close_firm(head)
  expect economy.events.all(event => event is not :parent_changed(_))
  expect economy.ownership.chain_from(bottom) == [bottom, middle, head]
}

test "a merger moves the target's workplaces and subsidiaries, and links it to the buyer" {
  var (economy, head, middle, bottom) = group_of_three()
  buyer = economy.found_firm(opening(baking, 9))
  _ = economy.take_events()
  expect economy.merge(buyer, middle)

  link = Succession { month: 0, kind: :merger, predecessor: middle, successor: buyer }
  expect economy.take_events() == [
    :workplace_moved(Move { site: shop(1, buyer, 2), from: middle }),
    :firm_succeeded(link),
    :parent_changed(ParentChange { firm: bottom, parent: buyer }),
    :firm_ended(FirmEnd { firm: middle, industry: retail, successor: buyer }),
  ]
  expect economy.firm(middle).successors == [link]
  expect economy.ownership.subsidiaries(head).is_empty()
}

test "a firm can absorb its subsidiary, but not itself or an owner" {
  var (economy, head, middle, bottom) = group_of_three()
  expect not economy.merge(bottom, each(head, middle, bottom))
  expect economy.merge(head, middle)
  expect economy.ownership.subsidiaries(head) == [bottom]
}

test "a shop that changes owners is the same workplace under a new firm" {
  var (economy, _, middle, bottom) = group_of_three()
  buyer = economy.buy_out(middle)
  expect economy.site(WorkplaceId(1)) == shop(1, buyer, 2)
  expect economy.ownership.chain_from(bottom) == [bottom, buyer]
  expect economy.events[0]
    == :firm_started(FirmStart { firm: buyer, industry: retail, predecessor: middle })
}

test "a spin-off starts in its own industry, and the old firm waits for the period" {
  var economy = Economy.new()
  firm = economy.found_firm(opening(retail, 5))
  _ = economy.open_workplace(firm, opening(baking, 2))
  offshoot = economy.spin_off(firm, [WorkplaceId(0)])
  expect economy.firm(offshoot).main_industry.current == retail
  economy.end_month(2)
  expect economy.firm(firm).main_industry.current == retail
  economy.end_month(2)
  expect economy.firm(firm).main_industry.current == baking
}

test "a firm that absorbs its own offshoot is its successor's successor" {
  var economy = Economy.new()
  firm = economy.found_firm(opening(retail, 5))
  branch = economy.open_workplace(firm, opening(retail, 2))
  offshoot = economy.spin_off(firm, [branch])
  expect economy.merge(firm, offshoot)
  expect economy.firm(firm).successors.map(link => link.successor) == [offshoot]
  expect economy.firm(offshoot).successors.map(link => link.successor) == [firm]
}

test "a dead subsidiary reopens as an independent firm, with its last staff" {
  var (economy, head, dead, _) = group_of_three()
  economy.resize(WorkplaceId(1), 8)
  economy.close_firm(dead)
  economy.end_month(2)
  _ = economy.take_events()
  before = economy
  firm = economy.reopen(dead)

  link = Succession { month: 1, kind: :reopening, predecessor: dead, successor: firm }
  expect economy.take_events() == [
    :firm_started(FirmStart { firm, industry: retail, predecessor: dead }),
    :workplace_opened(shop(3, firm, 8)),
    :firm_succeeded(link),
  ]
  expect economy.ownership.parent(firm) is none and economy.ownership.subsidiaries(firm).is_empty()
  expect economy.firm(dead).successors == [link] and economy.firm(dead).ended == 0
  expect economy.ownership.parent(dead) == head
  expect economy.workplaces[..3] == before.workplaces
}

test "a firm can reopen in just the 24 months after its death" {
  var economy = Economy.new()
  firm = economy.found_firm(opening(retail, 3))
  for month in 0..30 {
    if month == 1 { economy.close_firm(firm) }
    expect (economy.dormant_workplace(firm) is not none) == (2 <= month <= 25)
    economy.end_month(2)
  }
}

test "a firm reopens once, even if the new firm dies too" {
  var economy = Economy.new()
  first = economy.found_firm(opening(retail, 3))
  economy.close_firm(first)
  economy.end_month(2)
  second = economy.reopen(first)
  economy.close_firm(second)
  economy.end_month(2)
  expect economy.dormant_workplace(first) is none and economy.dormant_workplace(second) is not none
}

test "a firm that ended through a deal, or died with two workplaces, can't reopen" {
  var (economy, head, middle, bottom) = group_of_three()
  _ = economy.buy_out(bottom)
  expect economy.merge(head, middle)
  economy.close_firm(head)
  economy.end_month(2)
  expect economy.dormant_workplace(each(head, middle, bottom)) is none
}

test "a firm that was down to one workplace reopens in that one's industry" {
  var economy = Economy.new()
  dead = economy.found_firm(opening(retail, 5))
  _ = economy.open_workplace(dead, opening(baking, 2))
  if each(false, true) {
    _ = economy.spin_off(dead, [WorkplaceId(0)])
  } else {
    expect economy.close_branch(WorkplaceId(0))
  }

  economy.close_firm(dead)
  economy.end_month(2)
  firm = economy.reopen(dead)
  expect economy.firm(firm).main_industry.current == baking
  expect economy.firm(dead).main_industry.current == retail
}
