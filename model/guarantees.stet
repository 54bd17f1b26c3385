// What the market guarantees of staff and addresses, in the terms that its claims use. None of this
// runs.

part of market

spec fn allows(industries: [Industry], industry: IndustryId, employees: Int) -> Bool {
  0 <= Int(industry) < industries.size and 1 <= employees <= industries[Int(industry)].max_employees
}

// Every workplace has from 1 employee to its own industry's maximum.
pub spec fn is_within_limits(economy: Economy, industries: [Industry]) -> Bool {
  every each in economy.workplaces { allows(industries, each.industry, each.employees) }
}

spec fn keeps_limits(was: Economy, now: Economy, industries: [Industry]) -> Bool {
  not is_within_limits(was, industries) or is_within_limits(now, industries)
}

spec fn vacates(event: Event, address: Address) -> Bool {
  event is :workplace_closed(site) and site.address == address
}

pub spec fn has_no_shared_address(economy: Economy) -> Bool {
  every i, one in economy.workplaces {
    every j, other in economy.workplaces {
      if i != j and one.closed is none and other.closed is none { one.address != other.address }
    }
  }
}

// No open workplace's address could be given to another.
pub spec fn is_housed(economy: Economy, premises: Premises) -> Bool {
  every each in economy.workplaces { each.closed is not none or premises.is_taken(each.address) }
}

// No address has been vacated, and each new workplace has taken a different one that was free.
spec fn takes_free_addresses(
  was: Economy,
  now: Economy,
  before: Premises,
  after: Premises,
) -> Bool {
  every address: Address {
    if before.is_taken(address) { after.is_taken(address) }
  }
    and every j in was.workplaces.size..now.workplaces.size {
      address = now.workplaces[j].address
      after.is_taken(address)
        and not before.is_taken(address)
        and every i in was.workplaces.size..j { now.workplaces[i].address != address }
    }
}

// Each of these events' closures is at a different address, which is still taken.
spec fn can_vacate(premises: Premises, events: [Event]) -> Bool {
  every j, event in events {
    if event is :workplace_closed(site) {
      premises.is_taken(site.address) and every i in 0..j { not vacates(events[i], site.address) }
    }
  }
}

// If a month has taken only free addresses, none is shared. So vacating those of its closures
// leaves every open workplace its own.
proof fn vacating_is_safe(
  was: Economy,
  now: Economy,
  before: Premises,
  after: Premises,
  events: [Event],
) {
  require has_no_shared_address(was) and is_housed(was, before)
  require keeps_identities(was, now) and takes_free_addresses(was, now, before, after)
  require history.closures_are_final(events)
  require every event in events {
    if event is :workplace_closed(site) {
      now.has_closed(site.workplace)
        and not was.has_closed(site.workplace)
        and now.workplaces[Int(site.workplace)].address == site.address
    }
  }

  claim has_no_shared_address(now) and is_housed(now, after) and can_vacate(after, events)
  claim every each in now.workplaces {
    each.closed is not none or every event in events { not vacates(event, each.address) }
  }

  // The addresses of this month's closures are still taken.
  prove every at, each in now.workplaces {
    was.has_closed(WorkplaceId(at)) or after.is_taken(each.address)
  }
}
