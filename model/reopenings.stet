// Businesses that come back after they've died. The old firm and its workplace stay closed.

part of economy

// A firm can reopen in this many months after that of its death.
const reopening_months = 24

// A reopening is a firm's last link, and came in the 24 months after it died with one workplace.
spec fn reopens_once_and_in_time(firm: Firm) -> Bool {
  every at, link in firm.successors {
    if link.kind is :reopening {
      at == firm.successors.size - 1
        and firm.sole_workplace is not none
        and firm.ended is some(death)
        and death < link.month <= death + 24
    }
  }
}

// No firm has gained or lost a workplace that it could reopen with.
spec fn keeps_sole_workplaces(was: Economy, now: Economy) -> Bool {
  every at, firm in now.firms {
    firm.sole_workplace == if at < was.firms.size { was.firms[at].sole_workplace } else { none }
  }
}

// Returns the workplace that a firm died with, if the firm can reopen in this month.
pub fn Economy.dormant_workplace(self, id: FirmId) -> Workplace? {
  require 0 <= Int(id) < @firms.size
  spec record = @firms[Int(id)]
  claim (result is not none)
    == (record.sole_workplace is not none
      and record.ended is some(death)
      and death < @month <= death + 24
      and every link in record.successors { link.kind is not :reopening })
  claim if result is some(workplace) {
    record.sole_workplace is some(sole) and workplace == @workplaces[Int(sole)]
  }

  firm = @firm(id)
  ended = try firm.ended
  if not 1 <= @month - ended <= reopening_months { return none }
  if firm.successors.any(link => link.kind is :reopening) { return none }
  @workplace(try firm.sole_workplace)
}

// Brings a dead firm's business back as a new, independent firm, and returns that. The caller sees
// to it that the address is free.
pub fn Economy.reopen(edit self, dead: FirmId) -> FirmId {
  proved require 0 <= Int(dead) < @firms.size and @dormant_workplace(dead) is not none
  claim Int(result) == old @firms.size and @has_open_firm(result)
  claim @ownership.members[Int(result)].parent is none
  claim is_linked(old self, self, :reopening, dead, result)
  claim (old self).dormant_workplace(dead) is some(former)
    and only_opened(old self, self, result, Opening {
      industry: former.industry,
      address: former.address,
      employees: former.employees,
    })

  Workplace { industry, address, employees, .. } =
    @dormant_workplace(dead) else panic("only a dormant firm reopens")
  firm = @start_firm([Jobs { industry, employees }], predecessor: dead)
  _ = @open_workplace(firm, Opening { industry, address, employees })
  @add_link(:reopening, dead, firm)
  firm
}
