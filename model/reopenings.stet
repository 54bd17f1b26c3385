// Businesses that come back after they've died. The old firm and its workplace stay closed.

part of economy

// A firm can reopen in this many months after that of its death.
const reopening_months = 24

// Returns the workplace that a firm died with, if the firm can reopen in this month.
pub fn Economy.dormant_workplace(self, id: FirmId) -> Workplace? {
  firm = @firm(id)
  ended = try firm.ended
  if not 1 <= @month - ended <= reopening_months { return none }
  if firm.successors.any(link => link.deal is :reopening) { return none }
  @workplace(try firm.last_workplace)
}

// Brings a dead firm's business back as a new, independent firm, and returns that. The caller sees
// to it that the address is free.
pub fn Economy.reopen(edit self, dead: FirmId) -> FirmId {
  proved require 0 <= Int(dead) < @firms.size and @dormant_workplace(dead) is not none

  Workplace { industry, address, employees, .. } =
    @dormant_workplace(dead) else panic("only a dormant firm reopens")
  firm = @start_firm([Jobs { industry, employees }], predecessor: dead)
  _ = @open_workplace(firm, Opening { industry, address, employees })

  link = Succession { month: @month, deal: :reopening, predecessor: dead, successor: firm }
  @firms[Int(dead)].successors.push(link)
  @events.push(:firm_succeeded(link))
  firm
}
