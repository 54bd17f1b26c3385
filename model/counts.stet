// The true figures that a counting method is trying to reach.

import ./economy { Economy }
import ./history { Event }
import ./units { IndustryId }

// One industry in one month. Firms count under their main industry, and workplaces and their
// employees under their own.
pub data Counts {
  // What's open at the end of the month.
  firms: Int = 0,
  workplaces: Int = 0,
  employees: Int = 0,

  // A firm that starts or ends through a deal is neither a birth nor a death. A reopening is an
  // opening, but not a birth.
  births: Int = 0,
  deaths: Int = 0,
  openings: Int = 0,
  closures: Int = 0,
}

// These are an industry's counts, for a month that had these events and left this economy.
pub spec fn Counts.are_true(self, industry: IndustryId, economy: Economy, events: [Event]) -> Bool {
  @firms
      == economy.firms.count(firm => firm.ended is none and firm.main_industry.current == industry)
    and @workplaces
      == economy.workplaces.count(each => each.closed is none and each.industry == industry)
    and @employees
      == economy.workplaces.sum(each => if each.closed is none and each.industry == industry {
        each.employees
      } else {
        0
      })
    and @births == events.count(
      event => event is :firm_started(start)
        and start.industry == industry
        and start.predecessor is none
    )
    and @deaths == events.count(
      event => event is :firm_ended(end) and end.industry == industry and end.successor is none
    )
    and @openings
      == events.count(event => event is :workplace_opened(site) and site.industry == industry)
    and @closures
      == events.count(event => event is :workplace_closed(site) and site.industry == industry)
}

// Returns each industry's counts, for a month that had these events.
pub fn by_industry(economy: Economy, events: [Event], industries: Size) -> List<Counts> {
  claim result.size == industries
  claim every at, each in result { each.are_true(IndustryId(at), economy, events) }

  var counts = List.filled(industries, Counts {})
  for firm in economy.firms {
    if firm.ended is none { counts[Int(firm.main_industry.current)].firms += 1 }
  }

  for workplace in economy.workplaces {
    if workplace.closed is not none { continue }
    counts[Int(workplace.industry)].workplaces += 1
    counts[Int(workplace.industry)].employees += workplace.employees
  }

  for event in events {
    match event {
      :firm_started(start) if start.predecessor is none => counts[Int(start.industry)].births += 1
      :firm_ended(end) if end.successor is none => counts[Int(end.industry)].deaths += 1
      :workplace_opened(site) => counts[Int(site.industry)].openings += 1
      :workplace_closed(site) => counts[Int(site.industry)].closures += 1
      else => {}
    }
  }

  counts
}
