// The true state of the economy, and every way in which it can change. Nothing here is random.
//
// An identifier is a position in a list that only grows, so what has closed keeps its record.

part deals

import ./history {
  Deal, Event, FirmEnd, FirmStart, IndustryChange, Move, ParentChange, Resize, Site, Succession,
}
import ./main_industry { Jobs, MainIndustry, Period }
import ./ownership { Ownership }
import ./rosters { has_no_repeats }
import ./units { Address, Employees, FirmId, IndustryId, Month, WorkplaceId }

// Once it has closed, it keeps its last owner and staff.
pub data Workplace {
  owner: FirmId,
  industry: IndustryId,
  address: Address,
  employees: Employees,
  opened: Month,
  closed: Month? = none,
}

pub data Firm {
  main_industry: MainIndustry,
  started: Month,
  ended: Month? = none,
  workplaces: List<WorkplaceId> = [],
  successors: List<Succession> = [],
}

// What it takes to open a workplace.
pub data Opening { industry: IndustryId, address: Address, employees: Employees }

pub type Economy {
  pub readonly month: Month = 0,
  pub readonly firms: List<Firm> = [],
  pub readonly workplaces: List<Workplace> = [],
  pub readonly ownership: Ownership = Ownership.new(),
  // What has happened since `take_events` was last called.
  pub readonly events: List<Event> = [],
}
  // Every open workplace has an open firm as its owner, which lists it.
  claim every at, workplace in @workplaces {
    if workplace.closed is none {
      0 <= Int(workplace.owner) < @firms.size
        and @firms[Int(workplace.owner)].ended is none
        and @firms[Int(workplace.owner)].workplaces.has(WorkplaceId(at))
    }
  }
  // No other firm lists it, and no firm lists it twice.
  claim every at, firm in @firms {
    every id in firm.workplaces {
      0 <= Int(id) < @workplaces.size
        and @workplaces[Int(id)].closed is none
        and Int(@workplaces[Int(id)].owner) == at
    }
  }
  claim every firm in @firms { has_no_repeats(firm.workplaces) }
  // A firm that has ended neither owns nor is owned.
  claim @ownership.members.size == @firms.size
  claim every at, member in @ownership.members {
    if member.parent is some(parent) {
      @firms[at].ended is none and @firms[Int(parent)].ended is none
    }
  }
  // A link is on its predecessor's record, and leads to another firm.
  claim every at, firm in @firms {
    every link in firm.successors {
      Int(link.predecessor) == at
        and 0 <= Int(link.successor) < @firms.size
        and link.successor != link.predecessor
    }
  }
  // A closure in the history is real, and is the last word on its workplace.
  claim every event in @events {
    if event is :workplace_closed(site) { @has_closed(site.workplace) }
  }
  claim history.closures_are_final(@events)
  claim every method except [take_events] { keeps_events(old self, self) }
  claim every method { spares_the_closed(old self, self) }
  claim every method { keeps_identities(old self, self) }
  claim every method { keeps_links(old self, self) }
  claim every method except [merge, buy_out, spin_off, absorb, hand_over] {
    adds_no_link(old self, self, apart_from: none)
  }
  claim every pub method { links_every_move(old self, self) }
  claim every method except [end_month, review_industry] { keeps_industries(old self, self) }

pub spec fn Economy.has_closed(self, id: WorkplaceId) -> Bool {
  0 <= Int(id) < @workplaces.size and @workplaces[Int(id)].closed is not none
}

spec fn keeps_events(was: Economy, now: Economy) -> Bool {
  was.events.size <= now.events.size and every at, event in was.events { now.events[at] == event }
}

// No new event moves or closes a workplace that had closed already.
spec fn spares_the_closed(was: Economy, now: Economy) -> Bool {
  every at in was.events.size..now.events.size {
    every id: WorkplaceId {
      if history.moves_or_closes(now.events[at], id) { not was.has_closed(id) }
    }
  }
}

// Every identifier still names the same firm or workplace, and what had closed stays just as it
// was.
pub spec fn keeps_identities(was: Economy, now: Economy) -> Bool {
  was.firms.size <= now.firms.size
    and was.workplaces.size <= now.workplaces.size
    and every at, firm in was.firms {
      now.firms[at].started == firm.started
        and (firm.ended is none or identical(now.firms[at], firm))
    }
    and every at, workplace in was.workplaces {
      now.workplaces[at].opened == workplace.opened
        and now.workplaces[at].address == workplace.address
        and now.workplaces[at].industry == workplace.industry
        and (workplace.closed is none or now.workplaces[at] == workplace)
    }
}

// Every link that had been made is still there, unaltered and in its place.
pub spec fn keeps_links(was: Economy, now: Economy) -> Bool {
  was.firms.size <= now.firms.size and every at, firm in was.firms {
    firm.successors.size <= now.firms[at].successors.size
      and every i, link in firm.successors { now.firms[at].successors[i] == link }
  }
}

// No firm has gained a link, unless it's `apart_from`.
spec fn adds_no_link(was: Economy, now: Economy, apart_from: FirmId?) -> Bool {
  every at, firm in now.firms {
    FirmId(at) == apart_from
      or firm.successors.size == if at < was.firms.size { was.firms[at].successors.size } else { 0 }
  }
}

// If a workplace has changed owners, the old one has gained a link to the new one.
spec fn links_every_move(was: Economy, now: Economy) -> Bool {
  every at, workplace in was.workplaces {
    owner = now.workplaces[at].owner
    seller = Int(workplace.owner)
    owner == workplace.owner
      or now.firms[seller].successors.get(was.firms[seller].successors.size)?.successor == owner
  }
}

// No firm's main industry has changed, and nor has its record of which industries have led. A new
// firm's record is empty.
spec fn keeps_industries(was: Economy, now: Economy) -> Bool {
  was.firms.size <= now.firms.size and every at, firm in now.firms {
    if at < was.firms.size {
      identical(firm.main_industry, was.firms[at].main_industry)
    } else {
      firm.main_industry.leaders.size == 0
    }
  }
}

// What holds between any two points of one month, before its review.
pub spec fn is_later_in_month(was: Economy, now: Economy) -> Bool {
  now.month == was.month
    and keeps_identities(was, now)
    and keeps_links(was, now)
    and keeps_industries(was, now)
    and keeps_events(was, now)
    and spares_the_closed(was, now)
}

// One month has passed. Each older firm that's still open has had one review, on the workplaces
// that it ended the month with, and a new firm has no more than that month on its record.
pub spec fn has_had_one_review(was: Economy, now: Economy, period: Int) -> Bool {
  was.firms.size <= now.firms.size and every at, firm in now.firms {
    if at >= was.firms.size {
      firm.main_industry.leaders.size == if firm.ended is none { 1 } else { 0 }
    } else if firm.ended is none {
      main_industry.follows(
        was.firms[at].main_industry,
        firm.main_industry,
        jobs_of(now, at),
        period,
      )
    } else {
      identical(firm.main_industry, was.firms[at].main_industry)
    }
  }
}

pub fn Economy.new() -> Economy { Economy {} }

pub fn Economy.firm(self, id: FirmId) -> read Firm { @firms[Int(id)] }

pub fn Economy.workplace(self, id: WorkplaceId) -> Workplace { @workplaces[Int(id)] }

pub fn Economy.has_open_firm(self, id: FirmId) -> Bool {
  0 <= Int(id) < @firms.size and @firms[Int(id)].ended is none
}

pub fn Economy.has_open_workplace(self, id: WorkplaceId) -> Bool {
  0 <= Int(id) < @workplaces.size and @workplaces[Int(id)].closed is none
}

pub fn Economy.site(self, id: WorkplaceId) -> Site {
  Workplace { owner, industry, address, employees, .. } = @workplace(id)
  Site { workplace: id, owner, industry, address, employees }
}

fn Economy.jobs_at(self, ids: [WorkplaceId]) -> List<Jobs> {
  ids.map(id => Jobs { industry: @workplace(id).industry, employees: @workplace(id).employees })
}

pub fn Economy.take_events(edit self) -> List<Event> { replace(edit @events, []) }

// Founds a firm with its first workplace.
pub fn Economy.found_firm(edit self, opening: Opening) -> FirmId {
  claim Int(result) == old @firms.size and @has_open_firm(result)

  firm = @start_firm(
    [Jobs { industry: opening.industry, employees: opening.employees }],
    predecessor: none,
  )
  _ = @open_workplace(firm, opening)
  firm
}

pub fn Economy.open_workplace(edit self, owner: FirmId, opening: Opening) -> WorkplaceId {
  require @has_open_firm(owner)
  claim Int(result) == old @workplaces.size and @has_open_workplace(result)
  claim @has_open_firm(owner)

  Opening { industry, address, employees } = opening
  id = WorkplaceId(@workplaces.size)
  @workplaces.push(Workplace { owner, industry, address, employees, opened: @month })
  @firms[Int(owner)].workplaces.push(id)
  @events.push(:workplace_opened(@site(id)))
  id
}

pub fn Economy.resize(edit self, id: WorkplaceId, employees: Employees) {
  require @has_open_workplace(id)

  from = replace(edit @workplaces[Int(id)].employees, employees)
  if from != employees {
    @events.push(:workplace_resized(Resize { site: @site(id), from }))
  }
}

// Closes one of a firm's workplaces. Returns false if it's the last, which only closes with the
// firm.
pub fn Economy.close_branch(edit self, id: WorkplaceId) -> Bool {
  require @has_open_workplace(id)

  if @firm(@workplace(id).owner).workplaces.size == 1 { return false }
  @close_workplace(id)
  true
}

// Closes a firm and all of its workplaces. Its subsidiaries pass to its parent, if it has one.
pub fn Economy.close_firm(edit self, firm: FirmId) {
  require @has_open_firm(firm)

  while @firm(firm).workplaces.last() is some(id) { @close_workplace(id) }

  @pass_on_subsidiaries(firm, @ownership.parent(firm))
  @end_firm(firm, successor: none)
}

spec fn jobs_of(economy: Economy, at: Int) -> [Jobs] {
  economy.firms[at].workplaces.map(id => Jobs {
    industry: economy.workplaces[Int(id)].industry,
    employees: economy.workplaces[Int(id)].employees,
  })
}

spec fn was_reviewed(was: Economy, now: Economy, at: Int, period: Int) -> Bool {
  firm = was.firms[at]
  if firm.ended is not none { return identical(now.firms[at], firm) }
  identical(now.firms[at], Firm { ..firm, main_industry: now.firms[at].main_industry })
    and main_industry.follows(
      firm.main_industry,
      now.firms[at].main_industry,
      jobs_of(was, at),
      period,
    )
}

// Reviews the main industry of every open firm, and moves on to the next month.
pub fn Economy.end_month(edit self, period: Period) {
  claim @firms.size == old @firms.size and @workplaces == old @workplaces
  claim every at in 0..@firms.size { was_reviewed(old self, self, at, period) }

  for at in 0..@firms.size {
    invariant every done in 0..at { was_reviewed(old self, self, done, period) }
    invariant every left in at..@firms.size { identical(@firms[left], (old @firms)[left]) }

    if @has_open_firm(FirmId(at)) { @review_industry(FirmId(at), period) }
  }

  @month += 1
}

fn Economy.review_industry(edit self, firm: FirmId, period: Period) {
  require @has_open_firm(firm)
  claim was_reviewed(old self, self, Int(firm), period)

  jobs = @jobs_at(@firm(firm).workplaces)
  from = @firm(firm).main_industry.current
  @firms[Int(firm)].main_industry.review(jobs, period)
  to = @firm(firm).main_industry.current
  if to != from {
    @events.push(:industry_changed(IndustryChange { firm, from, to }))
  }
}

// Adds a firm with no workplaces. The caller gives it those that `jobs` describes.
fn Economy.start_firm(edit self, jobs: [Jobs], predecessor: FirmId?) -> FirmId {
  firm = FirmId(@firms.size)
  main = MainIndustry.new(jobs)
  @firms.push(Firm { main_industry: main, started: @month })
  @ownership.add_firm()
  @events.push(:firm_started(FirmStart { firm, industry: main.current, predecessor }))
  firm
}

fn Economy.end_firm(edit self, firm: FirmId, successor: FirmId?) {
  require @has_open_firm(firm) and @firm(firm).workplaces.is_empty()
  require @ownership.subsidiaries(firm).is_empty()

  if @ownership.parent(firm) is not none { _ = @set_parent(firm, none) }
  @firms[Int(firm)].ended = @month
  @events.push(:firm_ended(FirmEnd {
    firm,
    industry: @firm(firm).main_industry.current,
    successor,
  }))
}

// Returns false, and changes nothing, if that would make a loop.
fn Economy.set_parent(edit self, firm: FirmId, parent: FirmId?) -> Bool {
  require @has_open_firm(firm)
  require if parent is some(owner) { @has_open_firm(owner) }

  if not @ownership.set_parent(firm, parent) { return false }
  @events.push(:parent_changed(ParentChange { firm, parent }))
  true
}

fn Economy.pass_on_subsidiaries(edit self, firm: FirmId, heir: FirmId?) {
  while @ownership.subsidiaries(firm).last() is some(subsidiary) {
    if not @set_parent(subsidiary, heir) { panic("a firm's heir is never its subsidiary") }
  }
}

fn Economy.close_workplace(edit self, id: WorkplaceId) {
  require @has_open_workplace(id)

  rosters.remove(edit @firms[Int(@workplace(id).owner)].workplaces, id)
  @workplaces[Int(id)].closed = @month
  @events.push(:workplace_closed(@site(id)))
}
