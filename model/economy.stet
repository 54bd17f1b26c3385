// The true state of the economy, and every way in which it can change. Nothing here is random.
//
// An identifier is a position in a list that only grows, so what has closed keeps its record.

part changes, deals, reopenings

import ./history {
  Event, FirmEnd, FirmStart, IndustryChange, LinkKind, Move, ParentChange, Resize, Site, Succession,
}
import ./main_industry { Jobs, MainIndustry, Period }
import ./ownership { Ownership }
import ./rosters { has_no_repeats, is_indexed }
import ./units { Address, Employees, FirmId, IndustryId, Month, WorkplaceId }

// Once it has closed, it keeps its last owner and staff.
pub data Workplace {
  owner: FirmId,
  industry: IndustryId,
  address: Address,
  employees: Employees,
  opened: Month,
  closed: Month? = none,
}

pub data Firm {
  main_industry: MainIndustry,
  started: Month,
  ended: Month? = none,
  workplaces: List<WorkplaceId> = [],
  successors: List<Succession> = [],
  // The workplace that it died with, if it had just one. A firm that ends through a deal has none.
  sole_workplace: WorkplaceId? = none,
}

// What it takes to open a workplace.
pub data Opening { industry: IndustryId, address: Address, employees: Employees }

pub type Economy {
  pub readonly month: Month = 0,
  pub readonly firms: List<Firm> = [],
  pub readonly workplaces: List<Workplace> = [],
  // Where each open workplace is in its owner's list, so that it can leave without a search.
  positions: List<Int> = [],
  pub readonly ownership: Ownership = Ownership.new(),
  // What has happened since `take_events` was last called.
  pub readonly events: List<Event> = [],
}
  // Every open workplace has an open firm as its owner, which lists it.
  claim every at, workplace in @workplaces {
    if workplace.closed is none {
      0 <= Int(workplace.owner) < @firms.size
        and @firms[Int(workplace.owner)].ended is none
        and @firms[Int(workplace.owner)].workplaces.has(WorkplaceId(at))
    }
  }
  // No other firm lists it, and no firm lists it twice.
  claim every at, firm in @firms {
    every id in firm.workplaces {
      0 <= Int(id) < @workplaces.size
        and @workplaces[Int(id)].closed is none
        and Int(@workplaces[Int(id)].owner) == at
    }
  }
  claim every firm in @firms { has_no_repeats(firm.workplaces) }
  claim @positions.size == @workplaces.size
  claim every firm in @firms { is_indexed(firm.workplaces, @positions) }
  // A firm that has ended has no subsidiaries, and isn't one.
  claim @ownership.members.size == @firms.size
  claim every at, member in @ownership.members {
    member.has_ended == (@firms[at].ended is not none)
  }
  claim every member in @ownership.members {
    if member.parent is some(parent) { member.has_ended or @firms[Int(parent)].ended is none }
  }
  // A link is on its predecessor's record, and leads to another firm.
  claim every at, firm in @firms {
    every link in firm.successors {
      Int(link.predecessor) == at
        and 0 <= Int(link.successor) < @firms.size
        and link.successor != link.predecessor
    }
  }
  claim every firm in @firms { reopens_once_and_in_time(firm) }
  claim every firm in @firms { firm.sole_workplace is none or firm.ended is not none }
  // A closure in the history is real, and is the last word on its workplace.
  claim every event in @events {
    if event is :workplace_closed(site) {
      @has_closed(site.workplace) and @workplaces[Int(site.workplace)].address == site.address
    }
  }
  claim history.closures_are_final(@events)
  claim every method except [take_events] { keeps_events(old self, self) }
  claim every method except [take_events] { tells_changes(old self, self, @events) }
  claim every method { spares_the_closed(old self, self) }
  claim every method { keeps_identities(old self, self) }
  claim every method { keeps_links(old self, self) }
  claim every method except [merge, buy_out, spin_off, reopen, absorb, hand_over, add_link] {
    adds_no_link(old self, self, apart_from: none)
  }
  claim every method except [close_firm] { keeps_sole_workplaces(old self, self) }
  claim every pub method { links_every_move(old self, self) }
  claim every method { ends_under_same_parent(old self, self) }
  claim every pub method { tells_only_real_independence(old self, self) }
  // Only opening, growth and closure change employment. This covers a deal that's added later.
  claim every pub method except [
    found_firm,
    reopen,
    open_workplace,
    resize,
    close_branch,
    close_firm,
  ] { @employment() == (old self).employment() }
  claim every pub method {
    if (old self).has_no_empty_firm() { @has_no_empty_firm() }
  }
  claim every method except [end_month, review_industry] { keeps_industries(old self, self) }

pub fn Economy.new() -> Economy { Economy {} }

pub fn Economy.firm(self, id: FirmId) -> read Firm { @firms[Int(id)] }

pub fn Economy.workplace(self, id: WorkplaceId) -> Workplace { @workplaces[Int(id)] }

pub fn Economy.has_open_firm(self, id: FirmId) -> Bool {
  0 <= Int(id) < @firms.size and @firms[Int(id)].ended is none
}

pub fn Economy.has_open_workplace(self, id: WorkplaceId) -> Bool {
  0 <= Int(id) < @workplaces.size and @workplaces[Int(id)].closed is none
}

pub fn Economy.site(self, id: WorkplaceId) -> Site {
  Workplace { owner, industry, address, employees, .. } = @workplace(id)
  Site { workplace: id, owner, industry, address, employees }
}

fn Economy.jobs_at(self, ids: [WorkplaceId]) -> List<Jobs> {
  ids.map(id => Jobs { industry: @workplace(id).industry, employees: @workplace(id).employees })
}

pub fn Economy.take_events(edit self) -> List<Event> { replace(edit @events, []) }

// Founds a firm with its first workplace.
pub fn Economy.found_firm(edit self, opening: Opening) -> FirmId {
  claim Int(result) == old @firms.size and @has_open_firm(result)
  claim only_opened(old self, self, result, opening)

  firm = @start_firm(
    [Jobs { industry: opening.industry, employees: opening.employees }],
    predecessor: none,
  )
  _ = @open_workplace(firm, opening)
  firm
}

pub fn Economy.open_workplace(edit self, owner: FirmId, opening: Opening) -> WorkplaceId {
  proved require @has_open_firm(owner)
  claim Int(result) == old @workplaces.size and @has_open_workplace(result)
  claim @has_open_firm(owner)
  claim only_opened(old self, self, owner, opening)

  Opening { industry, address, employees } = opening
  id = WorkplaceId(@workplaces.size)
  @workplaces.push(Workplace { owner, industry, address, employees, opened: @month })
  @positions.push(@firms[Int(owner)].workplaces.size)
  @firms[Int(owner)].workplaces.push(id)
  @events.push(:workplace_opened(@site(id)))
  id
}

pub fn Economy.resize(edit self, id: WorkplaceId, employees: Employees) {
  proved require @has_open_workplace(id)

  from = replace(edit @workplaces[Int(id)].employees, employees)
  if from != employees {
    @events.push(:workplace_resized(Resize { site: @site(id), from }))
  }
}

// Closes one of a firm's workplaces. Returns false if it's the last, which only closes with the
// firm.
pub fn Economy.close_branch(edit self, id: WorkplaceId) -> Bool {
  proved require @has_open_workplace(id)

  if @firm(@workplace(id).owner).workplaces.size == 1 { return false }
  @close_workplace(id)
  true
}

// Closes a firm and all of its workplaces. Its subsidiaries pass to its parent, if it has one.
pub fn Economy.close_firm(edit self, firm: FirmId) {
  proved require @has_open_firm(firm)
  claim spares_other_firms(old self, self, firm) and not @has_open_firm(firm)
  claim every id: WorkplaceId {
    (@firms[Int(firm)].sole_workplace == id) == ((old @firms)[Int(firm)].workplaces == [id])
  }

  sole: WorkplaceId? = if @firm(firm).workplaces is [only] { only } else { none }
  while @firm(firm).workplaces.last() is some(id) {
    invariant spares_other_firms(old self, self, firm)
    invariant every at in (old @events.size)..@events.size { @events[at] is :workplace_closed(_) }

    @close_workplace(id)
  }

  @pass_on_subsidiaries(firm, @ownership.parent(firm))
  @end_firm(firm, successor: none)
  @firms[Int(firm)].sole_workplace = sole
}

// Reviews the main industry of every open firm, and moves on to the next month.
pub fn Economy.end_month(edit self, period: Period) {
  claim @month == old @month + 1
  claim @firms.size == old @firms.size and @workplaces == old @workplaces
  claim every at in 0..@firms.size { was_reviewed(old self, self, at, period) }

  for at in 0..@firms.size {
    invariant every done in 0..at { was_reviewed(old self, self, done, period) }
    invariant every left in at..@firms.size { identical(@firms[left], (old @firms)[left]) }

    if @has_open_firm(FirmId(at)) { @review_industry(FirmId(at), period) }
  }

  @month += 1
}

fn Economy.review_industry(edit self, firm: FirmId, period: Period) {
  proved require @has_open_firm(firm)
  claim was_reviewed(old self, self, Int(firm), period)

  jobs = @jobs_at(@firm(firm).workplaces)
  from = @firm(firm).main_industry.current
  @firms[Int(firm)].main_industry.review(jobs, period)
  to = @firm(firm).main_industry.current
  if to != from {
    @events.push(:industry_changed(IndustryChange { firm, from, to }))
  }
}

// Adds a firm with no workplaces. The caller gives it those that `jobs` describes.
fn Economy.start_firm(edit self, jobs: [Jobs], predecessor: FirmId?) -> FirmId {
  firm = FirmId(@firms.size)
  main = MainIndustry.new(jobs)
  @firms.push(Firm { main_industry: main, started: @month })
  @ownership.add_firm()
  @events.push(:firm_started(FirmStart { firm, industry: main.current, predecessor }))
  firm
}

fn Economy.end_firm(edit self, firm: FirmId, successor: FirmId?) {
  proved require @has_open_firm(firm) and @firm(firm).workplaces.is_empty()
  proved require @ownership.subsidiaries(firm).is_empty()
  claim spares_other_firms(old self, self, firm) and not @has_open_firm(firm)

  @ownership.end_firm(firm)
  @firms[Int(firm)].ended = @month
  @events.push(:firm_ended(FirmEnd {
    firm,
    industry: @firm(firm).main_industry.current,
    successor,
  }))
}

fn Economy.add_link(edit self, kind: LinkKind, predecessor: FirmId, successor: FirmId) {
  proved require 0 <= Int(predecessor) < @firms.size
  proved require @has_open_firm(successor) and successor != predecessor
  proved require if kind is :reopening {
    @dormant_workplace(predecessor) is not none
  } else {
    @has_open_firm(predecessor)
  }

  claim is_linked(old self, self, kind, predecessor, successor)

  link = Succession { month: @month, kind, predecessor, successor }
  @firms[Int(predecessor)].successors.push(link)
  @events.push(:firm_succeeded(link))
}

// Returns false, and changes nothing, if that would make a loop.
fn Economy.set_parent(edit self, firm: FirmId, parent: FirmId?) -> Bool {
  proved require @has_open_firm(firm)
  proved require if parent is some(owner) { @has_open_firm(owner) }

  if not @ownership.set_parent(firm, parent) { return false }
  @events.push(:parent_changed(ParentChange { firm, parent }))
  true
}

fn Economy.pass_on_subsidiaries(edit self, firm: FirmId, heir: FirmId?) {
  proved require if heir is some(owner) { @has_open_firm(owner) }
  claim identical(@firms, old @firms)
  claim only_passed_on(old self, self, firm, heir) and @ownership.subsidiaries(firm).is_empty()

  while @ownership.subsidiaries(firm).last() is some(subsidiary) {
    if not @set_parent(subsidiary, heir) { panic("a firm's heir is never its subsidiary") }
  }
}

fn Economy.close_workplace(edit self, id: WorkplaceId) {
  proved require @has_open_workplace(id)

  rosters.remove_by_position(edit @firms[Int(@workplace(id).owner)].workplaces, edit @positions, id)
  @workplaces[Int(id)].closed = @month
  @events.push(:workplace_closed(@site(id)))
}
