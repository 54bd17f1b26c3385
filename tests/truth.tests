// Rebuilds the economy from its published history alone, and holds that to the rules of SPEC.md.

import /firmsim { Report, Simulation }
import /model/counts { Counts }
import /model/history { Event, Site, Succession }
import /model/settings { InvalidSetting, Settings }
import /model/units { FirmId, IndustryId, WorkplaceId }
import ./runs { reports }
import ./scenarios { Extreme, Scenario }

type ReplayedFirm {
  industry: IndustryId,
  predecessor: FirmId?,
  parent: FirmId? = none,
  is_open: Bool = true,
  successors: List<Succession> = [],
  leaders: List<IndustryId?> = [],
  died: Int? = none,
  last_closure: Site? = none,
}

type Replay {
  period: Int,
  firms: List<ReplayedFirm> = [],
  sites: Map<WorkplaceId, Site> = Map(),
  workplaces_ever: Int = 0,
  // The old and new owners of workplaces that have moved, until a link explains it.
  unexplained: List<(FirmId, FirmId)> = [],
  // The former parents of firms that have become independent, until a death explains it.
  deserted: List<FirmId> = [],
}

fn Replay.firm(self, id: FirmId) -> edit ReplayedFirm { @firms[Int(id)] }

fn Replay.apply(edit self, event: Event, month: Int) {
  match event {
    :firm_started(start) => {
      expect Int(start.firm) == @firms.size
      @firms.push(ReplayedFirm { industry: start.industry, predecessor: start.predecessor })
    }
    :firm_ended(end) => {
      edit firm = @firm(end.firm)
      expect firm.is_open and firm.industry == end.industry
      expect end.successor
        == firm.successors.first_where(link => link.kind is not :spin_off)?.successor
      firm.is_open = false
      if end.successor is none { firm.died = month }

      is_independent_death = end.successor is none and firm.parent is none
      expect @deserted.all(former => former == end.firm and is_independent_death)
      @deserted.clear()
    }
    :firm_succeeded(link) if link.kind is :reopening => @apply_reopening(link, month)
    :firm_succeeded(link) => {
      expect link.month == month and not @unexplained.is_empty()
      expect @unexplained.all(move => move == (link.predecessor, link.successor))
      expect link.kind is :merger or @firm(link.successor).predecessor == link.predecessor
      @unexplained.clear()
      @firm(link.predecessor).successors.push(link)
    }
    :industry_changed(change) => {
      edit firm = @firm(change.firm)
      expect firm.industry == change.from and change.to != change.from
      firm.industry = change.to
    }
    :parent_changed(change) => {
      expect @firm(change.firm).is_open and @firm(change.firm).parent != change.parent
      if change.parent is none and @firm(change.firm).parent is some(former) {
        @deserted.push(former)
      }

      @firm(change.firm).parent = change.parent
    }
    :workplace_opened(site) => {
      expect Int(site.workplace) == @workplaces_ever
      expect @sites.all((_, other) => other.address != site.address)
      @workplaces_ever += 1
      @sites[site.workplace] = site
    }
    :workplace_closed(site) => {
      expect @sites.swap_remove(site.workplace) == site
      @firm(site.owner).last_closure = site
    }
    :workplace_resized(resize) => {
      expect @sites[resize.site.workplace] == Site { ..resize.site, employees: resize.from }
      @sites[resize.site.workplace] = resize.site
    }
    :workplace_moved(move) => {
      expect @sites[move.site.workplace] == Site { ..move.site, owner: move.from }
      @sites[move.site.workplace] = move.site
      @unexplained.push((move.from, move.site.owner))
    }
  }
}

fn Replay.apply_reopening(edit self, link: Succession, month: Int) {
  dead = @firm(link.predecessor)
  expect link.month == month and dead.died is some(died) and died < month <= died + 24
  expect dead.successors.all(earlier => earlier.kind is :spin_off)

  // The newest firm and workplace are the business that came back.
  former = dead.last_closure else panic("a dead firm has closed a workplace")
  workplace = WorkplaceId(@workplaces_ever - 1)
  expect @sites[workplace] == Site { ..former, workplace, owner: link.successor }
  expect Int(link.successor) == @firms.size - 1
  expect @firm(link.successor)
    == ReplayedFirm { industry: former.industry, predecessor: link.predecessor }
  @firm(link.predecessor).successors.push(link)
}

fn leader(sites: [Site]) -> IndustryId? {
  totals = staff_by_industry(sites)
  most = try totals.max()
  if totals.count(total => total == most) == 1 { IndustryId(try totals.find(most)) } else { none }
}

fn staff_by_industry(sites: [Site]) -> List<Int> {
  List.filled_by(
    3,
    at => sites.filter(site => Int(site.industry) == at).sum(site => site.employees),
  )
}

// `was` is the firm's main industry before this month's review.
fn Replay.check_open_firm(edit self, id: FirmId, was: IndustryId) {
  sites = @sites.values().filter(site => site.owner == id)
  expect not sites.is_empty()

  @firm(id).leaders.push(leader(sites))
  recent = @firm(id).leaders.last_items(@period)
  is_settled = recent.size == @period and recent.all(each => each == recent[0])
  expect @firm(id).industry == if is_settled { recent[0] else was } else { was }

  var owner = id, steps = 0
  while @firm(owner).parent is some(parent) {
    steps += 1
    expect @firm(parent).is_open and steps < @firms.size
    owner = parent
  }
}

fn Replay.counts(self, industry: IndustryId, events: [Event]) -> Counts {
  sites = @sites.values().filter(site => site.industry == industry)
  Counts {
    firms: @firms.count(firm => firm.is_open and firm.industry == industry),
    workplaces: sites.size,
    employees: sites.sum(site => site.employees),
    births: events.count(
      event => event is :firm_started(start)
        and start.industry == industry
        and start.predecessor is none
    ),
    deaths: events.count(
      event => event is :firm_ended(end) and end.industry == industry and end.successor is none
    ),
    openings: events.count(event => event is :workplace_opened(site) and site.industry == industry),
    closures: events.count(event => event is :workplace_closed(site) and site.industry == industry),
  }
}

fn Replay.check_month(edit self, report: Report) {
  var reclassified_from = Map<FirmId, IndustryId>()
  for event in report.truth.events {
    @apply(event, report.month)
    if event is :industry_changed(change) { reclassified_from[change.firm] = change.from }
  }

  expect @unexplained.is_empty() and @deserted.is_empty()
  expect @sites.all((_, site) => @firm(site.owner).is_open)
  for at in 0..@firms.size {
    id = FirmId(at)
    if @firm(id).is_open {
      @check_open_firm(id, reclassified_from.get(id) else @firm(id).industry)
    }
  }

  flows: List<Event> = if report.month == 0 { [] } else { report.truth.events }
  expect report.truth.counts == List.filled_by(3, at => @counts(IndustryId(at), flows))
}

fn Replay.check_records(self, simulation: Simulation) {
  for at, firm in @firms {
    record = simulation.firm(FirmId(at)) else panic("a firm of the history has no record")
    expect (record.ended is none, record.main_industry) == (firm.is_open, firm.industry)
    expect (record.parent, record.successors) == (firm.parent, firm.successors)
    owned = @sites.values().filter(site => Int(site.owner) == at).map(site => site.workplace)
    expect record.workplaces.sorted() == owned.sorted()
  }

  for at in 0..@workplaces_ever {
    record = simulation.workplace(WorkplaceId(at)) else panic("a workplace has no record")
    expect (record.closed is none) == @sites.has(WorkplaceId(at))
    if @sites.get(WorkplaceId(at)) is some(site) {
      expect (record.owner, record.industry) == (site.owner, site.industry)
      expect (record.address, record.employees) == (site.address, site.employees)
    }
  }

  expect simulation.firm(FirmId(@firms.size)) is none and simulation.firm(FirmId(-1)) is none
  expect simulation.workplace(WorkplaceId(@workplaces_ever)) is none
}

fn check_run(settings: Settings, months: Int) {
  var simulation = Simulation.new(settings)
  var replay = Replay { period: settings.main_industry_months }
  for month in 0..=months {
    report = simulation.next_month()
    expect report.month == month
    replay.check_month(report)
  }

  replay.check_records(simulation)
}

test "the history is complete and keeps the rules, at any rates" (scenario: Scenario) {
  check_run(scenario.settings(), 6)
}

test "the history is complete and keeps the rules, in unlike industries of any size" (
  scenario: Scenario,
  extremes: [Extreme; 3],
) {
  industries = extremes.map(extreme => extreme.industry())
  check_run(Settings { ..scenario.settings(), industries }, 6)
}

test "the history is complete and keeps the rules, over five busy years" {
  check_run(scenarios.busy(u64(each(0..4))), 60)
}

test "deals alone never change employment" (scenario: Scenario) {
  only_deals = Scenario {
    ..scenario,
    volatility: :zero,
    birth: :zero,
    death: :zero,
    branch_opening: :zero,
    branch_closure: :zero,
  }

  totals = reports(only_deals.settings(), last: 11)
    .map(report => report.truth.counts.map(each => each.employees))
  expect totals.all(total => total == totals[0])
}

test "a seed repeats its run, and another seed doesn't" {
  expect reports(scenarios.busy(1), last: 11) == reports(scenarios.busy(1), last: 11)
  expect reports(scenarios.busy(1), last: 11) != reports(scenarios.busy(2), last: 11)
}

test "a simulation doesn't start with a bad setting" {
  expect Simulation.new(Settings {
    ..scenarios.busy(1),
    main_industry_months: 0,
  }) fails InvalidSetting { .. }
}
