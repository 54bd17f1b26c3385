// Draws what happens each month from the industries' rates, and has the economy carry it out.

part guarantees

import random { Rng }
import ./economy {
  Economy, Opening, changes_only_owners, has_had_one_review, is_later_in_month, keeps_identities,
  keeps_links, later_still, tells_changes,
}
import ./growth
import ./history { Event }
import ./main_industry { Period }
import ./premises { Premises }
import ./rates { Rates }
import ./settings { Industry, Settings }
import ./staffing { Staffing }
import ./units { Address, Employees, FirmId, IndustryId, WorkplaceId }

pub type Market {
  pub readonly industries: List<Industry>,
  // How each industry staffs the workplaces of month 0, and those that open later.
  first_staffing: List<Staffing>,
  new_staffing: List<Staffing>,
  pub readonly period: Period,
  rng: Rng,
  pub readonly premises: Premises,
}
  claim @first_staffing.size == @industries.size and @new_staffing.size == @industries.size
  claim every at, industry in @industries {
    @first_staffing[at].most == industry.max_employees
      and @new_staffing[at].most == industry.max_employees
  }
  claim every method { identical(@industries, old @industries) }

type Action =
  | birth(IndustryId)
  | death(FirmId)
  | merger(FirmId)
  | acquisition(FirmId)
  | buyout(FirmId)
  | spin_off(FirmId)
  | branch_opening(WorkplaceId)
  | branch_closure(WorkplaceId)
  | reopening(FirmId)

// What was open when the month began. The month's actions, buyers and diversifying branches are all
// drawn from this, whatever has opened or closed since.
type Census {
  firms: List<FirmId>,
  firms_by_industry: List<List<FirmId>>,
  // The industry of each workplace, so a draw from this is in proportion to open workplaces.
  workplace_industries: List<IndustryId>,
}

// One industry's open workplaces, and the staff of each.
type Payroll { ids: List<WorkplaceId> = [], staff: List<Employees> = [] }

// The settings have to be valid.
pub fn Market.new(settings: Settings, take rng: Rng) -> Market {
  Market {
    industries: settings.industries,
    first_staffing: settings.industries.map(
      each => Staffing.new(each.mean_employees, each.max_employees)
    ),
    new_staffing: settings.industries.map(
      each => Staffing.new(each.mean_new_employees, each.max_employees)
    ),
    period: settings.main_industry_months,
    rng,
    premises: Premises.new(settings.industries.size),
  }
}

// Runs the economy's next month at each industry's rates, and returns its events. Month 0 only sets
// up the first firms.
pub fn Market.run_month(edit self, edit economy: Economy, rates: [Rates]) -> List<Event> {
  proved require economy.events.is_empty()
  proved require has_no_shared_address(economy) and is_housed(economy, @premises)
  claim economy.events.is_empty()
  claim has_no_shared_address(economy) and is_housed(economy, @premises)
  claim keeps_identities(old economy, economy) and keeps_links(old economy, economy)
  claim if (old economy).has_no_empty_firm() { economy.has_no_empty_firm() }
  claim has_had_one_review(old economy, economy, @period) and @period == old @period
  claim keeps_limits(old economy, economy, @industries)
  claim economy.month == old economy.month + 1
  claim tells_changes(old economy, economy, result)

  // The register relies on these, so that it never withdraws a number twice.
  claim history.closures_are_final(result)
  claim every event in result {
    every id: WorkplaceId {
      (if history.moves_or_closes(event, id) { not (old economy).has_closed(id) })
        and (if history.closes(event, id) { economy.has_closed(id) })
    }
  }

  if economy.month == 0 {
    @populate(edit economy)
  } else {
    @grow(edit economy, rates)
    @run_actions(edit economy, rates)
  }

  prove is_later_in_month(old economy, economy)
  economy.end_month(@period)
  events = economy.take_events()
  proof vacating_is_safe(old economy, economy, old @premises, @premises, events)
  @vacate(events)
  events
}

fn Market.vacate(edit self, events: [Event]) {
  proved require can_vacate(@premises, events)
  claim every address: Address {
    if (old @premises).is_taken(address) {
      @premises.is_taken(address) or any event in events { vacates(event, address) }
    }
  }

  for event in events {
    if event is :workplace_closed(site) { @premises.vacate(site.industry, site.address) }
  }
}

fn Market.industry(self, id: IndustryId) -> Industry { @industries[Int(id)] }

fn Market.populate(edit self, edit economy: Economy) {
  claim is_later_in_month(old economy, economy)
  claim keeps_limits(old economy, economy, @industries)
  claim takes_free_addresses(old economy, economy, old @premises, @premises)

  for at in 0..@industries.size {
    invariant is_later_in_month(old economy, economy)
    invariant keeps_limits(old economy, economy, @industries)
    invariant takes_free_addresses(old economy, economy, old @premises, @premises)

    industry = IndustryId(at)
    Industry { firms, mean_workplaces, .. } = @industry(industry)
    for _ in 0..firms {
      firm = economy.found_firm(@draw_opening(industry, @first_staffing[at]))
      while @rng.chance(1.0 - 1.0 / mean_workplaces) {
        _ = economy.open_workplace(firm, @draw_opening(industry, @first_staffing[at]))
      }
    }
  }
}

fn Market.draw_opening(edit self, industry: IndustryId, staff: Staffing) -> Opening {
  claim result.industry == industry and result.employees <= staff.most

  employees = staff.draw(edit @rng)
  address = @premises.occupy(industry, @industry(industry).address_reuse, edit @rng)
  Opening { industry, address, employees }
}

fn Market.grow(edit self, edit economy: Economy, rates: [Rates]) {
  claim is_later_in_month(old economy, economy)
  claim keeps_limits(old economy, economy, @industries)
  claim takes_free_addresses(old economy, economy, old @premises, @premises)

  for industry, payroll in @payrolls(economy) {
    invariant keeps_limits(old economy, economy, @industries)

    Industry { volatility, max_employees, .. } = @industries[industry]
    staff =
      growth.next_staff(payroll.staff, rates[industry].growth, volatility, max_employees, edit @rng)
    for at, employees in staff {
      // Most workplaces don't change, and this saves fetching their records again.
      if employees != payroll.staff[at] { economy.resize(payroll.ids[at], employees) }
    }
  }
}

fn Market.payrolls(self, economy: Economy) -> List<Payroll> {
  claim result.size == @industries.size and every industry, payroll in result {
    every id in payroll.ids {
      economy.has_open_workplace(id) and Int(economy.workplaces[Int(id)].industry) == industry
    }
  }

  var payrolls = @industries.map(_ => Payroll {})
  for at, workplace in economy.workplaces {
    if workplace.closed is not none { continue }
    edit payroll = payrolls[Int(workplace.industry)]
    payroll.ids.push(WorkplaceId(at))
    payroll.staff.push(workplace.employees)
  }

  payrolls
}

fn Market.run_actions(edit self, edit economy: Economy, rates: [Rates]) {
  claim is_later_in_month(old economy, economy)
  claim keeps_limits(old economy, economy, @industries)
  claim takes_free_addresses(old economy, economy, old @premises, @premises)

  census = @census(economy)
  for action in @draw_actions(economy, census, rates) {
    // Each action keeps this, and `later_still` chains the actions together.
    invariant is_later_in_month(old economy, economy)

    spec before = economy
    @carry_out(edit economy, action, census)
    proof later_still(old economy, before, economy)
  }
}

fn Market.census(self, economy: Economy) -> Census {
  var firms = List<FirmId>(), firms_by_industry = @industries.map(_ => List<FirmId>())
  for at, firm in economy.firms {
    if firm.ended is not none { continue }
    firms.push(FirmId(at))
    firms_by_industry[Int(firm.main_industry.current)].push(FirmId(at))
  }

  workplace_industries =
    economy.workplaces.filter_map(each => if each.closed is none { each.industry } else { none })
  Census { firms, firms_by_industry, workplace_industries }
}

// The actions are shuffled, so that no kind of action and no age of firm always goes first.
fn Market.draw_actions(
  edit self,
  economy: Economy,
  census: Census,
  rates: [Rates],
) -> List<Action> {
  var actions = List<Action>()
  for firm in census.firms {
    industry = economy.firm(firm).main_industry.current
    own = rates[Int(industry)]
    if @rng.chance(own.birth) { actions.push(:birth(industry)) }
    if @rng.chance(own.death) { actions.push(:death(firm)) }
    if @rng.chance(own.merger) { actions.push(:merger(firm)) }
    if @rng.chance(own.acquisition) { actions.push(:acquisition(firm)) }
    if @rng.chance(own.buyout) { actions.push(:buyout(firm)) }
    if @rng.chance(own.spin_off) { actions.push(:spin_off(firm)) }
    for id in economy.firm(firm).workplaces {
      Rates { branch_opening, branch_closure, .. } = rates[Int(economy.workplace(id).industry)]
      if @rng.chance(branch_opening) { actions.push(:branch_opening(id)) }
      if @rng.chance(branch_closure) { actions.push(:branch_closure(id)) }
    }
  }

  actions.append(@draw_reopenings(economy, rates))
  @rng.shuffle(edit actions)
  actions
}

// A rate of 0 uses no random number, so a run without reopenings doesn't depend on who could have.
fn Market.draw_reopenings(edit self, economy: Economy, rates: [Rates]) -> List<Action> {
  // This spares most runs a pass over all the firms that they've ever had.
  if rates.all(each => each.reopening == 0.0) { return [] }

  var actions = List<Action>()
  for at in 0..economy.firms.size {
    workplace = economy.dormant_workplace(FirmId(at)) else continue
    chance = rates[Int(workplace.industry)].reopening
    if chance > 0.0 and @rng.chance(chance) { actions.push(:reopening(FirmId(at))) }
  }

  actions
}

// An action falls through if its subject has closed earlier in the month, or the economy refuses
// it.
fn Market.carry_out(edit self, edit economy: Economy, action: Action, census: Census) {
  claim is_later_in_month(old economy, economy)
  claim keeps_limits(old economy, economy, @industries)
  claim takes_free_addresses(old economy, economy, old @premises, @premises)
  claim if action is :merger(_) | :acquisition(_) | :buyout(_) | :spin_off(_) {
    economy.employment() == (old economy).employment() and changes_only_owners(old economy, economy)
  }

  is_open = match action {
    :birth(_) | :reopening(_) => true
    :death(firm) | :merger(firm) | :acquisition(firm) | :buyout(firm) | :spin_off(firm) =>
      economy.has_open_firm(firm)
    :branch_opening(id) | :branch_closure(id) => economy.has_open_workplace(id)
  }

  if not is_open { return }

  match action {
    :birth(industry) => _ = economy.found_firm(@draw_new_workplace(industry))
    :death(firm) => economy.close_firm(firm)
    :merger(target) => {
      if @draw_buyer(economy, target, census) is some(buyer) { _ = economy.merge(buyer, target) }
    }
    :acquisition(target) => {
      if @draw_buyer(economy, target, census) is some(buyer) { _ = economy.acquire(buyer, target) }
    }
    :buyout(target) => _ = economy.buy_out(target)
    :spin_off(firm) => @spin_off(edit economy, firm)
    :branch_opening(id) => @open_branch(edit economy, id, census)
    :branch_closure(id) => _ = economy.close_branch(id)
    :reopening(firm) => @reopen(edit economy, firm)
  }
}

// This falls through if another workplace has taken the address, since two never share one.
fn Market.reopen(edit self, edit economy: Economy, firm: FirmId) {
  workplace = economy.dormant_workplace(firm) else panic("a firm is drawn to reopen once a month")
  if @premises.reoccupy(workplace.address) { _ = economy.reopen(firm) }
}

fn Market.draw_new_workplace(edit self, industry: IndustryId) -> Opening {
  @draw_opening(industry, @new_staffing[Int(industry)])
}

// Returns none if the firm that was drawn has ended earlier in the month.
fn Market.draw_buyer(edit self, economy: Economy, target: FirmId, census: Census) -> FirmId? {
  industry = economy.firm(target).main_industry.current
  is_from_anywhere = @rng.chance(@industry(industry).diversification)
  candidates = if is_from_anywhere {
    census.firms[..]
  } else {
    census.firms_by_industry[Int(industry)][..]
  }

  buyer = @rng.choice(candidates) else panic("the target itself is a candidate")
  if economy.has_open_firm(buyer) { buyer } else { none }
}

// Up to half of a firm's workplaces leave, so one with a single workplace can't split.
fn Market.spin_off(edit self, edit economy: Economy, firm: FirmId) {
  proved require economy.has_open_firm(firm)
  claim 2 * economy.firms[Int(firm)].workplaces.size
    >= (old economy).firms[Int(firm)].workplaces.size

  most = economy.firm(firm).workplaces.size / 2
  if most == 0 { return }
  count = @rng.between(1, most)
  _ = economy.spin_off(firm, @rng.sample(economy.firm(firm).workplaces, count))
}

fn Market.open_branch(edit self, edit economy: Economy, beside: WorkplaceId, census: Census) {
  proved require economy.has_open_workplace(beside)

  workplace = economy.workplace(beside)
  is_from_anywhere = @rng.chance(@industry(workplace.industry).diversification)
  industry = if is_from_anywhere {
    @rng.choice(census.workplace_industries)
      else panic("this workplace was open when the month began")
  } else {
    workplace.industry
  }

  _ = economy.open_workplace(workplace.owner, @draw_new_workplace(industry))
}
