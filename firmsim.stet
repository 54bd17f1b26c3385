// Evolves a fictional economy, and reports on it as badly as real businesses do.

import random
import ./model/counts { Counts }
import ./model/economy {
  Economy, Workplace, has_had_one_review, keeps_identities, keeps_links, tells_changes,
}
import ./model/history { Event, Succession }
import ./model/market { Market, has_no_shared_address, is_housed, is_within_limits }
import ./model/rates { Rates }
import ./model/settings { InvalidSetting, Reform, Reporting, Settings, Shock }
import ./model/units { FirmId, IndustryId, Month, RegistrationId, WorkplaceId }
import ./office/notices { Notice }
import ./office/office { Mail, Office, is_filled }
import ./office/post { Source, is_traced }
import ./office/reforms
import ./office/register { Registration, keeps_numbers }

pub type Simulation {
  industry_count: Size,
  // The market and the office never see these, but only what's in force in each month.
  shocks: List<Shock>,
  reporting: Reporting,
  reforms: List<Reform>,
  economy: Economy,
  market: Market,
  office: Office,
}
  claim @economy.has_no_empty_firm()
  claim is_within_limits(@economy, @market.industries)
  claim has_no_shared_address(@economy) and is_housed(@economy, @market.premises)
  claim every shock in @shocks { shock.has_valid_months() }
  // Every event has been reported.
  claim @economy.events.is_empty()
  claim @office.backlog.is_due_by(@economy.month)
  // A workplace is left with no number in use only if it has really closed.
  claim every id: WorkplaceId {
    if @office.register.has_struck_off(id) { @economy.has_closed(id) }
  }
  claim every method {
    keeps_identities(old @economy, @economy) and keeps_links(old @economy, @economy)
  }
  claim every method {
    @market.period == old @market.period and @industry_count == old @industry_count
  }
  claim every method { identical(@market.industries, old @market.industries) }
  claim every method {
    identical((@shocks, @reporting, @reforms), (old @shocks, old @reporting, old @reforms))
  }
  claim every method { keeps_numbers(old @office.register, @office.register) }

// The notices are what the office received in this month.
pub data Report { month: Month, notices: List<Notice>, truth: Truth }

// What really happened in a month.
pub data Truth {
  events: List<Event>,
  // These two are in the order of the settings' industries.
  counts: List<Counts>,
  rates: List<Rates>,
  // The truth about each of the report's notices, in the same order.
  sources: List<Source>,
  // The notices of this month that will never arrive.
  lost: List<Notice>,
  // How many notices are due but haven't arrived at the month's end, and how many aren't yet due.
  // Both include duplicates.
  waiting: Int,
  in_post: Int,
}

pub data FirmRecord {
  started: Month,
  ended: Month?,
  main_industry: IndustryId,
  // Once a firm has ended, this stays as it was then.
  parent: FirmId?,
  workplaces: List<WorkplaceId>,
  successors: List<Succession>,
}

export fn Simulation.new(settings: Settings) -> Simulation fails InvalidSetting uses nothing {
  claim if succeeds { result.market.period == settings.main_industry_months }
  claim if succeeds { identical(result.market.industries, settings.industries) }
  claim if succeeds { identical(result.shocks, settings.shocks) }
  claim if succeeds { identical(result.reporting, settings.reporting) }
  claim if succeeds { identical(result.reforms, settings.reforms) }
  claim if succeeds { result.industry_count == settings.industries.size }

  settings.validate()

  // Each part has its own stream of random numbers, so reporting can't disturb the economy.
  Simulation {
    industry_count: settings.industries.size,
    shocks: settings.shocks,
    reporting: settings.reporting,
    reforms: settings.reforms,
    economy: Economy.new(),
    market: Market.new(settings, random.stream(settings.seed, 0)),
    office: Office.new(
      settings.industries.size,
      random.stream(settings.seed, 1),
      random.stream(settings.seed, 2),
      random.stream(settings.seed, 3),
    ),
  }
}

// The reporting, shocks and reforms have no say in how the economy, market or office starts.
pub proof fn start_ignores_reporting_and_shocks(settings: Settings, rival: Settings) {
  require settings.seed == rival.seed and identical(settings.industries, rival.industries)
  require settings.main_industry_months == rival.main_industry_months
  claim if Simulation.new(settings) returns one {
    if Simulation.new(rival) returns other {
      identical(one, Simulation {
        ..other,
        shocks: one.shocks,
        reporting: one.reporting,
        reforms: one.reforms,
      })
    }
  }
}

// Runs a month. The first call gives month 0, in which the starting firms appear. Like `new`, it
// may use no port, so no clock or outside randomness can keep a seed from repeating its run.
export fn Simulation.next_month(edit self) -> Report uses nothing {
  claim result.month == old @economy.month and @economy.month == result.month + 1
  claim has_had_one_review(old @economy, @economy, @market.period)

  claim tells_changes(old @economy, @economy, result.truth.events)
  claim result.truth.counts.size == @industry_count and every at, each in result.truth.counts {
    each.are_true(
      IndustryId(at),
      @economy,
      if result.month == 0 { [] } else { result.truth.events },
    )
  }

  claim result.truth.sources.size == result.notices.size and every at, notice in result.notices {
    is_traced(notice, result.truth.sources[at], result.month)
  }

  // The report is as full as its own month's reporting allows, and the earliest due have gone
  // first.
  claim if result.month != 0 {
    result.truth.waiting == @office.backlog.waiting.size
      and is_filled(
        reforms.in_force(@reporting, @reforms, result.month),
        result.notices.size,
        result.truth.waiting,
      )
      and every source in result.truth.sources {
        every letter in @office.backlog.waiting.items() { source.due <= letter.source.due }
      }
  }

  // The truth comes from one run of the market, which never sees the office, and from nothing else.
  claim Market.run_month.calls.size == 1
  claim identical(result.truth.rates, rates.in_force(@market.industries, @shocks, result.month))
  claim before Market.run_month(market, economy, _) {
    identical((market, economy), (old @market, old @economy))
  }

  claim every Market.run_month(market, economy, used) returned events {
    identical(
      (market, economy, used, events),
      (@market, @economy, result.truth.rates, result.truth.events),
    )
  }

  month = @economy.month
  industry_rates = rates.in_force(@market.industries, @shocks, month)
  events = @market.run_month(edit @economy, industry_rates)

  // The starting firms were already there, so they aren't births.
  flows = if month == 0 { events[..0] } else { events[..] }
  industry_counts = counts.by_industry(@economy, flows, @industry_count)
  Mail { notices, sources, lost, waiting, in_post } = if month == 0 {
    @office.start_register(events)
  } else {
    @office.run_month(month, events, @economy, reforms.in_force(@reporting, @reforms, month))
  }

  Report {
    month,
    notices,
    truth: Truth {
      events,
      counts: industry_counts,
      rates: industry_rates,
      sources,
      lost,
      waiting,
      in_post,
    },
  }
}

// Without the shocks and reforms that haven't begun, a month has the same report, and leaves the
// same state. So two runs that differ only in those have the same past. Nothing calls this. It's
// a function because a claim can't make a call that edits.
pub fn month_ignores_the_future(take one: Simulation) -> ProofOnly<Bool> {
  claim result by { unfold Simulation.next_month }

  month = one.economy.month
  proof rates.ignores_later_shocks(one.shocks, month)
  proof reforms.ignores_later_reforms(one.reporting, one.reforms, month)
  var other = without_future(one, month)
  report = one.next_month()
  other_report = other.next_month()
  proof_only(identical(report, other_report) and identical(without_future(one, month), other))
}

fn without_future(simulation: Simulation, month: Month) -> Simulation {
  Simulation {
    ..simulation,
    shocks: simulation.shocks.filter(shock => shock.first <= month),
    reforms: simulation.reforms.filter(reform => reform.from <= month),
  }
}

// Returns the truth about a firm, open or not, or none if there has never been such a firm.
export fn Simulation.firm(self, id: FirmId) -> FirmRecord? {
  claim (result is not none) == (0 <= Int(id) < @economy.firms.size)
  claim if result is some(record) {
    kept = @economy.firms[Int(id)]
    (record.started, record.ended) == (kept.started, kept.ended)
      and record.main_industry == kept.main_industry.current
      and record.parent == @economy.ownership.members[Int(id)].parent
      and (record.workplaces, record.successors) == (kept.workplaces, kept.successors)
  }

  firm = try @economy.firms.get(Int(id))
  FirmRecord {
    started: firm.started,
    ended: firm.ended,
    main_industry: firm.main_industry.current,
    parent: @economy.ownership.parent(id),
    workplaces: firm.workplaces,
    successors: firm.successors,
  }
}

// Returns the truth about a workplace, open or not, or none if there has never been one.
export fn Simulation.workplace(self, id: WorkplaceId) -> Workplace? {
  claim result == @economy.workplaces.get(Int(id))

  try @economy.workplaces.get(Int(id))
}

// Returns the truth about a registration number, or none if it has never been issued.
export fn Simulation.registration(self, id: RegistrationId) -> Registration? {
  claim result == @office.register.entries.get(Int(id))

  try @office.register.entries.get(Int(id))
}
