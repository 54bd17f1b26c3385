// Evolves a fictional economy, and reports on it as badly as real businesses do.

import random
import ./model/counts { Counts }
import ./model/economy { Economy, Workplace }
import ./model/history { Event, Succession }
import ./model/market { Market }
import ./model/settings { InvalidSetting, Settings }
import ./model/units { FirmId, IndustryId, Month, WorkplaceId }

pub type Simulation { industry_count: Size, economy: Economy, market: Market }

pub data Report { month: Month, truth: Truth }

// What really happened in a month.
pub data Truth {
  events: List<Event>,
  // These are in the order of the settings' industries.
  counts: List<Counts>,
}

pub data FirmRecord {
  started: Month,
  ended: Month?,
  main_industry: IndustryId,
  parent: FirmId?,
  workplaces: List<WorkplaceId>,
  successors: List<Succession>,
}

export fn Simulation.new(settings: Settings) -> Simulation fails InvalidSetting {
  settings.validate()
  Simulation {
    industry_count: settings.industries.size,
    economy: Economy.new(),
    market: Market.new(settings, random.new(settings.seed)),
  }
}

// Runs a month. The first call gives month 0, in which the starting firms appear.
export fn Simulation.next_month(edit self) -> Report {
  month = @economy.month
  events = @market.run_month(edit @economy)

  // The starting firms were already there, so they aren't births.
  flows = if month == 0 { events[..0] } else { events[..] }
  industry_counts = counts.by_industry(@economy, flows, @industry_count)
  Report { month, truth: Truth { events, counts: industry_counts } }
}

// Returns the truth about a firm, open or not, or none if there has never been such a firm.
export fn Simulation.firm(self, id: FirmId) -> FirmRecord? {
  firm = try @economy.firms.get(Int(id))
  FirmRecord {
    started: firm.started,
    ended: firm.ended,
    main_industry: firm.main_industry.current,
    parent: @economy.ownership.parent(id),
    workplaces: firm.workplaces,
    successors: firm.successors,
  }
}

// Returns the truth about a workplace, open or not, or none if there has never been one.
export fn Simulation.workplace(self, id: WorkplaceId) -> Workplace? {
  try @economy.workplaces.get(Int(id))
}
