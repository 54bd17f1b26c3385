// The events of the true history. Replayed in order, they rebuild the economy.

import ./units { Address, Employees, FirmId, IndustryId, WorkplaceId }

pub type Event =
  | firm_started(FirmStart)
  | firm_ended(FirmEnd)
  | industry_changed(IndustryChange)
  | parent_changed(ParentChange)
  | workplace_opened(Site)
  | workplace_closed(Site)
  | workplace_resized(Resize)

pub data FirmStart { firm: FirmId, industry: IndustryId }
pub data FirmEnd { firm: FirmId, industry: IndustryId }
pub data IndustryChange { firm: FirmId, from: IndustryId, to: IndustryId }

// With no parent, the firm is now independent.
pub data ParentChange { firm: FirmId, parent: FirmId? }

// A workplace, as an event left it.
pub data Site {
  workplace: WorkplaceId,
  owner: FirmId,
  industry: IndustryId,
  address: Address,
  employees: Employees,
}

pub data Resize { site: Site, from: Employees }
