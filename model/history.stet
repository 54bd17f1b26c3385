// The events of the true history. Replayed in order, they rebuild the economy.

import ./units { Address, Employees, FirmId, IndustryId, Month, WorkplaceId }

pub type Event =
  | firm_started(FirmStart)
  | firm_ended(FirmEnd)
  | firm_succeeded(Succession)
  | industry_changed(IndustryChange)
  | parent_changed(ParentChange)
  | workplace_opened(Site)
  | workplace_closed(Site)
  | workplace_resized(Resize)
  | workplace_moved(Move)

// With no predecessor, it's a true birth.
pub data FirmStart { firm: FirmId, industry: IndustryId, predecessor: FirmId? = none }

// With no successor, it's a true death.
pub data FirmEnd { firm: FirmId, industry: IndustryId, successor: FirmId? = none }

// How a firm came to have a successor. These aren't quite the deals: an acquisition is a deal that
// makes no link, and a reopening makes a link but isn't a deal.
pub type LinkKind =
  | merger     // An existing firm absorbed the predecessor.
  | buyout     // A new firm replaced the predecessor, as when a shop changes owners.
  | spin_off   // A new firm took some of the predecessor's workplaces, and both carry on.
  | reopening  // The predecessor had died, and its business came back as a new firm.

// Links a firm to one that took over some or all of its workplaces, or reopened its business.
pub data Succession { month: Month, kind: LinkKind, predecessor: FirmId, successor: FirmId }

pub data IndustryChange { firm: FirmId, from: IndustryId, to: IndustryId }

// With no parent, the firm is now independent.
pub data ParentChange { firm: FirmId, parent: FirmId? }

// A workplace, as an event left it.
pub data Site {
  workplace: WorkplaceId,
  owner: FirmId,
  industry: IndustryId,
  address: Address,
  employees: Employees,
}

pub data Resize { site: Site, from: Employees }
pub data Move { site: Site, from: FirmId }

pub spec fn starts(event: Event, id: FirmId) -> Bool {
  event is :firm_started(start) and start.firm == id
}

pub spec fn ends(event: Event, id: FirmId) -> Bool { event is :firm_ended(end) and end.firm == id }

pub spec fn opens(event: Event, id: WorkplaceId) -> Bool {
  event is :workplace_opened(site) and site.workplace == id
}

pub spec fn closes(event: Event, id: WorkplaceId) -> Bool {
  event is :workplace_closed(site) and site.workplace == id
}

pub spec fn moves_or_closes(event: Event, id: WorkplaceId) -> Bool {
  closes(event, id) or (event is :workplace_moved(move) and move.site.workplace == id)
}

// Once a workplace has closed, it neither changes owners nor closes again.
pub spec fn closures_are_final(events: [Event]) -> Bool {
  every j in 0..events.size {
    every i in 0..j {
      if events[i] is :workplace_closed(site) { not moves_or_closes(events[j], site.workplace) }
    }
  }
}
