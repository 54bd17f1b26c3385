// Gives workplaces their registration numbers, and turns true events into accurate filings.

import random { Rng }
import /model/history { Event, Move, Site }
import /model/units { Month, RegistrationId, WorkplaceId }
import ./notices { Filing, FirmForm, WorkplaceForm }

// The truth about a number. If it was withdrawn with no successor, the workplace really closed.
pub data Registration {
  workplace: WorkplaceId,
  issued: Month,
  withdrawn: Month? = none,
  successor: RegistrationId? = none,
}

pub type Register {
  pub readonly entries: List<Registration> = [],
  // The latest number of each workplace.
  latest: List<RegistrationId> = [],
  rng: Rng,
}
  claim every at, id in @latest {
    0 <= Int(id) < @entries.size and Int(@entries[Int(id)].workplace) == at
  }
  // A number's successor is a later number of the same workplace.
  claim every at, entry in @entries {
    if entry.successor is some(next) {
      at < Int(next) < @entries.size and @entries[Int(next)].workplace == entry.workplace
    }
  }
  // A workplace's latest number has no successor. Each of its others has one, and was withdrawn.
  claim every at, entry in @entries {
    0 <= Int(entry.workplace) < @latest.size
      and (entry.successor is none) == (@latest[Int(entry.workplace)] == RegistrationId(at))
      and (entry.successor is none or entry.withdrawn is not none)
  }
  claim every method { keeps_numbers(old self, self) }

// No number has passed to another workplace, and one that was withdrawn stays just as it was.
pub spec fn keeps_numbers(was: Register, now: Register) -> Bool {
  was.entries.size <= now.entries.size and every at, entry in was.entries {
    now.entries[at].workplace == entry.workplace
      and now.entries[at].issued == entry.issued
      and (entry.withdrawn is none or now.entries[at] == entry)
  }
}

// The workplace had a number, and has none in use now.
pub spec fn Register.has_struck_off(self, id: WorkplaceId) -> Bool {
  0 <= Int(id) < @latest.size and @entries[Int(@latest[Int(id)])].withdrawn is not none
}

// None of these events moves or closes a workplace that has been struck off by then.
pub spec fn Register.can_record(self, events: [Event]) -> Bool {
  history.closures_are_final(events) and every event in events {
    every id: WorkplaceId {
      if history.moves_or_closes(event, id) { not @has_struck_off(id) }
    }
  }
}

// The events' closures are the only workplaces to have been struck off since.
pub spec fn strikes_off_closures(was: Register, now: Register, events: [Event]) -> Bool {
  every id: WorkplaceId {
    now.has_struck_off(id)
      == (was.has_struck_off(id) or any event in events { history.closes(event, id) })
  }
}

pub fn Register.new(take rng: Rng) -> Register { Register { rng } }

// Returns what has to be filed for a month's events. It has to be given every event, in order.
// `reregistration` is the chance that a workplace gets a new number when it changes owners.
pub fn Register.record(
  edit self,
  events: [Event],
  month: Month,
  reregistration: F64,
) -> List<Filing> {
  proved require @can_record(events)
  claim strikes_off_closures(old self, self, events)

  var filings = List<Filing>()
  for at, event in events {
    invariant strikes_off_closures(old self, self, events[..at])

    match event {
      :firm_started(start) =>
        filings.push(:firm_registered(FirmForm { firm: start.firm, industry: start.industry }))
      :firm_ended(end) =>
        filings.push(:firm_deregistered(FirmForm { firm: end.firm, industry: end.industry }))
      :industry_changed(change) =>
        filings.push(:firm_reclassified(FirmForm { firm: change.firm, industry: change.to }))
      :parent_changed(change) => filings.push(:parent_declared(change))
      :workplace_opened(site) => filings.push(@open(site, month))
      :workplace_closed(site) => filings.push(@close(site, month))
      :workplace_moved(move) => filings.append(@transfer(move, month, reregistration))
      // The office is never told of a link, and learns of growth only from later forms.
      :firm_succeeded(_) | :workplace_resized(_) => {}
    }
  }

  filings
}

pub fn Register.form(self, site: Site) -> WorkplaceForm {
  Site { workplace, owner, industry, address, employees } = site
  WorkplaceForm { registration: @latest[Int(workplace)], owner, industry, address, employees }
}

fn Register.open(edit self, site: Site, month: Month) -> Filing {
  require Int(site.workplace) == @latest.size

  @latest.push(RegistrationId(@entries.size))
  @entries.push(Registration { workplace: site.workplace, issued: month })
  :workplace_registered(@form(site))
}

fn Register.close(edit self, site: Site, month: Month) -> Filing {
  proved require not @has_struck_off(site.workplace)

  @entries[Int(@latest[Int(site.workplace)])].withdrawn = month
  :workplace_deregistered(@form(site))
}

// With a new number, a change of owners looks just like a closure and an opening.
fn Register.transfer(edit self, move: Move, month: Month, reregistration: F64) -> List<Filing> {
  proved require not @has_struck_off(move.site.workplace)

  site = move.site
  if not @rng.chance(reregistration) { return [:workplace_transferred(@form(site))] }

  closure = @close(Site { ..site, owner: move.from }, month)
  next = RegistrationId(@entries.size)
  former = replace(edit @latest[Int(site.workplace)], next)
  @entries[Int(former)].successor = next
  @entries.push(Registration { workplace: site.workplace, issued: month })
  [closure, :workplace_registered(@form(site))]
}
