// Carries filings to the office, and on the way delays, loses, repeats and garbles them.

import random { Rng }
import /model/settings { Channel, Reporting }
import /model/units { IndustryId, Month, most_employees }
import ./notices { Filing, Notice, are_alike }

// The truth about a notice that arrived.
pub data Source {
  // What it should have said.
  accurate: Notice,
  // Another copy arrives too, in this month or an earlier one.
  is_duplicate: Bool,
}

pub data Delivery { notice: Notice, source: Source }

pub type Post {
  industry_count: Size,
  rng: Rng,
  // What's on its way, by the month in which it will arrive.
  pending: Map<Month, List<Delivery>> = Map(),
}
  claim every month, deliveries in @pending {
    every delivery in deliveries { is_traced(delivery.notice, delivery.source, month) }
  }

// A notice has its source's kind, identifiers and address. It doesn't arrive before what it
// reports, and bears either that date or that of its arrival.
pub spec fn is_traced(notice: Notice, source: Source, arrival: Month) -> Bool {
  are_alike(notice.filing, source.accurate.filing)
    and source.accurate.dated <= arrival
    and (notice.dated == source.accurate.dated or notice.dated == arrival)
}

pub fn Post.new(industry_count: Size, take rng: Rng) -> Post { Post { industry_count, rng } }

// Sends a notice in the month of its date, under that month's reporting, which has to be valid.
// Returns false if it's lost.
pub fn Post.send(edit self, accurate: Notice, reporting: Reporting) -> Bool {
  channel = channel_for(reporting, accurate.filing)
  if @rng.chance(channel.loss) { return false }

  var delay = draw_delay(edit @rng, channel), repeat_delay: Int? = none
  if @rng.chance(channel.duplication) {
    other = draw_delay(edit @rng, channel)
    (delay, repeat_delay) = (min(delay, other), max(delay, other))
  }

  filing = @garbled(accurate.filing, reporting)
  @schedule(filing, Source { accurate, is_duplicate: false }, delay, reporting.misdating)
  if repeat_delay is some(later) {
    @schedule(filing, Source { accurate, is_duplicate: true }, later, reporting.misdating)
  }

  true
}

// Returns a month's arrivals. They're shuffled, or their order would show which belong together.
pub fn Post.deliver(edit self, month: Month) -> List<Delivery> {
  claim every delivery in result { is_traced(delivery.notice, delivery.source, month) }

  var arrivals = @pending.swap_remove(month) else []
  @rng.shuffle(edit arrivals)
  arrivals
}

fn channel_for(reporting: Reporting, filing: Filing) -> read Channel {
  match filing {
    :firm_registered(_) | :workplace_registered(_) => reporting.openings
    :firm_deregistered(_) | :workplace_deregistered(_) => reporting.closures
    :firm_reclassified(_)
      | :parent_declared(_)
      | :workplace_transferred(_)
      | :employment_return(_) => reporting.changes
  }
}

fn draw_delay(edit rng: Rng, channel: Channel) -> Int {
  if channel.delays.is_empty() { return 0 }
  rng.weighted(channel.delays) else panic("the weights were validated")
}

fn Post.schedule(edit self, filing: Filing, source: Source, delay: Int, misdating: F64) {
  proved require are_alike(filing, source.accurate.filing) and delay >= 0

  arrival = source.accurate.dated + delay
  dated = if @rng.chance(misdating) { arrival } else { source.accurate.dated }
  @pending.get_or_insert(arrival, []).push(Delivery { notice: Notice { dated, filing }, source })
}

// Identifiers and addresses are always right.
fn Post.garbled(edit self, take filing: Filing, reporting: Reporting) -> Filing {
  claim are_alike(result, old filing)

  match edit filing {
    :firm_registered(form) | :firm_deregistered(form) | :firm_reclassified(form) => {
      form.industry = @coded(form.industry, reporting.miscoding)
    }
    :workplace_registered(form)
        | :workplace_deregistered(form)
        | :workplace_transferred(form)
        | :employment_return(form) => {
      form.industry = @coded(form.industry, reporting.miscoding)
      noise = reporting.staff_noise
      error = (noise * @rng.normal() - noise * noise / 2.0).exp()

      // Even a wrong figure is one that a workplace could have.
      form.employees = (F64(form.employees) * error).round().to_int_clamped(1, most_employees)
    }
    :parent_declared(_) => {}
  }

  filing
}

// A wrong code is any industry but the right one.
fn Post.coded(edit self, industry: IndustryId, miscoding: F64) -> IndustryId {
  if @industry_count == 1 or not @rng.chance(miscoding) { return industry }
  IndustryId((Int(industry) + @rng.between(1, @industry_count - 1)) % @industry_count)
}
