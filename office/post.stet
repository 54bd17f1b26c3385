// Carries filings to the office, and on the way delays, loses, repeats and garbles them.

import random { Rng }
import /model/settings { Channel, Reporting }
import /model/units { IndustryId, Month, most_employees }
import ./notices { Filing, Notice, are_alike }

// The truth about a notice that arrived.
pub data Source {
  // What it should have said.
  accurate: Notice,
  // Another copy arrives too, in this month or an earlier one.
  is_duplicate: Bool,
  // The month in which its delay had passed. A backlog can make it arrive later.
  due: Month,
}

// One copy of a notice, on its way. If it's misdated, its date isn't known until it arrives.
pub data Letter {
  // An original and its duplicate share this. Two different notices can say just the same.
  number: Int,
  filing: Filing,
  is_misdated: Bool,
  source: Source,
}

pub fn Letter.notice(self, arrival: Month) -> Notice {
  Notice { dated: if @is_misdated { arrival } else { @source.accurate.dated }, filing: @filing }
}

// It has its source's kind, identifiers and address, and isn't due before what it reports.
pub spec fn Letter.is_sound(self) -> Bool {
  are_alike(@filing, @source.accurate.filing) and @source.accurate.dated <= @source.due
}

pub type Post {
  industry_count: Size,
  rng: Rng,
  next_number: Int = 0,
  // What's on its way, by the month in which it falls due.
  pending: Map<Month, List<Letter>> = Map(),
}
  claim every month, letters in @pending {
    every letter in letters { letter.is_sound() and letter.source.due == month }
  }

// A notice has its source's kind, identifiers and address. It isn't due before what it reports, and
// doesn't arrive before it's due. It bears either the true date or that of its arrival.
pub spec fn is_traced(notice: Notice, source: Source, arrival: Month) -> Bool {
  are_alike(notice.filing, source.accurate.filing)
    and source.accurate.dated <= source.due <= arrival
    and (notice.dated == source.accurate.dated or notice.dated == arrival)
}

pub fn Post.new(industry_count: Size, take rng: Rng) -> Post { Post { industry_count, rng } }

// Sends a notice in the month of its date, under that month's reporting, which has to be valid.
// Returns false if it's lost.
pub fn Post.send(edit self, accurate: Notice, reporting: Reporting) -> Bool {
  channel = channel_for(reporting, accurate.filing)
  if @rng.chance(channel.loss) { return false }

  var delay = draw_delay(edit @rng, channel), repeat_delay: Int? = none
  if @rng.chance(channel.duplication) {
    other = draw_delay(edit @rng, channel)
    (delay, repeat_delay) = (min(delay, other), max(delay, other))
  }

  filing = @garbled(accurate.filing, reporting)
  @schedule(
    filing,
    Source { accurate, is_duplicate: false, due: accurate.dated + delay },
    reporting.misdating,
  )
  if repeat_delay is some(later) {
    @schedule(
      filing,
      Source { accurate, is_duplicate: true, due: accurate.dated + later },
      reporting.misdating,
    )
  }

  @next_number += 1
  true
}

// Whether a notice is lost or repeated, when it's due and its flaws don't depend on any limit.
pub proof fn sending_ignores_limits(post: Post, accurate: Notice, reporting: Reporting) {
  claim identical(
    after_sending(post, accurate, reporting),
    after_sending(post, accurate, Reporting { ..reporting, capacity: 0, stopped: false }),
  )
}

// This is only for that claim, which can't make a call that edits.
fn after_sending(take post: Post, accurate: Notice, reporting: Reporting) -> (Post, Bool) {
  is_sent = post.send(accurate, reporting)
  (post, is_sent)
}

// Returns the letters that fall due in a month. They're shuffled, or their order would show which
// belong together.
pub fn Post.deliver(edit self, month: Month) -> List<Letter> {
  claim every letter in result { letter.is_sound() and letter.source.due == month }

  var due = @pending.swap_remove(month) else []
  @rng.shuffle(edit due)
  due
}

pub fn Post.letter_count(self) -> Int { @pending.map((_, letters) => letters.size).sum() }

fn channel_for(reporting: Reporting, filing: Filing) -> read Channel {
  match filing {
    :firm_registered(_) | :workplace_registered(_) => reporting.openings
    :firm_deregistered(_) | :workplace_deregistered(_) => reporting.closures
    :firm_reclassified(_)
      | :parent_declared(_)
      | :workplace_transferred(_)
      | :employment_return(_) => reporting.changes
  }
}

fn draw_delay(edit rng: Rng, channel: Channel) -> Int {
  if channel.delays.is_empty() { return 0 }
  rng.weighted(channel.delays) else panic("the weights were validated")
}

fn Post.schedule(edit self, filing: Filing, source: Source, misdating: F64) {
  proved require are_alike(filing, source.accurate.filing) and source.accurate.dated <= source.due

  is_misdated = @rng.chance(misdating)
  @pending.get_or_insert(source.due, [])
    .push(Letter { number: @next_number, filing, is_misdated, source })
}

// Identifiers and addresses are always right.
fn Post.garbled(edit self, take filing: Filing, reporting: Reporting) -> Filing {
  claim are_alike(result, old filing)

  match edit filing {
    :firm_registered(form) | :firm_deregistered(form) | :firm_reclassified(form) => {
      form.industry = @coded(form.industry, reporting.miscoding)
    }
    :workplace_registered(form)
        | :workplace_deregistered(form)
        | :workplace_transferred(form)
        | :employment_return(form) => {
      form.industry = @coded(form.industry, reporting.miscoding)
      noise = reporting.staff_noise
      error = (noise * @rng.normal() - noise * noise / 2.0).exp()

      // Even a wrong figure is one that a workplace could have.
      form.employees = (F64(form.employees) * error).round().to_int_clamped(1, most_employees)
    }
    :parent_declared(_) => {}
  }

  filing
}

// A wrong code is any industry but the right one.
fn Post.coded(edit self, industry: IndustryId, miscoding: F64) -> IndustryId {
  if @industry_count == 1 or not @rng.chance(miscoding) { return industry }
  IndustryId((Int(industry) + @rng.between(1, @industry_count - 1)) % @industry_count)
}
