// Works out what the statistics office receives each month. It only reads the economy.

import random { Rng }
import /model/economy { Economy }
import /model/history { Event }
import /model/settings { Reporting }
import /model/units { Month, WorkplaceId }
import ./backlog { Backlog }
import ./notices { Filing, Notice }
import ./post { Post, Source, is_traced }
import ./register { Register, keeps_numbers, strikes_off_closures }

pub type Office { pub readonly register: Register, post: Post, pub readonly backlog: Backlog }

// The month's arrivals, and the office's part of the truth.
pub data Mail {
  notices: List<Notice>,
  sources: List<Source>,
  lost: List<Notice> = [],
  waiting: Int = 0,
  in_post: Int = 0,
}

spec fn Mail.is_all_traced(self, month: Month) -> Bool {
  @sources.size == @notices.size
    and every at, notice in @notices { is_traced(notice, @sources[at], month) }
}

// The post has its own generator, so that its flaws don't change which numbers are issued. So
// has the backlog, so that it doesn't change those flaws.
pub fn Office.new(
  industry_count: Size,
  take register_rng: Rng,
  take post_rng: Rng,
  take backlog_rng: Rng,
) -> Office {
  Office {
    register: Register.new(register_rng),
    post: Post.new(industry_count, post_rng),
    backlog: Backlog.new(backlog_rng),
  }
}

// Returns the most notices that a report may hold.
fn room(reporting: Reporting) -> Int {
  if reporting.stopped { return 0 }
  if reporting.capacity == 0 { Int.max_value() } else { reporting.capacity }
}

// A report of this many notices is within its limit, and has no room for any that are waiting.
pub spec fn is_filled(reporting: Reporting, count: Int, waiting: Int) -> Bool {
  if reporting.stopped { return count == 0 }
  (reporting.capacity <= 0 or count <= reporting.capacity)
    and (waiting == 0 or (reporting.capacity != 0 and count >= reporting.capacity))
}

// Takes month 0's events. The office starts with a perfect register, so that any later error is its
// method's own.
pub fn Office.start_register(edit self, events: [Event]) -> Mail {
  proved require @register.can_record(events)
  claim keeps_numbers(old @register, @register)
  claim strikes_off_closures(old @register, @register, events)
  claim result.is_all_traced(0)
  claim identical((@post, @backlog), (old @post, old @backlog))
  claim Post.deliver never called and Backlog.admit never called

  // No workplace changes owners in month 0.
  filings = @register.record(events, 0, reregistration: 0.0)
  exact = filings.map(filing => Notice { dated: 0, filing })
  sources = exact.map(accurate => Source { accurate, is_duplicate: false, due: 0 })
  Mail { notices: exact, sources }
}

// Takes a later month's events, the economy as they left it, and the reporting that's in force.
pub fn Office.run_month(
  edit self,
  month: Month,
  events: [Event],
  economy: Economy,
  reporting: Reporting,
) -> Mail {
  proved require @register.can_record(events)
  proved require month != 0 and @backlog.is_due_by(month)
  claim @backlog.is_due_by(month)
  claim keeps_numbers(old @register, @register)
  claim strikes_off_closures(old @register, @register, events)
  claim result.is_all_traced(month)

  claim result.waiting == @backlog.waiting.size
  claim is_filled(reporting, result.notices.size, result.waiting)
  claim every source in result.sources {
    every letter in @backlog.waiting.items() { source.due <= letter.source.due }
  }

  // All that falls due goes to the backlog, and the mail is just what that lets through.
  claim Post.deliver.calls.size == 1 and Backlog.admit.calls.size == 1
  claim before Backlog.admit(queue, due, _) {
    identical(queue, old @backlog)
      and last Post.deliver(_, month) returned letters
      and letters == due
  }

  claim every Backlog.admit(queue, _, _) returned letters {
    identical(queue, @backlog)
      and result.notices == letters.map(letter => letter.notice(month))
      and result.sources == letters.map(letter => letter.source)
  }

  var filings = @register.record(events, month, reporting.reregistration)
  if are_returns_due(reporting, month) { @file_returns(economy, edit filings) }
  lost = @send_all(filings, month, reporting)
  arrivals = @backlog.admit(@post.deliver(month), room(reporting))
  Mail {
    notices: arrivals.map(letter => letter.notice(month)),
    sources: arrivals.map(letter => letter.source),
    lost,
    waiting: @backlog.waiting.size,
    in_post: @post.letter_count(),
  }
}

fn are_returns_due(reporting: Reporting, month: Month) -> Bool {
  reporting.return_months > 0 and month % reporting.return_months == 0
}

// Adds an employment return for each open workplace.
fn Office.file_returns(self, economy: Economy, edit filings: List<Filing>) {
  for at, workplace in economy.workplaces {
    if workplace.closed is not none { continue }
    filings.push(:employment_return(@register.form(economy.site(WorkplaceId(at)))))
  }
}

// Posts a notice of each filing, and returns those that are lost. Without `inline`, a month of
// many deals took 0.5% more instructions.
inline fn Office.send_all(
  edit self,
  filings: [Filing],
  month: Month,
  reporting: Reporting,
) -> List<Notice> {
  var lost = List<Notice>()
  for filing in filings {
    notice = Notice { dated: month, filing }
    if not @post.send(notice, reporting) { lost.push(notice) }
  }

  lost
}
