// Works out what the statistics office receives each month. It only reads the economy.

import random { Rng }
import /model/economy { Economy }
import /model/history { Event }
import /model/settings { Reporting }
import /model/units { Month, WorkplaceId }
import ./backlog { Backlog }
import ./notices { Notice }
import ./post { Post, Source, is_traced }
import ./register { Register, keeps_numbers, strikes_off_closures }

pub type Office { pub readonly register: Register, post: Post, pub readonly backlog: Backlog }

// The month's arrivals, and the office's part of the truth.
pub data Mail {
  notices: List<Notice>,
  sources: List<Source>,
  lost: List<Notice> = [],
  waiting: Int = 0,
  in_post: Int = 0,
}

// The post has its own generator, so that its flaws don't change which numbers are issued. So
// has the backlog, so that it doesn't change those flaws.
pub fn Office.new(
  industry_count: Size,
  take register_rng: Rng,
  take post_rng: Rng,
  take backlog_rng: Rng,
) -> Office {
  Office {
    register: Register.new(register_rng),
    post: Post.new(industry_count, post_rng),
    backlog: Backlog.new(backlog_rng),
  }
}

// Returns the most notices that a report may hold.
fn room(reporting: Reporting) -> Int {
  if reporting.stopped { return 0 }
  if reporting.capacity == 0 { Int.max_value() } else { reporting.capacity }
}

// A report of this many notices is within its limit, and has no room for any that are waiting.
pub spec fn is_filled(reporting: Reporting, count: Int, waiting: Int) -> Bool {
  if reporting.stopped { return count == 0 }
  (reporting.capacity <= 0 or count <= reporting.capacity)
    and (waiting == 0 or (reporting.capacity != 0 and count >= reporting.capacity))
}

// Takes a month's events, the economy as they left it, and the reporting that's in force.
pub fn Office.run_month(
  edit self,
  month: Month,
  events: [Event],
  economy: Economy,
  reporting: Reporting,
) -> Mail {
  proved require @register.can_record(events)
  proved require @backlog.is_due_by(month)
  claim @backlog.is_due_by(month)
  claim keeps_numbers(old @register, @register)
  claim strikes_off_closures(old @register, @register, events)
  claim result.sources.size == result.notices.size
    and every at, notice in result.notices { is_traced(notice, result.sources[at], month) }

  claim result.waiting == @backlog.waiting.size or month == 0
  claim month == 0 or is_filled(reporting, result.notices.size, result.waiting)
  claim month == 0 or every source in result.sources {
    every letter in @backlog.waiting.items() { source.due <= letter.source.due }
  }

  // All that falls due goes to the backlog, and the mail is just what that lets through.
  claim Post.deliver.calls.size == Int(month != 0) and Backlog.admit.calls.size == Int(month != 0)
  claim before Backlog.admit(queue, due, _) {
    identical(queue, old @backlog)
      and last Post.deliver(_, month) returned letters
      and letters == due
  }

  claim every Backlog.admit(queue, _, _) returned letters {
    identical(queue, @backlog)
      and result.notices == letters.map(letter => letter.notice(month))
      and result.sources == letters.map(letter => letter.source)
  }

  var filings = @register.record(events, month, reporting.reregistration)
  if month == 0 {
    // The office starts with a perfect register, so that any later error is its method's own.
    exact = filings.map(filing => Notice { dated: month, filing })
    sources = exact.map(accurate => Source { accurate, is_duplicate: false, due: month })
    return Mail { notices: exact, sources }
  }

  if reporting.return_months > 0 and month % reporting.return_months == 0 {
    for at, workplace in economy.workplaces {
      if workplace.closed is not none { continue }
      filings.push(:employment_return(@register.form(economy.site(WorkplaceId(at)))))
    }
  }

  var lost = List<Notice>()
  for filing in filings {
    notice = Notice { dated: month, filing }
    if not @post.send(notice, reporting) { lost.push(notice) }
  }

  arrivals = @backlog.admit(@post.deliver(month), room(reporting))
  Mail {
    notices: arrivals.map(letter => letter.notice(month)),
    sources: arrivals.map(letter => letter.source),
    lost,
    waiting: @backlog.waiting.size,
    in_post: @post.letter_count(),
  }
}
