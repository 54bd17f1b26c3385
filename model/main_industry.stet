// Decides a firm's main industry, which follows its employment only after a delay.

import ./units { Employees, IndustryId }

// What one workplace adds to its firm.
pub data Jobs { industry: IndustryId, employees: Employees }

// The number of months in a row for which an industry has to lead.
pub type Period = Int where it >= 1

pub spec fn employed_in(jobs: [Jobs], industry: IndustryId) -> Int {
  jobs.sum(each => if each.industry == industry { each.employees } else { 0 })
}

// An industry leads if it employs more people than any other. In a tie, none does.
pub spec fn leads(jobs: [Jobs], industry: IndustryId) -> Bool {
  every other: IndustryId {
    other == industry or employed_in(jobs, other) < employed_in(jobs, industry)
  }
}

data Largest { industry: IndustryId, is_tied: Bool }

// Finds the industry that employs the most people, or one of those that do.
fn largest(jobs: [Jobs]) -> Largest {
  require jobs.size > 0
  claim every other: IndustryId {
    employed_in(jobs, other) <= employed_in(jobs, result.industry)
  }

  claim result.is_tied == not leads(jobs, result.industry)

  // Most firms are in one industry, and this spares them the Map.
  first = jobs[0].industry
  if jobs.all(each => each.industry == first) { return Largest { industry: first, is_tied: false } }

  var totals = Map<IndustryId, Int>(), top = first, most = 0, rival: IndustryId? = none
  for at, each in jobs {
    invariant every other: IndustryId {
      (totals.get(other) else 0) == employed_in(jobs[..at], other)
    }

    invariant most == (totals.get(top) else 0)
    invariant every other: IndustryId { (totals.get(other) else 0) <= most }
    invariant if rival is some(other) { other != top and (totals.get(other) else 0) == most }
    invariant if rival is none and at > 0 {
      every other: IndustryId { other == top or (totals.get(other) else 0) < most }
    }

    invariant at > 0 or most == 0

    total = (totals.get(each.industry) else 0) + each.employees
    totals[each.industry] = total
    if total > most {
      (top, most, rival) = (each.industry, total, none)
    } else if total == most {
      rival = each.industry
    }
  }

  Largest { industry: top, is_tied: rival is not none }
}

// Returns the industry that leads, if one does.
fn leader(jobs: [Jobs]) -> IndustryId? {
  require jobs.size > 0
  claim every industry: IndustryId { (result == industry) == leads(jobs, industry) }

  top = largest(jobs)
  if top.is_tied { none } else { top.industry }
}

pub type MainIndustry {
  pub readonly current: IndustryId,
  // The latest month's leader, and for how many months in a row it has been the same.
  latest_leader: IndustryId? = none,
  streak: Int = 0,
  // The leader of every month so far, for the claims.
  pub readonly leaders: ProofOnly<List<IndustryId?>> = proof_only([]),
}
  claim 0 <= @streak <= @leaders.size
  claim every month in @leaders.size - @streak..@leaders.size { @leaders[month] == @latest_leader }
  claim @streak == @leaders.size or @leaders[@leaders.size - @streak - 1] != @latest_leader
  claim @streak > 0 or @leaders.size == 0

// A new firm has no past to wait for, so it starts in its largest industry.
pub fn MainIndustry.new(jobs: [Jobs]) -> MainIndustry {
  require jobs.size > 0
  claim every other: IndustryId {
    employed_in(jobs, other) <= employed_in(jobs, result.current)
  }

  claim result.leaders.size == 0

  MainIndustry { current: largest(jobs).industry }
}

// Says whether an industry led in each of the last `period` months.
pub spec fn has_led(leaders: [IndustryId?], industry: IndustryId, period: Int) -> Bool {
  period <= leaders.size
    and every month in leaders.size - period..leaders.size { leaders[month] == industry }
}

// One month has passed, which ended with these jobs. Its leader is on record, and the main industry
// has changed neither early nor late.
pub spec fn follows(was: MainIndustry, now: MainIndustry, jobs: [Jobs], period: Int) -> Bool {
  months = was.leaders.size
  now.leaders.size == months + 1
    and now.leaders[..months] == was.leaders
    and every industry: IndustryId { (now.leaders[months] == industry) == leads(jobs, industry) }
    and (now.current == was.current or has_led(now.leaders, now.current, period))
    and every industry: IndustryId {
      if has_led(now.leaders, industry, period) { now.current == industry }
    }
}

// Records the leader at the end of a month, and follows it if it has led for long enough.
pub fn MainIndustry.review(edit self, jobs: [Jobs], period: Period) {
  require jobs.size > 0
  claim follows(old self, self, jobs, period)

  month_leader = leader(jobs)
  @streak = if month_leader == @latest_leader { @streak + 1 } else { 1 }
  @latest_leader = month_leader
  @leaders = proof_only(@leaders + [month_leader])
  if month_leader is some(industry) and @streak >= period { @current = industry }
}
