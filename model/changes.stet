// How the economy may change, in the terms that its claims use. None of this runs.

part of economy

// ---- Firms and workplaces ----

pub spec fn Economy.has_closed(self, id: WorkplaceId) -> Bool {
  0 <= Int(id) < @workplaces.size and @workplaces[Int(id)].closed is not none
}

// Partway through a deal or a closure, an open firm may have no workplaces.
pub spec fn Economy.has_no_empty_firm(self) -> Bool {
  every firm in @firms { firm.ended is not none or firm.workplaces.size > 0 }
}

// Every identifier still names the same firm or workplace, and what had closed stays just as it
// was, but for the link of a firm that has reopened. So a firm that had ended keeps its parent.
pub spec fn keeps_identities(was: Economy, now: Economy) -> Bool {
  was.firms.size <= now.firms.size
    and was.workplaces.size <= now.workplaces.size
    and every at, firm in was.firms {
      now.firms[at].started == firm.started
        and (firm.ended is none
          or identical(now.firms[at], firm)
          or only_reopened(firm, now.firms[at]))
        and (firm.ended is none
          or now.ownership.members[at].parent == was.ownership.members[at].parent)
    }
    and every at, workplace in was.workplaces {
      now.workplaces[at].opened == workplace.opened
        and now.workplaces[at].address == workplace.address
        and now.workplaces[at].industry == workplace.industry
        and (workplace.closed is none or now.workplaces[at] == workplace)
    }
}

// The record has gained its first reopening, and nothing else in it has changed.
spec fn only_reopened(was: Firm, now: Firm) -> Bool {
  identical(now, Firm { ..was, successors: now.successors })
    and every earlier in was.successors { earlier.kind is not :reopening }
    and now.successors.last() is some(link)
    and link.kind is :reopening
    and now.successors == was.successors + [link]
}

// No firm has started, and no firm's record has changed but this one's.
spec fn spares_other_firms(was: Economy, now: Economy, id: FirmId) -> Bool {
  now.firms.size == was.firms.size
    and every at, firm in was.firms { at == Int(id) or identical(now.firms[at], firm) }
}

// No workplace has opened, and nothing about one has changed but its owner.
pub spec fn changes_only_owners(was: Economy, now: Economy) -> Bool {
  now.workplaces.size == was.workplaces.size and every at, workplace in was.workplaces {
    now.workplaces[at] == Workplace { ..workplace, owner: now.workplaces[at].owner }
  }
}

// This one workplace has opened, and no other has changed.
spec fn only_opened(was: Economy, now: Economy, owner: FirmId, opening: Opening) -> Bool {
  Opening { industry, address, employees } = opening
  now.workplaces
    == was.workplaces + [Workplace { owner, industry, address, employees, opened: was.month }]
}

// ---- Links ----

// Every link that had been made is still there, unaltered and in its place.
pub spec fn keeps_links(was: Economy, now: Economy) -> Bool {
  was.firms.size <= now.firms.size and every at, firm in was.firms {
    firm.successors.size <= now.firms[at].successors.size
      and every i, link in firm.successors { now.firms[at].successors[i] == link }
  }
}

// No firm has gained a link, unless it's `apart_from`.
spec fn adds_no_link(was: Economy, now: Economy, apart_from: FirmId?) -> Bool {
  every at, firm in now.firms {
    FirmId(at) == apart_from
      or firm.successors.size == if at < was.firms.size { was.firms[at].successors.size } else { 0 }
  }
}

// The predecessor's record has gained just this link, and no other firm's has gained any.
spec fn is_linked(
  was: Economy,
  now: Economy,
  kind: LinkKind,
  predecessor: FirmId,
  successor: FirmId,
) -> Bool {
  now.firms[Int(predecessor)].successors
      == was.firms[Int(predecessor)].successors
        + [Succession { month: was.month, kind, predecessor, successor }]
    and adds_no_link(was, now, apart_from: predecessor)
}

// If a workplace has changed owners, the old one has gained a link to the new one.
spec fn links_every_move(was: Economy, now: Economy) -> Bool {
  every at, workplace in was.workplaces {
    owner = now.workplaces[at].owner
    seller = Int(workplace.owner)
    owner == workplace.owner
      or now.firms[seller].successors.get(was.firms[seller].successors.size)?.successor == owner
  }
}

// ---- Parents ----

// The step in which a firm ends doesn't change its parent. From then on, `keeps_identities` covers
// it. Unlike that, this isn't true of a whole month, in which a firm can be acquired and then end.
spec fn ends_under_same_parent(was: Economy, now: Economy) -> Bool {
  every at, member in was.ownership.members {
    if was.has_open_firm(FirmId(at)) and not now.has_open_firm(FirmId(at)) {
      now.ownership.members[at].parent == member.parent
    }
  }
}

// If a new event says that a firm became independent, it has outlived an independent parent.
spec fn tells_only_real_independence(was: Economy, now: Economy) -> Bool {
  every at in was.events.size..now.events.size {
    if now.events[at] is :parent_changed(change) and change.parent is none {
      was.has_open_firm(change.firm)
        and now.has_open_firm(change.firm)
        and now.ownership.members[Int(change.firm)].parent is none
        and was.ownership.members[Int(change.firm)].parent is some(former)
        and was.ownership.members[Int(former)].parent is none
        and has_just_died(was, now, former)
    }
  }
}

// The firm has ended since `was`, and not through a deal.
spec fn has_just_died(was: Economy, now: Economy, id: FirmId) -> Bool {
  was.has_open_firm(id)
    and not now.has_open_firm(id)
    and now.firms[Int(id)].successors.size == was.firms[Int(id)].successors.size
}

// Only this firm's subsidiaries have a new parent, which is the heir, and each new event says so.
spec fn only_passed_on(was: Economy, now: Economy, firm: FirmId, heir: FirmId?) -> Bool {
  now.firms.size == was.firms.size
    and every at, member in was.ownership.members {
      parent = now.ownership.members[at].parent
      parent == member.parent or (parent == heir and member.parent == firm and not member.has_ended)
    }
    and every at in was.events.size..now.events.size {
      now.events[at] is :parent_changed(change)
        and change.parent == heir
        and was.has_open_firm(change.firm)
        and was.ownership.members[Int(change.firm)].parent == firm
        and now.ownership.members[Int(change.firm)].parent == heir
    }
}

// ---- Events ----

spec fn keeps_events(was: Economy, now: Economy) -> Bool {
  was.events.size <= now.events.size and every at, event in was.events { now.events[at] == event }
}

// No new event moves or closes a workplace that had closed already.
spec fn spares_the_closed(was: Economy, now: Economy) -> Bool {
  every at in was.events.size..now.events.size {
    every id: WorkplaceId {
      if history.moves_or_closes(now.events[at], id) { not was.has_closed(id) }
    }
  }
}

// The events tell of every start, end and link since `was`, and each record bears that month.
pub spec fn tells_changes(was: Economy, now: Economy, events: [Event]) -> Bool {
  tells_of_firms(was, now, events)
    and tells_of_workplaces(was, now, events)
    and tells_of_links(was, now, events)
}

spec fn tells_of_firms(was: Economy, now: Economy, events: [Event]) -> Bool {
  every at, firm in now.firms {
    is_new = at >= was.firms.size
    has_just_ended = firm.ended is not none and (is_new or was.firms[at].ended is none)
    (if is_new {
      firm.started == was.month and any event in events { history.starts(event, FirmId(at)) }
    })
      and (if has_just_ended {
        firm.ended == was.month and any event in events { history.ends(event, FirmId(at)) }
      })
  }
}

spec fn tells_of_workplaces(was: Economy, now: Economy, events: [Event]) -> Bool {
  every at, workplace in now.workplaces {
    id = WorkplaceId(at)
    (if at >= was.workplaces.size {
      workplace.opened == was.month and any event in events { history.opens(event, id) }
    })
      and (if now.has_closed(id) and not was.has_closed(id) {
        workplace.closed == was.month and any event in events { history.closes(event, id) }
      })
  }
}

spec fn tells_of_links(was: Economy, now: Economy, events: [Event]) -> Bool {
  every at, firm in now.firms {
    every i, link in firm.successors {
      (at < was.firms.size and i < was.firms[at].successors.size)
        or (link.month == was.month and events.has(:firm_succeeded(link)))
    }
  }
}

// ---- Main industries ----

// No firm's main industry has changed, and nor has its record of which industries have led. A new
// firm's record is empty.
spec fn keeps_industries(was: Economy, now: Economy) -> Bool {
  was.firms.size <= now.firms.size and every at, firm in now.firms {
    if at < was.firms.size {
      identical(firm.main_industry, was.firms[at].main_industry)
    } else {
      firm.main_industry.leaders.size == 0
    }
  }
}

spec fn was_reviewed(was: Economy, now: Economy, at: Int, period: Int) -> Bool {
  firm = was.firms[at]
  if firm.ended is not none { return identical(now.firms[at], firm) }
  identical(now.firms[at], Firm { ..firm, main_industry: now.firms[at].main_industry })
    and main_industry.follows(
      firm.main_industry,
      now.firms[at].main_industry,
      jobs_of(was, at),
      period,
    )
}

// One month has passed. Each older firm that's still open has had one review, on the workplaces
// that it ended the month with, and a new firm has no more than that month's leader on its record.
pub spec fn has_had_one_review(was: Economy, now: Economy, period: Int) -> Bool {
  was.firms.size <= now.firms.size and every at, firm in now.firms {
    if at >= was.firms.size {
      leaders = firm.main_industry.leaders
      leaders.size == (if firm.ended is none { 1 } else { 0 }) and every leader in leaders {
        every industry: IndustryId {
          (leader == industry) == main_industry.leads(jobs_of(now, at), industry)
        }
      }
    } else if firm.ended is none {
      main_industry.follows(
        was.firms[at].main_industry,
        firm.main_industry,
        jobs_of(now, at),
        period,
      )
    } else {
      identical(firm.main_industry, was.firms[at].main_industry)
    }
  }
}

spec fn jobs_of(economy: Economy, at: Int) -> [Jobs] {
  economy.firms[at].workplaces.map(id => Jobs {
    industry: economy.workplaces[Int(id)].industry,
    employees: economy.workplaces[Int(id)].employees,
  })
}

// ---- Within a month ----

// What holds between any two points of one month, before its review.
pub spec fn is_later_in_month(was: Economy, now: Economy) -> Bool {
  now.month == was.month
    and keeps_identities(was, now)
    and keeps_links(was, now)
    and keeps_industries(was, now)
    and keeps_events(was, now)
    and tells_changes(was, now, now.events)
    and spares_the_closed(was, now)
    and (not was.has_no_empty_firm() or now.has_no_empty_firm())
}

pub proof fn later_still(first: Economy, second: Economy, third: Economy) {
  require is_later_in_month(first, second) and is_later_in_month(second, third)
  claim is_later_in_month(first, third)
}
