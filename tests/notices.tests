// Sets the notices of whole runs beside their truth.

import /firmsim { Report, Simulation }
import /model/settings { Channel, Industry, Reform, Reporting, Settings }
import /model/units { RegistrationId }
import /office/notices { Notice, WorkplaceForm }
import ./runs { reports }
import ./scenarios { Scenario }

const longest_delay = 3
const flawed_channel = Channel { delays: [0.0, 2.0, 1.0, 1.0], loss: 0.1, duplication: 0.2 }
const prompt = Reporting { reregistration: 0.5, return_months: 4 }

const flawed = Reporting {
  ..prompt,
  openings: flawed_channel,
  closures: flawed_channel,
  changes: flawed_channel,
  miscoding: 0.2,
  misdating: 0.2,
  staff_noise: 0.3,
}

fn reports_with(settings: Settings, reporting: Reporting) -> List<Report> {
  reports(Settings { ..settings, reporting })
}

fn tally(all: [Notice]) -> Map<Notice, Int> {
  var times = Map<Notice, Int>()
  for notice in all { times.increment(notice) }
  times
}

test "reporting never changes the true economy" (scenario: Scenario) {
  truths = [Reporting {}, flawed].map(
    reporting => reports_with(scenario.settings(), reporting)
      .map(report => (report.truth.events, report.truth.counts))
  )
  expect truths[0] == truths[1]
}

test "a seed repeats its notices" {
  expect reports_with(scenarios.busy(1), flawed) == reports_with(scenarios.busy(1), flawed)
}

// One shop is sold. The economy, the register and the post each decide one thing, at even odds.
fn first_tosses(seed: u64) -> (Bool, Bool, Bool) {
  shop = Industry { firms: 1, mean_employees: 1.5, max_employees: 2, buyout: 1.0 }
  var simulation = Simulation.new(Settings {
    seed,
    industries: [shop],
    main_industry_months: 1,
    reporting: Reporting { reregistration: 0.5, openings: Channel { loss: 0.5 } },
  })

  is_small = simulation.next_month().truth.counts[0].employees == 1
  is_lost = simulation.next_month().truth.lost.any(notice => notice.filing is :firm_registered(_))
  is_renumbered = simulation.registration(RegistrationId(1)) is not none
  (is_small, is_renumbered, is_lost)
}

// A part that ignored the seed, or had the same numbers as another, would halve the outcomes.
test "the seed decides the economy, the numbers and the post, independently of each other" {
  expect Set.of(List.filled_by(100, seed => first_tosses(u64(seed)))).size == 8
  expect Set.of(List.filled_by(100, seed => first_tosses(u64(seed) << 56))).size == 8
}

test "month 0 is exact and on time, whatever the flaws" {
  expect reports_with(scenarios.busy(1), flawed)[0] == reports_with(scenarios.busy(1), prompt)[0]
}

test "every filing either arrives once, within its delays, or is listed as lost" (
  scenario: Scenario,
) {
  run = reports_with(scenario.settings(), flawed)
  var accounted_for = List<Notice>()
  for report in run {
    expect report.truth.lost.all(notice => notice.dated == report.month)
    accounted_for.extend(report.truth.lost)

    expect report.truth.sources.size == report.notices.size
    for at, source in report.truth.sources {
      expect report.month == 0 or 1 <= report.month - source.accurate.dated <= longest_delay
      expect [source.accurate.dated, report.month].has(report.notices[at].dated)
      if not source.is_duplicate { accounted_for.push(source.accurate) }
    }
  }

  // The notices of the last few months may still be on their way.
  settled = run.size - longest_delay
  filed = reports_with(scenario.settings(), prompt)[..settled].flat_map(report => report.notices)
  expect tally(accounted_for.filter(notice => notice.dated < settled)) == tally(filed)
}

test "prompt notices give the true numbers of open firms and workplaces" (scenario: Scenario) {
  var firms = 0, workplaces = 0
  for report in reports_with(scenario.settings(), prompt) {
    var returns = List<WorkplaceForm>()
    for notice in report.notices {
      match notice.filing {
        :firm_registered(_) => firms += 1
        :firm_deregistered(_) => firms -= 1
        :workplace_registered(_) => workplaces += 1
        :workplace_deregistered(_) => workplaces -= 1
        :employment_return(form) => returns.push(form)
        else => {}
      }
    }

    truth = report.truth.counts
    expect (firms, workplaces)
      == (truth.sum(each => each.firms), truth.sum(each => each.workplaces))
    if report.month is 4 | 8 {
      expect returns.size == workplaces
      expect returns.sum(form => form.employees) == truth.sum(each => each.employees)
    } else {
      expect returns.is_empty()
    }
  }
}

test "every number leads through its successors to the workplace's last" (scenario: Scenario) {
  var simulation = Simulation.new(Settings { ..scenario.settings(), reporting: prompt })
  filed = List.filled_by(9, _ => simulation.next_month()).flat_map(report => report.notices)
  var issued = Set<RegistrationId>()
  for notice in filed {
    :workplace_registered(form) = notice.filing else continue
    expect not issued.has(form.registration)
    issued.add(form.registration)

    entry = simulation.registration(form.registration) else panic("a number has no entry")
    workplace = simulation.workplace(entry.workplace) else panic("an entry has no workplace")
    expect entry.issued == notice.dated and workplace.address == form.address
    if entry.successor is some(number) {
      next = simulation.registration(number) else panic("a successor has no entry")
      expect next.workplace == entry.workplace and entry.withdrawn == next.issued
    } else {
      expect entry.withdrawn == workplace.closed
    }
  }

  expect simulation.registration(RegistrationId(issued.size)) is none
}

test "a whole run can miscode a notice as any other of its industries" {
  var codes = Set<(Int, Int)>()
  for report in reports_with(scenarios.busy(1), Reporting {
    miscoding: 1.0,
    return_months: 1,
  })[1..] {
    for at, notice in report.notices {
      :employment_return(filed) = notice.filing else continue
      :employment_return(truth) =
        report.truth.sources[at].accurate.filing else panic("a source has its notice's kind")
      codes.add((Int(truth.industry), Int(filed.industry)))
    }
  }

  expect codes == Set.of([(0, 1), (0, 2), (1, 0), (1, 2), (2, 0), (2, 1)])
}

test "returns are filed in every month that's a multiple of their interval" {
  return_months = each(0, 1, 5, 12)
  var simulation = Simulation.new(Settings {
    seed: 1,
    industries: [Industry { firms: 2, max_employees: 1 }],
    main_industry_months: 1,
    reporting: Reporting { return_months },
  })

  _ = simulation.next_month()
  for month in 1..=120 {
    is_due = return_months > 0 and month % return_months == 0
    expect simulation.next_month().notices.size == if is_due { 2 } else { 0 }
  }
}

test "a reform changes neither the economy nor an earlier report" (scenario: Scenario, start: u8) {
  from = 1 + Int(start) % 8
  reforms: List<Reform> = [Reform { from, reporting: Reporting { return_months: 1 } }]
  plain = reports_with(scenario.settings(), flawed)
  reformed = reports_with(Settings { ..scenario.settings(), reforms }, flawed)
  expect reformed[..from] == plain[..from]
  expect reformed.map(report => report.truth.events) == plain.map(report => report.truth.events)
}

test "a reform that repeats the reporting changes nothing" {
  reforms: List<Reform> = [Reform { from: each(1, 4), reporting: flawed }]
  expect reports_with(Settings { ..scenarios.busy(1), reforms }, flawed)
    == reports_with(scenarios.busy(1), flawed)
}

test "a reform replaces the whole reporting" {
  (first, reporting) = each((flawed, Reporting {}), (Reporting {}, flawed))
  expect reports_with(
    Settings { ..scenarios.busy(1), reforms: [Reform { from: 1, reporting }] },
    first,
  ) == reports_with(scenarios.busy(1), reporting)
}

fn sent_before(month: Int, report: Report) -> Map<Notice, Int> {
  var times = Map<Notice, Int>()
  for at, source in report.truth.sources {
    if source.accurate.dated < month { times.increment(report.notices[at]) }
  }

  times
}

test "notices that are on their way at a reform keep their delays and flaws" {
  reporting = each(Reporting {}, Reporting { misdating: 1.0, miscoding: 1.0, staff_noise: 1.0 })
  plain = reports_with(scenarios.busy(1), flawed)
  reformed =
    reports_with(Settings { ..scenarios.busy(1), reforms: [Reform { from: 5, reporting }] }, flawed)
  expect not sent_before(5, plain[7]).is_empty()
  expect reformed.map(report => sent_before(5, report))
    == plain.map(report => sent_before(5, report))
}

test "what's counted as in the post is just what falls due later" (scenario: Scenario) {
  run = reports_with(scenario.settings(), flawed)
  sources = run.flat_map(report => report.truth.sources)
  for report in run[..run.size - longest_delay] {
    expect report.truth.sources.all(source => source.due == report.month)
    expect report.truth.in_post
      == sources.count(source => source.accurate.dated <= report.month < source.due)
  }
}
