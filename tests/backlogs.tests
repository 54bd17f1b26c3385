// Sets whole runs with a backlog beside the same runs without one.

import /firmsim { Report, Truth }
import /model/settings { Channel, Industry, Reform, Reporting, Settings }
import /office/notices { Filing }
import /office/post { Source }
import ./runs { reports }
import ./scenarios { Scenario }

// Nothing is on time, so a misdated notice always shows.
const late = Channel { delays: [0.0, 2.0, 1.0], loss: 0.1, duplication: 0.5 }

// Every flaw is common, and frequent returns and duplicates keep a backlog full.
const heavy_mail = Reporting {
  openings: late,
  closures: late,
  changes: late,
  reregistration: 0.5,
  miscoding: 0.2,
  misdating: 0.5,
  staff_noise: 0.3,
  return_months: 2,
}

table Limit            | capacity: Int | stopped: Bool | room: Int {
  absent               | 0             | false         | 1_000_000
  single               | 1             | false         | 1
  tight                | 7             | false         | 7
  loose                | 40            | false         | 40
  closed               | 0             | true          | 0
  closed_with_capacity | 7             | true          | 0
}

// All that a backlog has to leave as it is.
type Arrival { filing: Filing, is_misdated: Bool, source: Source }

fn arrivals(report: Report) -> List<Arrival> {
  List.filled_by(report.notices.size, at => {
    (notice, source) = (report.notices[at], report.truth.sources[at])
    expect notice.dated == source.accurate.dated or notice.dated == report.month
    Arrival { filing: notice.filing, is_misdated: notice.dated != source.accurate.dated, source }
  })
}

// Each of months 1 to 8 has its own limit, and month 9 has none.
fn limited(settings: Settings, limits: [Limit; 8]) -> Settings {
  reforms = List.filled_by(9, at => {
    limit = limits.get(at) else Limit.absent
    reporting = Reporting { ..heavy_mail, capacity: limit.capacity, stopped: limit.stopped }
    Reform { from: 1 + at, reporting }
  })

  Settings { ..settings, reforms }
}

test "a backlog only delays, fills each report and takes the earliest due first" (
  scenario: Scenario,
  limits: [Limit; 8],
) {
  free = reports(Settings { ..scenario.settings(), reporting: heavy_mail }, last: 9)
  var waiting = List<Arrival>()
  for month, report in reports(limited(scenario.settings(), limits), last: 9) {
    waiting.append(arrivals(free[month]))
    limit = limits.get(month - 1) else Limit.absent
    expect report.notices.size == min(waiting.size, limit.room)
    for arrival in arrivals(report) {
      waiting.swap_remove(waiting.find(arrival) else panic("a notice arrived that wasn't waiting"))
    }

    expect report.truth.sources.all(source => waiting.all(left => source.due <= left.source.due))
    expect report.truth
      == Truth { ..free[month].truth, sources: report.truth.sources, waiting: waiting.size }
  }

  expect waiting.is_empty()
}

test "a backlog never lets a duplicate arrive before its original" (
  scenario: Scenario,
  limits: [Limit; 8],
) {
  var unrepeated = Map<(Int, Filing), Int>()
  for report in reports(limited(scenario.settings(), limits), last: 9) {
    for each in arrivals(report) {
      step = if each.source.is_duplicate { -1 } else { 1 }
      unrepeated.get_or_insert((each.source.accurate.dated, each.filing), 0) += step
    }

    expect unrepeated.all((_, count) => count >= 0)
  }
}

test "a limit that holds nothing up changes nothing" {
  free = reports(Settings { ..scenarios.busy(1), reporting: heavy_mail }, last: 9)
  capacity = free[1..].map(report => report.notices.size).max() else panic("there are reports")
  expect reports(
    Settings { ..scenarios.busy(1), reporting: Reporting { ..heavy_mail, capacity } },
    last: 9,
  ) == free
}

test "a notice's place in a report shows neither its age nor that it's a duplicate" {
  reporting = Reporting { return_months: 1, changes: Channel { duplication: 1.0 } }
  settings = Settings {
    seed: 1,
    industries: [Industry { firms: 1000, max_employees: 1 }],
    main_industry_months: 1,
    reporting: Reporting { ..reporting, stopped: true },
    reforms: [Reform { from: 2, reporting }],
  }

  // The margin is about four standard deviations.
  first_half = reports(settings, last: 2)[2].truth.sources[..2000]
  expect 935 < first_half.count(source => source.due == 1) < 1065
  expect 935 < first_half.count(source => source.is_duplicate) < 1065
}
