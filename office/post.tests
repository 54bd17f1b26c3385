import /model/history { ParentChange }
import /model/units { Address, FirmId, RegistrationId }
import ./notices { FirmForm, WorkplaceForm }

const sent = 4000

type Delivery { notice: Notice, source: Source }

// Returns what arrives in a month if nothing has to wait.
fn Post.arrivals(edit self, month: Month) -> List<Delivery> {
  @deliver(month).map(letter => Delivery { notice: letter.notice(month), source: letter.source })
}

fn form(number: Int) -> WorkplaceForm {
  WorkplaceForm {
    registration: RegistrationId(number),
    owner: FirmId(0),
    industry: IndustryId(1),
    address: Address(0),
    employees: 100,
  }
}

// Sends openings in month 5. Returns how many were lost, and the arrivals of months 5 to 8.
fn post_openings(reporting: Reporting) -> (Int, List<List<Delivery>>) {
  var post = Post.new(3, random.new(3)), lost = 0
  for number in 0..sent {
    if not post.send(Notice { dated: 5, filing: :workplace_registered(form(number)) }, reporting) {
      lost += 1
    }
  }

  (lost, List.filled_by(4, delay => post.arrivals(5 + delay)))
}

fn forms(deliveries: [Delivery]) -> List<WorkplaceForm> {
  deliveries.filter_map(each => if each.notice.filing is :workplace_registered(filed) {
    filed
  } else {
    none
  })
}

// The margin is about four standard deviations.
fn is_share(count: Int, share: F64) -> Bool { (F64(count) / F64(sent) - share).abs() < 0.03 }

test "a perfect post delivers everything at once, in another order" {
  (lost, months) = post_openings(Reporting {})
  expect lost == 0 and months[0].all(each => each.notice == each.source.accurate)
  expect forms(months[0]).sorted_by(each => each.registration) == List.filled_by(sent, form)
  expect forms(months[0]) != List.filled_by(sent, form)
}

test "delays follow their weights, and losses their rate" {
  (lost, months) =
    post_openings(Reporting { openings: Channel { delays: [1.0, 0.0, 3.0], loss: 0.2 } })
  expect is_share(lost, 0.2) and is_share(months[0].size, 0.2) and is_share(months[2].size, 0.6)
  expect lost + months[0].size + months[2].size == sent
    and months[1].is_empty()
    and months[3].is_empty()
}

test "each kind of filing takes its own channel" {
  firm = FirmForm { firm: FirmId(0), industry: IndustryId(0) }
  (filing, delay): (Filing, Int) = each(
    (:firm_registered(firm), 0),
    (:workplace_registered(form(0)), 0),
    (:firm_deregistered(firm), 1),
    (:workplace_deregistered(form(0)), 1),
    (:firm_reclassified(firm), 2),
    (:parent_declared(ParentChange { firm: FirmId(0), parent: none }), 2),
    (:workplace_transferred(form(0)), 2),
    (:employment_return(form(0)), 2),
  )
  reporting = Reporting {
    closures: Channel { delays: [0.0, 1.0] },
    changes: Channel { delays: [0.0, 0.0, 1.0] },
  }

  var post = Post.new(3, random.new(3))
  expect post.send(Notice { dated: 5, filing }, reporting)
  expect post.deliver(5 + delay).size == 1
}

test "a duplicate repeats its original's mistakes, and is never the earlier one" {
  (_, months) = post_openings(Reporting {
    openings: Channel { delays: [1.0, 1.0], duplication: 0.3 },
    staff_noise: 0.5,
  })

  var originals = Set<WorkplaceForm>(), duplicates = 0
  for month in months {
    originals.extend(forms(month.filter(each => not each.source.is_duplicate)))
    repeats = forms(month.filter(each => each.source.is_duplicate))
    expect repeats.all(repeat => originals.has(repeat))
    duplicates += repeats.size
  }

  expect originals.size == sent and is_share(duplicates, 0.3)
}

test "a miscoded notice has any other industry, if there is one" {
  arrived = forms(post_openings(Reporting { miscoding: 0.4 }).1[0])
  (industry, share) = each((0, 0.2), (1, 0.6), (2, 0.2))
  expect is_share(arrived.count(each => Int(each.industry) == industry), share)

  var post = Post.new(1, random.new(3))
  expect post.coded(IndustryId(0), 1.0) == IndustryId(0)
}

test "a misdated notice bears the month of its arrival" {
  late =
    post_openings(Reporting { openings: Channel { delays: [0.0, 0.0, 1.0] }, misdating: 0.25 }).1[2]
  expect is_share(late.count(each => each.notice.dated == 7), 0.25)
  expect late.all(each => each.notice.dated is 5 | 7 and each.source.accurate.dated == 5)
}

test "noise spreads the staff figures, and leaves their mean alone" {
  staff = forms(post_openings(Reporting { staff_noise: 0.3 }).1[0]).map(each => Int(each.employees))
  expect 98 * sent < staff.sum() < 102 * sent

  // These are one standard deviation either way.
  expect is_share(staff.count(each => 71 <= each <= 129), 0.68)
}

// Returns every kind of filing that has an industry.
fn coded_filings(industry: IndustryId) -> List<Filing> {
  firm = FirmForm { firm: FirmId(0), industry }
  workplace = WorkplaceForm { ..form(0), industry }
  [
    :firm_registered(firm),
    :firm_deregistered(firm),
    :firm_reclassified(firm),
    :workplace_registered(workplace),
    :workplace_deregistered(workplace),
    :workplace_transferred(workplace),
    :employment_return(workplace),
  ]
}

test "any filing with an industry can be miscoded, and its source stays right" {
  kind = each(0..7)
  accurate = Notice { dated: 5, filing: coded_filings(IndustryId(1))[kind] }
  var post = Post.new(2, random.new(3))
  expect post.send(accurate, Reporting { miscoding: 1.0 })
  expect post.arrivals(5) == [
    Delivery {
      notice: Notice { dated: 5, filing: coded_filings(IndustryId(0))[kind] },
      source: Source { accurate, is_duplicate: false, due: 5 },
    },
  ]
}

test "a duplicate has its own delay, and its own chance of a wrong date" {
  (_, months) =
    post_openings(Reporting { openings: Channel { delays: [1.0, 1.0], duplication: 1.0 } })
  expect is_share(months[0].count(each => each.source.is_duplicate), 0.25)
  expect is_share(months[1].count(each => not each.source.is_duplicate), 0.25)

  (_, late) = post_openings(Reporting {
    openings: Channel { delays: [0.0, 1.0], duplication: 1.0 },
    misdating: 0.5,
  })

  expect is_share(Set.of(forms(late[1].filter(each => each.notice.dated == 6))).size, 0.75)
}

test "a lost notice has no duplicate, and a delivered one isn't kept" {
  (lost, months) = post_openings(Reporting { openings: Channel { loss: 0.5, duplication: 1.0 } })
  expect is_share(lost, 0.5) and months[0].size == 2 * (sent - lost)

  var post = Post.new(3, random.new(3))
  expect post.send(Notice { dated: 5, filing: :workplace_registered(form(0)) }, Reporting {})
  expect post.deliver(5).size == 1 and post.pending.is_empty()
}

test "a notice's place in the month's mail says nothing about when it was sent" {
  numbers = forms(post_openings(Reporting {}).1[0]).map(each => Int(each.registration))
  expect is_share(numbers[..sent / 2].count(number => number < sent / 2), 0.25)
  expect is_share(
    List.filled_by(sent - 1, at => numbers[at] < numbers[at + 1]).count(rises => rises),
    0.5,
  )
}

test "slight noise rounds back to the true staff" {
  expect forms(post_openings(Reporting { staff_noise: 0.0001 }).1[0])
    .all(each => each.employees == 100)
}
