const retail = IndustryId(0)
const baking = IndustryId(1)
const haulage = IndustryId(2)

fn staff(industry: IndustryId, employees: Employees) -> Jobs { Jobs { industry, employees } }

// Returns a retailer's main industry after months that had these leaders.
fn after(leaders: [IndustryId?], period: Period) -> IndustryId {
  var main = MainIndustry.new([staff(retail, 1)])
  for each_leader in leaders {
    var jobs: List<Jobs> = [staff(retail, 2), staff(baking, 2)]
    if each_leader is some(industry) { jobs.push(staff(industry, 3)) }
    main.review(jobs, period)
  }

  main.current
}

test "an industry's workplaces count together" {
  expect leader([staff(retail, 5)]) == retail
  expect leader([staff(baking, 3), staff(retail, 5), staff(baking, 3)]) == baking
}

test "nobody leads in a tie, unless the tie is for second place" {
  expect leader([staff(retail, 5), staff(baking, 2), staff(baking, 3)]) is none
  expect leader([staff(retail, 5), staff(baking, 5), staff(haulage, 6)]) == haulage
}

test "a new firm with a tie starts in one of its largest industries" {
  expect MainIndustry.new([staff(haulage, 1), staff(baking, 4), staff(retail, 4)]).current == baking
}

test "the main industry changes in the month that completes the period" {
  expect after([baking, baking], 3) == retail
  expect after([baking, baking, baking], 3) == baking
  expect after([baking], 1) == baking
}

test "a tie or another leader starts the count again" {
  interruption: IndustryId? = each(none, retail, haulage)
  expect after([baking, baking, interruption, baking, baking], 3) == retail
  expect after([baking, baking, interruption, baking, baking, baking], 3) == baking
}

test "a tie changes nothing, however long it lasts" {
  expect after([none, none, none], 2) == retail
}
