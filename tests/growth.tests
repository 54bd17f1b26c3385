// Sets each industry's growth, as the history tells it, beside the growth that was asked for.

import /firmsim { Simulation }
import /model/history { Event }
import /model/settings { Industry, Settings }
import /model/units { WorkplaceId }

fn open_staff(simulation: Simulation, industry: Int) -> List<F64> {
  var staff = List<F64>(), at = 0
  while simulation.workplace(WorkplaceId(at)) is some(each) {
    if each.closed is none and Int(each.industry) == industry { staff.push(F64(each.employees)) }
    at += 1
  }

  staff
}

fn net_hires(events: [Event], industry: Int) -> Int {
  events.sum(event => match event {
    :workplace_resized(resize) if Int(resize.site.industry) == industry =>
      Int(resize.site.employees) - resize.from
    else => 0
  })
}

// `staff` is that of the workplaces that began the month.
fn check_growth(industry: Industry, staff: [F64], hires: Int) {
  factor = 1.0 + industry.growth
  count = F64(staff.size)

  // The margin is five standard deviations of the workplaces' own shocks and rounding.
  shocks = staff.sum(each => (each * factor).powi(2)) * industry.volatility.powi(2).expm1()
  margin = 5.0 * (shocks + count / 4.0).sqrt()
  capacity = count * F64(industry.max_employees)
  low = (staff.sum() * factor - margin).clamp(count, capacity)
  high = (staff.sum() * factor + margin).clamp(count, capacity)
  expect low <= staff.sum() + F64(hires) <= high
}

test "each industry grows as it's set to, as far as its limits allow, whatever its sizes" {
  max_employees = each(1, 3, 50, 1_000_000_000)
  mean = 1.0 + each(0.0, 0.1, 0.8, 1.0) * F64(max_employees - 1)

  // Firms mix the two industries, and workplaces open and close.
  first = Industry {
    firms: 1000,
    mean_employees: mean,
    mean_new_employees: mean,
    max_employees,
    growth: each(0.0, -0.3, 0.1, -1.0, 1.0),
    volatility: each(0.0, 0.1, 1.0),
    death: 0.2,
    merger: 0.2,
    branch_opening: 0.2,
    diversification: 1.0,
  }

  second = Industry {
    ..first,
    mean_employees: 4.0,
    mean_new_employees: 2.0,
    max_employees: 9,
    growth: -first.growth,
  }

  settings = Settings { seed: 1, industries: [first, second], main_industry_months: 1 }
  var simulation = Simulation.new(settings)
  _ = simulation.next_month()
  for _ in 0..3 {
    before = List.filled_by(2, at => open_staff(simulation, at))
    events = simulation.next_month().truth.events
    for at, industry in settings.industries {
      check_growth(industry, before[at], net_hires(events, at))
      expect open_staff(simulation, at).all(each => 1.0 <= each <= F64(industry.max_employees))
    }
  }
}

test "growth that was out of reach isn't carried over to a later month" {
  full = Industry { firms: 10, mean_employees: 50.0, max_employees: 50, growth: 0.02, birth: 1.0 }
  var simulation = Simulation.new(Settings { seed: 1, industries: [full], main_industry_months: 1 })
  hires = List.filled_by(3, _ => net_hires(simulation.next_month().truth.events, 0))

  // Month 1's ten one-person births make room, and month 2 adds 2% of 510.
  expect hires[1] == 0 and hires[2] is 10 | 11
}
