// What the harness supplies. Every rate is a chance from 0 to 1, and an industry's are per month.

import ./units { Employees, IndustryId, Month, most_employees }

pub data Industry {
  // The number of firms in month 0, and the mean size of those firms and of their workplaces.
  firms: Int,
  mean_workplaces: F64 = 1.0,
  mean_employees: F64 = 1.0,

  // The mean staff of a workplace that opens later.
  mean_new_employees: F64 = 1.0,
  // No workplace of this industry grows beyond this.
  max_employees: Int,
  // The mean relative growth in a month of the total staff of this industry's open workplaces.
  growth: F64 = 0.0,
  // The standard deviation of the logarithm of one workplace's growth.
  volatility: F64 = 0.0,

  // These rates are per firm, by its main industry. In a takeover, that firm is the target.
  birth: F64 = 0.0,
  death: F64 = 0.0,
  merger: F64 = 0.0,
  acquisition: F64 = 0.0,
  buyout: F64 = 0.0,
  spin_off: F64 = 0.0,  // Only firms with two or more workplaces count.

  // These rates are per workplace, by its own industry.
  branch_opening: F64 = 0.0,
  branch_closure: F64 = 0.0,  // Only the workplaces of firms with two or more count.

  // This is per firm that died with one workplace in the 24 months before and hasn't reopened, by
  // that workplace's industry.
  reopening: F64 = 0.0,

  // The chance that a buyer, or a new branch's industry, is drawn from the whole economy. That
  // industry is drawn in proportion to each one's open workplaces when the month began.
  diversification: F64 = 0.0,
  // The chance that a new workplace takes any one of the addresses that its industry has left
  // vacant.
  address_reuse: F64 = 0.0,
}

// The figures of an `Industry` that a shock can change.
pub type Rate =
  | birth
  | death
  | merger
  | acquisition
  | buyout
  | spin_off
  | branch_opening
  | branch_closure
  | growth
  | reopening

// A change to one rate, for a span of months. Overlapping shocks all apply.
pub data Shock {
  rate: Rate,
  // Whose rate it changes. Empty means all, and one that's listed twice counts once.
  industries: List<IndustryId> = [],
  // Its months, both included.
  first: Month,
  last: Month,
  // How often that span repeats afterwards, or 0 if it doesn't.
  every: Int = 0,
  // What a chance is multiplied by, or what's added to growth.
  size: F64,
}

pub spec fn Shock.has_valid_months(self) -> Bool { 1 <= @first <= @last and @every >= 0 }

// How one class of notice travels to the office.
pub data Channel {
  // The relative weight of each delay, from 0 months up. With none, every notice is on time.
  delays: List<F64> = [],
  // The chances that a notice never arrives, and that one which does arrives twice.
  loss: F64 = 0.0,
  duplication: F64 = 0.0,
}

// With these defaults, the office hears of every change at once, and without mistakes.
pub data Reporting {
  // Registrations, deregistrations and all other notices.
  openings: Channel = Channel {},
  closures: Channel = Channel {},
  changes: Channel = Channel {},

  // The chance that a workplace which changes owners is filed as a closure and an opening.
  reregistration: F64 = 0.0,
  // The chance that a notice has the wrong industry.
  miscoding: F64 = 0.0,
  // The chance that a notice is dated by its arrival, and not by what it reports.
  misdating: F64 = 0.0,
  // The standard deviation of the logarithm of the error in a notice's staff.
  staff_noise: F64 = 0.0,
  // Every open workplace files an employment return this often, or never if it's 0.
  return_months: Int = 0,

  // The most notices that a report after month 0 may hold, or 0 for no limit. The rest wait.
  capacity: Int = 0,
  // A report after month 0 holds no notices, whatever the capacity.
  stopped: Bool = false,
}

// This reporting replaces the whole of the one before, and holds until the next reform.
pub data Reform { from: Month, reporting: Reporting }

pub data Settings {
  seed: u64,
  industries: List<Industry>,
  // For how many months in a row another industry has to lead before a firm is reclassified.
  main_industry_months: Int,
  reporting: Reporting = Reporting {},
  shocks: List<Shock> = [],
  reforms: List<Reform> = [],
}

pub data InvalidSetting { name: Text, requirement: Text }

pub fn Settings.validate(self) fails InvalidSetting {
  claim if succeeds {
    every shock in @shocks { shock.has_valid_months() }
  }

  demand(not @industries.is_empty(), "industries", "must not be empty")
  demand(@main_industry_months >= 1, "main_industry_months", "must be at least 1")
  for at, industry in @industries { industry.validate("industries[{at}]") }
  @reporting.validate("reporting")
  for at, shock in @shocks { shock.validate("shocks[{at}]", @industries.size) }
  for at, reform in @reforms {
    demand(reform.from >= 1, "reforms[{at}].from", "must be at least 1")
    demand(
      at == 0 or reform.from > @reforms[at - 1].from,
      "reforms[{at}].from",
      "must be later than the one before",
    )
    reform.reporting.validate("reforms[{at}].reporting")
  }
}

fn Shock.validate(self, name: Str, industry_count: Size) fails InvalidSetting {
  demand(
    @industries.all(id => 0 <= Int(id) < industry_count),
    "{name}.industries",
    "must each be from 0 to {industry_count - 1}",
  )
  demand(@first >= 1, "{name}.first", "must be at least 1")
  demand(@last >= @first, "{name}.last", "must not be before first")
  demand(
    @every == 0 or @every > @last - @first,
    "{name}.every",
    "must be 0, or at least the number of months from first to last",
  )
  if @rate is :growth {
    demand(-1.0 <= @size <= 1.0, "{name}.size", "must be from -1 to 1")
  } else {
    demand(0.0 <= @size <= 1000.0, "{name}.size", "must be from 0 to 1000")
  }
}

fn Reporting.validate(self, name: Str) fails InvalidSetting {
  @openings.validate("{name}.openings")
  @closures.validate("{name}.closures")
  @changes.validate("{name}.changes")
  demand(@return_months >= 0, "{name}.return_months", "must not be negative")
  demand(@capacity >= 0, "{name}.capacity", "must not be negative")
  demand_fractions(name, [
    ("reregistration", @reregistration),
    ("miscoding", @miscoding),
    ("misdating", @misdating),
    ("staff_noise", @staff_noise),
  ])
}

fn Channel.validate(self, name: Str) fails InvalidSetting {
  total = @delays.sum()
  are_weights = @delays.all(weight => weight >= 0.0) and total > 0.0 and total.is_finite()
  demand(
    @delays.is_empty() or are_weights,
    "{name}.delays",
    "must have no negative weight, and a finite total above 0",
  )
  demand_fractions(name, [("loss", @loss), ("duplication", @duplication)])
}

fn Industry.validate(self, name: Str) fails InvalidSetting {
  demand(@firms >= 0, "{name}.firms", "must not be negative")
  demand(
    Employees.of(@max_employees) is not none,
    "{name}.max_employees",
    "must be from 1 to {most_employees}",
  )
  demand(
    @mean_workplaces >= 1.0 and @mean_workplaces.is_finite(),
    "{name}.mean_workplaces",
    "must be finite and at least 1",
  )
  for (field, mean) in [
    ("mean_employees", @mean_employees),
    ("mean_new_employees", @mean_new_employees),
  ] {
    demand(1.0 <= mean <= F64(@max_employees), "{name}.{field}", "must be from 1 to max_employees")
  }

  demand(-1.0 <= @growth <= 1.0, "{name}.growth", "must be from -1 to 1")
  demand_fractions(name, [
    ("volatility", @volatility),
    ("birth", @birth),
    ("death", @death),
    ("merger", @merger),
    ("acquisition", @acquisition),
    ("buyout", @buyout),
    ("spin_off", @spin_off),
    ("branch_opening", @branch_opening),
    ("branch_closure", @branch_closure),
    ("reopening", @reopening),
    ("diversification", @diversification),
    ("address_reuse", @address_reuse),
  ])
}

fn demand_fractions(name: Str, fields: [(Str, F64)]) fails InvalidSetting {
  for (field, value) in fields {
    demand(0.0 <= value <= 1.0, "{name}.{field}", "must be from 0 to 1")
  }
}

fn demand(holds: Bool, name: Str, requirement: Str) fails InvalidSetting {
  if not holds { fail InvalidSetting { name, requirement } }
}
