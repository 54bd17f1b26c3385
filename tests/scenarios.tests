// Settings for tests to run.

import /model/settings { Industry, Settings }

// Picks one of four values for a setting, whether that's a chance, a size or a period.
pub type Level = zero | low | high | highest

// Generated tests draw one of these. Rates of 0 and 1 reach the corners that real ones seldom do.
pub data Scenario {
  seed: u64,
  period: Level,
  volatility: Level,
  birth: Level,
  death: Level,
  merger: Level,
  acquisition: Level,
  buyout: Level,
  spin_off: Level,
  branch_opening: Level,
  branch_closure: Level,
  reopening: Level,
  diversification: Level,
}

table chance(level: Level) -> F64 {
  :zero    => 0.0
  :low     => 0.05
  :high    => 0.3
  :highest => 1.0
}

pub fn Scenario.settings(self) -> Settings {
  industry = Industry {
    firms: 3,
    mean_workplaces: 2.0,
    mean_employees: 3.0,
    mean_new_employees: 2.0,
    max_employees: 9,
    volatility: chance(@volatility),
    // These two are scaled down to keep the economy small.
    birth: chance(@birth) / 3.0,
    branch_opening: chance(@branch_opening) / 3.0,
    death: chance(@death),
    merger: chance(@merger),
    acquisition: chance(@acquisition),
    buyout: chance(@buyout),
    spin_off: chance(@spin_off),
    branch_closure: chance(@branch_closure),
    reopening: chance(@reopening),
    diversification: chance(@diversification),
    address_reuse: 0.5,
  }

  Settings {
    seed: @seed,
    industries: [industry, industry, industry],
    main_industry_months: 1 + Int(@period),
  }
}

// An economy in which everything happens, and which neither dies out nor explodes.
pub fn busy(seed: u64) -> Settings {
  industry = Industry {
    firms: 15,
    mean_workplaces: 2.0,
    mean_employees: 4.0,
    mean_new_employees: 3.0,
    max_employees: 50,
    volatility: 0.3,
    birth: 0.05,
    death: 0.03,
    merger: 0.05,
    acquisition: 0.2,
    buyout: 0.03,
    spin_off: 0.08,
    branch_opening: 0.04,
    branch_closure: 0.06,
    reopening: 0.3,
    diversification: 0.5,
    address_reuse: 0.5,
  }

  Settings { seed, industries: [industry, industry, industry], main_industry_months: 3 }
}

// An industry whose sizes and growth reach the ends of their ranges too.
pub data Extreme {
  scenario: Scenario,
  firms: Level,
  max_employees: Level,
  mean_employees: Level,
  mean_new_employees: Level,
  growth: Level,
}

pub fn Extreme.industry(self) -> Industry {
  max_employees = [1, 2, 9, 1_000_000_000][Int(@max_employees)]
  Industry {
    ..@scenario.settings().industries[0],
    firms: Int(@firms),
    max_employees,
    mean_employees: 1.0 + chance(@mean_employees) * F64(max_employees - 1),
    mean_new_employees: 1.0 + chance(@mean_new_employees) * F64(max_employees - 1),
    growth: [0.0, -1.0, 0.3, 1.0][Int(@growth)],
  }
}
