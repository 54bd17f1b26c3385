// Works out the rates that are in force in a month.

import ./settings { Industry }

// One industry's figures in one month. Each means what it does in `Industry`.
pub data Rates {
  birth: F64,
  death: F64,
  merger: F64,
  acquisition: F64,
  buyout: F64,
  spin_off: F64,
  branch_opening: F64,
  branch_closure: F64,
  growth: F64,
}

pub fn Rates.of(industry: Industry) -> Rates {
  Rates {
    birth: industry.birth,
    death: industry.death,
    merger: industry.merger,
    acquisition: industry.acquisition,
    buyout: industry.buyout,
    spin_off: industry.spin_off,
    branch_opening: industry.branch_opening,
    branch_closure: industry.branch_closure,
    growth: industry.growth,
  }
}
