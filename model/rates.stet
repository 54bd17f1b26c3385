// Works out the rates that are in force in a month.

import ./settings { Industry, Rate, Shock }
import ./units { Month }

// One industry's figures in one month. Each means what it does in `Industry`.
pub data Rates {
  birth: F64,
  death: F64,
  merger: F64,
  acquisition: F64,
  buyout: F64,
  spin_off: F64,
  branch_opening: F64,
  branch_closure: F64,
  growth: F64,
  reopening: F64,
}

// What a shock does to each of its industries.
type Effect { rate: Rate, size: F64 }

// Returns each industry's rates in a month. The settings have to be valid.
pub fn in_force(industries: [Industry], shocks: [Shock], month: Month) -> List<Rates> {
  under(industries, covering(shocks, month))
}

fn covering(shocks: [Shock], month: Month) -> List<Shock> {
  shocks.filter(shock => covers(shock, month))
}

// A month has the same shocks with or without those that haven't begun.
pub proof fn ignores_later_shocks(shocks: [Shock], month: Month) {
  require every shock in shocks { shock.has_valid_months() }
  claim identical(
    covering(shocks, month),
    covering(shocks.filter(shock => shock.first <= month), month),
  )

  narrower_filter(shocks, shock => shock.first <= month, shock => covers(shock, month))
}

proof fn narrower_filter(shocks: [Shock], wide: fn(Shock) -> Bool, narrow: fn(Shock) -> Bool) {
  require every shock in shocks { wide(shock) or not narrow(shock) }
  claim identical(shocks.filter(wide).filter(narrow), shocks.filter(narrow))

  if shocks.size > 0 { narrower_filter(shocks[..shocks.size - 1], wide, narrow) }
}

fn covers(shock: Shock, month: Month) -> Bool {
  if month < shock.first { return false }
  if shock.every == 0 { return month <= shock.last }
  (month - shock.first) % shock.every <= shock.last - shock.first
}

fn under(industries: [Industry], shocks: [Shock]) -> List<Rates> {
  var effects = industries.map(_ => List<Effect>())
  for shock in shocks {
    effect = Effect { rate: shock.rate, size: shock.size }
    if shock.industries.is_empty() {
      for edit own in effects { own.push(effect) }
    } else {
      for id in Set.of(shock.industries) { effects[Int(id)].push(effect) }
    }
  }

  List.filled_by(industries.size, at => affected(industries[at], effects[at]))
}

fn affected(industry: Industry, effects: [Effect]) -> Rates {
  Rates {
    birth: multiplied(industry.birth, sizes(effects, :birth)),
    death: multiplied(industry.death, sizes(effects, :death)),
    merger: multiplied(industry.merger, sizes(effects, :merger)),
    acquisition: multiplied(industry.acquisition, sizes(effects, :acquisition)),
    buyout: multiplied(industry.buyout, sizes(effects, :buyout)),
    spin_off: multiplied(industry.spin_off, sizes(effects, :spin_off)),
    branch_opening: multiplied(industry.branch_opening, sizes(effects, :branch_opening)),
    branch_closure: multiplied(industry.branch_closure, sizes(effects, :branch_closure)),
    growth: (industry.growth + sizes(effects, :growth).sum()).clamp(-1.0, 1.0),
    reopening: multiplied(industry.reopening, sizes(effects, :reopening)),
  }
}

fn sizes(effects: [Effect], rate: Rate) -> List<F64> {
  effects.filter(effect => effect.rate == rate).map(effect => effect.size)
}

// Only the final product is capped. On the way it can go far beyond a float's range and come back,
// so its power of two is kept apart.
fn multiplied(chance: F64, factors: [F64]) -> F64 {
  var (fraction, exponent) = chance.frexp()
  for factor in factors {
    (factor_fraction, factor_exponent) = factor.frexp()
    (product, carry) = (fraction * factor_fraction).frexp()
    fraction = product
    exponent += factor_exponent + carry
  }

  min(fraction.ldexp(exponent), 1.0)
}
