// Draws a month's growth for the open workplaces of one industry.

import random { Rng }
import ./units { Employees }

// Returns each workplace's staff after the month's growth, in the same order.
pub fn next_staff(
  staff: [Employees],
  growth: F64,
  volatility: F64,
  most: Employees,
  edit rng: Rng,
) -> List<Int> {
  claim result.size == staff.size and every size in result { 1 <= size <= most }

  var sizes = staff.map(employees => draw_size(employees, growth, volatility, edit rng))
  fit(edit sizes, most, edit rng)
  sizes
}

// Returns the staff that a workplace would have if it had no limits.
fn draw_size(employees: Employees, growth: F64, volatility: F64, edit rng: Rng) -> Int {
  // The shock's mean is 1. Rounding at random keeps the mean too, and lets a small shop grow.
  shock = (volatility * rng.normal() - volatility * volatility / 2.0).exp()
  exact = F64(employees) * (1.0 + growth) * shock
  whole = exact.to_int() else panic("a month's growth fits in an Int")
  whole + if rng.chance(exact - F64(whole)) { 1 } else { 0 }
}

// Brings each size within 1 to `most`, and keeps their total as far as those limits allow.
fn fit(edit sizes: List<Int>, most: Employees, edit rng: Rng) {
  claim sizes.size == old sizes.size and every size in sizes { 1 <= size <= most }
  claim sizes.sum() == max(sizes.size, min((old sizes).sum(), sizes.size * most))
  claim if (old sizes).all(size => 1 <= size <= most) { sizes == old sizes }

  total = sizes.sum()

  // A share can take a workplace past the limit in its turn, and then it has none in later rounds.
  loop {
    invariant if (old sizes).all(size => 1 <= size <= most) { sizes == old sizes }

    for edit size in sizes { size = size.clamp(1, most) }
    proof sum_bounds(sizes, size => size, 1, most)
    missing = total - sizes.sum()
    if missing == 0 { return }

    limit = if missing > 0 { most } else { 1 }
    if sizes.all(size => size == limit) {
      proof sum_bounds(sizes, size => size, limit, limit)
      return
    }

    share_out(edit sizes, missing, limit, edit rng)
  }
}

// Adds `amount`, which may be negative, to the sizes that aren't at `limit`, in proportion to each.
fn share_out(edit sizes: List<Int>, amount: Int, limit: Int, edit rng: Rng) {
  whole = sizes.sum(size => if size == limit { 0 } else { size })

  // Each share's fraction passes to the next. The random start makes every share right on average,
  // wherever it comes in the list.
  var carry = i128(rng.below(whole))
  for edit size in sizes {
    if size == limit { continue }
    due = i128(amount.abs()) * size + carry
    size += amount.sign() * Int(due / whole)
    carry = due % whole
  }
}
