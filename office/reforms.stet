// Works out the reporting that's in force in a month.

import /model/settings { Reform, Reporting }
import /model/units { Month }

pub fn in_force(first: Reporting, reforms: [Reform], month: Month) -> Reporting {
  claim if reforms.all(reform => month < reform.from) { identical(result, first) }
  claim every at, reform in reforms {
    if reform.from <= month and reforms[at + 1..].all(next => month < next.from) {
      identical(result, reform.reporting)
    }
  }

  reforms.last_where(reform => reform.from <= month)?.reporting else first
}

// A month has the same reporting with or without the reforms that haven't begun.
pub proof fn ignores_later_reforms(first: Reporting, reforms: [Reform], month: Month) {
  claim identical(
    in_force(first, reforms, month),
    in_force(first, reforms.filter(reform => reform.from <= month), month),
  )
}
