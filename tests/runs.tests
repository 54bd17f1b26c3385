// Runs a whole simulation for a test.

import /firmsim { Report, Simulation }
import /model/settings { Settings }
import /model/units { Month }

// Returns the reports from month 0 to the last.
pub fn reports(settings: Settings, last: Month = 8) -> List<Report> {
  var simulation = Simulation.new(settings)
  List.filled_by(last + 1, _ => simulation.next_month())
}
