// What a statistics office is told. Nothing here names a true workplace, or says why a firm started
// or ended.

import /model/history { ParentChange }
import /model/units { Address, Employees, FirmId, IndustryId, Month, RegistrationId }

// `dated` is the month in which the notice says that it happened.
pub data Notice { dated: Month, filing: Filing }

pub type Filing =
  | firm_registered(FirmForm)
  | firm_deregistered(FirmForm)
  | firm_reclassified(FirmForm)
  | parent_declared(ParentChange)
  | workplace_registered(WorkplaceForm)
  | workplace_deregistered(WorkplaceForm)
  | workplace_transferred(WorkplaceForm)
  | employment_return(WorkplaceForm)

pub data FirmForm { firm: FirmId, industry: IndustryId }

pub data WorkplaceForm {
  registration: RegistrationId,
  owner: FirmId,
  industry: IndustryId,
  address: Address,
  employees: Employees,
}

// The filings are of one kind, and differ in nothing but their industry and staff.
pub spec fn are_alike(a: Filing, b: Filing) -> Bool {
  match (a, b) {
    (:firm_registered(x), :firm_registered(y))
      | (:firm_deregistered(x), :firm_deregistered(y))
      | (:firm_reclassified(x), :firm_reclassified(y)) => x.firm == y.firm
    (:workplace_registered(x), :workplace_registered(y))
      | (:workplace_deregistered(x), :workplace_deregistered(y))
      | (:workplace_transferred(x), :workplace_transferred(y))
      | (:employment_return(x), :employment_return(y)) =>
        (x.registration, x.owner, x.address) == (y.registration, y.owner, y.address)
    else => a == b
  }
}
