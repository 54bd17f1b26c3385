// What a statistics office is told. Nothing here names a true workplace, or says why a firm started
// or ended.

import /model/history { ParentChange }
import /model/units { Address, Employees, FirmId, IndustryId, Month, RegistrationId }

// `dated` is the month in which the notice says that it happened.
pub data Notice { dated: Month, filing: Filing }

pub type Filing =
  | firm_registered(FirmForm)
  | firm_deregistered(FirmForm)
  | firm_reclassified(FirmForm)
  | parent_declared(ParentChange)
  | workplace_registered(WorkplaceForm)
  | workplace_deregistered(WorkplaceForm)
  | workplace_transferred(WorkplaceForm)
  | employment_return(WorkplaceForm)

pub data FirmForm { firm: FirmId, industry: IndustryId }

pub data WorkplaceForm {
  registration: RegistrationId,
  owner: FirmId,
  industry: IndustryId,
  address: Address,
  employees: Employees,
}
