// The identifiers and quantities that the whole model shares.

// Each kind of identifier counts up from 0.
pub type FirmId = distinct Int
pub type WorkplaceId = distinct Int

// The number by which the office knows a workplace. One workplace may have several in turn.
pub type RegistrationId = distinct Int

// A position in the harness's list of industries.
pub type IndustryId = distinct Int

// The number of months since the simulation began.
pub type Month = Int

// The staff of one workplace. The limit is far above any real one, and keeps totals within an Int.
pub type Employees = Int where 1 <= it <= 1_000_000_000

// A place where a workplace stands. Unlike an identifier, it can pass to a later tenant.
pub type Address = distinct Int
