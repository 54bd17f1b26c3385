// The identifiers and quantities that the whole model shares.

// Each kind of identifier counts up from 0.
pub type FirmId = distinct Int
pub type WorkplaceId = distinct Int

// The number by which the office knows a workplace. One workplace may have several in turn.
pub type RegistrationId = distinct Int

// A position in the harness's list of industries.
pub type IndustryId = distinct Int

// The number of months since the simulation began.
pub type Month = Int

// This is far above any real workplace, and keeps totals within an Int.
pub const most_employees = 1_000_000_000

// The staff of one workplace.
pub type Employees = Int where 1 <= it <= most_employees

// A place where a workplace stands. Unlike an identifier, it can pass to a later tenant.
pub type Address = distinct Int

// Addresses are from 0 to just below this, so that a 64-bit float holds any of them exactly.
pub const address_count = 1 << 53
