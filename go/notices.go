package firmsim

// RegistrationID is the number by which the office knows a workplace. One workplace may have several
// in turn, and a number is never reused. They count up from 0, so a gap reveals a missing notice.
type RegistrationID int64

// Kind is what a notice says. No kind tells why a firm started or ended.
type Kind string

const (
	// These have a Firm and its main Industry.
	FirmRegistered   Kind = "firm registered"
	FirmDeregistered Kind = "firm deregistered"
	FirmReclassified Kind = "firm reclassified"
	// This has a Firm and its Parent, which is None if it has become independent.
	ParentDeclared Kind = "parent declared"
	// These have a workplace's Registration, Industry, Address and Employees, and Firm is its owner.
	WorkplaceRegistered   Kind = "workplace registered"
	WorkplaceDeregistered Kind = "workplace deregistered"
	WorkplaceTransferred  Kind = "workplace transferred"
	EmploymentReturn      Kind = "employment return"
)

// Notice is what the office receives. A field that its Kind doesn't have is None. Dated, Industry
// and Employees may be wrong.
type Notice struct {
	Kind         Kind
	Dated        Month
	Firm, Parent FirmID
	Registration RegistrationID
	Industry     IndustryID
	Address      Address
	Employees    int64
}

// Source is the truth about a notice that arrived.
type Source struct {
	// What it should have said.
	Accurate Notice
	// Another copy arrives too, in this month or an earlier one.
	IsDuplicate bool
	// The month in which its delay had passed. A backlog can make it arrive later.
	Due Month
}

// Registration is the truth about a number. If it was withdrawn and its Successor is None, the
// workplace really closed.
type Registration struct {
	Workplace         WorkplaceID
	Issued, Withdrawn Month // Withdrawn is None while it's in use.
	Successor         RegistrationID
}
