package firmsim

// Settings is all that decides a run. The same settings always give the same one.
type Settings struct {
	Seed uint64
	// An IndustryID is a position in this list.
	Industries []Industry
	// For how many months in a row another industry has to lead before a firm is reclassified.
	MainIndustryMonths int64
	// This holds until the first reform. It never changes the true economy.
	Reporting Reporting
	// These change the industries' rates in some months. None changes a report before its First.
	Shocks []Shock
	// These are in order of From. None changes the true economy, or a report before its From.
	Reforms []Reform
	// The most bytes that the simulation may hold, or 0 for no limit. Rates compound, so an economy
	// with more births than deaths grows without end.
	MemoryLimit uint64
}

// Industry has one industry's sizes and rates. Every rate is a chance per month, from 0 to 1, among
// those that it can happen to.
type Industry struct {
	// The number of firms in month 0.
	Firms int64
	// The mean size of those firms and of their workplaces. Each is at least 1.
	MeanWorkplaces, MeanEmployees float64
	// The mean staff of a workplace that opens later, which is at least 1.
	MeanNewEmployees float64
	// No workplace of this industry grows beyond this, which is at most 1,000,000,000.
	MaxEmployees int64
	// On average, a month's growth multiplies the total staff of this industry's open workplaces by
	// 1 + Growth, where Growth is from -1 to 1. Openings and closures come on top.
	//
	// Each workplace keeps from 1 to MaxEmployees, and the industry's others make up for what that
	// adds or takes away. If they can't, all end the month at that limit, and nothing is carried
	// over. So an industry drifts from its Growth if its whole staff is often near a limit.
	//
	// That also makes growth depend on size. Even at a Growth of 0, one-person workplaces gain staff,
	// and larger ones lose it. README.md has figures.
	Growth float64
	// The standard deviation of the logarithm of one workplace's growth in a month, from 0 to 1.
	Volatility float64

	// These rates are per firm, by its main industry. In a takeover, that firm is the target.
	Birth, Death, Merger, Acquisition, Buyout float64
	// This is per firm with two or more workplaces, by its main industry. If your rate was measured
	// over all firms, divide it by the share of firms that have two or more.
	SpinOff float64
	// This is per workplace, by its own industry.
	BranchOpening float64
	// This is per workplace of a firm with two or more, by the workplace's own industry. If your rate
	// was measured over all workplaces, divide it by the share of workplaces that are in such firms.
	BranchClosure float64
	// This is per firm that died with exactly one workplace in the 24 months before and hasn't
	// reopened, by that workplace's industry. A reopening falls through unless its address is vacant,
	// so with AddressReuse fewer happen than this suggests.
	Reopening float64

	// The chance that a buyer, or a new branch's industry, is drawn from the whole economy. Such a
	// buyer is equally likely to be any firm. Such a branch's industry, which can still be its own, is
	// drawn in proportion to each industry's open workplaces when the month began, so one with none
	// gets none.
	Diversification float64
	// The chance that a new workplace takes one of the vacant addresses that its industry vacated. Each
	// is equally likely, however long it has been vacant. If there's none, it gets a new address.
	AddressReuse float64
}

// Shock changes one rate for a span of months. Overlapping shocks all apply, and only the final result
// is capped: a chance at 1, and Growth at -1 and 1. When a shock ends, nothing is made up.
type Shock struct {
	Rate Rate
	// Whose rate it changes. Empty means all, and one that's listed twice counts once.
	Industries []IndustryID
	// Its months, both included. First is at least 1.
	First, Last Month
	// 0, or how often that span repeats afterwards, which is at least its length. First 1, Last 1 and
	// Every 12 is each January.
	Every int64
	// What the rate is multiplied by, from 0 to 1,000. For GrowthRate it's added instead, and is from
	// -1 to 1.
	Size float64
}

// Rate names a field of Industry that a shock can change.
type Rate string

const (
	BirthRate         Rate = "birth"
	DeathRate         Rate = "death"
	MergerRate        Rate = "merger"
	AcquisitionRate   Rate = "acquisition"
	BuyoutRate        Rate = "buyout"
	SpinOffRate       Rate = "spin-off"
	BranchOpeningRate Rate = "branch opening"
	BranchClosureRate Rate = "branch closure"
	GrowthRate        Rate = "growth"
	ReopeningRate     Rate = "reopening"
)

// Reporting sets the flaws of the notices. With its zero value, the office hears of every change at
// once, and without mistakes.
type Reporting struct {
	// Registrations, deregistrations and all other notices.
	Openings, Closures, Changes Channel
	// The chance that a workplace which changes owners is filed as a closure and an opening.
	Reregistration float64
	// The chance that a notice has the wrong industry.
	Miscoding float64
	// The chance that a notice is dated by its arrival, and not by what it reports.
	Misdating float64
	// The standard deviation of the logarithm of the error in a notice's staff, from 0 to 1.
	StaffNoise float64
	// Every open workplace files an employment return in each month that's a multiple of this, or
	// never if it's 0.
	ReturnMonths int64

	// The most notices that a report after month 0 may hold, duplicates included, or 0 for no limit.
	// Those that don't fit wait, however long it takes, and take up memory meanwhile. The earliest due
	// go first, and among those due in the same month the choice is random.
	Capacity int64
	// A report after month 0 holds no notices, whatever the Capacity. They all wait.
	Stopped bool
}

// Reform replaces the whole Reporting, until the next reform. Reregistration, ReturnMonths, and a
// notice's delay, loss, duplication and flaws go by the month that's reported on. So notices already
// on their way keep theirs. Capacity and Stopped go by the report's own month.
type Reform struct {
	// Its first month, which is at least 1, and later than that of the reform before.
	From      Month
	Reporting Reporting
}

// Channel is how one class of notice travels to the office.
type Channel struct {
	// The relative weight of each delay, from 0 months up. With none, every notice is on time.
	Delays []float64
	// The chances that a notice never arrives, and that one which does arrives twice.
	Loss, Duplication float64
}

// SettingError says which setting New refused, by a name such as "industries[1].spin_off".
type SettingError struct{ Name, Requirement string }

func (e *SettingError) Error() string { return "firmsim: " + e.Name + " " + e.Requirement }
