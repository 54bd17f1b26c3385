package firmsim

// Each kind of identifier counts up from 0, and is never reused. So a gap among those that the
// office has heard of reveals a missing notice.
type (
	FirmID      int64
	WorkplaceID int64
)

// IndustryID is a position in Settings.Industries.
type IndustryID int64

// Address is where a workplace stands. Unlike an identifier, it can pass to a later tenant.
// A new one is drawn at random from 0 to 2^53 - 1, so a float64 holds it exactly, and it's never one
// that the run has had. No two open workplaces share one.
type Address int64

// Month is the number of months since the simulation began.
type Month int64

// None stands for an identifier or a month that's absent, such as an independent firm's parent.
const None = -1

// Truth is what really happened in a month. Keep it from the methods under test.
type Truth struct {
	// These are in the order in which they happened.
	Events []Event
	// These are indexed by IndustryID.
	Counts []Counts
	// The rates in force in this month, after any shocks, also by IndustryID.
	Rates []Rates
	// Sources[i] is the truth about the report's Notices[i].
	Sources []Source
	// The notices of this month that will never arrive.
	Lost []Notice
	// How many notices are due but haven't arrived at the month's end, and how many aren't yet due.
	// Both include duplicates.
	Waiting, InPost int64
}

// Counts describes one industry in one month. Firms count under their main industry, and workplaces
// and their employees under their own.
type Counts struct {
	// What's open at the end of the month.
	Firms, Workplaces, Employees int64
	// A firm that starts or ends through a deal is neither a birth nor a death. A reopening is an
	// opening but not a birth, and the earlier death and closure stay counted.
	Births, Deaths int64
	// A workplace that changes owners neither closes nor opens.
	Openings, Closures int64
}

// Rates has one industry's figures in one month. Each means what it does in Industry.
type Rates struct {
	Birth, Death, Merger, Acquisition, Buyout, SpinOff float64
	BranchOpening, BranchClosure                       float64
	Growth, Reopening                                  float64
}

// Total adds up the counts of all industries.
func (t Truth) Total() (total Counts) {
	for _, c := range t.Counts {
		total.Firms += c.Firms
		total.Workplaces += c.Workplaces
		total.Employees += c.Employees
		total.Births += c.Births
		total.Deaths += c.Deaths
		total.Openings += c.Openings
		total.Closures += c.Closures
	}
	return total
}

// Event is one of the types below. Replayed in order, the events rebuild the economy.
type Event interface{ isEvent() }

type (
	// FirmStarted is a true birth if its Predecessor is None, except in month 0.
	FirmStarted struct {
		Firm        FirmID
		Industry    IndustryID
		Predecessor FirmID
	}
	// FirmEnded is a true death if its Successor is None.
	FirmEnded struct {
		Firm      FirmID
		Industry  IndustryID
		Successor FirmID
	}
	// Succession links a firm to one that took over some or all of its workplaces. It comes just
	// after their WorkplaceMoved events. That of a Reopening comes just after the new firm's
	// FirmStarted and WorkplaceOpened.
	Succession struct {
		Month                  Month
		Deal                   Deal
		Predecessor, Successor FirmID
	}
	// IndustryChanged gives a firm a new main industry.
	IndustryChanged struct {
		Firm     FirmID
		From, To IndustryID
	}
	// ParentChanged gives a firm a new owner, or makes it independent if Parent is None. That
	// happens only when an independent parent dies. A firm's own end gives it no ParentChanged.
	ParentChanged struct{ Firm, Parent FirmID }

	WorkplaceOpened  struct{ Site }
	WorkplaceClosed  struct{ Site }
	WorkplaceResized struct {
		Site
		FromEmployees int64
	}
	WorkplaceMoved struct {
		Site
		FromOwner FirmID
	}
)

func (FirmStarted) isEvent()      {}
func (FirmEnded) isEvent()        {}
func (Succession) isEvent()       {}
func (IndustryChanged) isEvent()  {}
func (ParentChanged) isEvent()    {}
func (WorkplaceOpened) isEvent()  {}
func (WorkplaceClosed) isEvent()  {}
func (WorkplaceResized) isEvent() {}
func (WorkplaceMoved) isEvent()   {}

// Deal is how a firm came to have a successor. So it includes Reopening, which these comments don't
// count as a deal, and leaves out an acquisition, which gives only a ParentChanged.
type Deal string

const (
	Merger    Deal = "merger"    // An existing firm absorbed the predecessor.
	Buyout    Deal = "buyout"    // A new firm replaced the predecessor, as when a shop changes owners.
	SpinOff   Deal = "spin-off"  // A new firm took some of its workplaces, and both carry on.
	Reopening Deal = "reopening" // The predecessor had died, and its business came back as a new firm.
)

// Site is a workplace, as an event left it.
type Site struct {
	Workplace WorkplaceID
	Owner     FirmID
	Industry  IndustryID
	Address   Address
	Employees int64
}

// Firm is the truth about a firm, as of the latest month.
type Firm struct {
	Started, Ended Month // Ended is None while it's open.
	MainIndustry   IndustryID
	Parent         FirmID // Once the firm has ended, this stays as it was then.
	Workplaces     []WorkplaceID
	// Following these can lead back to this firm, as when it absorbs its own spin-off. A firm that
	// has died can still gain one, if it reopens.
	Successors []Succession
}

// Workplace is the truth about a workplace. Once it has closed, it keeps its last owner and staff.
type Workplace struct {
	Site
	Opened, Closed Month // Closed is None while it's open.
}
