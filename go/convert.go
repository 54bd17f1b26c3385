package firmsim

// This file copies values between Go's types and the library's. It never names the header's lists or
// its Text, since those are also macros, which cgo reports as inconsistent between two files.

// #include "lib/firmsim.h"
import "C"

import (
	"fmt"
	"runtime"
	"unsafe"
)

// toSettings gives settings that are valid until the pinner is released.
func toSettings(s Settings, pinner *runtime.Pinner) (c C.firmsim_Settings) {
	c.seed = C.uint64_t(s.Seed)
	c.industries.data, c.industries.size = lend(s.Industries, toIndustry, pinner)
	c.main_industry_months = C.int64_t(s.MainIndustryMonths)
	c.shocks.data, c.shocks.size = lend(s.Shocks,
		func(shock Shock) C.firmsim_Shock { return toShock(shock, pinner) }, pinner)
	c.reforms.data, c.reforms.size = lend(s.Reforms,
		func(reform Reform) C.firmsim_Reform { return toReform(reform, pinner) }, pinner)
	c.reporting = toReporting(s.Reporting, pinner)
	return c
}

func toReform(r Reform, pinner *runtime.Pinner) C.firmsim_Reform {
	return C.firmsim_Reform{from: C.int64_t(r.From), reporting: toReporting(r.Reporting, pinner)}
}

func toReporting(r Reporting, pinner *runtime.Pinner) C.firmsim_Reporting {
	return C.firmsim_Reporting{
		openings:       toChannel(r.Openings, pinner),
		closures:       toChannel(r.Closures, pinner),
		changes:        toChannel(r.Changes, pinner),
		reregistration: C.double(r.Reregistration),
		miscoding:      C.double(r.Miscoding),
		misdating:      C.double(r.Misdating),
		staff_noise:    C.double(r.StaffNoise),
		return_months:  C.int64_t(r.ReturnMonths),
		capacity:       C.int64_t(r.Capacity),
		stopped:        C.bool(r.Stopped),
	}
}

var rateCodes = map[Rate]C.firmsim_Rate{
	BirthRate:         C.firmsim_Rate_birth,
	DeathRate:         C.firmsim_Rate_death,
	MergerRate:        C.firmsim_Rate_merger,
	AcquisitionRate:   C.firmsim_Rate_acquisition,
	BuyoutRate:        C.firmsim_Rate_buyout,
	SpinOffRate:       C.firmsim_Rate_spin_off,
	BranchOpeningRate: C.firmsim_Rate_branch_opening,
	BranchClosureRate: C.firmsim_Rate_branch_closure,
	GrowthRate:        C.firmsim_Rate_growth,
	ReopeningRate:     C.firmsim_Rate_reopening,
}

// checkRates refuses an unknown Rate. The library checks all else, but its type can't hold one.
func checkRates(shocks []Shock) error {
	for i, shock := range shocks {
		if _, ok := rateCodes[shock.Rate]; !ok {
			return &SettingError{fmt.Sprintf("shocks[%d].rate", i), "must be one of the Rate constants"}
		}
	}
	return nil
}

func toShock(shock Shock, pinner *runtime.Pinner) (c C.firmsim_Shock) {
	toID := func(id IndustryID) C.int64_t { return C.int64_t(id) }
	c.industries.data, c.industries.size = lend(shock.Industries, toID, pinner)
	c.first, c.last, c.every = C.int64_t(shock.First), C.int64_t(shock.Last), C.int64_t(shock.Every)
	c.rate, c.size = rateCodes[shock.Rate], C.double(shock.Size)
	return c
}

func toChannel(channel Channel, pinner *runtime.Pinner) (c C.firmsim_Channel) {
	toWeight := func(weight float64) C.double { return C.double(weight) }
	c.delays.data, c.delays.size = lend(channel.Delays, toWeight, pinner)
	c.loss, c.duplication = C.double(channel.Loss), C.double(channel.Duplication)
	return c
}

func toIndustry(i Industry) C.firmsim_Industry {
	return C.firmsim_Industry{
		firms:              C.int64_t(i.Firms),
		mean_workplaces:    C.double(i.MeanWorkplaces),
		mean_employees:     C.double(i.MeanEmployees),
		mean_new_employees: C.double(i.MeanNewEmployees),
		max_employees:      C.int64_t(i.MaxEmployees),
		growth:             C.double(i.Growth),
		volatility:         C.double(i.Volatility),
		birth:              C.double(i.Birth),
		death:              C.double(i.Death),
		merger:             C.double(i.Merger),
		acquisition:        C.double(i.Acquisition),
		buyout:             C.double(i.Buyout),
		spin_off:           C.double(i.SpinOff),
		branch_opening:     C.double(i.BranchOpening),
		branch_closure:     C.double(i.BranchClosure),
		reopening:          C.double(i.Reopening),
		diversification:    C.double(i.Diversification),
		address_reuse:      C.double(i.AddressReuse),
	}
}

func fromReport(r *C.firmsim_Report) Report {
	return Report{
		Month:   Month(r.month),
		Notices: fromList(r.notices.data, r.notices.size, fromNotice),
		Truth: Truth{
			Events:  fromList(r.truth.events.data, r.truth.events.size, fromEvent),
			Counts:  fromList(r.truth.counts.data, r.truth.counts.size, fromCounts),
			Rates:   fromList(r.truth.rates.data, r.truth.rates.size, fromRates),
			Sources: fromList(r.truth.sources.data, r.truth.sources.size, fromSource),
			Lost:    fromList(r.truth.lost.data, r.truth.lost.size, fromNotice),
			Waiting: int64(r.truth.waiting),
			InPost:  int64(r.truth.in_post),
		},
	}
}

var kinds = [...]Kind{
	C.firmsim_Filing_firm_registered:        FirmRegistered,
	C.firmsim_Filing_firm_deregistered:      FirmDeregistered,
	C.firmsim_Filing_firm_reclassified:      FirmReclassified,
	C.firmsim_Filing_parent_declared:        ParentDeclared,
	C.firmsim_Filing_workplace_registered:   WorkplaceRegistered,
	C.firmsim_Filing_workplace_deregistered: WorkplaceDeregistered,
	C.firmsim_Filing_workplace_transferred:  WorkplaceTransferred,
	C.firmsim_Filing_employment_return:      EmploymentReturn,
}

func fromNotice(notice *C.firmsim_Notice) Notice {
	// A field stays None unless this kind of notice has it.
	n := Notice{
		Kind: kinds[notice.filing.kind], Dated: Month(notice.dated),
		Firm: None, Parent: None, Registration: None, Industry: None, Address: None, Employees: None,
	}
	union := unsafe.Pointer(&notice.filing.anon0)
	switch n.Kind {
	case FirmRegistered, FirmDeregistered, FirmReclassified:
		form := (*C.firmsim_FirmForm)(union)
		n.Firm, n.Industry = FirmID(form.firm), IndustryID(form.industry)
	case ParentDeclared:
		change := (*C.firmsim_ParentChange)(union)
		n.Firm, n.Parent = FirmID(change.firm), orNone[FirmID](change.parent)
	case WorkplaceRegistered, WorkplaceDeregistered, WorkplaceTransferred, EmploymentReturn:
		form := (*C.firmsim_WorkplaceForm)(union)
		n.Registration, n.Firm = RegistrationID(form.registration), FirmID(form.owner)
		n.Industry, n.Address = IndustryID(form.industry), Address(form.address)
		n.Employees = int64(form.employees)
	}
	return n
}

func fromSource(s *C.firmsim_Source) Source {
	return Source{fromNotice(&s.accurate), bool(s.is_duplicate), Month(s.due)}
}

func fromRegistration(r *C.firmsim_Registration) Registration {
	return Registration{
		WorkplaceID(r.workplace), Month(r.issued), orNone[Month](r.withdrawn),
		orNone[RegistrationID](r.successor),
	}
}

func fromCounts(c *C.firmsim_Counts) Counts {
	return Counts{
		Firms: int64(c.firms), Workplaces: int64(c.workplaces), Employees: int64(c.employees),
		Births: int64(c.births), Deaths: int64(c.deaths),
		Openings: int64(c.openings), Closures: int64(c.closures),
	}
}

func fromRates(r *C.firmsim_Rates) Rates {
	return Rates{
		Birth: float64(r.birth), Death: float64(r.death), Merger: float64(r.merger),
		Acquisition: float64(r.acquisition), Buyout: float64(r.buyout), SpinOff: float64(r.spin_off),
		BranchOpening: float64(r.branch_opening), BranchClosure: float64(r.branch_closure),
		Growth: float64(r.growth), Reopening: float64(r.reopening),
	}
}

func fromEvent(event *C.firmsim_Event) Event {
	union := unsafe.Pointer(&event.anon0)
	switch event.kind {
	case C.firmsim_Event_firm_started:
		e := (*C.firmsim_FirmStart)(union)
		return FirmStarted{FirmID(e.firm), IndustryID(e.industry), orNone[FirmID](e.predecessor)}
	case C.firmsim_Event_firm_ended:
		e := (*C.firmsim_FirmEnd)(union)
		return FirmEnded{FirmID(e.firm), IndustryID(e.industry), orNone[FirmID](e.successor)}
	case C.firmsim_Event_firm_succeeded:
		return fromSuccession((*C.firmsim_Succession)(union))
	case C.firmsim_Event_industry_changed:
		e := (*C.firmsim_IndustryChange)(union)
		return IndustryChanged{FirmID(e.firm), IndustryID(e.from), IndustryID(e.to)}
	case C.firmsim_Event_parent_changed:
		e := (*C.firmsim_ParentChange)(union)
		return ParentChanged{FirmID(e.firm), orNone[FirmID](e.parent)}
	case C.firmsim_Event_workplace_opened:
		return WorkplaceOpened{fromSite((*C.firmsim_Site)(union))}
	case C.firmsim_Event_workplace_closed:
		return WorkplaceClosed{fromSite((*C.firmsim_Site)(union))}
	case C.firmsim_Event_workplace_resized:
		e := (*C.firmsim_Resize)(union)
		return WorkplaceResized{fromSite(&e.site), int64(e.from)}
	case C.firmsim_Event_workplace_moved:
		e := (*C.firmsim_Move)(union)
		return WorkplaceMoved{fromSite(&e.site), FirmID(e.from)}
	}
	panic("firmsim: the library has a kind of event that this package doesn't")
}

var deals = [...]Deal{
	C.firmsim_LinkKind_merger:    Merger,
	C.firmsim_LinkKind_buyout:    Buyout,
	C.firmsim_LinkKind_spin_off:  SpinOff,
	C.firmsim_LinkKind_reopening: Reopening,
}

func fromSuccession(s *C.firmsim_Succession) Succession {
	return Succession{Month(s.month), deals[s.kind], FirmID(s.predecessor), FirmID(s.successor)}
}

func fromSite(s *C.firmsim_Site) Site {
	return Site{
		WorkplaceID(s.workplace), FirmID(s.owner), IndustryID(s.industry), Address(s.address),
		int64(s.employees),
	}
}

func fromFirm(f *C.firmsim_FirmRecord) Firm {
	return Firm{
		Started:      Month(f.started),
		Ended:        orNone[Month](f.ended),
		MainIndustry: IndustryID(f.main_industry),
		Parent:       orNone[FirmID](f.parent),
		Workplaces: fromList(f.workplaces.data, f.workplaces.size,
			func(id *C.int64_t) WorkplaceID { return WorkplaceID(*id) }),
		Successors: fromList(f.successors.data, f.successors.size, fromSuccession),
	}
}

func fromWorkplace(id WorkplaceID, w *C.firmsim_Workplace) Workplace {
	site := Site{id, FirmID(w.owner), IndustryID(w.industry), Address(w.address), int64(w.employees)}
	return Workplace{site, Month(w.opened), orNone[Month](w.closed)}
}

func fromInvalidSetting(e *C.firmsim_InvalidSetting) *SettingError {
	return &SettingError{
		Name:        C.GoStringN(e.name.data, C.int(e.name.size)),
		Requirement: C.GoStringN(e.requirement.data, C.int(e.requirement.size)),
	}
}

func orNone[T ~int64](optional C.firmsim_IntOrNone) T {
	if !optional.is_some {
		return None
	}
	return T(optional.value)
}

// fromList converts each item of one of the library's lists. An empty list gives nil.
func fromList[From, To any](data *From, size C.size_t, convert func(*From) To) []To {
	if size == 0 {
		return nil
	}
	items, converted := unsafe.Slice(data, size), make([]To, size)
	for i := range items {
		converted[i] = convert(&items[i])
	}
	return converted
}

// lend converts each item of a slice, and pins the result so that the library may read it.
func lend[From, To any](items []From, convert func(From) To, pinner *runtime.Pinner) (*To, C.size_t) {
	if len(items) == 0 {
		return nil, 0
	}
	converted := make([]To, len(items))
	for i, item := range items {
		converted[i] = convert(item)
	}
	pinner.Pin(&converted[0])
	return &converted[0], C.size_t(len(items))
}
