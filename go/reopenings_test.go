package firmsim

import (
	"math"
	"testing"
)

// doomed returns an industry whose firms have one workplace each, and die as soon as they can.
func doomed(firms int64, reopening float64) Industry {
	industry := shops(firms, 5, 50)
	industry.Death, industry.Reopening = 1, reopening
	return industry
}

// dyingOnce returns settings in which no firm dies after month 1.
func dyingOnce(industries ...Industry) Settings {
	settings := economyOf(industries...)
	settings.Shocks = onlyIn(DeathRate, 1, 1)
	return settings
}

func TestAReopeningLooksLikeABirthButIsNotOne(t *testing.T) {
	simulation, reports := run(t, dyingOnce(doomed(100, 1)), 3)
	expectEqual(t, reports[1].Truth.Total(), Counts{Deaths: 100, Closures: 100})
	staff := reports[0].Truth.Total().Employees
	expectEqual(t, reports[2].Truth.Total(), Counts{Firms: 100, Workplaces: 100, Employees: staff, Openings: 100})
	expectEqual(t, len(reports[2].Truth.Events), 300)
	expectEqual(t, len(reports[2].Notices), 200)
	expectEqual(t, len(reports[3].Truth.Events), 0)

	first := eventsOf[WorkplaceOpened](reports[0])
	got, want := map[Notice]bool{}, map[Notice]bool{}
	for i, link := range eventsOf[Succession](reports[2]) {
		firm, was := FirmID(100+i), first[link.Predecessor]
		expectEqual(t, reports[2].Truth.Events[3*i:3*i+3], []Event{
			FirmStarted{firm, was.Industry, was.Owner},
			WorkplaceOpened{Site{WorkplaceID(firm), firm, was.Industry, was.Address, was.Employees}},
			Succession{2, "reopening", was.Owner, firm},
		})
		expectEqual(t, must(simulation.Firm(was.Owner)), Firm{Ended: 1, Parent: None, Successors: []Succession{link}})
		want[Notice{FirmRegistered, 2, firm, None, None, was.Industry, None, None}] = true
		want[Notice{WorkplaceRegistered, 2, firm, None, RegistrationID(firm), was.Industry, was.Address, was.Employees}] = true
	}
	for _, notice := range reports[2].Notices {
		got[notice] = true
	}
	expectEqual(t, got, want)
	expectEqual(t, must(simulation.Workplace(0)), Workplace{first[0].Site, 0, 1})
	expectEqual(t, must(simulation.Registration(0)), Registration{Withdrawn: 1, Successor: None})
}

func TestAFirmCanReopenInThe24thMonthAfterItsDeathButNoLater(t *testing.T) {
	heldUntil := func(last Month) []Report {
		settings := dyingOnce(doomed(100, 1))
		settings.Shocks = append(settings.Shocks, Shock{Rate: ReopeningRate, First: 1, Last: last, Size: 0})
		_, reports := run(t, settings, 40)
		return reports
	}
	reports := heldUntil(24)
	expectEqual(t, reports[24].Truth.Rates[0].Reopening, 0.0)
	expectEqual(t, reports[25].Truth.Rates[0].Reopening, 1.0)
	expectEqual(t, len(eventsOf[Succession](reports[25])), 100)
	expectEqual(t, len(eventsOf[Event](heldUntil(25)[2:]...)), 0)
}

func TestABusinessCanReopenAgainButAFirmOnlyOnce(t *testing.T) {
	simulation, reports := run(t, economyOf(doomed(1, 1)), 6)
	expectEqual(t, monthly(reports, func(r Report) int64 { return r.Truth.Total().Firms }), []int64{1, 0, 1, 0, 1, 0, 1})
	expectEqual(t, monthly(reports, func(r Report) int64 { return r.Truth.Total().Deaths }), []int64{0, 1, 0, 1, 0, 1, 0})
	expectEqual(t, monthly(reports, func(r Report) int64 { return r.Truth.Total().Births }), make([]int64, 7))
	for id := range FirmID(3) {
		expectEqual(t, must(simulation.Firm(id)).Successors, []Succession{{Month(2*id + 2), Reopening, id, id + 1}})
	}
}

func TestReopeningsFollowEachIndustrysRate(t *testing.T) {
	_, reports := run(t, dyingOnce(doomed(10_000, 0.05), doomed(10_000, 0)), 40)
	expectBetween(t, "the reopenings in month 2", reports[2].Truth.Counts[0].Openings, 410, 590)
	expectBetween(t, "the reopenings by month 25", reports[25].Truth.Counts[0].Firms, 6900, 7260)
	expectEqual(t, len(eventsOf[Event](reports[26:]...)), 0)
	expectEqual(t, reports[40].Truth.Counts[1], Counts{})
}

func TestOnlyFirmsThatDiedWithOneWorkplaceReopen(t *testing.T) {
	industry := doomed(100, 1)
	industry.MeanWorkplaces = 2
	simulation, reports := run(t, dyingOnce(industry), 30)
	sizes := map[FirmID]int{}
	for _, opened := range eventsOf[WorkplaceOpened](reports[0]) {
		sizes[opened.Owner]++
	}
	for id, size := range sizes {
		expectEqual(t, len(must(simulation.Firm(id)).Successors) > 0, size == 1)
	}

	industry.Death, industry.Buyout = 0, 1
	_, reports = run(t, dyingOnce(industry), 30)
	deals := map[Deal]int{}
	for _, link := range eventsOf[Succession](reports...) {
		deals[link.Deal]++
	}
	expectEqual(t, deals, map[Deal]int{Buyout: 3000})
}

func TestABadReopeningRateIsNamed(t *testing.T) {
	for _, bad := range []float64{1.5, -0.1, math.NaN()} {
		expectRefused(t, economyOf(doomed(100, 1), doomed(100, bad)), "industries[1].reopening")
	}
}
