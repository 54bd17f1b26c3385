package firmsim

import "testing"

// With no flaws, the notices follow from the events alone.
func TestPerfectNoticesMatchTheEvents(t *testing.T) {
	settings := busy()
	settings.Reporting.ReturnMonths = 6
	_, reports := run(t, settings, 12)
	open := map[WorkplaceID]Site{}
	for _, report := range reports {
		want, got := map[Notice]int{}, map[Notice]int{}
		fileFirm := func(kind Kind, firm, parent FirmID, industry IndustryID) {
			want[Notice{kind, report.Month, firm, parent, None, industry, None, None}]++
		}
		// No workplace is registered again here, so each has the number of its identifier.
		fileSite := func(kind Kind, s Site) {
			number := RegistrationID(s.Workplace)
			want[Notice{kind, report.Month, s.Owner, None, number, s.Industry, s.Address, s.Employees}]++
			open[s.Workplace] = s
		}
		for _, event := range report.Truth.Events {
			switch e := event.(type) {
			case FirmStarted:
				fileFirm(FirmRegistered, e.Firm, None, e.Industry)
			case FirmEnded:
				fileFirm(FirmDeregistered, e.Firm, None, e.Industry)
			case IndustryChanged:
				fileFirm(FirmReclassified, e.Firm, None, e.To)
			case ParentChanged:
				fileFirm(ParentDeclared, e.Firm, e.Parent, None)
			case WorkplaceOpened:
				fileSite(WorkplaceRegistered, e.Site)
			case WorkplaceMoved:
				fileSite(WorkplaceTransferred, e.Site)
			case WorkplaceResized:
				open[e.Workplace] = e.Site
			case WorkplaceClosed:
				fileSite(WorkplaceDeregistered, e.Site)
				delete(open, e.Workplace)
			}
		}
		if report.Month == 6 || report.Month == 12 {
			for _, site := range open {
				fileSite(EmploymentReturn, site)
			}
		}
		for i, notice := range report.Notices {
			got[notice]++
			expectEqual(t, report.Truth.Sources[i], Source{Accurate: notice, Due: report.Month})
		}
		expectEqual(t, got, want)
	}
}

func TestAShopThatChangesOwnersLooksLikeAClosureAndAnOpening(t *testing.T) {
	shop := soleTraders(1)
	shop.Buyout = 1
	simulation, reports := run(t, Settings{
		Industries:         []Industry{shop},
		MainIndustryMonths: 12,
		Reporting: Reporting{
			Reregistration: 1,
			Misdating:      1,
			Openings:       Channel{Delays: []float64{0, 1}, Duplication: 1},
			Closures:       Channel{Loss: 1},
		},
	}, 2)

	// In truth, nothing opened or closed.
	expectEqual(t, reports[1].Truth.Total(), Counts{Firms: 1, Workplaces: 1, Employees: 1})
	expectEqual(t, must(simulation.Registration(0)), Registration{0, 0, 1, 1})
	expectEqual(t, must(simulation.Registration(2)), Registration{0, 2, None, None})

	// The closure is lost, and the opening arrives twice, a month late and with the wrong date.
	address := must(simulation.Workplace(0)).Address
	expectEqual(t, len(reports[1].Notices), 0)
	expectEqual(t, reports[1].Truth.Lost, []Notice{
		{WorkplaceDeregistered, 1, 0, None, 0, 0, address, 1},
		{FirmDeregistered, 1, 0, None, None, 0, None, None},
	})
	copies := map[Source]Notice{}
	for i, notice := range reports[2].Notices {
		if notice.Kind == WorkplaceRegistered {
			copies[reports[2].Truth.Sources[i]] = notice
		}
	}
	accurate := Notice{WorkplaceRegistered, 1, 1, None, 1, 0, address, 1}
	misdated := accurate
	misdated.Dated = 2
	expectEqual(t, copies, map[Source]Notice{{accurate, false, 2}: misdated, {accurate, true, 2}: misdated})
}

// If every change of owners brings a new number, the numbers follow from the events alone.
func TestEventsRebuildTheRegister(t *testing.T) {
	settings := busy()
	settings.Reporting.Reregistration = 1
	simulation, reports := run(t, settings, 23)
	var register []Registration
	latest := map[WorkplaceID]int{}
	for _, report := range reports {
		issue := func(id WorkplaceID) {
			latest[id] = len(register)
			register = append(register, Registration{id, report.Month, None, None})
		}
		for _, event := range report.Truth.Events {
			switch e := event.(type) {
			case WorkplaceOpened:
				issue(e.Workplace)
			case WorkplaceClosed:
				register[latest[e.Workplace]].Withdrawn = report.Month
			case WorkplaceMoved:
				former := &register[latest[e.Workplace]]
				former.Withdrawn, former.Successor = report.Month, RegistrationID(len(register))
				issue(e.Workplace)
			}
		}
	}
	for id, want := range register {
		expectEqual(t, must(simulation.Registration(RegistrationID(id))), want)
	}
}

func TestANoisyStaffFigureIsAtLeastOneButCanExceedTheMaximum(t *testing.T) {
	settings := economyOf(soleTraders(10_000))
	settings.Reporting = Reporting{ReturnMonths: 1, StaffNoise: 1}
	_, reports := run(t, settings, 1)
	expectEqual(t, len(reports[1].Notices), 10_000)
	var overstated int64
	for i, notice := range reports[1].Notices {
		expectEqual(t, notice.Kind, EmploymentReturn)
		expectEqual(t, notice.Employees >= 1, true)
		expectEqual(t, reports[1].Truth.Sources[i].Accurate.Employees, int64(1))
		if notice.Employees > 1 {
			overstated++
		}
	}
	expectBetween(t, "the number of returns above the maximum", overstated, 1670, 1980)
}
