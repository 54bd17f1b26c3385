package firmsim

import "testing"

func TestEachReformHoldsUntilTheNext(t *testing.T) {
	settings := economyOf(soleTraders(1))
	settings.Reporting.ReturnMonths = 1
	settings.Reforms = []Reform{{2, Reporting{ReturnMonths: 3}}, {7, Reporting{ReturnMonths: 2}}, {From: 10}}
	_, reports := run(t, settings, 12)
	expectEqual(t, monthly(reports[1:], noticeCount), []int{1, 0, 1, 0, 0, 1, 0, 1, 0, 0, 0, 0})
}

func TestBadReformsAreNamed(t *testing.T) {
	with := func(reforms ...Reform) Settings {
		settings := economyOf(soleTraders(100))
		settings.Reforms = reforms
		return settings
	}
	expectRefused(t, with(Reform{From: 0}), "reforms[0].from")
	expectRefused(t, with(Reform{From: 6}, Reform{From: 6}), "reforms[1].from")
	expectRefused(t, with(Reform{From: 1}, Reform{From: 6}, Reform{From: 5}), "reforms[2].from")
	expectRefused(t, with(Reform{6, Reporting{Closures: Channel{Loss: 2}}}), "reforms[0].reporting.closures.loss")
	expectFieldsChecked(t, "reforms[1].reporting.", func(s *Settings) any {
		s.Reforms = []Reform{{From: 1}, {From: 2}}
		return &s.Reforms[1].Reporting
	})
}

func TestAWorkplaceGetsANewNumberOnlyWhileReregistrationIsInForce(t *testing.T) {
	industry := soleTraders(1)
	industry.Buyout = 1
	settings := economyOf(industry)
	settings.Reforms = []Reform{{2, Reporting{Reregistration: 1}}, {From: 3}}
	simulation, reports := run(t, settings, 3)

	type filing struct {
		month  Month
		kind   Kind
		number RegistrationID
		owner  FirmID
	}
	got := map[filing]int{}
	for _, report := range reports[1:] {
		for _, notice := range report.Notices {
			if notice.Registration != None {
				got[filing{report.Month, notice.Kind, notice.Registration, notice.Firm}]++
			}
		}
	}
	expectEqual(t, got, map[filing]int{
		{month: 1, kind: WorkplaceTransferred, number: 0, owner: 1}:  1,
		{month: 2, kind: WorkplaceDeregistered, number: 0, owner: 1}: 1,
		{month: 2, kind: WorkplaceRegistered, number: 1, owner: 2}:   1,
		{month: 3, kind: WorkplaceTransferred, number: 1, owner: 3}:  1,
	})
	expectEqual(t, must(simulation.Registration(0)), Registration{Withdrawn: 2, Successor: 1})
}
