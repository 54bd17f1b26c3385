package main

import (
	"testing"

	"firmsim"
)

// linkedCount returns the linked method's count for some months.
func linkedCount(notices []firmsim.Notice, first, last firmsim.Month) int64 {
	office := newOffice()
	office.receive(notices)
	_, linked := office.countOpenings(first, last)
	return linked
}

func TestARepeatDatedInTheNextYearIsNotCountedAgain(t *testing.T) {
	notices := []firmsim.Notice{
		{Kind: firmsim.WorkplaceRegistered, Registration: 5, Dated: 12},
		{Kind: firmsim.WorkplaceRegistered, Registration: 5, Dated: 13},
	}
	if first, second := linkedCount(notices, 1, 12), linkedCount(notices, 13, 24); first != 1 || second != 0 {
		t.Errorf("the two years have %d and %d openings", first, second)
	}
}

// noticesAndOpenings returns the notices of months 0 to 30, and each month's true number of openings.
func noticesAndOpenings(t *testing.T, settings firmsim.Settings) (notices []firmsim.Notice, opened []int64) {
	watch(t, settings, 30, func(report firmsim.Report) {
		notices = append(notices, report.Notices...)
		opened = append(opened, report.Truth.Total().Openings)
	})
	return notices, opened
}

func TestCountsAddUpWhereverAPeriodIsCut(t *testing.T) {
	settings := economy(2000, 1)
	settings.Reporting.Openings.Duplication = 0.5
	notices, _ := noticesAndOpenings(t, settings)
	whole := linkedCount(notices, 1, 30)
	for cut := firmsim.Month(1); cut < 30; cut++ {
		if parts := linkedCount(notices, 1, cut) + linkedCount(notices, cut+1, 30); parts != whole {
			t.Fatalf("cut after month %d, the parts have %d openings and the whole has %d", cut, parts, whole)
		}
	}
}

func TestAWorkplaceThatClosesInItsFirstMonthStillOpened(t *testing.T) {
	notices := []firmsim.Notice{
		{Kind: firmsim.WorkplaceRegistered, Registration: 5, Dated: 3},
		{Kind: firmsim.WorkplaceDeregistered, Registration: 5, Dated: 3},
	}
	if count := linkedCount(notices, 1, 12); count != 1 {
		t.Errorf("the year has %d openings", count)
	}
}

func TestLinkingIsExactIfNothingIsLostOrMisdated(t *testing.T) {
	for _, reregistration := range []float64{0, 0.5, 1} {
		settings := economy(500, 1)
		repeating := firmsim.Channel{Delays: []float64{1, 1, 1}, Duplication: 0.3}
		settings.Reporting = firmsim.Reporting{
			Openings: repeating, Closures: repeating, Reregistration: reregistration,
		}
		for i := range settings.Industries {
			// At these rates, many workplaces close or are sold in their first month.
			industry := &settings.Industries[i]
			industry.Birth, industry.Death, industry.Buyout = 0.1, 0.1, 0.2
			industry.BranchOpening, industry.BranchClosure = 0.1, 0.2
		}
		notices, opened := noticesAndOpenings(t, settings)
		for month := firmsim.Month(1); month <= 24; month++ {
			if count := linkedCount(notices, month, month); count != opened[month] {
				t.Fatalf("month %d had %d openings, and linking found %d", month, opened[month], count)
			}
		}
	}
}
