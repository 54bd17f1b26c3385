package firmsim

import (
	"math"
	"slices"
	"testing"
)

func TestARecessionHitsOneIndustryAndLeavesThePastAlone(t *testing.T) {
	industry := soleTraders(50_000)
	industry.Birth, industry.Death = 0.01, 0.01
	settings := economyOf(industry, industry)
	_, ordinary := run(t, settings, 12)
	settings.Shocks = []Shock{
		{Rate: DeathRate, Industries: []IndustryID{0}, First: 13, Last: 24, Size: 3},
		{Rate: BirthRate, Industries: []IndustryID{0}, First: 13, Last: 24, Size: 0},
	}
	_, reports := run(t, settings, 25)
	expectEqual(t, reports[:13], ordinary)
	for month := 12; month <= 25; month++ {
		expectEqual(t, reports[month].Truth.Counts[0].Births > 0, month == 12 || month == 25)
	}
	for id, rate := range []float64{0.03, 0.01} {
		var deaths, firms float64
		for month := 13; month <= 24; month++ {
			deaths += float64(reports[month].Truth.Counts[id].Deaths)
			firms += float64(reports[month-1].Truth.Counts[id].Firms)
		}
		expectBetween(t, "the rate of deaths", deaths/firms, rate-0.001, rate+0.001)
	}
}

func TestOverlappingShocksAreCappedOnlyAtTheEnd(t *testing.T) {
	settings := economyOf(soleTraders(100))
	settings.Industries[0].Death = 0.25
	settings.Shocks = []Shock{
		{Rate: DeathRate, First: 1, Last: 2, Size: 8},
		{Rate: DeathRate, First: 1, Last: 1, Size: 0.25},
	}
	_, reports := run(t, settings, 3)
	deaths := monthly(reports, func(r Report) float64 { return r.Truth.Rates[0].Death })
	expectEqual(t, deaths, []float64{0.25, 0.5, 1, 0.25})
	expectEqual(t, reports[2].Truth.Total().Firms, int64(0))

	settings.Shocks = slices.Repeat([]Shock{{Rate: DeathRate, First: 1, Last: 1, Size: 1000}}, 201)
	settings.Shocks[200].Size = 0
	_, reports = run(t, settings, 1)
	expectEqual(t, reports[1].Truth.Rates[0].Death, 0.0)
	expectEqual(t, reports[1].Truth.Total().Deaths, int64(0))
}

func TestSeasonsRepeatOnlyAfterTheirFirstMonth(t *testing.T) {
	settings := economyOf(soleTraders(100))
	settings.Industries[0].MaxEmployees = 3
	settings.Shocks = []Shock{
		{Rate: GrowthRate, First: 11, Last: 12, Every: 12, Size: 1},
		{Rate: GrowthRate, First: 13, Last: 13, Every: 12, Size: -1},
	}
	_, reports := run(t, settings, 25)
	year := append(slices.Repeat([]int64{100}, 10), 200, 300)
	employment := monthly(reports, func(r Report) int64 { return r.Truth.Total().Employees })
	expectEqual(t, employment, slices.Concat([]int64{100}, year, year, []int64{100}))
	expectEqual(t, reports[1].Truth.Rates[0].Growth, 0.0)
}

func TestEachRateNamesItsOwnFigure(t *testing.T) {
	i := soleTraders(0)
	i.Birth, i.Death, i.Merger, i.Acquisition, i.Buyout, i.SpinOff = 1, 1, 1, 1, 1, 1
	i.BranchOpening, i.BranchClosure, i.Reopening = 1, 1, 1
	var want Rates
	for rate, figure := range map[Rate]*float64{
		BirthRate: &want.Birth, DeathRate: &want.Death, MergerRate: &want.Merger,
		AcquisitionRate: &want.Acquisition, BuyoutRate: &want.Buyout, SpinOffRate: &want.SpinOff,
		BranchOpeningRate: &want.BranchOpening, BranchClosureRate: &want.BranchClosure,
		GrowthRate: &want.Growth, ReopeningRate: &want.Reopening,
	} {
		settings := economyOf(i)
		settings.Shocks = []Shock{{Rate: rate, First: 1, Last: 1, Size: 0.5}}
		_, reports := run(t, settings, 1)
		want = reports[0].Truth.Rates[0]
		*figure = 0.5
		expectEqual(t, reports[1].Truth.Rates[0], want)
	}
}

func TestBadShocksAreNamed(t *testing.T) {
	with := func(shocks ...Shock) Settings {
		settings := economyOf(soleTraders(100))
		settings.Shocks = shocks
		return settings
	}
	good := Shock{Rate: DeathRate, First: 1, Last: 3, Every: 3}
	run(t, with(good, Shock{Rate: DeathRate, First: 1, Last: math.MaxInt64}), 4)
	expectRefused(t, with(good, Shock{Rate: DeathRate, First: 5, Last: 4}), "shocks[1].last")
	expectRefused(t, with(Shock{Rate: DeathRate, First: 1, Last: 3, Every: 2}), "shocks[0].every")
	expectRefused(t, with(Shock{Rate: DeathRate, First: 1, Last: 1, Size: math.NaN()}), "shocks[0].size")
	expectRefused(t, with(Shock{Rate: DeathRate, Last: 1}), "shocks[0].first")
	expectRefused(t, with(Shock{First: 1, Last: 1}), "shocks[0].rate")
	expectRefused(t, with(good, Shock{Rate: "volatility", First: 1, Last: 1}), "shocks[1].rate")
	good.Industries = []IndustryID{0, 1}
	expectRefused(t, with(good), "shocks[0].industries")
}
