package firmsim

import "testing"

func TestARateIsAChanceAmongThoseItCanHappenTo(t *testing.T) {
	industry := soleTraders(50_000)
	industry.MeanWorkplaces, industry.SpinOff, industry.BranchClosure = 1.3, 0.01, 0.01
	var firms, workplaces, spinOffs, closures float64
	sizes := map[FirmID]float64{}
	watch(economyOf(industry), 24, func(report Report) {
		for _, size := range sizes {
			if size >= 2 {
				firms++
				workplaces += size
			}
		}
		for _, event := range report.Truth.Events {
			switch e := event.(type) {
			case WorkplaceOpened:
				sizes[e.Owner]++
			case WorkplaceClosed:
				sizes[e.Owner]--
				closures++
			case WorkplaceMoved:
				sizes[e.FromOwner]--
				sizes[e.Owner]++
			case Succession:
				expectEqual(t, e.Deal, SpinOff)
				spinOffs++
			}
		}
	})
	expectBetween(t, "the rate of spin-offs", spinOffs/firms, 0.009, 0.011)
	expectBetween(t, "the rate of branch closures", closures/workplaces, 0.009, 0.011)
}

func TestTheTruthHasEachIndustrysRates(t *testing.T) {
	quiet := soleTraders(0)
	lively := quiet
	lively.Birth, lively.Death, lively.Merger, lively.Acquisition, lively.Buyout = 0.1, 0.2, 0.3, 0.4, 0.5
	lively.SpinOff, lively.BranchOpening, lively.BranchClosure, lively.Growth = 0.6, 0.7, 0.8, -0.9
	lively.Reopening = 0.05
	watch(economyOf(quiet, lively), 2, func(report Report) {
		expectEqual(t, report.Truth.Rates, []Rates{{}, {0.1, 0.2, 0.3, 0.4, 0.5, 0.6, 0.7, 0.8, -0.9, 0.05}})
	})
}

func TestDiversifyingBranchesGoWhereTheWorkplacesAre(t *testing.T) {
	large, small := soleTraders(9000), soleTraders(500)
	large.BranchOpening, large.Diversification = 1, 1
	small.MeanWorkplaces = 2
	_, reports := run(t, economyOf(large, small, soleTraders(0)), 1)
	truth := reports[1].Truth
	expectEqual(t, truth.Total().Openings, int64(9000))
	expectBetween(t, "the small industry's openings", truth.Counts[1].Openings, 750, 1050)
	expectEqual(t, truth.Counts[2].Openings, int64(0))
}
