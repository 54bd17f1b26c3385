package firmsim

import (
	"math"
	"testing"
)

// growing returns an industry of 50,000 shops, in which only staff changes.
func growing(mean float64, most int64, growth, volatility float64) Industry {
	industry := shops(50_000, mean, most)
	industry.Growth, industry.Volatility = growth, volatility
	return industry
}

// grow returns each industry's final employment as a share of its first, and shows each resize.
func grow(settings Settings, last Month, see func(Month, WorkplaceResized)) []float64 {
	var first []Counts
	shares := make([]float64, len(settings.Industries))
	watch(settings, last, func(report Report) {
		if report.Month == 0 {
			first = report.Truth.Counts
		}
		for i, counts := range report.Truth.Counts {
			shares[i] = float64(counts.Employees) / float64(first[i].Employees)
		}
		for _, event := range report.Truth.Events {
			if resize, ok := event.(WorkplaceResized); ok {
				see(report.Month, resize)
			}
		}
	})
	return shares
}

func TestSmallWorkplacesKeepTheirEmploymentAtZeroGrowth(t *testing.T) {
	var grown int64
	shares := grow(economyOf(growing(2, 500, 0, 0.04)), 120, func(month Month, e WorkplaceResized) {
		if month == 1 && e.FromEmployees == 1 && e.Employees > 1 {
			grown++
		}
	})
	expectBetween(t, "employment", shares[0], 0.97, 1.03)
	expectBetween(t, "the number of one-person workplaces that grew", grown, 100, 50_000)
}

func TestWorkplacesNearTheMaximumKeepTheirEmploymentAtZeroGrowth(t *testing.T) {
	var shrunk, largest int64
	shares := grow(economyOf(growing(40, 50, 0, 0.1)), 60, func(month Month, e WorkplaceResized) {
		largest = max(largest, e.FromEmployees, e.Employees)
		if month == 1 && e.FromEmployees == 50 && e.Employees < 50 {
			shrunk++
		}
	})
	expectBetween(t, "employment", shares[0], 0.97, 1.03)
	expectBetween(t, "the number of full workplaces that shrank", shrunk, 100, 50_000)
	expectEqual(t, largest, int64(50))
}

func TestNothingIsResizedWithoutGrowthOrVolatility(t *testing.T) {
	grow(economyOf(growing(40, 50, 0, 0)), 60, func(month Month, e WorkplaceResized) {
		t.Fatalf("month %d has %+v", month, e)
	})
}

func TestEachIndustryGetsItsOwnGrowth(t *testing.T) {
	settings := economyOf(growing(2, 500, -0.02, 0.1), growing(200, 100_000, 0.01, 0.1))
	shares := grow(settings, 12, func(Month, WorkplaceResized) {})
	expectBetween(t, "the first industry's employment", shares[0], 0.765, 0.805)
	expectBetween(t, "the second industry's employment", shares[1], 1.107, 1.147)
}

func TestGrowthGoesAsFarAsTheLimitsAllow(t *testing.T) {
	for growth, employees := range map[float64]int64{-1: 50_000, 1: 2_500_000} {
		_, reports := run(t, economyOf(growing(40, 50, growth, 0)), 1)
		want := Counts{Firms: 50_000, Workplaces: 50_000, Employees: employees}
		expectEqual(t, reports[1].Truth.Total(), want)
	}
}

func TestAnIndustrysOnlyWorkplaceVariesByItsVolatility(t *testing.T) {
	industry := growing(1_000_000, 1_000_000_000, 0, 0.1)
	industry.Firms = 1
	var mean, meanSquare float64
	grow(economyOf(industry), 120, func(_ Month, e WorkplaceResized) {
		logarithm := math.Log(float64(e.Employees) / float64(e.FromEmployees))
		mean += logarithm / 120
		meanSquare += logarithm * logarithm / 120
	})
	expectBetween(t, "the standard deviation", math.Sqrt(meanSquare-mean*mean), 0.075, 0.125)
}
