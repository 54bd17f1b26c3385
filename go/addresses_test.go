package firmsim

import (
	"slices"
	"testing"
)

// openedAddresses returns every workplace's address over two years, in the order of opening.
func openedAddresses(seed uint64, reporting Reporting) (addresses []Address) {
	industry := shops(1, 1, 0, 0)
	industry.Firms, industry.Birth, industry.Death = 10_000, 0.01, 0.01
	settings := economyOf(industry)
	settings.Seed, settings.Reporting = seed, reporting
	watch(settings, 24, func(report Report) {
		for _, event := range report.Truth.Events {
			if opened, ok := event.(WorkplaceOpened); ok {
				addresses = append(addresses, opened.Address)
			}
		}
	})
	return addresses
}

func countDistinct(addresses []Address) int {
	return len(slices.Compact(slices.Sorted(slices.Values(addresses))))
}

func TestNewAddressesDifferAndFitAFloat(t *testing.T) {
	addresses := openedAddresses(1, Reporting{})
	expectEqual(t, countDistinct(addresses), len(addresses))
	for _, address := range addresses {
		expectBetween(t, "an address", int64(address), 0, 1<<53-1)
	}
}

func TestNewAddressesComeInNoOrder(t *testing.T) {
	addresses := openedAddresses(1, Reporting{})
	var rises, commonest float64
	times := map[Address]float64{}
	for i, address := range addresses[1:] {
		difference := address - addresses[i]
		times[difference]++
		commonest = max(commonest, times[difference])
		if difference > 0 {
			rises++
		}
	}
	differences := float64(len(addresses) - 1)
	expectBetween(t, "the share of rises", rises/differences, 0.45, 0.55)
	expectBetween(t, "the commonest difference's share", commonest/differences, 0, 0.01)
}

func TestAddressesDependOnTheSeedAndNotOnReporting(t *testing.T) {
	first, second := openedAddresses(1, Reporting{}), openedAddresses(2, Reporting{})
	both := slices.Concat(first, second)
	if shared := len(both) - countDistinct(both); 100*shared >= len(first) {
		t.Errorf("two seeds share %d of %d addresses", shared, len(first))
	}

	poor := Channel{Delays: []float64{1, 1}, Loss: 0.5, Duplication: 0.1}
	flawed := Reporting{Openings: poor, Closures: poor, Reregistration: 0.7, ReturnMonths: 12}
	if !slices.Equal(openedAddresses(1, flawed), first) {
		t.Error("the reporting settings changed the addresses")
	}
}
