package firmsim

import (
	"slices"
	"testing"
)

// openedAddresses returns every workplace's address over two years, in the order of opening.
func openedAddresses(seed uint64, reporting Reporting) (addresses []Address) {
	industry := soleTraders(10_000)
	industry.Birth, industry.Death = 0.01, 0.01
	settings := economyOf(industry)
	settings.Seed, settings.Reporting = seed, reporting
	watch(settings, 24, func(report Report) {
		for _, event := range report.Truth.Events {
			if opened, ok := event.(WorkplaceOpened); ok {
				addresses = append(addresses, opened.Address)
			}
		}
	})
	return addresses
}

func countDistinct(addresses []Address) int {
	return len(slices.Compact(slices.Sorted(slices.Values(addresses))))
}

func TestNewAddressesDifferAndFitAFloat(t *testing.T) {
	addresses := openedAddresses(1, Reporting{})
	expectEqual(t, countDistinct(addresses), len(addresses))
	for _, address := range addresses {
		expectBetween(t, "an address", int64(address), 0, 1<<53-1)
	}
}

func TestNewAddressesComeInNoOrder(t *testing.T) {
	addresses := openedAddresses(1, Reporting{})
	var rises, commonest float64
	times := map[Address]float64{}
	for i, address := range addresses[1:] {
		difference := address - addresses[i]
		times[difference]++
		commonest = max(commonest, times[difference])
		if difference > 0 {
			rises++
		}
	}
	differences := float64(len(addresses) - 1)
	expectBetween(t, "the share of rises", rises/differences, 0.45, 0.55)
	expectBetween(t, "the commonest difference's share", commonest/differences, 0, 0.01)
}

func TestAddressesDependOnTheSeedAndNotOnReporting(t *testing.T) {
	first, second := openedAddresses(1, Reporting{}), openedAddresses(2, Reporting{})
	both := slices.Concat(first, second)
	if shared := len(both) - countDistinct(both); 100*shared >= len(first) {
		t.Errorf("two seeds share %d of %d addresses", shared, len(first))
	}

	poor := Channel{Delays: []float64{1, 1}, Loss: 0.5, Duplication: 0.1}
	flawed := Reporting{Openings: poor, Closures: poor, Reregistration: 0.7, ReturnMonths: 12}
	if !slices.Equal(openedAddresses(1, flawed), first) {
		t.Error("the reporting settings changed the addresses")
	}
}

// waitsOfBirths counts the births by how many months their address had been vacant. Those at any
// other address count under None.
func waitsOfBirths(settings Settings, last Month) map[Month]float64 {
	waits, vacated := map[Month]float64{}, map[Address]Month{}
	watch(settings, last, func(report Report) {
		isBorn := map[FirmID]bool{}
		for _, event := range report.Truth.Events {
			switch e := event.(type) {
			case FirmStarted:
				isBorn[e.Firm] = e.Predecessor == None && report.Month > 0
			case WorkplaceClosed:
				vacated[e.Address] = report.Month
			case WorkplaceOpened:
				wait := Month(None)
				if month, ok := vacated[e.Address]; ok {
					wait = report.Month - month
				}
				delete(vacated, e.Address)
				if isBorn[e.Owner] {
					waits[wait]++
				}
			}
		}
	})
	return waits
}

func TestABirthTakesAnOlderVacancyAsReadilyAsANewerOne(t *testing.T) {
	industry := soleTraders(10_000)
	industry.Death, industry.Birth, industry.AddressReuse = 0.25, 0.2, 1
	settings := economyOf(industry)
	settings.Shocks = append(onlyIn(DeathRate, 1, 2), onlyIn(BirthRate, 3, 3)...)
	waits := waitsOfBirths(settings, 3)
	expectEqual(t, waits[None]+waits[0], 0.0)
	expectBetween(t, "the share that was vacated in month 1", waits[2]/(waits[1]+waits[2]), 0.51, 0.64)
}

func TestAnAddressCanBeReusedHoweverLongItHasBeenVacant(t *testing.T) {
	industry := soleTraders(1000)
	industry.Death, industry.Birth, industry.AddressReuse = 0.5, 0.5, 1
	settings := economyOf(industry)
	settings.Shocks = append(onlyIn(DeathRate, 1, 1), onlyIn(BirthRate, 40, 40)...)
	waits := waitsOfBirths(settings, 40)
	expectBetween(t, "the number of births at month 1's addresses", waits[39], 195, 305)

	// A birth at a new address, or at one that another had just taken, would count under None.
	expectEqual(t, len(waits), 1)
}

func TestTheWaitAtAnAddressDoesNotGiveReopeningsAway(t *testing.T) {
	industry := soleTraders(20_000)
	industry.Birth, industry.Death, industry.Reopening, industry.AddressReuse = 0.009, 0.008, 0.02, 0.3
	waits := waitsOfBirths(economyOf(industry), 60)
	delete(waits, None)
	var all float64
	for _, births := range waits {
		all += births
	}
	expectBetween(t, "the share that came a month later", waits[1]/all, 0.07, 0.16)
}
