// Compare is a small harness. It counts each year's new workplaces from the notices, in two ways,
// and prints those counts beside the truth.
package main

import (
	"flag"
	"fmt"
	"io"
	"log"
	"os"

	"firmsim"
)

// A year is counted this many months after it ends, so that late notices can arrive.
const waitMonths = 6

func main() {
	log.SetFlags(0)
	firms := flag.Int64("firms", 20_000, "about how many firms to start with")
	years := flag.Int("years", 5, "how many years to count")
	seed := flag.Uint64("seed", 1, "the seed")
	recession := flag.Bool("recession", false, "stage a slump with a backlog in year 2, and then a recovery")
	flag.Parse()
	settings := economy(*firms, *seed)
	if *recession {
		settings = withRecession(settings, *firms)
	}
	if err := compare(os.Stdout, settings, *years); err != nil {
		log.Fatal(err)
	}
}

func economy(firms int64, seed uint64) firmsim.Settings {
	shops := firmsim.Industry{
		Firms: firms / 2, MeanWorkplaces: 1.3, MeanEmployees: 6, MeanNewEmployees: 3,
		MaxEmployees: 500, Growth: 0.002, Volatility: 0.04,
		Birth: 0.009, Death: 0.008, Merger: 0.001, Acquisition: 0.001, Buyout: 0.004, SpinOff: 0.002,
		BranchOpening: 0.002, BranchClosure: 0.004, Diversification: 0.2, AddressReuse: 0.3,
	}
	services, factories := shops, shops
	services.Firms, services.Birth, services.Buyout = firms*2/5, 0.011, 0.002
	factories.Firms, factories.Birth, factories.Death = firms/10, 0.004, 0.005
	factories.MeanEmployees, factories.MeanNewEmployees, factories.MaxEmployees = 40, 15, 20_000

	return firmsim.Settings{
		Seed:               seed,
		Industries:         []firmsim.Industry{shops, services, factories},
		MainIndustryMonths: 24,
		Reporting: firmsim.Reporting{
			Openings:       firmsim.Channel{Delays: []float64{4, 3, 2, 1}, Loss: 0.01, Duplication: 0.02},
			Closures:       firmsim.Channel{Delays: []float64{1, 1, 2, 2, 2, 1, 1, 1, 1}, Loss: 0.08},
			Changes:        firmsim.Channel{Delays: []float64{1, 2, 1}, Loss: 0.05},
			Reregistration: 0.7, Miscoding: 0.04, Misdating: 0.25, StaffNoise: 0.1, ReturnMonths: 12,
		},
	}
}

// withRecession stages a slump in year 2 and a recovery in year 3. The office falls behind in the
// slump, and doesn't catch up until year 4.
func withRecession(settings firmsim.Settings, firms int64) firmsim.Settings {
	settings.Shocks = []firmsim.Shock{
		{Rate: firmsim.BirthRate, First: 13, Last: 24, Size: 0.5},
		{Rate: firmsim.DeathRate, First: 13, Last: 24, Size: 2},
		{Rate: firmsim.BuyoutRate, First: 13, Last: 24, Size: 2},
		{Rate: firmsim.GrowthRate, First: 13, Last: 24, Size: -0.01},
		{Rate: firmsim.BirthRate, First: 25, Last: 36, Size: 2},
	}
	behind := settings.Reporting
	behind.Capacity = max(firms/16, 1) // A capacity of 0 would be no limit.
	settings.Reforms = []firmsim.Reform{
		{From: 13, Reporting: behind},
		{From: 37, Reporting: settings.Reporting},
	}
	return settings
}

func compare(out io.Writer, settings firmsim.Settings, years int) error {
	simulation, err := firmsim.New(settings)
	if err != nil {
		return err
	}
	defer simulation.Close()

	_, err = fmt.Fprintln(out, "year  workplaces    opened             naive            linked")
	if err != nil {
		return err
	}
	office := newOffice()
	var truth []firmsim.Counts
	for year := 1; year <= years; year++ {
		first, last := 12*year-11, 12*year
		for len(truth) <= last+waitMonths {
			report, err := simulation.NextMonth()
			if err != nil {
				return err
			}
			office.receive(report.Notices)
			truth = append(truth, report.Truth.Total())
		}

		var opened int64
		for _, month := range truth[first : last+1] {
			opened += month.Openings
		}
		naive, linked := office.countOpenings(firmsim.Month(first), firmsim.Month(last))
		_, err := fmt.Fprintf(out, "%4d  %10d  %8d  %16s  %16s\n",
			year, truth[last].Workplaces, opened, withError(naive, opened), withError(linked, opened))
		if err != nil {
			return err
		}
	}
	return nil
}

func withError(count, truth int64) string {
	if truth == 0 {
		return fmt.Sprint(count)
	}
	return fmt.Sprintf("%d (%+.0f%%)", count, 100*float64(count-truth)/float64(truth))
}
