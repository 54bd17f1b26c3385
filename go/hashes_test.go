package firmsim

// These tests pin whole runs by a hash, so they fail if any draw or any order changes. Take a hash
// again only for a change that's meant to alter its runs.

import (
	"fmt"
	"hash/fnv"
	"testing"
)

// flawed returns reporting in which every flaw is common.
func flawed() Reporting {
	channel := Channel{Delays: []float64{2, 1, 1}, Loss: 0.1, Duplication: 0.3}
	return Reporting{
		Openings: channel, Closures: channel, Changes: channel,
		Reregistration: 0.5, Miscoding: 0.2, Misdating: 0.3, StaffNoise: 0.3, ReturnMonths: 4,
	}
}

// This hash covers the economy and the office, but has no reopenings.
func TestOrdinaryRunsKeepTheirEventsAndNotices(t *testing.T) {
	hash := fnv.New64a()
	for seed := range uint64(5) {
		settings := busy()
		settings.Seed, settings.Reporting = seed, flawed()
		watch(settings, 24, func(report Report) {
			fmt.Fprintln(hash, report.Truth.Events, report.Notices, report.Truth.Lost)
			for _, source := range report.Truth.Sources {
				fmt.Fprintln(hash, source.Accurate, source.IsDuplicate)
			}
		})
	}
	expectEqual(t, hash.Sum64(), uint64(11926905743066617342))
}

// This one has reopenings, and covers only the true events. So it should outlast a change to the
// office, to address reuse or to diversifying, and show that such a change has touched nothing else.
func TestRunsWithoutAddressReuseOrDiversificationKeepTheirEvents(t *testing.T) {
	hash := fnv.New64a()
	for seed := range uint64(20) {
		settings := busy()
		settings.Seed = seed
		for i := range settings.Industries {
			industry := &settings.Industries[i]
			industry.AddressReuse, industry.Diversification, industry.Reopening = 0, 0, 0.1
		}
		watch(settings, 36, func(report Report) { fmt.Fprintln(hash, report.Truth.Events) })
	}
	expectEqual(t, hash.Sum64(), uint64(14454141253950120236))
}
