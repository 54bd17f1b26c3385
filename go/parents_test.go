package firmsim

import "testing"

// onlyIn returns shocks that make a rate 0 outside the months from first to last.
func onlyIn(rate Rate, first, last Month) []Shock {
	shocks := []Shock{{Rate: rate, First: last + 1, Last: 1000, Size: 0}}
	if first > 1 {
		shocks = append(shocks, Shock{Rate: rate, First: 1, Last: first - 1, Size: 0})
	}
	return shocks
}

// declaredParents returns what a report's ParentDeclared notices say.
func declaredParents(report Report) (changes []ParentChanged) {
	for _, notice := range report.Notices {
		if notice.Kind == ParentDeclared {
			changes = append(changes, ParentChanged{notice.Firm, notice.Parent})
		}
	}
	return changes
}

func TestADyingSubsidiaryBecomesIndependentOnlyIfItsParentDiesFirst(t *testing.T) {
	industry := soleTraders(2)
	industry.Acquisition, industry.Death = 1, 1
	settings := economyOf(industry)
	settings.Shocks = append(onlyIn(AcquisitionRate, 1, 1), onlyIn(DeathRate, 2, 2)...)
	for seed, want := range map[uint64]struct {
		firstToDie, lastParent FirmID
		changes                []ParentChanged
	}{
		2: {firstToDie: 1, lastParent: 0},
		1: {firstToDie: 0, lastParent: None, changes: []ParentChanged{{1, None}}},
	} {
		settings.Seed = seed
		simulation, reports := run(t, settings, 3)
		expectEqual(t, eventsOf[ParentChanged](reports[1]), []ParentChanged{{1, 0}})
		expectEqual(t, eventsOf[FirmEnded](reports[2])[0].Firm, want.firstToDie)
		expectEqual(t, eventsOf[ParentChanged](reports[2]), want.changes)
		expectEqual(t, declaredParents(reports[2]), want.changes)
		expectEqual(t, must(simulation.Firm(1)).Parent, want.lastParent)
	}
}

func TestASubsidiaryThatIsBoughtOutKeepsItsLastParent(t *testing.T) {
	industry := soleTraders(1000)
	industry.Acquisition, industry.Buyout = 1, 1
	settings := economyOf(industry)
	settings.Shocks = append(onlyIn(AcquisitionRate, 1, 1), onlyIn(BuyoutRate, 2, 2)...)
	simulation, reports := run(t, settings, 3)
	expectEqual(t, len(eventsOf[ParentChanged](reports[1])), 991)
	expectEqual(t, len(eventsOf[FirmEnded](reports[2])), 1000)
	for _, change := range append(eventsOf[ParentChanged](reports[2]), declaredParents(reports[2])...) {
		if change.Parent == None {
			t.Fatalf("firm %d is said to have become independent", change.Firm)
		}
	}

	latest, recorded := map[FirmID]FirmID{}, map[FirmID]FirmID{}
	for _, change := range eventsOf[ParentChanged](reports...) {
		latest[change.Firm] = change.Parent
	}
	for id := range FirmID(1000) {
		if parent := must(simulation.Firm(id)).Parent; parent != None {
			recorded[id] = parent
		}
		expectEqual(t, must(simulation.Firm(1000+id)).Parent, FirmID(None))
	}
	expectEqual(t, len(recorded), 991)
	expectEqual(t, recorded, latest)
}
