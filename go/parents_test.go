package firmsim

import "testing"

// declaredParents returns what a report's ParentDeclared notices say.
func declaredParents(report Report) (changes []ParentChanged) {
	for _, notice := range report.Notices {
		if notice.Kind == ParentDeclared {
			changes = append(changes, ParentChanged{notice.Firm, notice.Parent})
		}
	}
	return changes
}

func TestADyingSubsidiaryBecomesIndependentOnlyIfItsParentDiesFirst(t *testing.T) {
	industry := soleTraders(2)
	industry.Acquisition, industry.Death = 1, 1
	settings := economyOf(industry)
	settings.Shocks = append(onlyIn(AcquisitionRate, 1, 1), onlyIn(DeathRate, 2, 2)...)
	for seed, want := range map[uint64]struct {
		firstToDie, lastParent FirmID
		changes                []ParentChanged
	}{
		2: {firstToDie: 1, lastParent: 0},
		1: {firstToDie: 0, lastParent: None, changes: []ParentChanged{{1, None}}},
	} {
		settings.Seed = seed
		simulation, reports := run(t, settings, 2)
		expectEqual(t, eventsOf[ParentChanged](reports[1]), []ParentChanged{{1, 0}})
		expectEqual(t, eventsOf[FirmEnded](reports[2])[0].Firm, want.firstToDie)
		expectEqual(t, eventsOf[ParentChanged](reports[2]), want.changes)
		expectEqual(t, declaredParents(reports[2]), want.changes)
		expectEqual(t, must(simulation.Firm(1)).Parent, want.lastParent)
	}
}

func TestASubsidiaryThatIsBoughtOutKeepsItsLastParent(t *testing.T) {
	industry := soleTraders(1000)
	industry.Acquisition, industry.Buyout = 1, 1
	settings := economyOf(industry)
	settings.Shocks = append(onlyIn(AcquisitionRate, 1, 1), onlyIn(BuyoutRate, 2, 2)...)
	simulation, reports := run(t, settings, 2)
	expectEqual(t, len(eventsOf[ParentChanged](reports[1])), 991)
	expectEqual(t, len(eventsOf[FirmEnded](reports[2])), 1000)
	for _, change := range append(eventsOf[ParentChanged](reports[2]), declaredParents(reports[2])...) {
		if change.Parent == None {
			t.Fatalf("firm %d is said to have become independent", change.Firm)
		}
	}

	latest, recorded := map[FirmID]FirmID{}, map[FirmID]FirmID{}
	for _, change := range eventsOf[ParentChanged](reports...) {
		latest[change.Firm] = change.Parent
	}
	for id := range FirmID(1000) {
		if parent := must(simulation.Firm(id)).Parent; parent != None {
			recorded[id] = parent
		}
		expectEqual(t, must(simulation.Firm(1000+id)).Parent, FirmID(None))
	}
	expectEqual(t, len(recorded), 991)
	expectEqual(t, recorded, latest)
}

func TestAParentAndItsSubsidiaryBothReopenAsIndependentFirms(t *testing.T) {
	industry := soleTraders(2)
	industry.Acquisition, industry.Death, industry.Reopening = 1, 1, 1
	settings := economyOf(industry)
	settings.Seed = 2
	settings.Shocks = append(onlyIn(AcquisitionRate, 1, 1), onlyIn(DeathRate, 2, 2)...)
	simulation, reports := run(t, settings, 3)
	expectEqual(t, reports[3].Truth.Total(), Counts{Firms: 2, Workplaces: 2, Employees: 2, Openings: 2})
	expectEqual(t, len(eventsOf[Succession](reports[3])), 2)
	expectEqual(t, len(eventsOf[ParentChanged](reports[3])), 0)
	expectEqual(t, len(declaredParents(reports[3])), 0)
	for id, parent := range []FirmID{None, 0, None, None} {
		expectEqual(t, must(simulation.Firm(FirmID(id))).Parent, parent)
	}
}
