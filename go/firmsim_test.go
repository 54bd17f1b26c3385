package firmsim

import (
	"reflect"
	"slices"
	"sync"
	"testing"
)

// Events, counts and records each cross the boundary by their own code, and have to agree.
func TestEventsRebuildTheRecordsAndCounts(t *testing.T) {
	simulation, reports := run(t, busy(), 35)
	var firms []Firm
	var workplaces []Workplace
	var total Counts
	seen, predecessors := map[any]bool{}, map[FirmID]FirmID{}
	for _, report := range reports {
		total = Counts{Firms: total.Firms, Workplaces: total.Workplaces, Employees: total.Employees}
		for i, event := range report.Truth.Events {
			seen[reflect.TypeOf(event)] = true
			switch e := event.(type) {
			case FirmStarted:
				expectEqual(t, int(e.Firm), len(firms))
				firms = append(firms, Firm{Started: report.Month, Ended: None, MainIndustry: e.Industry, Parent: None})
				predecessors[e.Firm] = e.Predecessor
				total.Firms++
				if e.Predecessor == None && report.Month > 0 {
					total.Births++
				}
			case FirmEnded:
				successor := FirmID(None)
				for _, link := range firms[e.Firm].Successors {
					if link.Deal != SpinOff {
						successor = link.Successor
					}
				}
				expectEqual(t, e.Successor, successor)
				firms[e.Firm].Ended = report.Month
				total.Firms--
				if e.Successor == None {
					total.Deaths++
				}
			case Succession:
				seen[e.Deal] = true
				move := report.Truth.Events[i-1].(WorkplaceMoved)
				expectEqual(t, e, Succession{report.Month, e.Deal, move.FromOwner, move.Owner})
				if e.Deal != Merger {
					expectEqual(t, predecessors[e.Successor], e.Predecessor)
				}
				firms[e.Predecessor].Successors = append(firms[e.Predecessor].Successors, e)
			case IndustryChanged:
				expectEqual(t, e.From, firms[e.Firm].MainIndustry)
				firms[e.Firm].MainIndustry = e.To
			case ParentChanged:
				firms[e.Firm].Parent = e.Parent
			case WorkplaceOpened:
				workplaces = append(workplaces, Workplace{e.Site, report.Month, None})
				total.Workplaces++
				total.Employees += e.Employees
				if report.Month > 0 {
					total.Openings++
				}
			case WorkplaceClosed:
				workplaces[e.Workplace].Closed = report.Month
				total.Workplaces--
				total.Employees -= e.Employees
				total.Closures++
			case WorkplaceResized:
				workplaces[e.Workplace].Site = e.Site
				total.Employees += e.Employees - e.FromEmployees
			case WorkplaceMoved:
				expectEqual(t, e.FromOwner, workplaces[e.Workplace].Owner)
				workplaces[e.Workplace].Site = e.Site
			}
		}
		expectEqual(t, report.Truth.Total(), total)
	}
	expectEqual(t, len(seen), 9+3)

	for id, want := range workplaces {
		expectEqual(t, must(simulation.Workplace(WorkplaceID(id))), want)
		if want.Closed == None {
			firms[want.Owner].Workplaces = append(firms[want.Owner].Workplaces, WorkplaceID(id))
		}
	}
	for id, want := range firms {
		got := must(simulation.Firm(FirmID(id)))
		slices.Sort(got.Workplaces)
		expectEqual(t, got, want)
	}
}

func TestEachDealHasItsName(t *testing.T) {
	for deal, rates := range map[Deal][3]float64{Merger: {1, 0, 0}, Buyout: {0, 1, 0}, SpinOff: {0, 0, 1}} {
		settings := busy()
		for i := range settings.Industries {
			industry := &settings.Industries[i]
			industry.Merger, industry.Buyout, industry.SpinOff = rates[0], rates[1], rates[2]
		}
		_, reports := run(t, settings, 1)
		deals := map[Deal]bool{}
		for _, event := range reports[1].Truth.Events {
			if link, ok := event.(Succession); ok {
				deals[link.Deal] = true
			}
		}
		expectEqual(t, deals, map[Deal]bool{deal: true})
	}
}

func TestBadSettingsAreNamed(t *testing.T) {
	_, err := New(Settings{})
	expectEqual(t, err.Error(), "firmsim: industries must not be empty")
	expectRefused(t, Settings{}, "industries")
	expectFieldsChecked(t, "", func(s *Settings) any { return s })
	expectFieldsChecked(t, "industries[1].", func(s *Settings) any { return &s.Industries[1] })
	expectFieldsChecked(t, "reporting.", func(s *Settings) any { return &s.Reporting })
	expectFieldsChecked(t, "reporting.openings.", func(s *Settings) any { return &s.Reporting.Openings })
	expectFieldsChecked(t, "reporting.closures.", func(s *Settings) any { return &s.Reporting.Closures })
	expectFieldsChecked(t, "reporting.changes.", func(s *Settings) any { return &s.Reporting.Changes })
}

// expectLookups looks up an identifier as a firm's, as a workplace's and as a registration number.
func expectLookups(t *testing.T, simulation *Simulation, id int64, want error) {
	t.Helper()
	expectEqual(t, errorOf(simulation.Firm(FirmID(id))), want)
	expectEqual(t, errorOf(simulation.Workplace(WorkplaceID(id))), want)
	expectEqual(t, errorOf(simulation.Registration(RegistrationID(id))), want)
}

func TestUnknownIdentifiers(t *testing.T) {
	simulation, _ := run(t, busy(), 0)
	expectLookups(t, simulation, None, ErrUnknown)
	expectLookups(t, simulation, 1<<62, ErrUnknown)
}

func TestLookupsGiveRecordsFromMonthZeroUntilClose(t *testing.T) {
	simulation := must(New(economyOf(soleTraders(1))))
	expectLookups(t, simulation, 0, ErrUnknown)

	site := eventsOf[WorkplaceOpened](must(simulation.NextMonth()))[0].Site
	expectEqual(t, must(simulation.Firm(0)), Firm{Ended: None, Parent: None, Workplaces: []WorkplaceID{0}})
	expectEqual(t, must(simulation.Workplace(0)), Workplace{Site: site, Closed: None})
	expectEqual(t, must(simulation.Registration(0)), Registration{Withdrawn: None, Successor: None})

	simulation.Close()
	expectLookups(t, simulation, 0, ErrClosed)
	expectLookups(t, simulation, None, ErrClosed)
}

func TestRunningOutOfMemoryClosesTheSimulation(t *testing.T) {
	settings := busy()
	settings.Industries[0].Birth = 1
	settings.MemoryLimit = 8 << 20
	simulation, _ := run(t, settings, 0)
	var err error
	for month := 0; month < 20 && err == nil; month++ {
		_, err = simulation.NextMonth()
	}
	expectEqual(t, err, ErrOutOfMemory)
	_, err = simulation.NextMonth()
	expectEqual(t, err, ErrClosed)
}

func TestReportsAndRecordsAreFreed(t *testing.T) {
	// Only the staff changes, so the simulation itself doesn't grow.
	steady := Industry{
		Firms: 1, MeanWorkplaces: 200, MeanEmployees: 9, MeanNewEmployees: 1, MaxEmployees: 99,
		Volatility: 0.5,
	}
	simulation, _ := run(t, Settings{
		Industries: []Industry{steady}, MainIndustryMonths: 1, MemoryLimit: 2 << 20,
		Reporting: Reporting{ReturnMonths: 1},
	}, 999)
	for range 50_000 {
		must(simulation.Firm(0))
	}
}

func TestGoroutinesShareOneRunBesideTheirOwn(t *testing.T) {
	const goroutines, last = 4, 23
	_, want := run(t, busy(), last)
	shared, got := must(New(busy())), make([]Report, len(want))
	var group sync.WaitGroup
	for range goroutines {
		group.Add(1)
		go func() {
			defer group.Done()
			for range len(want) / goroutines {
				report := must(shared.NextMonth())
				got[report.Month] = report
				must(shared.Firm(0))
			}
			if _, own := run(t, busy(), last); !reflect.DeepEqual(own, want) {
				t.Error("a run in another goroutine differs")
			}
		}()
	}
	group.Wait()
	shared.Close()
	shared.Close()
	expectEqual(t, got, want)
}
