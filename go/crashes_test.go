package firmsim

// These tests check that no call brings down the harness. If one finds what it looks for, Go's runtime
// ends the process with a fatal error.

import (
	"math"
	"math/rand/v2"
	"reflect"
	"runtime"
	"runtime/debug"
	"sync"
	"testing"
)

// sideBySide does the work for each seed below runs, all at once, and waits for it.
func sideBySide(runs uint64, work func(seed uint64)) {
	var group sync.WaitGroup
	for seed := range runs {
		group.Add(1)
		go func() {
			defer group.Done()
			work(seed)
		}()
	}
	group.Wait()
}

// descend calls f from one call deeper each time, so that Go keeps moving the goroutine's stack.
func descend(depth int, f func()) {
	if depth > 0 {
		f()
		descend(depth-1, f)
	}
}

func TestUnknownIdentifiersInRunsSideBySide(t *testing.T) {
	industry := shops(100, 5, 50)
	for name, lookUp := range map[string]func(*Simulation) error{
		"firm None":         func(s *Simulation) error { return errorOf(s.Firm(None)) },
		"firm 100":          func(s *Simulation) error { return errorOf(s.Firm(100)) },
		"workplace None":    func(s *Simulation) error { return errorOf(s.Workplace(None)) },
		"registration None": func(s *Simulation) error { return errorOf(s.Registration(None)) },
	} {
		for range 100 {
			sideBySide(16, func(seed uint64) {
				settings := economyOf(industry)
				settings.Seed = seed
				simulation := must(New(settings))
				defer simulation.Close()
				must(simulation.NextMonth())
				unknown := 0
				descend(1000, func() {
					if lookUp(simulation) == ErrUnknown {
						unknown++
					}
				})
				if unknown != 1000 {
					t.Errorf("%s was unknown in %d lookups of 1000", name, unknown)
				}
			})
		}
	}
}

// drawCall returns any call, and the error that it should give. The simulation has count firms,
// workplaces and numbers.
func drawCall(random *rand.Rand, s *Simulation, count int64) (call func() error, want error) {
	ids := []int64{random.Int64N(count + 1), count - 1, count, None, math.MinInt64, math.MaxInt64}
	id := ids[random.IntN(len(ids))]
	if id < 0 || id >= count {
		want = ErrUnknown
	}
	switch random.IntN(6) {
	case 0:
		return func() error { return errorOf(s.Firm(FirmID(id))) }, want
	case 1:
		return func() error { return errorOf(s.Workplace(WorkplaceID(id))) }, want
	case 2:
		return func() error { return errorOf(s.Registration(RegistrationID(id))) }, want
	case 3:
		return func() error { return errorOf(s.NextMonth()) }, nil
	case 4:
		starved := busy()
		starved.MemoryLimit = 1
		return func() error { return errorOf(New(starved)) }, ErrOutOfMemory
	default:
		return func() error { return errorOf(New(Settings{})) }, &SettingError{"industries", "must not be empty"}
	}
}

func TestAnyCallGetsItsAnswerWhileGarbageIsCollected(t *testing.T) {
	defer debug.SetGCPercent(debug.SetGCPercent(10))
	for round := range uint64(400) {
		sideBySide(16, func(uint64) {
			random := rand.New(rand.NewPCG(round, 0)) // All of a round's runs make the same call.
			industry := soleTraders(random.Int64N(20))
			industry.Death, industry.Merger, industry.Acquisition = 0.1, 0.1, 0.1
			simulation := must(New(economyOf(industry)))
			defer simulation.Close()
			for range 1 + random.IntN(5) {
				must(simulation.NextMonth())
			}

			call, want := drawCall(random, simulation, industry.Firms)
			descend(1000, func() {
				if got := call(); !reflect.DeepEqual(got, want) {
					t.Errorf("in round %d, got %v, want %v", round, got, want)
				}
			})
		})
	}
}

// Go allows 10,000 threads. A lower limit shows the same with less strain on the machine.
func TestThereCanBeFarMoreRunsThanThreads(t *testing.T) {
	defer debug.SetMaxThreads(debug.SetMaxThreads(500 + 4*runtime.NumCPU()))
	const runs = 20_000
	simulations := make([]*Simulation, runs)
	sideBySide(runs, func(i uint64) { simulations[i] = must(New(economyOf(soleTraders(50)))) })
	for _, call := range []func(*Simulation){
		func(s *Simulation) { must(s.NextMonth()) },
		func(s *Simulation) { must(s.Firm(49)) },
		func(s *Simulation) { must(s.Workplace(49)) },
		func(s *Simulation) { must(s.Registration(49)) },
		(*Simulation).Close,
	} {
		sideBySide(runs, func(i uint64) { call(simulations[i]) })
	}
}
