package firmsim

// If one of these tests finds what it looks for, Go's runtime ends the process with a fatal error.

import (
	"sync"
	"testing"
)

// sideBySide does the work for each seed below runs, all at once, and waits for it.
func sideBySide(runs uint64, work func(seed uint64)) {
	var group sync.WaitGroup
	for seed := range runs {
		group.Add(1)
		go func() {
			defer group.Done()
			work(seed)
		}()
	}
	group.Wait()
}

// descend calls f from one call deeper each time, so that Go keeps moving the goroutine's stack.
func descend(depth int, f func()) {
	if depth > 0 {
		f()
		descend(depth-1, f)
	}
}

func errorOf[T any](_ T, err error) error { return err }

func TestUnknownIdentifiersInRunsSideBySide(t *testing.T) {
	industry := shops(5, 50, 0, 0)
	industry.Firms = 100
	for name, lookUp := range map[string]func(*Simulation) error{
		"firm None":         func(s *Simulation) error { return errorOf(s.Firm(None)) },
		"firm 100":          func(s *Simulation) error { return errorOf(s.Firm(100)) },
		"workplace None":    func(s *Simulation) error { return errorOf(s.Workplace(None)) },
		"registration None": func(s *Simulation) error { return errorOf(s.Registration(None)) },
	} {
		for range 100 {
			sideBySide(16, func(seed uint64) {
				settings := economyOf(industry)
				settings.Seed = seed
				simulation := must(New(settings))
				defer simulation.Close()
				must(simulation.NextMonth())
				unknown := 0
				descend(1000, func() {
					if lookUp(simulation) == ErrUnknown {
						unknown++
					}
				})
				if unknown != 1000 {
					t.Errorf("%s was unknown in %d lookups of 1000", name, unknown)
				}
			})
		}
	}
}
