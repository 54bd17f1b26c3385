# Reviews

## 2027-01-08, at 16db927
**No bug was found.**

### What was tried
All of it went through the Go package, on a release build.
- 6,000 random settings for up to 60 months each, with rates from 0 to 1, empty industries, tied staff,
  maximums from 1 to a billion, extreme delay weights, overlapping shocks, reforms and backlogs. A
  separate model replayed the events, and checked owners, loops, addresses, links, main industries,
  rates, counts, records and 177,685 reopenings. Each run was also compared with itself under perfect
  reporting, and with no backlog.
- Not-a-number, infinite and negative settings, shocks at the ends of an int64, and 300 neighbouring seeds.
- 3,010 memory limits from 1 byte up, 20,000 open simulations, and 64 running at once, half under a limit.
- A million firms, 20,000 industries, 480,000 shocks, 1,200 delay weights, one huge firm, mass
  reopenings, and growth against both limits. No month took over 2.5 s.
- The small caller with odd options. Its two tables are those in README.md.

### For the owner to decide
Each of these could be what's wanted, but could mislead a harness. "The shops" are the small caller's
first industry, with 100,000 firms, seed 1 and perfect reporting.

1. **A subsidiary that ends is first said to have become independent.** Just before its `FirmEnded`
   comes a `ParentChanged` to None, and the office gets a `ParentDeclared` to match. Over ten years of
   the shops, that's 4,708 of the 7,455 times that a firm "became independent". So a replay never sees
   a firm end as a subsidiary, and its record has no last parent. README.md and NOTES.md don't say so.
2. **Address reuse stops many reopenings.** README.md says "fewer", but not by how much. Over five years
   of the shops with `Reopening` 0.02, there are 12,609 at `AddressReuse` 0, 8,995 at the small
   caller's 0.3, and 930 at 1.
3. **Diversifying branches swamp a small industry,** since they go to every industry equally, as
   NOTES.md says. Put 100 firms with the same rates beside the shops. After ten years that industry has
   2,135 workplaces at `Diversification` 0.2, and 106 at 0.
4. **`Duplication` makes the office hear sooner than `Delays` says,** since the earlier copy is the
   original. With `Delays` {1, 1}, 50% of notices first arrive on time at `Duplication` 0, 62% at 0.5
   and 75% at 1.
5. **Even perfect notices don't tell the order of two transfers in one month.** Over ten years of the
   shops, applying the 81,823 transfers as they arrive leaves the wrong owner 20 times.
6. **A noisy staff figure can exceed `MaxEmployees`,** which shows that it's wrong. With mean staff 40,
   a maximum of 50 and `StaffNoise` 0.1, 29% of employment returns are over 50.
7. **A shock to one industry changes the others' random draws too,** even with no `Diversification`.
   With two industries of 10,000 shops, doubling the first's `Death` in month 1 takes the second's
   births in month 2 from 107 to 84. So one pair of runs can seem to show a spillover.

### What's called proved
A scratch copy with all five of these slips still proved every claim, though it failed 22 tests:
- A workplace's staff is set to 1 as it closes, so it loses its last staff.
- The market sets a reopened workplace's staff to 1.
- A buyout's new firm has no predecessor, so it's counted as a birth.
- The post drops one due notice a month, before the backlog sees it.
- A number is withdrawn with the wrong date.

## 2027-01-08, second review, at 9fd733a
**One bug was found.**

### Bug: asking for an unknown firm can kill the whole harness
**Input.** `Firm` with an identifier that no firm has, such as `None`, while other goroutines are busy.
This program runs 16 seeds side by side, on a release build, with Go 1.26.8 and its default settings:

```go
package main

import (
	"sync"

	"firmsim"
)

func ask(simulation *firmsim.Simulation, depth int) {
	if depth > 0 {
		simulation.Firm(firmsim.None)
		ask(simulation, depth-1)
	}
}

func main() {
	for range 2000 {
		var runs sync.WaitGroup
		for seed := range uint64(16) {
			runs.Add(1)
			go func() {
				defer runs.Done()
				simulation, _ := firmsim.New(firmsim.Settings{
					Seed: seed, MainIndustryMonths: 24,
					Industries: []firmsim.Industry{{
						Firms: 100, MeanWorkplaces: 1, MeanEmployees: 5, MeanNewEmployees: 1, MaxEmployees: 50,
					}},
				})
				defer simulation.Close()
				simulation.NextMonth()
				ask(simulation, 1000)
			}()
		}
		runs.Wait()
	}
}
```

**The right answer.** Each call returns `ErrUnknown`, as the package documents, and the program ends
normally. The package also says that goroutines may share a run, and that separate runs go in parallel.

**What it did.** In 10 runs of 10, it died within 0.2 s with exit code 2 and
`fatal error: found bad pointer in Go heap (incorrect use of unsafe or cgo?)`. A harness can't recover
from that, so it loses every run in the process.
- `Firm(100)`, one past the last firm, does the same. Other programs sometimes died with
  `fatal error: found pointer to free object`.
- With `Firm(0)`, `Workplace(None)` and `Registration(None)` in its place, 5 runs of 5 ended normally.
- The recursion only makes it quick. A harness that looked up each firm and then its `Parent`, which is
  `None` for an independent firm, with a goroutine for each, died in 3 of 14 tries, after 11 to 34 s.
  It was never seen with a single run on a single goroutine.

### What else was tried
All of it went through the Go package, and none of it showed a bug.
- How often each of the nine kinds of event happens, against `Truth.Rates`, for 300,000 firms under
  shocks. All were within 2%. Mean staff at 13 extremes, and the shares of delays, losses and flaws,
  were as set. Only delay weights as small as 5e-324 were drawn unevenly.
- Shocks that cancel, reforms that change nothing, rescaled weights and the largest limits.
- Profiling, signals, changing the settings after `New`, and `Close` during a month. Memory stayed level
  over 500,000 months, and over 450,000 simulations that were closed, refused or given tiny limits.
- A century of 20,000 firms, long chains of owners that merge or collapse, firms in 1,000 industries,
  and a year's backlog of monthly returns released at once. No month took over 4.5 s.
- README.md's sample harness runs, and its table of growth is right to within 2 points.

### For the owner to decide
"The shops" are as in the first review.

1. **A reopening is easy to tell from a birth at an old address.** A birth takes the latest vacancy, so
   it follows a closure at once. Over five years of the shops with `Reopening` 0.02, all 16,760 births
   at an old address came in the month after it was vacated, and 93% of the 8,995 reopenings came
   later. So a method can score well by that gap alone, as it might not on a real register.
2. **Larger workplaces shrink to pay for those with one employee,** since what the lower limit adds is
   taken from the rest, as NOTES.md says. With 200,000 workplaces, mean staff 2, `Volatility` 0.04 and
   `Growth` 0, those that began with ten or more lost 49% of their staff in ten years. With mean staff
   6, they lost 7%. The total is right, but a study of growth by size would find a trend nobody set.
3. **Small workplaces vary far more than `Volatility` says,** since staff is whole. At 0.04, the standard
   deviation of a month's log growth was 0.145 with two employees, 0.082 with five and 0.042 with 30.
4. **With high `Volatility` and no real maximum, most runs shrink at `Growth` 0,** since the average
   rests on a few that soar. With 2,000 workplaces of mean staff 40 and a maximum of a billion, the
   median of 100 seeds lost 8% in ten years at 0.2, 32% at 0.3 and 86% at 0.5. At 0.1 it lost nothing.
