# Reviews

## 2027-01-08, at 16db927
**No bug was found.**

### What was tried
All of it went through the Go package, on a release build.
- 6,000 random settings for up to 60 months each, with rates from 0 to 1, empty industries, tied staff,
  maximums from 1 to a billion, extreme delay weights, overlapping shocks, reforms and backlogs. A
  separate model replayed the events, and checked owners, loops, addresses, links, main industries,
  rates, counts, records and 177,685 reopenings. Each run was also compared with itself under perfect
  reporting, and with no backlog.
- Not-a-number, infinite and negative settings, shocks at the ends of an int64, and 300 neighbouring seeds.
- 3,010 memory limits from 1 byte up, 20,000 open simulations, and 64 running at once, half under a limit.
- A million firms, 20,000 industries, 480,000 shocks, 1,200 delay weights, one huge firm, mass
  reopenings, and growth against both limits. No month took over 2.5 s.
- The small caller with odd options. Its two tables are those in README.md.

### For the owner to decide
Each of these could be what's wanted, but could mislead a harness. "The shops" are the small caller's
first industry, with 100,000 firms, seed 1 and perfect reporting.

1. **A subsidiary that ends is first said to have become independent.** Just before its `FirmEnded`
   comes a `ParentChanged` to None, and the office gets a `ParentDeclared` to match. Over ten years of
   the shops, that's 4,708 of the 7,455 times that a firm "became independent". So a replay never sees
   a firm end as a subsidiary, and its record has no last parent. README.md and NOTES.md don't say so.
2. **Address reuse stops many reopenings.** README.md says "fewer", but not by how much. Over five years
   of the shops with `Reopening` 0.02, there are 12,609 at `AddressReuse` 0, 8,995 at the small
   caller's 0.3, and 930 at 1.
3. **Diversifying branches swamp a small industry,** since they go to every industry equally, as
   NOTES.md says. Put 100 firms with the same rates beside the shops. After ten years that industry has
   2,135 workplaces at `Diversification` 0.2, and 106 at 0.
4. **`Duplication` makes the office hear sooner than `Delays` says,** since the earlier copy is the
   original. With `Delays` {1, 1}, 50% of notices first arrive on time at `Duplication` 0, 62% at 0.5
   and 75% at 1.
5. **Even perfect notices don't tell the order of two transfers in one month.** Over ten years of the
   shops, applying the 81,823 transfers as they arrive leaves the wrong owner 20 times.
6. **A noisy staff figure can exceed `MaxEmployees`,** which shows that it's wrong. With mean staff 40,
   a maximum of 50 and `StaffNoise` 0.1, 29% of employment returns are over 50.
7. **A shock to one industry changes the others' random draws too,** even with no `Diversification`.
   With two industries of 10,000 shops, doubling the first's `Death` in month 1 takes the second's
   births in month 2 from 107 to 84. So one pair of runs can seem to show a spillover.

### What's called proved
A scratch copy with all five of these slips still proved every claim, though it failed 22 tests:
- A workplace's staff is set to 1 as it closes, so it loses its last staff.
- The market sets a reopened workplace's staff to 1.
- A buyout's new firm has no predecessor, so it's counted as a birth.
- The post drops one due notice a month, before the backlog sees it.
- A number is withdrawn with the wrong date.
