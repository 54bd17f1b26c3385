# Notes

## Open questions
None.

## Rules that must always hold
1. Mergers and splits alone never change total employment.
2. Every open workplace has exactly one owner, and that firm is open.
3. No firm ever owns itself, directly or through others.
4. An identifier is never reused, and what has closed stays closed. A withdrawn registration number
   stays withdrawn.
5. A firm's main industry changes only after another has led its employment for the set period.
6. The true history leaves nothing out: every old identity is linked to its successors, and every
   notice can be traced to what really happened. A link is never lost or altered.
7. The same seed and settings give the same run. The reporting settings, reforms and backlogs never
   change the true economy.
8. An industry's employment grows on average as the `Growth` in force says, so far as its workplaces'
   limits allow, and no workplace ever leaves those limits: 1 employee, and its industry's maximum.
9. No two open workplaces ever share an address.
10. A shock or a reform changes no report before its first month.
11. A backlog only delays. With or without it, the same notices are lost, and the same fall due each
    month with the same flaws. Each copy that's due has arrived once or is waiting, and no report
    after month 0 exceeds its capacity.
12. A marked duplicate never comes in an earlier month than its original.
13. A firm reopens at most once, and only in the 24 months after its death.
14. Each firm that reopens is linked to the new one. Nothing else in its record changes.
15. No call brings down the harness, whatever identifier it's given and however many runs go side by
    side.
16. The truth and the office are told that a firm became independent only if it really did.

## Other rules
These are the ones that neither SPEC.md nor README.md gives.

### A month's events
- In a month, workplaces grow first. Then the other events happen in a random order, and last, main
  industries are reviewed.
- Events are drawn for what was open, or could reopen, when the month began. One falls through if its
  subject or buyer has since closed, if the buyer is the target or is owned by it, or if a parent would
  acquire its own subsidiary. So at high rates, or in a tiny industry, fewer happen than the rate
  suggests.
- Births are in proportion to an industry's open firms, so it has none while it has no firms.
- A firm's chance of death or of a deal doesn't depend on its age or size.
- By the chance `Diversification`, a buyer or a branch's industry is drawn from the whole economy. Such
  a buyer is equally likely to be any firm. Such an industry, which can still be the branch's own, is
  drawn in proportion to open workplaces when the month began, so an industry with none gets none.

### Firms
- A new firm has one workplace, unless a deal made it. It's independent, and starts in its largest
  industry with no months of leading carried over.
- A firm's own workplaces decide its main industry, and its subsidiaries' don't. An industry leads only
  if it has more of their employees than any other, so a tied month starts the count again.
- A firm's last workplace closes only with the firm. A spin-off takes from one workplace to half of
  them, so a firm with one can't split.
- Subsidiaries stay behind in a spin-off. When a firm ends, they pass to its successor. If it died,
  they pass to its parent, or become independent.
- A firm's own end gives it no `ParentChanged` or `ParentDeclared`.
- Whether a firm died with one workplace goes by the moment of its death, so a branch that it lost or
  gained earlier in that month counts as lost or gained.

### Workplaces
- A workplace never changes its industry or address.
- The sizes of starting firms, and the staff that a workplace opens with, are drawn from geometric
  distributions. Staff is capped at its industry's maximum and still has the mean that was set, so
  the nearer that is to the maximum, the more workplaces open at the maximum.
- What the limits on staff add or take away is shared among the industry's workplaces that have room,
  in proportion to their staff.
- An address is vacant from the month after its workplace closes, and goes to the first new workplace
  or reopening that takes it. It isn't held for a firm that might reopen, and of two dead firms that had
  it, the first to reopen gets it. By the chance `AddressReuse`, a new workplace takes one of the vacant
  addresses that its industry vacated, each equally likely, however long it has been vacant. If there's
  none, it gets a new one.

### Notices
- The office sees firms' true identifiers, as it would company numbers, but only registration numbers
  for workplaces. It's never told of a firm's successor.
- The starting firms have events and notices in month 0, but don't count as births or openings.
- The office learns of growth only from a workplace's later notices. Employment returns are filed by
  all open workplaces together, in each month that's a multiple of the `ReturnMonths` in force.
  That's counted from month 0, and not from a reform.
- Each notice is delayed and garbled on its own, so a closure can arrive before its opening. A
  duplicate repeats its original's industry and staff, but may have another date. With one industry,
  nothing is miscoded.
- A noisy staff figure is rounded, and is at least 1, so strong noise overstates the smallest
  workplaces on average.
- In a backlog, every copy that's due in the same month has the same chance of each place in the
  queue. If a duplicate draws a place ahead of its original, the two change places. Under a `Capacity`
  that's never reached, nothing queues, and each report is just as with no limit, even in its order.

### Settings and runs
- A negative `Capacity` is refused even under `Stopped`.
- A shock with no `Rate` is refused, as `shocks[0].rate`. One with an unknown industry is refused as
  `shocks[0].industries`, without the position in that list.
- Across all runs, 256 calls go on at once, or two per processor if that's more. Others wait their turn.
- A seed repeats its run with the same build. Another version of this library or of Stet may differ.
