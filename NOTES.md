# Notes

## Open questions
SPEC.md is a short brief. These are the readings that were chosen, for the owner to confirm.

- **Does a tie count as leading?** No. An industry leads only if it has more of the firm's employees
  than any other, so a tied month starts the count again. The months have to be consecutive.
- **Whose employment decides a main industry?** That of the firm's own workplaces, and not its
  subsidiaries'.
- **What is a takeover?** Any of three deals: a merger (the buyer absorbs the target), an
  acquisition (the target lives on as a subsidiary) or a buyout (a new firm replaces the old one).

## Rules that must always hold
1. Mergers and splits alone never change total employment.
2. Every open workplace has exactly one owner, and that firm is open.
3. No firm ever owns itself, directly or through others.
4. An identifier is never reused, and what has closed stays closed.
5. A firm's main industry changes only after another has led its employment for the set period.
6. The true history leaves nothing out: every old identity is linked to its successors, and every
   notice can be traced to what really happened.
7. The same seed and settings give the same run, and the reporting settings never change the true
   economy.
