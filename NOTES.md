# Notes

## Open questions
SPEC.md is silent on these. Each says what the program does today.
- **Should a click count for more than a view?** They count the same.
- **Is word of mouth a claimant?** No. An invitation that leads back to no ad is passed over, and
  the entry's other steps share all of its credit. So every rule leaves the same entries unclaimed.
- **Whose is the first contact of an invited entrant?** It's the earliest ad anywhere behind the
  entry, even if it was the friend who saw it.
- **Does an invitation start a new lookback window?** No. The friend's ads have to be inside the
  entry's own window too.
- **May one token enter more than once?** Yes. Each entry id is worth a whole entry, and one contact
  can earn from several entries.

## Rules that must always hold
1. Under every rule, an entry's whole-number shares add up to exactly one entry's worth.
2. A contact after the entry, or outside its lookback window, earns nothing.
3. Circular invitations never create extra credit.
4. Every entry in a report is either shared among campaigns or counted as unclaimed, and never both.
5. An event that was confirmed is never lost, and one that's sent again never counts twice.
6. The order in which events arrive never changes a report.
7. Only senders can add events, and only planners can read reports.
