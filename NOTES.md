# Notes

## Open questions
- Do two contacts tie in rounding if their unrounded shares are the same number of millionths, though one
  is a minute newer? They're taken to, so the earlier one is rounded up. The rounding ticket's case 1 says
  otherwise. It has the last 34 of video's 100 views rounded up, but the 65th to 68th all have 3360, so the
  65th and 66th get the units in place of the 67th and 68th. No campaign's credit depends on it.

## Rules that must always hold
1. Under every rule, an entry's whole-number shares add up to exactly one entry's worth.
2. A contact after the entry, or outside its lookback window, earns nothing. Times in the same
   microsecond are one moment.
3. Circular invitations never create extra credit. A circle may change who's paid, but never the total.
4. Whoever is left out, each entry of a report's period is exactly one of these: shared in full among
   campaigns, unclaimed, or left out.
5. An event that was confirmed is never lost, and one that's sent again never counts twice.
6. The order in which events arrive never changes a report, except that of two different entries with
   one id, the first to arrive is kept.
7. Only senders can add events, and only planners can read reports.
8. A token that's left out has no effect on a report, apart from the count in `left-out`. No credit goes
   to its contacts or through its invitations.
9. A view that's older than the view window earns nothing, however many invitations away it is. With
   `prefer=clicks`, nor does any view of an entry that has a click behind it.
10. Discounting views loses no credit unnoticed. A claimed entry is still shared in full, only
    `view-window` can make an entry unclaimed, and the changes in `VIEWS` add up to minus one entry's
    worth for each dropped entry.
11. With `decimals`, every share is a multiple of the unit, and is less than one unit from its unrounded
    share, however many invitations away its contact is. Each campaign's part of an entry is less than one
    unit from its unrounded part too.
12. A campaign's credit in a report is the sum of its shares in `EXPLAIN` for the report's entries, with
    the same options.
13. `UNCLAIMED` lists exactly the entries that `RANK` counts as unclaimed, with the same options.
14. A percentage is the exact ratio to the nearest tenth, with halves going up.

## Other rules
- A click counts the same as a view, unless the request discounts views.
- A view's age is measured at the entry, even if a friend saw it. One that's exactly a view window old
  counts.
- A view that's too old or set aside for one entry may still earn from another.
- A click that couldn't earn from an entry, such as a left-out token's, sets none of its views aside.
- `view-weight` is written in digits alone, with no sign or `%`.
- An invitation keeps its full weight under `view-weight`, even if only views are behind it.
- Both of the rankings in `VIEWS` come from the same saved events, even while senders add more.
- Word of mouth isn't a claimant. An invitation that leads back to no ad is passed over, and the entry's
  other steps share all of its credit. So every rule leaves the same entries unclaimed.
- An invited entrant's first contact is the earliest ad anywhere behind the entry, even a friend's.
- An invitation doesn't start a new window. The friend's ads have to be inside the entry's own.
- A chain of invitations is followed to its source, however long it is.
- A token may enter any number of times. Each entry id is worth a whole entry, and one contact can earn
  from several entries. There's no cap, but a planner can leave tokens out of a request.
- Senders share entry ids, so two can report one entry, and one can take an id that another needs.
- The server won't start if any sender's or planner's key is under 16 bytes.
- Both ends of a window are inside it: a contact at the moment of the entry counts, and so does one
  that's exactly a window old.
- Times are the senders', kept to the microsecond. The server's clock isn't consulted, so a time in
  the future is accepted.
- An event that's already saved with a time in a leap second stays as it was saved, in the next second.
  Sending it again gets `bad-time`.
- Two events with the same words and time are one event, even from different senders.
- Names are case-sensitive, and a campaign exists as soon as an event names it.
- For `first`, `last` and `EXPLAIN`, at one moment invitations come before views, and views before clicks.
  Then steps go by name.
- If remainders tie under `recency`, as they do whenever two steps' weights are equal, a leftover unit goes
  to a contact before an invitation, then to the earlier step, and then by name. "Earlier" goes by time
  alone, so at one moment names come before view or click. If the names are the same too, the click gets it.
- If remainders tie under `decimals`, the entrant's own contact comes before a friend's, and then they go
  in `EXPLAIN`'s order. Campaigns that tie go by their first contacts in that order.
- Inviting oneself is accepted, and has no effect.
- A report lists each campaign that's a step of one of its entries, even if it earns nothing.
- Campaigns that tie share a place, are listed by name, and the next place is skipped.
- `COMPARE` lists the largest swing first, and `UNCLAIMED` goes in the order of the ids' bytes.
- A percentage is of the campaigns' credit, which leaves out unclaimed entries.
- `moved` compares campaigns' totals, so a gain on one entry cancels a loss on another.
- Four reports run at once, and another waits up to two minutes for its turn.
- A report runs on when its planner hangs up, so that a client that half-closes gets its reply.
- A silent connection is closed after 30 seconds, or after five minutes once it has signed in.
