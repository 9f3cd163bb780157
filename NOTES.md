# Notes

## Rules that must always hold
1. Each entry of a report's period is exactly one of these: shared in full among campaigns, unclaimed,
   or left out. Its whole-number shares then add up to exactly one entry's worth, under every rule and
   with any options. So a circle of invitations may change who's paid, but never the total.
2. A contact earns nothing if it's after the entry or outside its lookback window, however many
   invitations away it is. Nor does a view that's older than the view window, or with `prefer=clicks`,
   any view of an entry that has a click behind it.
3. Of the discounts on views, only `view-window` can make an entry unclaimed. The changes in `VIEWS` add
   up to minus one entry's worth for each entry that it drops.
4. A token that's left out has no effect on a report, apart from the count in `left-out`. No credit goes
   to its contacts or through its invitations.
5. With `decimals`, every share is a multiple of the unit. Each share, a friend's included, and each
   campaign's part of an entry is less than one unit from its unrounded amount.
6. With the same options, the reports agree. A campaign's credit is the sum of its shares in `EXPLAIN`
   for the report's entries, and `UNCLAIMED` lists exactly the entries that `RANK` counts as unclaimed.
7. A percentage is the exact ratio to the nearest tenth, with halves going up.
8. An event that was confirmed is never lost or changed. Neither a repeat nor the order of arrival ever
   changes a report, except that of two different entries with one id, the first to arrive is kept.
9. Only senders can add events, and only planners can read reports.

## Other rules
Events:
- Two events with the same words and time are one event, even from different senders.
- Senders share entry ids, so two can report one entry, and one can take an id that another needs.
- Names are case-sensitive, and a campaign exists as soon as an event names it.
- Times are the senders'. The server's clock isn't consulted, so a time in the future is accepted.
- Inviting oneself is accepted, and has no effect.

Credit:
- Both ends of a window are inside it: a contact at the moment of the entry counts, and so does one
  that's exactly a window old.
- A token may enter any number of times, and each entry id is worth a whole entry. One contact can earn
  from several entries, and a view that's too old or set aside for one may still earn from another.

Ties:
- For `first`, `last` and `EXPLAIN`, at one moment invitations come before views, and views before clicks.
  Then steps go by name.
- If remainders tie under `recency`, as they do whenever two steps' weights are equal, a leftover unit goes
  to a contact before an invitation, then to the earlier step, and then by name. "Earlier" goes by time
  alone, so at one moment names come before view or click. If the names are the same too, the click gets it.
- Under `decimals`, remainders are those of the unrounded shares in whole millionths, so contacts with the
  same unrounded share tie even if one is newer. In a tie, the entrant's own contact comes before a
  friend's, and then they go in `EXPLAIN`'s order. Campaigns that tie go by their first contacts in that
  order.
- In a ranking, campaigns that tie share a place, are listed by name, and the next place is skipped.

Reports:
- A report lists each campaign that's a step of one of its entries, even if it earns nothing.
- `COMPARE` lists the largest swing first, and `UNCLAIMED` goes in the order of the ids' bytes.
- A percentage is of the campaigns' credit, which leaves out unclaimed entries.
- `moved` compares campaigns' totals, so a gain on one entry cancels a loss on another.
- A period includes `from` and not `before`. It's empty if they're equal, and refused if `before` is earlier.
- `view-weight` is written in digits alone, with no sign or `%`.

Connections:
- Commands are in capitals. Any spaces or tabs separate words, and a line may end in CR LF.
- A connection keeps its role, and a second `AUTH` gets `unknown-command`.
- Four reports run at once, and another waits up to two minutes for its turn.
- A report runs on when its planner hangs up, so that a client that half-closes gets its reply.
- A silent connection is closed after 30 seconds, or after five minutes once it has signed in.
