# Notes

## Open questions
SPEC.md is silent on these. Each says what the program does today.
- **Should a click count for more than a view?** They count the same.
- **Is word of mouth a claimant?** No. An invitation that leads back to no ad is passed over, and
  the entry's other steps share all of its credit. So every rule leaves the same entries unclaimed.
- **Whose is the first contact of an invited entrant?** It's the earliest ad anywhere behind the
  entry, even if it was the friend who saw it.
- **Does an invitation start a new lookback window?** No. The friend's ads have to be inside the
  entry's own window too.
- **May one token enter more than once?** Yes. Each entry id is worth a whole entry, and one contact
  can earn from several entries.
- **Should a chain of invitations be cut off at some depth?** It isn't, since SPEC.md says to follow
  it to its source. A limit would keep a long chain of bots from making a report time out.
- **Should a report stop when its planner hangs up?** It runs on, so four slow ones that were given
  up on keep everyone waiting for two minutes. Stopping it would also cut off a client that closes
  only its sending side and then reads, as `nc -N` does, since the two look the same to the server.
- **May a circle of invitations change which campaign is paid?** It may, if one of them opens a new
  chain, though the entry is worth no more. Ignoring all of a circle's invitations would lose real chains.
- **Do times need to be finer than a microsecond?** Further digits are dropped, so a contact that's
  after its entry, but in the same microsecond, earns.
  Such times could be refused, or saved in a new layout.
- **Should each sender have entry ids of its own?** They share them, so two senders can report one
  entry. But one can also take an id that another needs, or learn from `conflict` that it's taken.

## Rules that must always hold
1. Under every rule, an entry's whole-number shares add up to exactly one entry's worth.
2. A contact after the entry, or outside its lookback window, earns nothing.
3. Circular invitations never create extra credit.
4. Whoever is left out, each entry of a report's period is exactly one of these: shared in full among
   campaigns, unclaimed, or left out.
5. An event that was confirmed is never lost, and one that's sent again never counts twice.
6. The order in which events arrive never changes a report, except that of two different entries with
   one id, the first to arrive is kept.
7. Only senders can add events, and only planners can read reports.
8. A token that's left out has no effect on a report, apart from the count in `left-out`. No credit goes
   to its contacts or through its invitations.

## Other rules
- Both ends of a window are inside it: a contact at the moment of the entry counts, and so does one
  that's exactly a window old.
- Times are the senders', kept to the microsecond. The server's clock isn't consulted, so a time in
  the future is accepted.
- An event that's already saved with a time in a leap second stays as it was saved, in the next second.
  Sending it again gets `bad-time`.
- Two events with the same words and time are one event, even from different senders.
- Names are case-sensitive, and a campaign exists as soon as an event names it.
- At one moment, invitations come before views, and views before clicks. Then steps go by name.
- If remainders tie under `recency`, a leftover unit goes to a contact before an invitation, then to
  the earlier step, and then by name.
- Inviting oneself is accepted, and has no effect.
- A report lists each campaign that's a step of one of its entries, even if it earns nothing.
- Campaigns that tie share a place, are listed by name, and the next place is skipped.
- `COMPARE` lists the largest swing first, and `UNCLAIMED` goes in the order of the ids' bytes.
- A percentage is of the campaigns' credit, which leaves out unclaimed entries.
- `moved` compares campaigns' totals, so a gain on one entry cancels a loss on another.
- Four reports run at once, and another waits up to two minutes for its turn.
- A silent connection is closed after 30 seconds, or after five minutes once it has signed in.
