# Reviews

## 2027-01-08, at b62e9b0: no bug found

### What was tried
All of it was on the built server.
- **Rules.** 48,400 replies to all six reports, against a separate model with exact fractions. The 400
  games were full of ties, circles and repeats, and used every option but `after`. They all agreed, apart
  from which way a percentage goes at an exact half (6 below).
- **Input.** Years 0 and 9999, offsets, leap seconds, non-ASCII text, huge numbers, lines of 1,024 and
  1,025 bytes, a last line cut short, strangers, the other role's key, and 20 ways to set the keys.
- **Saving.** Eight kills and shutdowns under four senders lost none of 394,900 confirmed entries, as read
  back by the pages of `UNCLAIMED`. Six senders raced for 3,000 ids, and each id had one winner. Also full
  memory, a file that can't grow, damaged files, a folder replaced in use or reached by a link, and two
  servers on one folder.
- **Size.** An entry with 300,000 tied contacts, a chain of 100,000 friends, one friend with 100,000
  guests, a slow reader, and senders at work while reports ran out of memory.

### For the owner to decide
None of these breaks a written rule, but each could hurt a user. The worst comes first.

1. **Rounding can reverse a ranking, even at `decimals=2`.** Ann sees `banner` 200 times and then `video`
   100 times, a minute apart, and enters. `RANK recency` gives banner 66.4% and video 33.6%. With
   `decimals=2`, banner gets 1% and video 99%. At `decimals=1`, 20 and 10 views turn banner's 66.6% into
   0%. Each share is within a unit, as the ticket asks, but a campaign's sum isn't, and the reply gives no
   warning. Should a campaign's part of an entry stay within a unit too?
2. **Ties always favor the same name.** 1,000 people each see `a`, `b` and `c` at one moment, and enter.
   `RANK recency decimals=2` gives 34%, 33% and 33%, and `decimals=0` gives `a` everything. Even without
   `decimals`, `a` is placed first and the others second. Should ties be spread over the entries?
3. **Bots can time out a report, and `without` can't name them all.** Each of 20,000 tokens enters and
   invites the next, and none sees an ad. `COMPARE` gives `timed-out`, and takes 36 s for 10,000. README.md
   warns of a large circle, but says that time goes by the entries' steps, and these have none. After four
   such requests, whose planners had hung up, an `EXPLAIN` waited 119 s for its turn. Is that acceptable?
4. **A journal that's cut short after a crash loses confirmed events.** Save 1,000 entries, `kill -9`, and
   cut the journal's data in half, as a bad copy might. The server starts with 450, and logs only that it
   removed 625 bytes. After a clean stop, it refuses to start instead. With its folder gone, it logs a
   warning and starts empty. Should README.md cover backups, and the `DATA_THERE=1` that the log suggests?
5. **One token can buy a ranking.** A token that sees `a` and enters 99 times gives it 99%, against one
   honest entry for `b`. `BUSIEST` and `without` are the only defense. Should entries be capped?
6. **A percentage at an exact half can go either way.** Of 2,000 entries, 751 print as 37.5 (37.55), and in
   the same reply 125 print as 6.3 (6.25). Should halves always go up, as a client would expect?
7. **`BUSIEST` fails before memory is full.** With `STET_MEMORY=200M` and UUIDs for names, it gives
   `out-of-memory` at 2.4 million events, while senders are served until 2.7 million. README.md's advice is
   to ask for less, but `BUSIEST` takes no options. Is raising the limit enough of a remedy?
8. **Wrong keys of 16 bytes aren't slowed,** as README.md says. One local client tried 12,000 a second.
   Is it enough to tell operators to use random keys?

## 2027-01-08, at a519d8b: two bugs

### What was tried
All of it was on the built server, and went where the review above hadn't.
- **Rules.** 12,000 `EXPLAIN` replies against a separate model with 120 digits, at ages that aren't whole
  half-lives, with offsets, microseconds and a restart in each game. Also `RANK`'s sums, and `UNCLAIMED`
  with `after`. They all agreed. Ties that were built on purpose didn't (bug 2).
- **Size.** Games of honest players who invite each other (bug 1), a million campaigns, and an entry with
  three million steps. No sender waited more than 0.4 s during those last two.
- **Connections.** The real idle limits, lines split across packets, CRLF, half-closes, a line that's too
  long among 220,000, names that look like options or HTTP, large replies that go unread under a memory
  limit, and a shutdown with requests queued.
- **Saving.** Restarts with memory full, five signals, ten copies of the folder while a sender wrote, and
  moving one folder between this build and ea7748f's. No confirmed entry was lost. On 900,000 events, both
  builds gave the same replies without `decimals`, about as fast.

### Bugs
1. **`UNCLAIMED` times out on a small game with no bots, where every entrant saw an ad.** 5,000 players
   each see an ad and enter, once a day for four weeks. Every other day or so each invites a friend, mostly
   from their own group of 25. That's about 350,000 events:

       awk 'BEGIN { srand(1); for (d = 1; d <= 28; d++) for (p = 0; p < 5000; p++) {
         t = sprintf("2027-01-%02dT%02d:", d, rand() * 24)
         print "VIEW p" p " c" p % 10, t "00:00Z"
         print "ENTER p" p " e" p "-" d, t "05:00Z"
         friend = rand() < 0.8 ? p - p % 25 + int(rand() * 25) : int(rand() * 5000)
         if (rand() < 0.5) print "INVITE p" p " p" friend, t "10:00Z" } }'

   - Right answer: `OK 0`, in seconds, since each entrant's own view is five minutes old. `UNCLAIMED
     window=1h` says so in 0.3 s, and a longer window can't make an entry unclaimed.
   - What it did: `UNCLAIMED` gave `ERR timed-out` after two minutes. So did the last day alone, with
     `from=2027-01-28T00:00:00Z`.

   README.md says that time goes by the entries' steps, but this report prints no step. Its only examples
   are bots and floods, and here the busiest token has 102 events, so there's nobody to leave out.

2. **With `view-weight`, a tie's leftover unit can go to the later step.** It's one millionth, but
   `decimals` can make it a tenth of an entry, and it swaps two places.

       CLICK ann poster 2027-01-01T00:00:00Z
       VIEW ann banner 2027-01-08T00:00:00Z
       VIEW ann video 2027-01-14T00:00:00Z
       ENTER ann e1 2027-01-14T00:00:00Z

   - Right answer: `EXPLAIN e1 view-weight=50` gives poster `recency=262368` and banner 262367. The click
     is exactly one half-life older than a view of half its weight, so both are due 262367.52…, and NOTES.md
     gives a tie to the earlier step. `RANK recency view-weight=50 decimals=1` then has poster second with
     300000, and banner third with 200000.
   - What it did: poster got 262367 and banner 262368. That ranking had banner second with 300000, and
     poster third with 200000.

   With the last two events on each day from January 9 to 29, it went wrong on the 14th, 23rd and 28th.

### For the owner to decide
1. **A popular game can't be ranked at the default window.** On bug 1's events, `RANK last` times out too,
   and one entry of the last day has 39,000 steps. `RANK last` and `COMPARE` also do if 20,000 players each
   enter once and invite ten others at random, though 50,000 who each invite five take 7 s. `window=7d`
   gets an answer, but to another question. This is the limit that README.md gives, reached with no bots.
   Should such a game be supported, or should README.md warn of it?
2. **Which of two steps at one moment is "earlier" in a tie?** NOTES.md puts views before clicks, but a
   leftover unit goes by name alone. With a click on `a` and views of `b` and `c` at one moment, `EXPLAIN`
   lists `a` last and gives it 333334, or the whole entry at `decimals=0`. A test expects that order, so
   it looks deliberate. Should NOTES.md say so?
