# Reviews

## 2027-01-08, at b62e9b0: no bug found

### What was tried
All of it was on the built server.
- **Rules.** 48,400 replies to all six reports, against a separate model with exact fractions. The 400
  games were full of ties, circles and repeats, and used every option but `after`. They all agreed, apart
  from which way a percentage goes at an exact half (6 below).
- **Input.** Years 0 and 9999, offsets, leap seconds, non-ASCII text, huge numbers, lines of 1,024 and
  1,025 bytes, a last line cut short, strangers, the other role's key, and 20 ways to set the keys.
- **Saving.** Eight kills and shutdowns under four senders lost none of 394,900 confirmed entries, as read
  back by the pages of `UNCLAIMED`. Six senders raced for 3,000 ids, and each id had one winner. Also full
  memory, a file that can't grow, damaged files, a folder replaced in use or reached by a link, and two
  servers on one folder.
- **Size.** An entry with 300,000 tied contacts, a chain of 100,000 friends, one friend with 100,000
  guests, a slow reader, and senders at work while reports ran out of memory.

### For the owner to decide
None of these breaks a written rule, but each could hurt a user. The worst comes first.

1. **Rounding can reverse a ranking, even at `decimals=2`.** Ann sees `banner` 200 times and then `video`
   100 times, a minute apart, and enters. `RANK recency` gives banner 66.4% and video 33.6%. With
   `decimals=2`, banner gets 1% and video 99%. At `decimals=1`, 20 and 10 views turn banner's 66.6% into
   0%. Each share is within a unit, as the ticket asks, but a campaign's sum isn't, and the reply gives no
   warning. Should a campaign's part of an entry stay within a unit too?
2. **Ties always favor the same name.** 1,000 people each see `a`, `b` and `c` at one moment, and enter.
   `RANK recency decimals=2` gives 34%, 33% and 33%, and `decimals=0` gives `a` everything. Even without
   `decimals`, `a` is placed first and the others second. Should ties be spread over the entries?
3. **Bots can time out a report, and `without` can't name them all.** Each of 20,000 tokens enters and
   invites the next, and none sees an ad. `COMPARE` gives `timed-out`, and takes 36 s for 10,000. README.md
   warns of a large circle, but says that time goes by the entries' steps, and these have none. After four
   such requests, whose planners had hung up, an `EXPLAIN` waited 119 s for its turn. Is that acceptable?
4. **A journal that's cut short after a crash loses confirmed events.** Save 1,000 entries, `kill -9`, and
   cut the journal's data in half, as a bad copy might. The server starts with 450, and logs only that it
   removed 625 bytes. After a clean stop, it refuses to start instead. With its folder gone, it logs a
   warning and starts empty. Should README.md cover backups, and the `DATA_THERE=1` that the log suggests?
5. **One token can buy a ranking.** A token that sees `a` and enters 99 times gives it 99%, against one
   honest entry for `b`. `BUSIEST` and `without` are the only defense. Should entries be capped?
6. **A percentage at an exact half can go either way.** Of 2,000 entries, 751 print as 37.5 (37.55), and in
   the same reply 125 print as 6.3 (6.25). Should halves always go up, as a client would expect?
7. **`BUSIEST` fails before memory is full.** With `STET_MEMORY=200M` and UUIDs for names, it gives
   `out-of-memory` at 2.4 million events, while senders are served until 2.7 million. README.md's advice is
   to ask for less, but `BUSIEST` takes no options. Is raising the limit enough of a remedy?
8. **Wrong keys of 16 bytes aren't slowed,** as README.md says. One local client tried 12,000 a second.
   Is it enough to tell operators to use random keys?
