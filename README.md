# Contest Entry Credit Splitter

An advertising agency promotes a prize game through banners, posters and friends' invitations. Most
players meet several of those before they enter, so every channel claims the same entries, and the
claims add up to more entries than there were.

This server shares each entry among the campaigns that led to it, so that it's counted once. *Senders*,
such as the game's site and the ad servers, report views, clicks, invitations and entries over TCP, with
an anonymous *token* for each person. The agency's *planners* then ask how the campaigns rank under three
rules, how much the choice of rule matters, and which entries no campaign can claim.

## Try it
Run these steps in one bash shell, from the project's top.

**Start the server,** with a random key for a sender and another for a planner.

```bash
stet build
sender_key=$(od -An -N16 -tx1 /dev/urandom | tr -d ' ')
planner_key=$(od -An -N16 -tx1 /dev/urandom | tr -d ' ')
SENDER_KEYS=site:$sender_key PLANNER_KEYS=pat:$planner_key tmp/main --listen 127.0.0.1:7400 &
pid=$!
sleep 1
```

After the build's own lines, the server prints these, though not always in this order. It's ready once it
says `listening`. The other three lines are its log. They say that this is a new game with no backup,
which is to be expected here, and [Backups](#backups) says what to do for a real one.

```text
app: WARNING: the data folder has no store, so the server is starting with no data. From now on, set DATA_THERE=1, and it will refuse to start if its data is missing
backup: the server doesn't know of any backup outside this machine. stet deploy backup writes out/backup, which copies a running store. Set BACKUP_SENT to the folder where out/backup send writes its receipt (stet doc BACKUPS, Sending backups off the machine), or to none if this data needs no backup
listening on 127.0.0.1:7400
journal: state wasn't in data, so a new empty one was created there
```

**Send some events.** Ann sees a poster, invites Bob, and later clicks a banner. They both enter, and so
does Cy, who saw nothing. The server answers each line with `OK`, beginning with the one that signs in.

```bash
exec 3<> /dev/tcp/127.0.0.1/7400
echo "AUTH sender $sender_key
VIEW ann poster 2027-01-01T09:00:00Z
INVITE ann bob 2027-01-02T09:00:00Z
CLICK ann banner 2027-01-08T09:00:00Z
ENTER ann e1 2027-01-08T09:05:00Z
ENTER bob e2 2027-01-08T10:00:00Z
ENTER cy e3 2027-01-08T11:00:00Z" >&3
head -n 7 <&3 | xargs
```
```text
OK OK OK OK OK OK OK
```

**Rank the campaigns.** This function signs in as a planner, sends a query, and prints the reply. A report
begins with `OK` and the number of lines that follow.

```bash
ask() {
  exec 3<> /dev/tcp/127.0.0.1/7400
  printf '%s\n' "AUTH planner $planner_key" "$1" >&3
  read -r <&3
  read -r status count <&3
  echo "$status $count"
  if [ "$status" = OK ]; then head -n "$count" <&3; fi
}
ask 'RANK last'
```
```text
OK 3
total entries=3 unclaimed=1 credit=2000000
1 banner credit=1000000 percent=50.0 invited=0
1 poster credit=1000000 percent=50.0 invited=1000000
```

Credit is in millionths of an entry, so the two claimed entries are worth 2000000. The `last` rule gives
Ann's entry to the banner, and Bob's to the poster. `invited` says that the poster's credit came through an
invitation. The two campaigns tie, so both are in place 1.

**Compare the three rules.**

```bash
ask COMPARE
```
```text
OK 6
total entries=3 unclaimed=1 credit=2000000
moved first last credit=1000000 percent=50.0
moved first recency credit=666667 percent=33.3
moved last recency credit=333333 percent=16.7
campaign banner claims=1 first=0 last=1000000 recency=666667 places=2/1/2 swing=1000000
campaign poster claims=2 first=2000000 last=1000000 recency=1333333 places=1/1/1 swing=1000000
```

Counting alone, the poster `claims` two entries and the banner one, which makes three where there are two.
Each campaign's line has its credit and its place under `first`, `last` and `recency`, and `swing` is the
gap between its best and worst. The `moved` lines show how much the choice matters. Here, half of all the
credit changes hands between `first` and `last`.

**Look at single entries.**

```bash
ask 'EXPLAIN e2'
```
```text
OK 3
view ann poster 2027-01-01T09:00:00Z first=1000000 last=1000000 recency=1000000
invite ann bob 2027-01-02T09:00:00Z
enter bob e2 2027-01-08T10:00:00Z unclaimed=0
```

Bob's entry leads back through Ann's invitation to the poster, which gets all of it under each rule. She
clicked the banner after she invited him, so that earns nothing from his entry.

```bash
ask UNCLAIMED
```
```text
OK 1
enter cy e3 2027-01-08T11:00:00Z reason=no-contact
```

No campaign can claim Cy's entry, because no ad or invitation ever reached Cy.

**See what happens if old views don't count.**

```bash
ask 'VIEWS recency view-window=1d'
```
```text
OK 4
total entries=3 unclaimed=2 credit=1000000
dropped entries=1
campaign poster clicked=0 viewed=0 plain=1333333 change=-1333333
campaign banner clicked=1000000 viewed=0 plain=666667 change=333333
```

The poster was seen a week before the entries, so it loses all of the `plain` credit that it had without
this option. The banner gets the rest of Ann's entry, and Bob's is `dropped`, since nothing else is
behind it.

**Stop the server.** The events stay in ./data, so remove that folder before you start a real game there.

```bash
kill "$pid" && wait "$pid"
```

## Settings
`SENDER_KEYS` and `PLANNER_KEYS` hold `name:key` pairs, separated by commas. Make each key from 16
random bytes, with no spaces, as above. If any key is under 16 bytes, the server exits with status 2
before it listens. Events are saved in the folder that `DATA` names, or in ./data. Use one folder
for each game, and [back it up](#backups).

## How credit is shared
An entry is worth **1,000,000**. A *contact* is a view or a click, and the two count alike unless a request
discounts views. An entry's *steps* are the entrant's contacts and the invitations that they got, in the
lookback window before the entry. An invitation brings in the inviter's steps up to that moment, inside
the same window, and so on back, however long the chain is.

| Rule | Who gets the credit |
|-|-|
| `first` | The earliest contact, whether it was the entrant's or a friend's. |
| `last` | The entrant's last step. If that's an invitation, the inviter's last step, and so on. |
| `recency` | All of the entrant's steps, by weights that halve with each half-life of age. An invitation's share is divided again among the inviter's steps. Leftover units go to the largest remainders. |

An invitation is passed over if it leads to no contact, or back to someone who's already on its
chain. A step that several chains lead to counts once, with the chain that reached the entrant last.
An entry with no steps is *unclaimed*, under every rule.

So a circle of invitations never makes an entry worth more, but it can change who's paid. If two of
the entrant's friends invite each other, either invitation may open a new chain from an ad to the
entrant, and then it counts like any other.

## The protocol
A request is a line of words. The first is `AUTH sender KEY` or `AUTH planner KEY`. A client may send
many lines without waiting, as long as it also reads the replies, which come in order.

Tokens, campaigns and entry ids are 1 to 128 ASCII letters, digits or `-_.:+/=`. Times are RFC 3339,
but one whose seconds are 60 is refused. They're kept to the microsecond. Further digits are dropped, so
times that differ only in those are one moment.

**Senders** get `OK` once an event is on disk. Events may come in any order, and it's always safe to
send one again.

    VIEW token campaign time      INVITE inviter-token guest-token time
    CLICK token campaign time     ENTER token entry-id time

**Planners** get `OK n`, and then n lines.

| Query | What it shows |
|-|-|
| `RANK rule` | Each campaign's place, its credit, and the part that came through invitations. |
| `COMPARE` | The credit that's `moved` between campaigns if one rule replaces another. For each campaign: the entries that it `claims` if it counts alone, its credit and place under each rule, and its `swing` from best rule to worst. |
| `VIEWS rule` | What `view-window`, `prefer` and `view-weight` do to `RANK`. After its `total` line, `dropped` counts the entries that are claimed only in the *plain* ranking, which has the other options but not those. For each campaign of that ranking: what its clicks and its views now earn, its `plain` credit, and the `change`. The lowest change comes first, and ties go by the names' bytes. |
| `UNCLAIMED` | Unclaimed entries, 1,000 at a time. If the last line is `more after=ID`, ask again with that option. The reason is the first that fits: `old-view` (it would be claimed but for `view-window`), `word-of-mouth` (invited, with no ad behind it), `too-old` (reached before the window), `too-late` (reached after entering) or `no-contact`. |
| `EXPLAIN entry-id` | The entry's steps, and what each earns under each rule. |
| `BUSIEST` | The ten tokens that are named in the most saved events, as `token NAME events=N`. The most come first, and ties go by the names' bytes. An invitation counts once for each different token in it. It takes no options. |

The other five reports take these:

| Option | Meaning | For |
|-|-|-|
| `window=30d` | The lookback window, in `s`, `m`, `h` or `d`. This is the default. | all |
| `view-window=1d` | A view counts only if it's at most this old at the entry, whoever saw it. It can't be longer than `window`, which is its default. | all |
| `prefer=clicks` | Sets aside all of an entry's views if one of its steps is a click, the entrant's or a friend's. | all but `UNCLAIMED` |
| `half-life=7d` | The half-life for `recency`. This is the default. | all but `UNCLAIMED` |
| `view-weight=100` | A whole percentage from 1 to 100. `recency` multiplies each view's weight by it, whoever saw the view. This is the default. | all but `UNCLAIMED` |
| `decimals=2` | How many decimal places of an entry a share has, as one digit from 0 to 6. The default is 6. | all but `UNCLAIMED` |
| `from=TIME`, `before=TIME` | Only the entries that were made in that period. | all but `EXPLAIN` |
| `without=TOKEN,TOKEN,…` | Leaves those tokens out of this one request. | all |

If a view is too old or set aside, the entry is traced as if it were absent. So it doesn't show in
`EXPLAIN`, add to `claims` or get its campaign listed, and an invitation that then leads to no contact
is passed over. Clicks and invitations keep `window` and their weights, even if an invitation leads only
to views.

With `decimals`, amounts are still in millionths, so `decimals=2` has a *unit* of 10000, and turns 285714
into 290000. A campaign's *part* of an entry is the sum of its contacts' unrounded shares, friends'
included. Each part is rounded down, and the units that are left go to the largest remainders, so three
equal parts get 340000, 330000 and 330000. Then each campaign's shares are rounded in the same way, to add
up to its rounded part. Every figure in a report comes from the rounded shares. A contact whose share
rounds to 0 is still a step.

With `without`, the reply is what it would be if the tokens' views, clicks and entries were absent, and
the invitations from or to them too. The `total` line then ends with `left-out=N`, the number of their
entries in the period. A token that's unknown or listed twice is harmless. So if a placeholder that many
visitors share makes the reports time out, find it with `BUSIEST`, and ask for `COMPARE without=null`.

| `ERR` and | Meaning |
|-|-|
| `sign-in-first`, `bad-key`, `too-long` | The client didn't sign in, or a line was over 1,024 bytes. The connection closes. |
| `unknown-command`, `bad-arguments`, `bad-name`, `bad-time`, `bad-rule`, `bad-option` | The line is malformed. |
| `forbidden` | The command belongs to the other role. |
| `conflict` | That entry id already has another token or time. |
| `no-such-entry` | No entry has that id, or its token is left out. |
| `not-saved`, `maybe-saved` | The disk failed, or it or memory is full. Send the event again later. |
| `busy` | There are too many connections, reports or wrong keys, or a shutdown cut the report off. Try later. |
| `timed-out` | The report ran for two minutes. Ask for a shorter period or window, or leave out the busiest tokens. |
| `out-of-memory` | The report didn't fit in memory. Do the same, or try when no others are running. `BUSIEST` can't ask for less, so its remedy is to restart the server with a higher `STET_MEMORY`. |
| `failed` | The report met a bug in the server, whose log says where. |

## Backups
The folder has the only copy of the events, and the server doesn't always notice if some are gone:
- After a crash, a journal that's been cut short, as by a bad copy, opens with confirmed events missing.
  After a clean stop, the server refuses such a journal, and exits with status 4.
- If the folder is missing, the server starts an empty game. So once a game has begun, always set
  `DATA_THERE=1`, and it will exit with status 2 instead. That doesn't detect a short journal.

To back up, stop the server with SIGTERM and wait for it to exit. Archive the whole folder, start the
server again, and keep the archive somewhere private on another machine. With the server's process id in
`pid`, in the shell that started it:

    kill "$pid" && wait "$pid"
    tar -cf backup.tar -C data .

To restore, stop the server, unpack the archive into a new folder, and start the server on that:

    mkdir -m 700 restored
    tar -xf backup.tar -C restored
    DATA=restored DATA_THERE=1 tmp/main --listen 127.0.0.1:7400   # with the keys set as before

Events that were confirmed after the backup aren't in it, so have the senders send those again. Repeats
are harmless. The server doesn't know of these backups, so its log still says at startup that it has none.

## What's proved, and what isn't
`stet prove` checks the proofs, and `stet test --scripts` runs the tests.

### Proved
These statements hold for any saved events and any options. With `without`, the contacts, invitations and
entries here are those that name no left-out token.

**Which contacts count**
- A contact is *behind* an entry if it's in the entry's window, and is the entrant's or a friend's. A
  friend's contact has to be followed, in order of time, by a chain of invitations that reaches the
  entrant by the time of the entry.
- Every contact behind an entry *counts*, except views that are older than the view window. With
  `prefer=clicks`, no view counts if a click is behind the entry.
- An entry's steps have every contact that counts, and no other. None is there twice, however people
  invite each other.
- An entry is claimed exactly when a contact counts for it. So of the discounts on views, only
  `view-window` can make an entry unclaimed.
- No step names a left-out token, so no share goes to its contacts or through its invitations.

**Shares**
- Under every rule, a claimed entry's shares add up to exactly one entry's worth, and none is
  negative. An unclaimed entry has no shares.
- Only a contact that counts gets a share, and none gets two. So a contact after the entry or before its
  window earns nothing, however many invitations away it is.
- `first` pays the earliest contact that counts, or one that ties for earliest.
- With `decimals`, the same contacts have shares as without it. Each share is a multiple of the unit, and
  is less than one unit from its unrounded share. Each campaign's part of the entry is less than one unit
  from its unrounded part. Under `first` and `last`, no share changes. Those bounds are for one entry, and
  a report's totals can drift further.

**Reports**
- `RANK` and `COMPARE` count each entry of the period once, as claimed, unclaimed or left out. Under each
  rule, the campaigns' credit adds up to exactly one entry's worth for each claimed entry.
- A campaign's credit is the sum of its shares of the report's entries, with the same options.
- A campaign `claims` just the entries that one of its contacts counts for, and its credit is never more
  than they're worth.
- In `VIEWS`, `dropped` is the number of the period's entries that are unclaimed though a contact is
  behind them, and is 0 without `view-window`. The changes add up to minus one entry's worth for each.
- A percentage is the exact ratio of its two amounts to the nearest tenth, with halves going up. Which
  amounts those are, and that it's 0.0 when there's no credit, is only tested.
- A page of `UNCLAIMED` holds the period's next unclaimed entries in order, with none skipped or
  repeated. They're just those that `RANK` counts as unclaimed, with the same options. If more follow,
  it's full and gives the id to go on from. Each entry has the first reason that fits.

**Events and keys**
- Adding an event adds that event and no other. The only rule that refuses a well-formed event is
  `conflict`, though saving it can still fail. No change alters or removes a saved event.
- Only a connection that has given a sender's key can save events. Apart from what a save looks up, only
  one that has given a planner's key can read them.

The proofs cover the numbers behind a reply. Reading a request, handing on its rule and options, and
printing the reply are only tested, so it's tests that show that `EXPLAIN` prints the shares that `RANK`
adds up. The proofs assume that Stet's store and its comparison of keys work as documented. They cover the
reports that finish, and don't rule out one that panics or times out.

### Checked at run time
Each lookup of one person's events checks that it found nobody else's. The proofs about steps, shares and
reports rest on that. Each write is also checked for altering or removing an event.

### Only tested
These are compared with slow models, in varied games and with varied options:
- The model decides who gets how much. That covers which invitations are steps, which contact `last` pays,
  how `recency` splits, what `view-weight` does, and how ties are settled.
- It decides which parts and shares `decimals` rounds up. No other rounding of the parts, or of one part's
  shares, adds up and is nearer.
- It gives every line of the six reports. That covers an entry's worth being 1,000,000, and each campaign's
  exact credit, `invited`, `clicked`, `viewed`, `plain`, `moved`, `swing`, places and percentages.

Other tests show the following:
- A report adds up while senders are at work, and both rankings of `VIEWS` see the same events.
- Each line of a report with `without` is what it would be if those tokens' events had never been sent,
  apart from `left-out`. So it leaves out just the tokens that the request lists.
- Repeats and the order of arrival change no report, and an invitation that only closes a circle changes
  no share.
- Requests are read as described above, and a leap second is refused.
- Each role's keys come from its own variable, and a short one stops the server from starting.
- An event that got `OK` is saved, and survives crashes and disk faults.
- The example and the steps for a backup work as shown, and `DATA_THERE=1` notices a missing folder.
- The replies to a sender or a stranger don't depend on what's saved, apart from `conflict`, and no key is
  logged or saved.
- A bot's events outside the window don't hold up a report, and nor do a left-out token's.
- `UNCLAIMED` answers within ten seconds when thousands of entries share thousands of steps.
- The server answers `busy`, `timed-out`, `out-of-memory` and `failed` when it should, and reports run again
  afterward. slow/overload.sh tries the real two-minute limit on the built server. It takes four minutes,
  so `stet test` doesn't run it. `busy` for too many wrong keys has no test.

## Limits
### Time
- On one core, two million events took 11 s to collect, and `COMPARE` took 1.6 s. `BUSIEST` takes about as
  long.
- A ranking traces each entry afresh, so its time goes by all of its entries' steps together.
  `COMPARE` took 11 s on a circle of 4,000 bots who all entered, and would time out at about 13,000.
  Senders are still served meanwhile.
- Its time also goes by the invitations that it follows, even if they lead to no ad. So a long chain of
  bots times out `COMPARE`, and honest players can too. In test/friends.sh, 5,000 players enter daily for
  four weeks and invite friends. On that game `RANK last` times out, and `COMPARE window=7d` took 13 s.
  A shorter window helps, but changes the question.
- `VIEWS` makes two rankings in its two minutes, so it takes up to twice as long as `RANK`.
- `UNCLAIMED` traces entries only until it would be cheaper to go through all the events once, so its time
  goes by their number at worst. On the game in test/friends.sh, it took 0.1 s, or 2.5 s with
  `view-window=1m`.
- A view that's too old or set aside is still read if it's inside `window`. So to get past a flood of
  views, shorten `window` or use `without`.
- With `without`, a report first reads through the invitations, at about 0.2 s a million. Its list has
  to fit in the line's 1,024 bytes, so it can't name each of thousands of bots.

### Memory
`STET_MEMORY` sets the server's limit, as in `STET_MEMORY=2G`.
- Every event stays in memory, and none is ever deleted. Two million events took 85 MB.
- A report holds all of one entry's steps at once. With short names that's about 250 bytes each, or
  500 for `EXPLAIN`.
- When `UNCLAIMED` goes through all the events, it takes about 150 bytes for each.
- `BUSIEST` can run out of memory while senders are still served. The remedy is to raise the limit.

### Rounding
- Rounding is for each entry, and ties always go the same way, so totals can drift. Three ads that 1,000
  entrants each saw at one moment get 340, 330 and 330 entries at `decimals=2`, and 1000, 0 and 0 at
  `decimals=0`. Compare the unrounded report before you send a statement.
- A campaign's `invited`, `clicked` and `viewed` can move by more than its part does.

### Security
- Wrong keys are limited only if they're under 16 bytes and come from a public address. So a key that
  isn't random can be guessed at full speed.
- Connections aren't encrypted, so use a private network or a tunnel.
- Senders are trusted to tell the truth, and have no quotas. From `conflict`, one can learn that an entry
  id is taken, and test a guess at its token and time.
