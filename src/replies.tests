import ./events { Campaign, Event, Token }
import ./protocol
import ./samples { click, enter, invite, people, random_history, state_of, view }

// Ann saw a poster and then clicked a banner. Between the two she invited Bob. Cy only heard the
// radio, and Di came by herself.
const game: List<Event> = [
  view("ann", "poster", 1),
  invite("ann", "bob", 2),
  click("ann", "banner", 8),
  view("cy", "radio", 3),
  view("cy", "radio", 4),
  enter("ann", "e1", 9),
  enter("bob", "e2", 10),
  enter("cy", "e3", 11),
  enter("di", "e4", 12),
]

fn ask(history: [Event], line: Str) -> Text {
  answer(state_of(history), protocol.parse_query(line)).trim_end()
}

test "each rule has its own ranking, in which ties share a place" {
  expect ask(game, "RANK first") == """
    OK 4
    total entries=4 unclaimed=1 credit=3000000
    1 poster credit=2000000 percent=66.7 invited=1000000
    2 radio credit=1000000 percent=33.3 invited=0
    3 banner credit=0 percent=0.0 invited=0
    """
  expect ask(game, "RANK last") == """
    OK 4
    total entries=4 unclaimed=1 credit=3000000
    1 banner credit=1000000 percent=33.3 invited=0
    1 poster credit=1000000 percent=33.3 invited=1000000
    1 radio credit=1000000 percent=33.3 invited=0
    """
  expect ask(game, "RANK recency") == """
    OK 4
    total entries=4 unclaimed=1 credit=3000000
    1 poster credit=1333333 percent=44.4 invited=1000000
    2 radio credit=1000000 percent=33.3 invited=0
    3 banner credit=666667 percent=22.2 invited=0
    """
}

test "the place after a tie is skipped" {
  reply = ask(game + [enter("cy", "e5", 12)], "RANK first")
  expect reply.lines()[2..].map(line => line.cut_text(" credit").0)
    == ["1 poster", "1 radio", "3 banner"]
}

test "a period picks the entries, and their contacts may come before it" {
  expect ask(game, "RANK first from=1970-01-11T00:00:00Z before=1970-01-12T00:00:00Z") == """
    OK 2
    total entries=1 unclaimed=0 credit=1000000
    1 poster credit=1000000 percent=100.0 invited=1000000
    """
}

test "a shorter window leaves more entries unclaimed" {
  expect ask(game, "RANK first window=1d") == """
    OK 2
    total entries=4 unclaimed=3 credit=1000000
    1 banner credit=1000000 percent=100.0 invited=0
    """
}

expect ask([], "RANK last") == "OK 1\ntotal entries=0 unclaimed=0 credit=0"
expect ask([], "RANK last without=YQ==") == "OK 1\ntotal entries=0 unclaimed=0 credit=0 left-out=0"

test "a comparison shows how much credit the choice of rule moves" {
  expect ask(game, "COMPARE") == """
    OK 7
    total entries=4 unclaimed=1 credit=3000000
    moved first last credit=1000000 percent=33.3
    moved first recency credit=666667 percent=22.2
    moved last recency credit=333333 percent=11.1
    campaign banner claims=1 first=0 last=1000000 recency=666667 places=3/1/3 swing=1000000
    campaign poster claims=2 first=2000000 last=1000000 recency=1333333 places=1/1/1 swing=1000000
    campaign radio claims=1 first=1000000 last=1000000 recency=1000000 places=2/1/2 swing=0
    """
}

test "nothing moves when no entry is claimed" {
  expect ask([enter("di", "e1", 1)], "COMPARE") == """
    OK 4
    total entries=1 unclaimed=1 credit=0
    moved first last credit=0 percent=0.0
    moved first recency credit=0 percent=0.0
    moved last recency credit=0 percent=0.0
    """
}

test "a percentage at an exact half goes up" {
  history = List.filled_by(2_000, i => i).flat_map(i => {
    campaign: Campaign = if i < 751 { "a" } else if i < 876 { "b" } else { "c" }
    List<Event>() + [view(Token("p{i}"), campaign, 1), enter(Token("p{i}"), EntryId("e{i}"), 1)]
  })

  expect ask(history, "RANK last") == """
    OK 4
    total entries=2000 unclaimed=0 credit=2000000000
    1 c credit=1124000000 percent=56.2 invited=0
    2 a credit=751000000 percent=37.6 invited=0
    3 b credit=125000000 percent=6.3 invited=0
    """
}

// Adds up a field, in the lines that have a certain word.
fn sum_of(reply: Str, word: Str, field: Str) -> Int {
  words = reply.lines().filter(line => line.words().has(word)).flat_map(line => line.words().list())
  words.filter_map(each => each.strip_prefix("{field}=")?.to_int()).sum()
}

test "the four reports agree, and account for every entry" (seed: u64, rule: Rule) {
  history = random_history(seed) + people.map(person => enter(person, EntryId("{person}"), 8))
  options = "window=5d" + each(Text(""), " decimals={seed % 7}")
  ranked = ask(history, "RANK {rule.name} {options}")
  compared = ask(history, "COMPARE {options}")
  explained = people.map(person => ask(history, "EXPLAIN {person} {options}")).join("\n")

  for campaign in ["banner", "poster", "radio"] {
    earned = sum_of(explained, campaign, rule.name)
    expect sum_of(ranked, campaign, "credit") == earned
    expect sum_of(compared, campaign, rule.name) == earned
  }

  unclaimed = sum_of(explained, "enter", "unclaimed")
  expect sum_of(compared, "total", "unclaimed") * 1_000_000 == unclaimed
  expect ask(history, "UNCLAIMED window=5d").count("reason=") * 1_000_000 == unclaimed
  expect sum_of(compared, "campaign", rule.name) + unclaimed == 5_000_000
}

// With one entry and four decimals, one percentage in ten is at an exact half.
test "every percentage is the exact ratio to the nearest tenth, and halves go up" (seed: u64) {
  history = random_history(seed) + [enter("ann", "e1", 9)]
  for request in ["RANK recency", "COMPARE"] {
    reply = ask(history, "{request} decimals=4")
    whole = sum_of(reply, "total", "credit")
    for line in reply.lines() {
      (before, some(after)) = line.cut_text(" percent=") else continue
      amount = before.cut_last('=').1?.to_int() else panic("the credit comes first")
      tenths = after.cut(' ').0.replace(".", "").to_int() else panic("it's a number")
      expect if whole == 0 {
        tenths == 0
      } else {
        -whole <= 2_000 * amount - 2 * tenths * whole < whole
      }
    }
  }
}

test "each unclaimed entry is listed with its reason" {
  history = [
    view("ann", "poster", 1),
    view("ann", "poster", 41),
    view("bob", "poster", 1),
    invite("ann", "bob", 20),
    click("cy", "banner", 41),
    invite("di", "di", 20),
    view("ed", "radio", 20),
  ]
  entries = people.map(person => enter(person, EntryId("e-{person}"), 40))
  expect ask(entries + history, "UNCLAIMED") == """
    OK 4
    enter ann e-ann 1970-02-10T00:00:00Z reason=too-old
    enter bob e-bob 1970-02-10T00:00:00Z reason=word-of-mouth
    enter cy e-cy 1970-02-10T00:00:00Z reason=too-late
    enter di e-di 1970-02-10T00:00:00Z reason=no-contact
    """
  expect ask(entries + history, "UNCLAIMED window=39d").starts_with("OK 2\nenter cy ")
  expect ask(entries + history, "UNCLAIMED before=1970-02-10T00:00:00Z") == "OK 0"
}

// Day 0 is the first of 1970, which a sender reports if its clock was never set.
test "a contact is too old or too late even if it's decades from the entry" {
  history = [
    view("ann", "poster", 0),
    enter("ann", "e1", 20_826),
    view("bob", "poster", 20_826),
    enter("bob", "e2", 0),
  ]
  expect ask(history, "UNCLAIMED") == """
    OK 2
    enter ann e1 2027-01-08T00:00:00Z reason=too-old
    enter bob e2 1970-01-01T00:00:00Z reason=too-late
    """
}

test "a long list of unclaimed entries comes in pages" {
  history = List.filled_by(1_001, i => enter("ann", EntryId(i.zero_pad(4)), 0))
  first_page = ask(history, "UNCLAIMED")
  expect first_page.starts_with("OK 1001\nenter ann 0000 ")
    and first_page.ends_with("\nmore after=0999")
  expect ask(history, "UNCLAIMED after=0999")
    == "OK 1\nenter ann 1000 1970-01-01T00:00:00Z reason=no-contact"
  expect not ask(history, "UNCLAIMED after=0000").contains("more")
}
