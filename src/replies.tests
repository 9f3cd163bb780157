import ./events { Event }
import ./protocol
import ./samples { click, enter, invite, state_of, view }

// Ann saw a poster and then clicked a banner. Between the two she invited Bob. Cy only heard the
// radio, and Di came by herself.
const game: List<Event> = [
  view("ann", "poster", 1),
  invite("ann", "bob", 2),
  click("ann", "banner", 8),
  view("cy", "radio", 3),
  view("cy", "radio", 4),
  enter("ann", "e1", 9),
  enter("bob", "e2", 10),
  enter("cy", "e3", 11),
  enter("di", "e4", 12),
]

fn ask(history: [Event], line: Str) -> Text {
  answer(state_of(history), protocol.parse_query(line)).trim_end()
}

test "each rule has its own ranking, in which ties share a place" {
  expect ask(game, "RANK first") == """
    OK 4
    total entries=4 unclaimed=1 credit=3000000
    1 poster credit=2000000 percent=66.7 invited=1000000
    2 radio credit=1000000 percent=33.3 invited=0
    3 banner credit=0 percent=0.0 invited=0
    """
  expect ask(game, "RANK last") == """
    OK 4
    total entries=4 unclaimed=1 credit=3000000
    1 banner credit=1000000 percent=33.3 invited=0
    1 poster credit=1000000 percent=33.3 invited=1000000
    1 radio credit=1000000 percent=33.3 invited=0
    """
  expect ask(game, "RANK recency") == """
    OK 4
    total entries=4 unclaimed=1 credit=3000000
    1 poster credit=1333333 percent=44.4 invited=1000000
    2 radio credit=1000000 percent=33.3 invited=0
    3 banner credit=666667 percent=22.2 invited=0
    """
}

test "the place after a tie is skipped" {
  reply = ask(game + [enter("cy", "e5", 12)], "RANK first")
  expect reply.lines()[2..].map(line => line.cut_text(" credit").0)
    == ["1 poster", "1 radio", "3 banner"]
}

test "a period picks the entries, and their contacts may come before it" {
  expect ask(game, "RANK first from=1970-01-11T00:00:00Z before=1970-01-12T00:00:00Z") == """
    OK 2
    total entries=1 unclaimed=0 credit=1000000
    1 poster credit=1000000 percent=100.0 invited=1000000
    """
}

test "a shorter window leaves more entries unclaimed" {
  expect ask(game, "RANK first window=1d") == """
    OK 2
    total entries=4 unclaimed=3 credit=1000000
    1 banner credit=1000000 percent=100.0 invited=0
    """
}

expect ask([], "RANK last") == "OK 1\ntotal entries=0 unclaimed=0 credit=0"
