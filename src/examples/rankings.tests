// Worked examples of RANK and COMPARE.
import server/scenarios
import ../harness { ask, with_events, with_server }

with scenarios

// Ann saw a poster and then clicked a banner. Between the two she invited Bob. Cy only heard the
// radio, and Di came by herself.
const game = """
  VIEW ann poster 1970-01-02T00:00:00Z
  INVITE ann bob 1970-01-03T00:00:00Z
  CLICK ann banner 1970-01-09T00:00:00Z
  VIEW cy radio 1970-01-04T00:00:00Z
  VIEW cy radio 1970-01-05T00:00:00Z
  ENTER ann e1 1970-01-10T00:00:00Z
  ENTER bob e2 1970-01-11T00:00:00Z
  ENTER cy e3 1970-01-12T00:00:00Z
  ENTER di e4 1970-01-13T00:00:00Z
  """

test "each rule has its own ranking, in which ties share a place" {
  with_events(game, () => {
    expect ask("RANK first") == """
      OK 4
      total entries=4 unclaimed=1 credit=3000000
      1 poster credit=2000000 percent=66.7 invited=1000000
      2 radio credit=1000000 percent=33.3 invited=0
      3 banner credit=0 percent=0.0 invited=0
      """
    expect ask("RANK last") == """
      OK 4
      total entries=4 unclaimed=1 credit=3000000
      1 banner credit=1000000 percent=33.3 invited=0
      1 poster credit=1000000 percent=33.3 invited=1000000
      1 radio credit=1000000 percent=33.3 invited=0
      """
    expect ask("RANK recency") == """
      OK 4
      total entries=4 unclaimed=1 credit=3000000
      1 poster credit=1333333 percent=44.4 invited=1000000
      2 radio credit=1000000 percent=33.3 invited=0
      3 banner credit=666667 percent=22.2 invited=0
      """
  })
}

test "the place after a tie is skipped" {
  with_events("{game}\nENTER cy e5 1970-01-13T00:00:00Z", () => {
    reply = ask("RANK first")
    expect reply.lines()[2..].map(line => line.cut_text(" credit").0)
      == ["1 poster", "1 radio", "3 banner"]
  })
}

test "a period picks the entries, and their contacts may come before it" {
  with_events(game, () => {
    expect ask("RANK first from=1970-01-11T00:00:00Z before=1970-01-12T00:00:00Z") == """
      OK 2
      total entries=1 unclaimed=0 credit=1000000
      1 poster credit=1000000 percent=100.0 invited=1000000
      """
  })
}

test "a period may be empty" {
  lines = """
    CLICK bob radio 2027-01-01T00:00:00Z
    INVITE bob ann 2027-01-01T00:00:00Z
    VIEW ann video 2027-01-15T00:00:00Z
    VIEW ann tv 2027-01-15T00:00:00Z
    ENTER ann e1 2027-01-15T00:00:00Z
    """
  with_events(lines, () => {
    expect ask("RANK last from=2027-01-15T00:00:00Z before=2027-01-15T00:00:00Z")
      == "OK 1\ntotal entries=0 unclaimed=0 credit=0"
  })
}

test "a shorter window leaves more entries unclaimed" {
  with_events(game, () => {
    expect ask("RANK first window=1d") == """
      OK 2
      total entries=4 unclaimed=3 credit=1000000
      1 banner credit=1000000 percent=100.0 invited=0
      """
  })
}

test "a game with no events has an empty ranking" {
  with_server(() => {
    expect ask("RANK last") == "OK 1\ntotal entries=0 unclaimed=0 credit=0"
    expect ask("RANK last without=YQ==") == "OK 1\ntotal entries=0 unclaimed=0 credit=0 left-out=0"
  })
}

test "a comparison shows how much credit the choice of rule moves" {
  with_events(game, () => {
    expect ask("COMPARE") == """
      OK 7
      total entries=4 unclaimed=1 credit=3000000
      moved first last credit=1000000 percent=33.3
      moved first recency credit=666667 percent=22.2
      moved last recency credit=333333 percent=11.1
      campaign banner claims=1 first=0 last=1000000 recency=666667 places=3/1/3 swing=1000000
      campaign poster claims=2 first=2000000 last=1000000 recency=1333333 places=1/1/1 swing=1000000
      campaign radio claims=1 first=1000000 last=1000000 recency=1000000 places=2/1/2 swing=0
      """
  })
}

test "nothing moves when no entry is claimed" {
  with_events("ENTER di e1 1970-01-02T00:00:00Z", () => {
    expect ask("COMPARE") == """
      OK 4
      total entries=1 unclaimed=1 credit=0
      moved first last credit=0 percent=0.0
      moved first recency credit=0 percent=0.0
      moved last recency credit=0 percent=0.0
      """
  })
}

test "a percentage at an exact half goes up" {
  visits = List.filled_by(2_000, i => {
    campaign = if i < 751 { "a" } else if i < 876 { "b" } else { "c" }
    "VIEW p{i} {campaign} 1970-01-02T00:00:00Z\nENTER p{i} e{i} 1970-01-02T00:00:00Z"
  })

  with_events(visits.join("\n"), () => {
    expect ask("RANK last") == """
      OK 4
      total entries=2000 unclaimed=0 credit=2000000000
      1 c credit=1124000000 percent=56.2 invited=0
      2 a credit=751000000 percent=37.6 invited=0
      3 b credit=125000000 percent=6.3 invited=0
      """
  })
}
