// Worked examples of finding a token with BUSIEST, and of leaving it out.
import server/scenarios
import ../harness { ask, with_events, with_server }

with scenarios

test "BUSIEST lists ten tokens, and counts a repeat or an invitation to oneself once" {
  events =
    "a b c d e f g h i j k l".words().map(token => "VIEW {token} x") + ["INVITE k k", "INVITE l k"]
  lines = (events + events).map(event => "{event} 2027-01-05T12:00:00Z")
  with_server(() => expect ask("BUSIEST") == "OK 0")
  with_events(lines.join("\n"), () => {
    expect ask("BUSIEST") == """
      OK 10
      token k events=3
      token l events=2
      token a events=1
      token b events=1
      token c events=1
      token d events=1
      token e events=1
      token f events=1
      token g events=1
      token h events=1
      """
  })
}

test "a token is left out of just the request that asks for that" {
  lines = """
    VIEW ann poster 2027-01-01T09:00:00Z
    INVITE ann bob 2027-01-02T09:00:00Z
    CLICK ann banner 2027-01-08T09:00:00Z
    ENTER ann e1 2027-01-08T09:05:00Z
    ENTER bob e2 2027-01-08T10:00:00Z
    ENTER cy e3 2027-01-08T11:00:00Z
    """
  with_events(lines, () => {
    expect ask("UNCLAIMED without=ann") == """
      OK 2
      enter bob e2 2027-01-08T10:00:00Z reason=no-contact
      enter cy e3 2027-01-08T11:00:00Z reason=no-contact
      """
    expect ask("EXPLAIN e1 without=ann") == "ERR no-such-entry"
    expect ask("RANK first without=ann,cy,ann,zed")
      == "OK 1\ntotal entries=1 unclaimed=1 credit=0 left-out=2"
    expect ask("RANK first from=2027-01-08T10:00:00Z without=ann,cy\nCOMPARE") == """
      OK 1
      total entries=1 unclaimed=1 credit=0 left-out=1
      OK 6
      total entries=3 unclaimed=1 credit=2000000
      moved first last credit=1000000 percent=50.0
      moved first recency credit=666667 percent=33.3
      moved last recency credit=333333 percent=16.7
      campaign banner claims=1 first=0 last=1000000 recency=666667 places=2/1/2 swing=1000000
      campaign poster claims=2 first=2000000 last=1000000 recency=1333333 places=1/1/1 swing=1000000
      """
  })
}

test "another chain takes the place of one that's left out" {
  lines = """
    VIEW ann poster 2027-01-01T00:00:00Z
    INVITE ann dee 2027-01-02T00:00:00Z
    INVITE ann bot 2027-01-03T00:00:00Z
    VIEW bot junk 2027-01-04T00:00:00Z
    INVITE bot dee 2027-01-08T00:00:00Z
    CLICK dee banner 2027-01-09T00:00:00Z
    ENTER dee e4 2027-01-09T00:00:00Z
    """
  with_events(lines, () => {
    expect ask("EXPLAIN e4 without=bot") == """
      OK 4
      view ann poster 2027-01-01T00:00:00Z first=1000000 last=0 recency=333333
      invite ann dee 2027-01-02T00:00:00Z
      click dee banner 2027-01-09T00:00:00Z first=0 last=1000000 recency=666667
      enter dee e4 2027-01-09T00:00:00Z unclaimed=0
      """
  })
}

test "a long chain is cut by a left-out token" {
  set_time_limit(120s)
  var lines = "CLICK t0 poster 2027-01-01T00:00:00Z"
  for i in 1..=2_000 {
    lines.add("\nINVITE t{i - 1} t{i} 2027-01-02T00:00:00Z")
    lines.add("\nENTER t{i} e{i.zero_pad(4)} 2027-01-03T00:00:00Z")
  }

  with_events(lines, () => {
    expect ask("UNCLAIMED") == "OK 0"
    expect ask("UNCLAIMED without=t1997") == """
      OK 3
      enter t1998 e1998 2027-01-03T00:00:00Z reason=no-contact
      enter t1999 e1999 2027-01-03T00:00:00Z reason=word-of-mouth
      enter t2000 e2000 2027-01-03T00:00:00Z reason=word-of-mouth
      """
    expect ask("RANK last without=t1997") == """
      OK 2
      total entries=1999 unclaimed=3 credit=1996000000 left-out=1
      1 poster credit=1996000000 percent=100.0 invited=1996000000
      """
  })
}
