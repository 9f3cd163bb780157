// These tests run the real main on a simulated network, disk and clock.
import server/scenarios
import ./harness { ask, recency_shares, send, with_events, with_server }

with scenarios

test "an entry's explanation takes in contacts that arrive after it" {
  with_server(() => {
    expect ask("EXPLAIN e1") == "ERR no-such-entry"
    expect send("ENTER bob e1 2027-01-05T12:00:00Z") == "OK"
    expect ask("EXPLAIN e1") == "OK 1\nenter bob e1 2027-01-05T12:00:00Z unclaimed=1000000"

    expect send("INVITE ann bob 2027-01-02T12:00:00Z") == "OK"
    expect send("CLICK bob banner 2027-01-04T12:00:00Z") == "OK"
    expect send("VIEW ann poster 2027-01-01T12:00:00Z") == "OK"
    expect ask("EXPLAIN e1 half-life=1d") == """
      OK 4
      view ann poster 2027-01-01T12:00:00Z first=1000000 last=0 recency=200000
      invite ann bob 2027-01-02T12:00:00Z
      click bob banner 2027-01-04T12:00:00Z first=0 last=1000000 recency=800000
      enter bob e1 2027-01-05T12:00:00Z unclaimed=0
      """
  })
}

test "a contact that misses the window by a microsecond earns nothing" {
  lines = """
    VIEW ann early 2026-12-31T23:59:59.999999Z
    VIEW ann late 2027-01-31T00:00:00.000001Z
    ENTER ann e1 2027-01-31T00:00:00Z
    """
  with_events(lines, () => {
    expect ask("EXPLAIN e1") == "OK 1\nenter ann e1 2027-01-31T00:00:00Z unclaimed=1000000"
  })
}

test "the longest window reaches from the last year to the first" {
  lines = """
    VIEW ann poster 0000-01-01T00:00:00.000001Z
    ENTER ann e1 9999-12-31T23:59:59Z
    """
  with_events(lines, () => {
    expect ask("EXPLAIN e1 window=3660000d half-life=1s") == """
      OK 2
      view ann poster 0000-01-01T00:00:00.000001Z first=1000000 last=1000000 recency=1000000
      enter ann e1 9999-12-31T23:59:59Z unclaimed=0
      """
  })
}

test "BUSIEST lists ten tokens, and counts a repeat or an invitation to oneself once" {
  events =
    "a b c d e f g h i j k l".words().map(token => "VIEW {token} x") + ["INVITE k k", "INVITE l k"]
  lines = (events + events).map(event => "{event} 2027-01-05T12:00:00Z")
  with_server(() => expect ask("BUSIEST") == "OK 0")
  with_events(lines.join("\n"), () => {
    expect ask("BUSIEST") == """
      OK 10
      token k events=3
      token l events=2
      token a events=1
      token b events=1
      token c events=1
      token d events=1
      token e events=1
      token f events=1
      token g events=1
      token h events=1
      """
  })
}

test "a token is left out of just the request that asks for that" {
  lines = """
    VIEW ann poster 2027-01-01T09:00:00Z
    INVITE ann bob 2027-01-02T09:00:00Z
    CLICK ann banner 2027-01-08T09:00:00Z
    ENTER ann e1 2027-01-08T09:05:00Z
    ENTER bob e2 2027-01-08T10:00:00Z
    ENTER cy e3 2027-01-08T11:00:00Z
    """
  with_events(lines, () => {
    expect ask("UNCLAIMED without=ann") == """
      OK 2
      enter bob e2 2027-01-08T10:00:00Z reason=no-contact
      enter cy e3 2027-01-08T11:00:00Z reason=no-contact
      """
    expect ask("EXPLAIN e1 without=ann") == "ERR no-such-entry"
    expect ask("RANK first without=ann,cy,ann,zed")
      == "OK 1\ntotal entries=1 unclaimed=1 credit=0 left-out=2"
    expect ask("RANK first from=2027-01-08T10:00:00Z without=ann,cy\nCOMPARE") == """
      OK 1
      total entries=1 unclaimed=1 credit=0 left-out=1
      OK 6
      total entries=3 unclaimed=1 credit=2000000
      moved first last credit=1000000 percent=50.0
      moved first recency credit=666667 percent=33.3
      moved last recency credit=333333 percent=16.7
      campaign banner claims=1 first=0 last=1000000 recency=666667 places=2/1/2 swing=1000000
      campaign poster claims=2 first=2000000 last=1000000 recency=1333333 places=1/1/1 swing=1000000
      """
  })
}

test "another chain takes the place of one that's left out" {
  lines = """
    VIEW ann poster 2027-01-01T00:00:00Z
    INVITE ann dee 2027-01-02T00:00:00Z
    INVITE ann bot 2027-01-03T00:00:00Z
    VIEW bot junk 2027-01-04T00:00:00Z
    INVITE bot dee 2027-01-08T00:00:00Z
    CLICK dee banner 2027-01-09T00:00:00Z
    ENTER dee e4 2027-01-09T00:00:00Z
    """
  with_events(lines, () => {
    expect ask("EXPLAIN e4 without=bot") == """
      OK 4
      view ann poster 2027-01-01T00:00:00Z first=1000000 last=0 recency=333333
      invite ann dee 2027-01-02T00:00:00Z
      click dee banner 2027-01-09T00:00:00Z first=0 last=1000000 recency=666667
      enter dee e4 2027-01-09T00:00:00Z unclaimed=0
      """
  })
}

test "a time in a leap second is refused, so a later contact can't earn from its entry" {
  with_server(() => {
    expect send("ENTER l e3 2016-12-31T23:59:60.500Z") == "ERR bad-time"
    expect send("VIEW l x 2017-01-01T00:59:60+01:00") == "ERR bad-time"
    expect ask("COMPARE from=2016-12-31T23:59:60Z") == "ERR bad-time"

    expect send("ENTER l e3 2016-12-31T23:59:59.999999999Z") == "OK"
    expect send("VIEW l late 2017-01-01T00:00:00.200Z") == "OK"
    expect ask("EXPLAIN e3") == "OK 1\nenter l e3 2016-12-31T23:59:59.999999Z unclaimed=1000000"
  })
}

// ## Discounting views

const views_and_a_click = """
  VIEW ann banner 2027-01-01T00:00:00Z
  CLICK ann poster 2027-01-08T00:00:00Z
  VIEW ann video 2027-01-15T00:00:00Z
  ENTER ann e1 2027-01-15T00:00:00Z
  VIEW bob banner 2027-01-14T00:00:00Z
  ENTER bob e2 2027-01-15T00:00:00Z
  ENTER bob e3 2027-01-15T00:00:00.000001Z
  INVITE bob cy 2027-01-16T00:00:00Z
  ENTER cy e4 2027-01-16T00:00:00Z
  ENTER dee e5 2027-01-16T00:00:00Z
  """

test "a view can weigh less than a click" {
  with_events(views_and_a_click, () => {
    expect ask("EXPLAIN e1 view-weight=25") == """
      OK 4
      view ann banner 2027-01-01T00:00:00Z first=1000000 last=0 recency=76923
      click ann poster 2027-01-08T00:00:00Z first=0 last=0 recency=615385
      view ann video 2027-01-15T00:00:00Z first=0 last=1000000 recency=307692
      enter ann e1 2027-01-15T00:00:00Z unclaimed=0
      """
  })
}

// The click is one half-life older than the view of banner, which has half its weight.
fn equal_weights(day: Int) -> Text {
  """
    CLICK ann poster 2027-01-01T00:00:00Z
    VIEW ann banner 2027-01-08T00:00:00Z
    VIEW ann video 2027-01-{day.zero_pad(2)}T00:00:00Z
    ENTER ann e1 2027-01-{day.zero_pad(2)}T00:00:00Z
    """
}

test "if a click and a later view weigh the same, the click gets the leftover unit" {
  with_events(equal_weights(14), () => {
    expect recency_shares(ask("EXPLAIN e1 view-weight=50")) == [262_368, 262_367, 475_265]
    expect ask("RANK recency view-weight=50 decimals=1") == """
      OK 4
      total entries=1 unclaimed=0 credit=1000000
      1 video credit=500000 percent=50.0 invited=0
      2 poster credit=300000 percent=30.0 invited=0
      3 banner credit=200000 percent=20.0 invited=0
      """
  })
}

test "that click never gets less than the view, whatever day the entry is on" {
  with_events(equal_weights(each(9..30)), () => {
    shares = recency_shares(ask("EXPLAIN e1 view-weight=50"))
    expect shares[0] >= shares[1]
  })
}

test "at one moment, a leftover unit goes by name, though EXPLAIN lists views before clicks" {
  lines = """
    CLICK ann a 2027-01-01T00:00:00Z
    VIEW ann b 2027-01-01T00:00:00Z
    VIEW ann c 2027-01-01T00:00:00Z
    ENTER ann e1 2027-01-01T00:00:00Z
    """
  with_events(lines, () => {
    expect ask("EXPLAIN e1") == """
      OK 4
      view ann b 2027-01-01T00:00:00Z first=1000000 last=0 recency=333333
      view ann c 2027-01-01T00:00:00Z first=0 last=0 recency=333333
      click ann a 2027-01-01T00:00:00Z first=0 last=1000000 recency=333334
      enter ann e1 2027-01-01T00:00:00Z unclaimed=0
      """
    expect recency_shares(ask("EXPLAIN e1 decimals=0")) == [0, 0, 1_000_000]
  })
}

test "a view that's older than the view window isn't a step, and may leave its entry unclaimed" {
  with_events(views_and_a_click, () => {
    expect ask("EXPLAIN e1 view-weight=25 view-window=1d") == """
      OK 3
      click ann poster 2027-01-08T00:00:00Z first=1000000 last=0 recency=666667
      view ann video 2027-01-15T00:00:00Z first=0 last=1000000 recency=333333
      enter ann e1 2027-01-15T00:00:00Z unclaimed=0
      """
    expect ask("UNCLAIMED view-window=1d") == """
      OK 3
      enter bob e3 2027-01-15T00:00:00.000001Z reason=old-view
      enter cy e4 2027-01-16T00:00:00Z reason=old-view
      enter dee e5 2027-01-16T00:00:00Z reason=no-contact
      """
  })
}

const a_friends_click = """
  CLICK ann poster 2027-01-01T00:00:00Z
  INVITE ann dee 2027-01-02T00:00:00Z
  VIEW bob video 2027-01-08T00:00:00Z
  VIEW dee banner 2027-01-09T00:00:00Z
  INVITE bob dee 2027-01-09T00:00:00Z
  ENTER dee e6 2027-01-09T00:00:00Z
  """

test "an invitation that leads only to an old view is passed over" {
  with_events(a_friends_click, () => {
    expect ask("EXPLAIN e6 view-window=0s") == """
      OK 4
      click ann poster 2027-01-01T00:00:00Z first=1000000 last=0 recency=333333
      invite ann dee 2027-01-02T00:00:00Z
      view dee banner 2027-01-09T00:00:00Z first=0 last=1000000 recency=666667
      enter dee e6 2027-01-09T00:00:00Z unclaimed=0
      """
  })
}

test "with prefer=clicks, an entry's views count only if no click is behind it" {
  with_events(views_and_a_click, () => {
    expect ask("EXPLAIN e1 prefer=clicks") == """
      OK 2
      click ann poster 2027-01-08T00:00:00Z first=1000000 last=1000000 recency=1000000
      enter ann e1 2027-01-15T00:00:00Z unclaimed=0
      """
    expect ask("COMPARE prefer=clicks view-window=24h") == """
      OK 6
      total entries=5 unclaimed=3 credit=2000000
      moved first last credit=0 percent=0.0
      moved first recency credit=0 percent=0.0
      moved last recency credit=0 percent=0.0
      campaign banner claims=1 first=1000000 last=1000000 recency=1000000 places=1/1/1 swing=0
      campaign poster claims=1 first=1000000 last=1000000 recency=1000000 places=1/1/1 swing=0
      """
  })
}

test "a friend's click sets aside the entrant's views, and other friends'" {
  with_events(a_friends_click, () => {
    expect ask("EXPLAIN e6 view-window=1d prefer=clicks") == """
      OK 3
      click ann poster 2027-01-01T00:00:00Z first=1000000 last=1000000 recency=1000000
      invite ann dee 2027-01-02T00:00:00Z
      enter dee e6 2027-01-09T00:00:00Z unclaimed=0
      """
  })
}

test "VIEWS shows what a discount does to each campaign" {
  expected = """
    OK 5
    total entries=5 unclaimed=3 credit=2000000
    dropped entries=2
    campaign banner clicked=0 viewed=1000000 plain=3000000 change=-2000000
    campaign video clicked=0 viewed=0 plain=1000000 change=-1000000
    campaign poster clicked=1000000 viewed=0 plain=0 change=1000000
    """
  with_events(views_and_a_click, () => {
    expect ask("VIEWS last view-window=1d prefer=clicks") == expected
    expect send("CLICK bob search 2027-01-17T00:00:00Z") == "OK"
    expect ask("VIEWS last view-window=1d prefer=clicks") == expected
  })
}

test "with no discount, VIEWS shows no change" {
  with_events(views_and_a_click, () => {
    expect ask("VIEWS recency") == """
      OK 5
      total entries=5 unclaimed=1 credit=4000000
      dropped entries=0
      campaign banner clicked=0 viewed=3142857 plain=3142857 change=0
      campaign poster clicked=285714 viewed=0 plain=285714 change=0
      campaign video clicked=0 viewed=571429 plain=571429 change=0
      """
  })
}

test "a left-out token's click sets nothing aside, and is in neither of VIEWS's rankings" {
  with_events(a_friends_click, () => {
    expect ask("VIEWS recency prefer=clicks view-weight=25 without=ann") == """
      OK 4
      total entries=1 unclaimed=0 credit=1000000 left-out=0
      dropped entries=0
      campaign banner clicked=0 viewed=200000 plain=500000 change=-300000
      campaign video clicked=0 viewed=800000 plain=500000 change=300000
      """
  })
}

test "VIEWS answers when there are no events" {
  with_server(() => {
    expect ask("VIEWS first view-window=40d window=40d")
      == "OK 2\ntotal entries=0 unclaimed=0 credit=0\ndropped entries=0"
  })
}

// ## Rounding shares

const uneven_shares = """
  VIEW ann banner 2027-01-01T00:00:00Z
  CLICK ann poster 2027-01-08T00:00:00Z
  INVITE ann bob 2027-01-08T00:00:00Z
  VIEW ann video 2027-01-15T00:00:00Z
  CLICK bob search 2027-01-15T00:00:00Z
  ENTER ann e1 2027-01-15T00:00:00Z
  ENTER bob e2 2027-01-15T00:00:00Z
  ENTER cy e3 2027-01-15T00:00:00Z
  """

test "an entry's shares are rounded, unless they have all six decimals" {
  with_events(uneven_shares, () => {
    expect ask("EXPLAIN e1 decimals=2") == """
      OK 4
      view ann banner 2027-01-01T00:00:00Z first=1000000 last=0 recency=140000
      click ann poster 2027-01-08T00:00:00Z first=0 last=0 recency=290000
      view ann video 2027-01-15T00:00:00Z first=0 last=1000000 recency=570000
      enter ann e1 2027-01-15T00:00:00Z unclaimed=0
      """

    unrounded = ask("EXPLAIN e1")
    expect recency_shares(unrounded) == [142_857, 285_714, 571_429]
    expect ask("EXPLAIN e1 decimals=6") == unrounded
  })
}

test "a friend's shares are rounded too" {
  with_events(uneven_shares, () => {
    expect ask("EXPLAIN e2 decimals=3") == """
      OK 5
      view ann banner 2027-01-01T00:00:00Z first=1000000 last=0 recency=111000
      invite ann bob 2027-01-08T00:00:00Z
      click ann poster 2027-01-08T00:00:00Z first=0 last=0 recency=222000
      click bob search 2027-01-15T00:00:00Z first=0 last=1000000 recency=667000
      enter bob e2 2027-01-15T00:00:00Z unclaimed=0
      """
  })
}

test "a campaign with many small shares keeps its part of the entry" {
  times = List.filled_by(301, i => "2027-01-01T{(i / 60).zero_pad(2)}:{(i % 60).zero_pad(2)}:00Z")
  views = List.filled_by(300, i => "VIEW ann {if i < 200 { "banner" } else { "video" }} {times[i]}")
  with_events(views.join("\n") + "\nENTER ann e1 {times[300]}", () => {
    expect ask("RANK recency") == """
      OK 3
      total entries=1 unclaimed=0 credit=1000000
      1 banner credit=664373 percent=66.4 invited=0
      2 video credit=335627 percent=33.6 invited=0
      """
    expect ask("RANK recency decimals=2") == """
      OK 3
      total entries=1 unclaimed=0 credit=1000000
      1 banner credit=660000 percent=66.0 invited=0
      2 video credit=340000 percent=34.0 invited=0
      """

    // Each campaign's largest shares are rounded up. Four of video's tie for its last two units.
    expect recency_shares(ask("EXPLAIN e1"))[263..269] == [3359, 3360, 3360, 3360, 3360, 3361]
    expect recency_shares(ask("EXPLAIN e1 decimals=2"))
      == List.filled_by(300, i => if i is 134..=199 | 264 | 265 | 268..=299 { 10_000 } else { 0 })
  })
}

test "a friend's contacts belong to their campaign's part" {
  lines = """
    VIEW ann banner 2027-01-01T00:00:00Z
    CLICK ann banner 2027-01-01T00:00:00Z
    VIEW bob banner 2027-01-01T00:00:00Z
    INVITE ann bob 2027-01-08T00:00:00Z
    VIEW bob video 2027-01-08T00:00:00Z
    ENTER bob e1 2027-01-08T00:00:00Z
    """
  with_events(lines, () => {
    expect recency_shares(ask("EXPLAIN e1")) == [200_000, 200_000, 200_000, 400_000]
    expect ask("EXPLAIN e1 decimals=0") == """
      OK 6
      view ann banner 2027-01-01T00:00:00Z first=1000000 last=0 recency=0
      view bob banner 2027-01-01T00:00:00Z first=0 last=0 recency=1000000
      click ann banner 2027-01-01T00:00:00Z first=0 last=0 recency=0
      invite ann bob 2027-01-08T00:00:00Z
      view bob video 2027-01-08T00:00:00Z first=0 last=1000000 recency=0
      enter bob e1 2027-01-08T00:00:00Z unclaimed=0
      """
  })
}

test "campaigns whose parts tie go by their first contacts" {
  lines = """
    VIEW ann banner 2027-01-01T00:00:00Z
    CLICK ann banner 2027-01-01T00:00:00Z
    VIEW ann video 2027-01-08T00:00:00Z
    ENTER ann e1 2027-01-08T00:00:00Z
    """
  with_events(lines, () => {
    expect ask("EXPLAIN e1 decimals=0") == """
      OK 4
      view ann banner 2027-01-01T00:00:00Z first=1000000 last=0 recency=1000000
      click ann banner 2027-01-01T00:00:00Z first=0 last=0 recency=0
      view ann video 2027-01-08T00:00:00Z first=0 last=1000000 recency=0
      enter ann e1 2027-01-08T00:00:00Z unclaimed=0
      """
  })
}

test "a ranking adds up the rounded shares" {
  with_events(uneven_shares, () => {
    expect ask("RANK recency decimals=1") == """
      OK 5
      total entries=3 unclaimed=1 credit=2000000
      1 search credit=700000 percent=35.0 invited=0
      2 video credit=600000 percent=30.0 invited=0
      3 poster credit=500000 percent=25.0 invited=200000
      4 banner credit=200000 percent=10.0 invited=100000
      """
  })
}

test "a campaign whose shares round to 0 is still listed, and claims its entries" {
  with_events(uneven_shares, () => {
    expect ask("COMPARE decimals=0") == """
      OK 8
      total entries=3 unclaimed=1 credit=2000000
      moved first last credit=2000000 percent=100.0
      moved first recency credit=2000000 percent=100.0
      moved last recency credit=0 percent=0.0
      campaign banner claims=2 first=2000000 last=0 recency=0 places=1/3/3 swing=2000000
      campaign search claims=1 first=0 last=1000000 recency=1000000 places=2/1/1 swing=1000000
      campaign video claims=1 first=0 last=1000000 recency=1000000 places=2/1/1 swing=1000000
      campaign poster claims=2 first=0 last=0 recency=0 places=2/3/3 swing=0
      """
  })
}

test "both rankings of VIEWS are rounded" {
  with_events(uneven_shares, () => {
    expect ask("VIEWS recency decimals=1 view-weight=25") == """
      OK 6
      total entries=3 unclaimed=1 credit=2000000
      dropped entries=0
      campaign video clicked=0 viewed=300000 plain=600000 change=-300000
      campaign banner clicked=0 viewed=100000 plain=200000 change=-100000
      campaign search clicked=700000 viewed=0 plain=700000 change=0
      campaign poster clicked=900000 viewed=0 plain=500000 change=400000
      """
  })
}
