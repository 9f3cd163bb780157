// Worked examples of who gets a leftover unit when remainders tie.
import server/scenarios
import ../harness { ask, recency_shares, with_events }

with scenarios

test "at one moment, a leftover unit goes by name, though EXPLAIN lists views before clicks" {
  lines = """
    CLICK ann a 2027-01-01T00:00:00Z
    VIEW ann b 2027-01-01T00:00:00Z
    VIEW ann c 2027-01-01T00:00:00Z
    ENTER ann e1 2027-01-01T00:00:00Z
    """
  with_events(lines, () => {
    expect ask("EXPLAIN e1") == """
      OK 4
      view ann b 2027-01-01T00:00:00Z first=1000000 last=0 recency=333333
      view ann c 2027-01-01T00:00:00Z first=0 last=0 recency=333333
      click ann a 2027-01-01T00:00:00Z first=0 last=1000000 recency=333334
      enter ann e1 2027-01-01T00:00:00Z unclaimed=0
      """
    expect recency_shares(ask("EXPLAIN e1 decimals=0")) == [0, 0, 1_000_000]
  })
}

// The click is one half-life older than the view of banner, which has half its weight.
fn equal_weights(day: Int) -> Text {
  """
    CLICK ann poster 2027-01-01T00:00:00Z
    VIEW ann banner 2027-01-08T00:00:00Z
    VIEW ann video 2027-01-{day.zero_pad(2)}T00:00:00Z
    ENTER ann e1 2027-01-{day.zero_pad(2)}T00:00:00Z
    """
}

test "if a click and a later view weigh the same, the click gets the leftover unit" {
  with_events(equal_weights(14), () => {
    expect recency_shares(ask("EXPLAIN e1 view-weight=50")) == [262_368, 262_367, 475_265]
    expect ask("RANK recency view-weight=50 decimals=1") == """
      OK 4
      total entries=1 unclaimed=0 credit=1000000
      1 video credit=500000 percent=50.0 invited=0
      2 poster credit=300000 percent=30.0 invited=0
      3 banner credit=200000 percent=20.0 invited=0
      """
  })
}

test "a click never gets less than a later view of the same weight, on any day of entry" {
  with_events(equal_weights(each(9..30)), () => {
    [click, view, _] = recency_shares(ask("EXPLAIN e1 view-weight=50")) else panic("three steps")
    expect click >= view
  })
}

test "an invitation that's two half-lives old ties with a new view at view-weight=25" {
  lines = """
    CLICK bob radio 2027-01-01T00:00:00Z
    INVITE bob ann 2027-01-01T00:00:00Z
    VIEW ann video 2027-01-15T00:00:00Z
    VIEW ann tv 2027-01-15T00:00:00Z
    ENTER ann e1 2027-01-15T00:00:00Z
    """
  with_events(lines, () => {
    expect ask("RANK recency view-weight=25") == """
      OK 4
      total entries=1 unclaimed=0 credit=1000000
      1 tv credit=333334 percent=33.3 invited=0
      2 radio credit=333333 percent=33.3 invited=333333
      2 video credit=333333 percent=33.3 invited=0
      """
  })
}

test "a click gets the leftover unit before a view of its campaign at the same moment" {
  lines = """
    VIEW ann a 2027-01-01T00:00:00Z
    CLICK ann a 2027-01-01T00:00:00Z
    VIEW ann b 2027-01-01T00:00:00Z
    ENTER ann e1 2027-01-01T00:00:00Z
    """
  with_events(lines, () => {
    expect recency_shares(ask("EXPLAIN e1")) == [333_333, 333_333, 333_334]
    expect ask("VIEWS recency decimals=1") == """
      OK 4
      total entries=1 unclaimed=0 credit=1000000
      dropped entries=0
      campaign a clicked=400000 viewed=300000 plain=700000 change=0
      campaign b clicked=0 viewed=300000 plain=300000 change=0
      """
  })
}

test "shares of the same number of millionths tie in rounding, though one contact is newer" {
  lines = """
    VIEW ann a 2027-01-01T00:00:00Z
    VIEW ann a 2027-01-01T00:00:00.001Z
    ENTER ann e1 2027-01-01T00:00:00.001Z
    """
  with_events(lines, () => {
    expect recency_shares(ask("EXPLAIN e1")) == [500_000, 500_000]
    expect recency_shares(ask("EXPLAIN e1 decimals=0")) == [1_000_000, 0]
  })
}

test "campaigns whose parts tie go by their first contacts" {
  lines = """
    VIEW ann banner 2027-01-01T00:00:00Z
    CLICK ann banner 2027-01-01T00:00:00Z
    VIEW ann video 2027-01-08T00:00:00Z
    ENTER ann e1 2027-01-08T00:00:00Z
    """
  with_events(lines, () => {
    expect ask("EXPLAIN e1 decimals=0") == """
      OK 4
      view ann banner 2027-01-01T00:00:00Z first=1000000 last=0 recency=1000000
      click ann banner 2027-01-01T00:00:00Z first=0 last=0 recency=0
      view ann video 2027-01-08T00:00:00Z first=0 last=1000000 recency=0
      enter ann e1 2027-01-08T00:00:00Z unclaimed=0
      """
  })
}
