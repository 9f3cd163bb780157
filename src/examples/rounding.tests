// Worked examples of rounding shares with `decimals`.
import server/scenarios
import ../harness { ask, recency_shares, with_events }

with scenarios

const uneven_shares = """
  VIEW ann banner 2027-01-01T00:00:00Z
  CLICK ann poster 2027-01-08T00:00:00Z
  INVITE ann bob 2027-01-08T00:00:00Z
  VIEW ann video 2027-01-15T00:00:00Z
  CLICK bob search 2027-01-15T00:00:00Z
  ENTER ann e1 2027-01-15T00:00:00Z
  ENTER bob e2 2027-01-15T00:00:00Z
  ENTER cy e3 2027-01-15T00:00:00Z
  """

test "an entry's shares are rounded, unless they have all six decimals" {
  with_events(uneven_shares, () => {
    expect ask("EXPLAIN e1 decimals=2") == """
      OK 4
      view ann banner 2027-01-01T00:00:00Z first=1000000 last=0 recency=140000
      click ann poster 2027-01-08T00:00:00Z first=0 last=0 recency=290000
      view ann video 2027-01-15T00:00:00Z first=0 last=1000000 recency=570000
      enter ann e1 2027-01-15T00:00:00Z unclaimed=0
      """

    unrounded = ask("EXPLAIN e1")
    expect recency_shares(unrounded) == [142_857, 285_714, 571_429]
    expect ask("EXPLAIN e1 decimals=6") == unrounded
  })
}

test "a friend's shares are rounded too" {
  with_events(uneven_shares, () => {
    expect ask("EXPLAIN e2 decimals=3") == """
      OK 5
      view ann banner 2027-01-01T00:00:00Z first=1000000 last=0 recency=111000
      invite ann bob 2027-01-08T00:00:00Z
      click ann poster 2027-01-08T00:00:00Z first=0 last=0 recency=222000
      click bob search 2027-01-15T00:00:00Z first=0 last=1000000 recency=667000
      enter bob e2 2027-01-15T00:00:00Z unclaimed=0
      """
  })
}

test "a campaign with many small shares keeps its part of the entry" {
  times = List.filled_by(301, i => "2027-01-01T{(i / 60).zero_pad(2)}:{(i % 60).zero_pad(2)}:00Z")
  views = List.filled_by(300, i => "VIEW ann {if i < 200 { "banner" } else { "video" }} {times[i]}")
  with_events(views.join("\n") + "\nENTER ann e1 {times[300]}", () => {
    expect ask("RANK recency") == """
      OK 3
      total entries=1 unclaimed=0 credit=1000000
      1 banner credit=664373 percent=66.4 invited=0
      2 video credit=335627 percent=33.6 invited=0
      """
    expect ask("RANK recency decimals=2") == """
      OK 3
      total entries=1 unclaimed=0 credit=1000000
      1 banner credit=660000 percent=66.0 invited=0
      2 video credit=340000 percent=34.0 invited=0
      """

    // Each campaign's largest shares are rounded up. Four of video's tie for its last two units.
    expect recency_shares(ask("EXPLAIN e1"))[263..269] == [3359, 3360, 3360, 3360, 3360, 3361]
    expect recency_shares(ask("EXPLAIN e1 decimals=2"))
      == List.filled_by(300, i => if i is 134..=199 | 264 | 265 | 268..=299 { 10_000 } else { 0 })
  })
}

test "a friend's contacts belong to their campaign's part" {
  lines = """
    VIEW ann banner 2027-01-01T00:00:00Z
    CLICK ann banner 2027-01-01T00:00:00Z
    VIEW bob banner 2027-01-01T00:00:00Z
    INVITE ann bob 2027-01-08T00:00:00Z
    VIEW bob video 2027-01-08T00:00:00Z
    ENTER bob e1 2027-01-08T00:00:00Z
    """
  with_events(lines, () => {
    expect recency_shares(ask("EXPLAIN e1")) == [200_000, 200_000, 200_000, 400_000]
    expect ask("EXPLAIN e1 decimals=0") == """
      OK 6
      view ann banner 2027-01-01T00:00:00Z first=1000000 last=0 recency=0
      view bob banner 2027-01-01T00:00:00Z first=0 last=0 recency=1000000
      click ann banner 2027-01-01T00:00:00Z first=0 last=0 recency=0
      invite ann bob 2027-01-08T00:00:00Z
      view bob video 2027-01-08T00:00:00Z first=0 last=1000000 recency=0
      enter bob e1 2027-01-08T00:00:00Z unclaimed=0
      """
  })
}

test "a ranking adds up the rounded shares" {
  with_events(uneven_shares, () => {
    expect ask("RANK recency decimals=1") == """
      OK 5
      total entries=3 unclaimed=1 credit=2000000
      1 search credit=700000 percent=35.0 invited=0
      2 video credit=600000 percent=30.0 invited=0
      3 poster credit=500000 percent=25.0 invited=200000
      4 banner credit=200000 percent=10.0 invited=100000
      """
  })
}

test "a campaign whose shares round to 0 is still listed, and claims its entries" {
  with_events(uneven_shares, () => {
    expect ask("COMPARE decimals=0") == """
      OK 8
      total entries=3 unclaimed=1 credit=2000000
      moved first last credit=2000000 percent=100.0
      moved first recency credit=2000000 percent=100.0
      moved last recency credit=0 percent=0.0
      campaign banner claims=2 first=2000000 last=0 recency=0 places=1/3/3 swing=2000000
      campaign search claims=1 first=0 last=1000000 recency=1000000 places=2/1/1 swing=1000000
      campaign video claims=1 first=0 last=1000000 recency=1000000 places=2/1/1 swing=1000000
      campaign poster claims=2 first=0 last=0 recency=0 places=2/3/3 swing=0
      """
  })
}

test "both rankings of VIEWS are rounded" {
  with_events(uneven_shares, () => {
    expect ask("VIEWS recency decimals=1 view-weight=25") == """
      OK 6
      total entries=3 unclaimed=1 credit=2000000
      dropped entries=0
      campaign video clicked=0 viewed=300000 plain=600000 change=-300000
      campaign banner clicked=0 viewed=100000 plain=200000 change=-100000
      campaign search clicked=700000 viewed=0 plain=700000 change=0
      campaign poster clicked=900000 viewed=0 plain=500000 change=400000
      """
  })
}
