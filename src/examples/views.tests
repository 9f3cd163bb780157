// Worked examples of discounting views, and of the VIEWS report.
import server/scenarios
import ../harness { ask, send, with_events, with_server }

with scenarios

const views_and_a_click = """
  VIEW ann banner 2027-01-01T00:00:00Z
  CLICK ann poster 2027-01-08T00:00:00Z
  VIEW ann video 2027-01-15T00:00:00Z
  ENTER ann e1 2027-01-15T00:00:00Z
  VIEW bob banner 2027-01-14T00:00:00Z
  ENTER bob e2 2027-01-15T00:00:00Z
  ENTER bob e3 2027-01-15T00:00:00.000001Z
  INVITE bob cy 2027-01-16T00:00:00Z
  ENTER cy e4 2027-01-16T00:00:00Z
  ENTER dee e5 2027-01-16T00:00:00Z
  """

test "a view can weigh less than a click" {
  with_events(views_and_a_click, () => {
    expect ask("EXPLAIN e1 view-weight=25") == """
      OK 4
      view ann banner 2027-01-01T00:00:00Z first=1000000 last=0 recency=76923
      click ann poster 2027-01-08T00:00:00Z first=0 last=0 recency=615385
      view ann video 2027-01-15T00:00:00Z first=0 last=1000000 recency=307692
      enter ann e1 2027-01-15T00:00:00Z unclaimed=0
      """
  })
}

test "a view that's older than the view window isn't a step, and may leave its entry unclaimed" {
  with_events(views_and_a_click, () => {
    expect ask("EXPLAIN e1 view-weight=25 view-window=1d") == """
      OK 3
      click ann poster 2027-01-08T00:00:00Z first=1000000 last=0 recency=666667
      view ann video 2027-01-15T00:00:00Z first=0 last=1000000 recency=333333
      enter ann e1 2027-01-15T00:00:00Z unclaimed=0
      """
    expect ask("UNCLAIMED view-window=1d") == """
      OK 3
      enter bob e3 2027-01-15T00:00:00.000001Z reason=old-view
      enter cy e4 2027-01-16T00:00:00Z reason=old-view
      enter dee e5 2027-01-16T00:00:00Z reason=no-contact
      """
  })
}

const a_friends_click = """
  CLICK ann poster 2027-01-01T00:00:00Z
  INVITE ann dee 2027-01-02T00:00:00Z
  VIEW bob video 2027-01-08T00:00:00Z
  VIEW dee banner 2027-01-09T00:00:00Z
  INVITE bob dee 2027-01-09T00:00:00Z
  ENTER dee e6 2027-01-09T00:00:00Z
  """

test "an invitation that leads only to an old view is passed over" {
  with_events(a_friends_click, () => {
    expect ask("EXPLAIN e6 view-window=0s") == """
      OK 4
      click ann poster 2027-01-01T00:00:00Z first=1000000 last=0 recency=333333
      invite ann dee 2027-01-02T00:00:00Z
      view dee banner 2027-01-09T00:00:00Z first=0 last=1000000 recency=666667
      enter dee e6 2027-01-09T00:00:00Z unclaimed=0
      """
  })
}

test "with prefer=clicks, an entry's views count only if no click is behind it" {
  with_events(views_and_a_click, () => {
    expect ask("EXPLAIN e1 prefer=clicks") == """
      OK 2
      click ann poster 2027-01-08T00:00:00Z first=1000000 last=1000000 recency=1000000
      enter ann e1 2027-01-15T00:00:00Z unclaimed=0
      """
    expect ask("COMPARE prefer=clicks view-window=24h") == """
      OK 6
      total entries=5 unclaimed=3 credit=2000000
      moved first last credit=0 percent=0.0
      moved first recency credit=0 percent=0.0
      moved last recency credit=0 percent=0.0
      campaign banner claims=1 first=1000000 last=1000000 recency=1000000 places=1/1/1 swing=0
      campaign poster claims=1 first=1000000 last=1000000 recency=1000000 places=1/1/1 swing=0
      """
  })
}

test "a friend's click sets aside the entrant's views, and other friends'" {
  with_events(a_friends_click, () => {
    expect ask("EXPLAIN e6 view-window=1d prefer=clicks") == """
      OK 3
      click ann poster 2027-01-01T00:00:00Z first=1000000 last=1000000 recency=1000000
      invite ann dee 2027-01-02T00:00:00Z
      enter dee e6 2027-01-09T00:00:00Z unclaimed=0
      """
  })
}

test "VIEWS shows what a discount does to each campaign" {
  expected = """
    OK 5
    total entries=5 unclaimed=3 credit=2000000
    dropped entries=2
    campaign banner clicked=0 viewed=1000000 plain=3000000 change=-2000000
    campaign video clicked=0 viewed=0 plain=1000000 change=-1000000
    campaign poster clicked=1000000 viewed=0 plain=0 change=1000000
    """
  with_events(views_and_a_click, () => {
    expect ask("VIEWS last view-window=1d prefer=clicks") == expected
    expect send("CLICK bob search 2027-01-17T00:00:00Z") == "OK"
    expect ask("VIEWS last view-window=1d prefer=clicks") == expected
  })
}

test "with no discount, VIEWS shows no change" {
  with_events(views_and_a_click, () => {
    expect ask("VIEWS recency") == """
      OK 5
      total entries=5 unclaimed=1 credit=4000000
      dropped entries=0
      campaign banner clicked=0 viewed=3142857 plain=3142857 change=0
      campaign poster clicked=285714 viewed=0 plain=285714 change=0
      campaign video clicked=0 viewed=571429 plain=571429 change=0
      """
  })
}

test "a left-out token's click sets nothing aside, and is in neither of VIEWS's rankings" {
  with_events(a_friends_click, () => {
    expect ask("VIEWS recency prefer=clicks view-weight=25 without=ann") == """
      OK 4
      total entries=1 unclaimed=0 credit=1000000 left-out=0
      dropped entries=0
      campaign banner clicked=0 viewed=200000 plain=500000 change=-300000
      campaign video clicked=0 viewed=800000 plain=500000 change=300000
      """
  })
}

test "VIEWS answers when there are no events" {
  with_server(() => {
    expect ask("VIEWS first view-window=40d window=40d")
      == "OK 2\ntotal entries=0 unclaimed=0 credit=0\ndropped entries=0"
  })
}
