// Worked examples of EXPLAIN, and of which times are inside a window.
import server/scenarios
import ../harness { ask, send, with_events, with_server }

with scenarios

test "an entry's explanation takes in contacts that arrive after it" {
  with_server(() => {
    expect ask("EXPLAIN e1") == "ERR no-such-entry"
    expect send("ENTER bob e1 2027-01-05T12:00:00Z") == "OK"
    expect ask("EXPLAIN e1") == "OK 1\nenter bob e1 2027-01-05T12:00:00Z unclaimed=1000000"

    expect send("INVITE ann bob 2027-01-02T12:00:00Z") == "OK"
    expect send("CLICK bob banner 2027-01-04T12:00:00Z") == "OK"
    expect send("VIEW ann poster 2027-01-01T12:00:00Z") == "OK"
    expect ask("EXPLAIN e1 half-life=1d") == """
      OK 4
      view ann poster 2027-01-01T12:00:00Z first=1000000 last=0 recency=200000
      invite ann bob 2027-01-02T12:00:00Z
      click bob banner 2027-01-04T12:00:00Z first=0 last=1000000 recency=800000
      enter bob e1 2027-01-05T12:00:00Z unclaimed=0
      """
  })
}

test "a contact that misses the window by a microsecond earns nothing" {
  lines = """
    VIEW ann early 2026-12-31T23:59:59.999999Z
    VIEW ann late 2027-01-31T00:00:00.000001Z
    ENTER ann e1 2027-01-31T00:00:00Z
    """
  with_events(lines, () => {
    expect ask("EXPLAIN e1") == "OK 1\nenter ann e1 2027-01-31T00:00:00Z unclaimed=1000000"
  })
}

test "the longest window reaches from the last year to the first" {
  lines = """
    VIEW ann poster 0000-01-01T00:00:00.000001Z
    ENTER ann e1 9999-12-31T23:59:59Z
    """
  with_events(lines, () => {
    expect ask("EXPLAIN e1 window=3660000d half-life=1s") == """
      OK 2
      view ann poster 0000-01-01T00:00:00.000001Z first=1000000 last=1000000 recency=1000000
      enter ann e1 9999-12-31T23:59:59Z unclaimed=0
      """
  })
}

test "a time in a leap second is refused, so a later contact can't earn from its entry" {
  with_server(() => {
    expect send("ENTER l e3 2016-12-31T23:59:60.500Z") == "ERR bad-time"
    expect send("VIEW l x 2017-01-01T00:59:60+01:00") == "ERR bad-time"
    expect ask("COMPARE from=2016-12-31T23:59:60Z") == "ERR bad-time"

    expect send("ENTER l e3 2016-12-31T23:59:59.999999999Z") == "OK"
    expect send("VIEW l late 2017-01-01T00:00:00.200Z") == "OK"
    expect ask("EXPLAIN e3") == "OK 1\nenter l e3 2016-12-31T23:59:59.999999Z unclaimed=1000000"
  })
}
