// What's confirmed is kept and counts once, through crashes, disk faults and races.
import tasks
import server/scenarios { power_loss, send_sigterm, set_disk_fault, start, wait, write_bytes }
import ../harness { ask, send, sender_key, visit, with_events, with_server }

with scenarios

test "a confirmed entry survives a power failure, and its id can't be given to another" {
  with_events("ENTER ann e1 2027-01-05T12:00:00Z", () => {
    power_loss()
    start([])
    expect send("ENTER bob e1 2027-01-05T12:00:00Z") == "ERR conflict"
    expect send("ENTER ann e1 2027-01-05T12:00:01Z") == "ERR conflict"
    expect send("ENTER ann e1 2027-01-05T13:00:00+01:00") == "OK"
  })
}

test "times keep their microseconds through a restart, so a retry still counts once" {
  lines = """
    VIEW ann poster 2027-01-05T12:00:00.000001Z
    INVITE ann bob 2027-01-05T12:00:00.000002Z
    ENTER bob e1 2027-01-05T12:00:00.000003Z
    CLICK bob late 2027-01-05T12:00:00.000004Z
    """
  with_events(lines, () => {
    before = ask("EXPLAIN e1")
    expect before.starts_with("OK 3\n")

    power_loss()
    start([])
    expect ask("EXPLAIN e1") == before
    expect send(lines) == "OK\nOK\nOK\nOK"
    expect ask("EXPLAIN e1") == before
  })
}

test "the longest line and the longest names are accepted, and survive a restart" {
  (ann, bob, name) = ("a".repeat(128), "b".repeat(128), "-_.:+/=Z".repeat(16))
  at = "2027-01-05T12:00:00Z"
  longest_line = "VIEW {ann} {name} {at}".pad_end(1_024)
  with_events("{longest_line}\nINVITE {ann} {bob} {at}\nENTER {bob} {name} {at}", () => {
    power_loss()
    start([])
    expect ask("RANK last").ends_with("1 {name} credit=1000000 percent=100.0 invited=1000000")
  })
}

test "an event that can't be saved isn't confirmed or kept" {
  with_server(() => {
    set_disk_fault(:full)
    expect send("ENTER ann e1 2027-01-05T12:00:00Z") == "ERR not-saved"
    set_disk_fault(:ok)
    expect send("ENTER bob e1 2027-01-05T12:00:00Z") == "OK"
  })
}

// Two senders report the same visit, so one may be told OK for what the other is saving.
fn send_visit_twice() -> List<Text> {
  tasks.map(["site", "mirror"], sender => send(visit("ann"), sender))
}

fn expect_one_visit(answers: [Text]) {
  expected = """
    OK 2
    total entries=1 unclaimed=0 credit=1000000
    1 poster credit=1000000 percent=100.0 invited=0
    """
  if answers.has("OK\nOK") { expect ask("RANK recency") == expected }

  expect send(visit("ann")) == "OK\nOK"
  power_loss()
  start([])
  expect ask("RANK recency") == expected
}

test "whatever fails, confirmed events are kept, and resent ones count once" {
  with_server(() => expect_one_visit(simulate(() => send_visit_twice())))
}

test "events are confirmed and kept when each flush is slow" {
  with_server(() => {
    answers = simulate(
      replay: "random_fault(step, 1), random_fault(step, 2), order(3344764000), dice(836191)",
      () => send_visit_twice(),
    )
    expect_one_visit(answers)
  })
}

test "a shutdown waits for a save that has begun" {
  with_server(() => {
    set_disk_fault(:slow(1s))
    expect write_bytes("site", "AUTH sender {sender_key}\n", 1s).bytes() == "OK\n"
    (reply, _) = tasks.all(
      () => write_bytes("site", visit("ann") + "\n", 10s),
      () => {
        wait(100ms)
        send_sigterm()
      },
    )
    expect reply.bytes() == "OK\nOK\n"
  })
}

// ## Several clients at once

test "when senders give one id to different entries at once, only one gets it" {
  with_server(() => {
    replies = simulate(only: [], () => {
      tasks.map(["ann", "bob", "cy"], name => send("ENTER {name} e1 2027-01-05T12:00:00Z", name))
    })

    expect replies.sorted() == ["ERR conflict", "ERR conflict", "OK"]
  })
}

test "a report adds up while senders are at work" {
  with_server(() => {
    (_, report) = simulate(
      only: [],
      () => tasks.all(
        () => tasks.map(["ann", "bob"], name => send(visit(name), name)),
        () => ask("RANK last"),
      ),
    )
    expect [0, 1, 2].any(
      n => report.lines()[1] == "total entries={n} unclaimed=0 credit={n * 1_000_000}"
    )
    expect ask("RANK last").ends_with("1 poster credit=2000000 percent=100.0 invited=0")
  })
}

// Each visit is dropped, so one that only one of the rankings saw would upset the counts.
test "both rankings of VIEWS see the same events while senders are at work" {
  with_events(visit("cy"), () => {
    (_, report) = simulate(
      only: [],
      () => tasks.all(
        () => tasks.map(["ann", "bob"], name => send(visit(name), name)),
        () => ask("VIEWS last view-window=1h"),
      ),
    )
    expect [1, 2, 3].any(
      n => report == """
        OK 3
        total entries={n} unclaimed={n} credit=0
        dropped entries={n}
        campaign poster clicked=0 viewed=0 plain={n}000000 change=-{n}000000
        """
    )
  })
}
