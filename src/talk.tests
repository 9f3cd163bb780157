// Computing takes no time on a simulated clock, so a slow report here is one that sleeps.
// slow/overload.sh tries real ones.
import sim
import system { FakeDisk }
import server/saved_state

with Fs, Disk, FileInfo, FileControl = FakeDisk.new()

type Work = sleep(Duration) | query(Text) | crash

// Starts each report at its second, and returns its reply with the second at which that came.
fn replies_to(schedule: [(Int, Work)]) -> List<(Int, Text)> {
  with saved_state.Store = database.open_in("data") {
    start = Clock.monotonic()
    tasks.map(schedule, ((second, work)) => {
      _ = tasks.sleep(1s * second)
      reply = perform(work) catch reason { reason.reply() }
      ((Clock.monotonic() - start).seconds(), Text(reply.trim_end()))
    })
  }
}

fn perform(work: Work) -> Text {
  match work {
    :sleep(time) => slow_report(time)
    :query(line) => report(line)
    :crash => run_in_turn(() => panic("a bug in a report"))
  }
}

fn slow_report(time: Duration) -> Text {
  run_in_turn(() => if tasks.sleep(time) is :woke { "done" } else { none })
}

test "a report has two minutes" {
  expect replies_to([(0, :sleep(119s)), (0, :sleep(121s))])
    == [(119, "done"), (120, "ERR timed-out")]
}

test "a report that's cut off before its two minutes are up is told to try later" {
  cutoff = 1s * each(0..120)
  expect tasks.cancel_when(() => slow_report(1h), () => _ = tasks.sleep(cutoff)) fails :busy
}

// cores.compute gives up at once if too much work is waiting.
expect run_in_turn(() => none) fails :busy

test "three slow reports don't hold up a fourth" {
  slow = List.filled(3, (0, Work.sleep(1h)))
  expect replies_to(slow + [(1, :query("UNCLAIMED"))])[3] == (1, "OK 0")
}

test "after four reports time out, those that waited are run, and then four more at once" {
  slow = List.filled(4, (0, Work.sleep(1h)))
  later = List.filled(4, (300, Work.sleep(10s)))
  answers = replies_to(slow + [(10, :query("UNCLAIMED")), (10, :sleep(119s))] + later)
  expect answers[..4].all(answer => answer == (120, "ERR timed-out"))

  // The wait for a turn doesn't come out of a report's own two minutes.
  expect answers[4..6] == [(120, "OK 0"), (239, "done")]
  expect answers[6..].all(answer => answer == (310, "done"))
}

test "a report that gets no turn in two minutes is told that the server is busy" {
  slow = List.filled(4, (0, Work.sleep(1h))) + List.filled(4, (10, Work.sleep(1h)))
  answers = replies_to(slow + [(20, :query("UNCLAIMED")), (200, :query("UNCLAIMED"))])
  expect answers[8..] == [(140, "ERR busy"), (240, "OK 0")]
}

test "a report that's refused gives up its turn" {
  refused = List.filled(5, (0, Work.query("EXPLAIN e1")))
  expect replies_to(refused).all(answer => answer == (0, "ERR no-such-entry"))
}

test "whatever stops a report, it gets a reply and gives up its turn" {
  sim.allow_panics(5)
  answers = replies_to(List.filled(5, (0, Work.crash)) + [(1, :query("UNCLAIMED"))])
  expect answers[..5].all(answer => answer == (0, "ERR failed"))
  expect answers[5] == (1, "OK 0")
}

test "a real report gives up at its deadline" {
  with saved_state.Store = database.open_in("data") {
    query = protocol.parse_query("UNCLAIMED")
    expect tasks.limit_waits(1s, () => compute_answer(query)) == "OK 0\n"
    expect tasks.limit_waits(0s, () => compute_answer(query)) is none
  }
}
