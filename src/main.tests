// These tests run the real main on a simulated network, disk and clock.
import tasks
import server/scenarios { checkpoint, power_loss, send_sigterm, set_disk_fault, start, write_bytes }

with scenarios

fn with_server(scenario: fn()) {
  scenarios.run(main, settings: ["--listen", "127.0.0.1:8090"], scenario)
}

// Sends lines on the named connection, which stays open, and returns the replies.
fn send(connection: Str, lines: Str) -> Text {
  write_bytes(connection, "{lines}\n", 10s).bytes().utf8_lossy().trim_end()
}

test "a confirmed entry survives a power failure, and its id can't be given to another" {
  with_server(() => {
    expect send("before", "ENTER ann e1 2027-01-05T12:00:00Z") == "OK"

    power_loss()
    start([])
    expect send("after", "ENTER bob e1 2027-01-05T12:00:00Z") == "ERR conflict"
    expect send("after", "ENTER ann e1 2027-01-05T12:00:01Z") == "ERR conflict"
    expect send("after", "ENTER ann e1 2027-01-05T13:00:00+01:00") == "OK"
  })
}

test "when senders give one id to different entries at once, only one gets it" {
  with_server(() => {
    replies = simulate(only: [], () => {
      tasks.map(["ann", "bob", "cy"], name => send(name, "ENTER {name} e1 2027-01-05T12:00:00Z"))
    })

    expect replies.sorted() == ["ERR conflict", "ERR conflict", "OK"]
  })
}

test "an event that can't be saved isn't confirmed or kept" {
  with_server(() => {
    set_disk_fault(:full)
    expect send("site", "ENTER ann e1 2027-01-05T12:00:00Z") == "ERR not-saved"
    set_disk_fault(:ok)
    expect send("site", "ENTER bob e1 2027-01-05T12:00:00Z") == "OK"
  })
}

test "a line that isn't a command closes the connection, and the lines after it aren't run" {
  with_server(() => {
    reply = write_bytes("stranger", "HELLO\nENTER ann e1 2027-01-05T12:00:00Z\n", 1s)
    expect reply.bytes() == "ERR unknown-command\n"
    expect reply.is_closed()
    expect send("site", "ENTER bob e1 2027-01-05T12:00:00Z") == "OK"
  })
}

test "a line that's too long closes the connection" {
  with_server(() => {
    reply = write_bytes("site", "x".repeat(1_025) + "\n", 1s)
    expect reply.bytes() == "ERR too-long\n"
    expect reply.is_closed()
  })
}

test "a shutdown doesn't wait for an idle client" {
  with_server(() => {
    expect send("site", "ENTER ann e1 2027-01-05T12:00:00Z") == "OK"
    since = checkpoint()
    send_sigterm()
    expect since.exit_codes() == [0]
    expect checkpoint().at - since.at < 1000
  })
}
