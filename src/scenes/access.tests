// Who may do what, and which keys the server accepts.
import random
import shlex
import server/scenarios { checkpoint, count_writes_containing, start_command, write_bytes }
import ../harness { ask, exchange, planner_key, send, sender_key, visit, with_events, with_server }
import ../main

with scenarios

test "a client that doesn't sign in is disconnected, and its later lines aren't run" {
  (first_line, expected) = each(
    (Text("ENTER ann e1 2027-01-05T12:00:00Z"), "ERR sign-in-first\n"),
    ("AUTH admin {sender_key}", "ERR sign-in-first\n"),
    ("AUTH sender {sender_key}x", "ERR bad-key\n"),
    ("AUTH sender {planner_key}", "ERR bad-key\n"),
    ("AUTH planner {sender_key}", "ERR bad-key\n"),
  )
  with_server(() => {
    reply = write_bytes("stranger", "{first_line}\nENTER ann e1 2027-01-05T12:00:00Z\n", 1s)
    expect reply.bytes() == expected
    expect reply.is_closed()
    expect send("ENTER bob e1 2027-01-05T12:00:00Z") == "OK"
  })
}

test "a planner can't add events, and a sender can't read them" {
  with_server(() => {
    expect ask("ENTER ann e1 2027-01-05T12:00:00Z") == "ERR forbidden"
    expect send("ENTER bob e1 2027-01-05T12:00:00Z") == "OK"
    expect send("EXPLAIN e1") == "ERR forbidden"
    expect send("VIEWS last") == "ERR forbidden"
  })
}

// All that a sender and a stranger are told when they try to find out about Ann.
fn snoop() -> List<Text> {
  lines = """
    EXPLAIN e1
    COMPARE
    RANK last
    VIEWS last
    UNCLAIMED
    BUSIEST
    VIEW ann poster 2027-01-04T12:00:00Z
    INVITE ann bob 2027-01-04T12:00:00Z
    ENTER ann e2 2027-01-05T12:00:00Z
    ENTER cy e1 2027-01-05T12:00:00Z
    """
  [send(lines), exchange("stranger", "planner a-wrong-key-0123456789", lines)]
}

test "only a planner can tell what's saved, beyond that an entry id is taken" {
  secret = each(
    "ENTER bob e1 2027-01-09T12:00:00Z",
    """
      VIEW ann poster 2027-01-04T12:00:00Z
      INVITE ann bob 2027-01-04T12:00:00Z
      ENTER ann e1 2027-01-05T12:00:00Z
      ENTER ann e2 2027-01-05T12:00:00Z
      """,
  )
  with_events(secret, () => {
    expect snoop() == ["ERR forbidden\n".repeat(6) + "OK\nOK\nOK\nERR conflict", "ERR bad-key"]
  })
}

test "no key reaches the log or the disk, even when it's tried for the wrong role" {
  with_server(() => {
    since = checkpoint()
    expect send(visit("ann")) == "OK\nOK"
    expect ask("UNCLAIMED") == "OK 0"
    expect exchange("stranger", "planner {sender_key}", "") == "ERR bad-key"
    expect exchange("stranger", "sender {planner_key}", "") == "ERR bad-key"
    for key in [sender_key, planner_key] {
      expect not since.was_logged(key) and count_writes_containing(key) == 0
    }
  })
}

// ## Keys at startup

// Tries to start the server with this setting for one role, in which `keys` are listed. Either they
// all sign in, or it exits with 2 before it listens, and names the variable but no key.
fn starts_with_keys(role: Str, setting: Str, keys: [Text]) -> Bool {
  variable = "{role.upper_ascii()}_KEYS"
  var has_started = false
  scenarios.run(
    main.main,
    autostart: false,
    settings: ["SENDER_KEYS=site:{sender_key}", "PLANNER_KEYS=pat:{planner_key}"],
    () => {
      server = start_command("{variable}={shlex.quote(setting)} --listen 127.0.0.1:8090")
      has_started = server.wait_for_exit(2s) is none
      expect server.stdout().contains("listening") == has_started
      if not has_started {
        expect server.exit_code() == 2 and server.stderr().contains(variable)
      }

      for key in keys {
        expect not server.stderr().contains(key)
        if has_started {
          expect exchange("client", "{role} {key}", "HELLO") == "ERR unknown-command"
        }
      }
    },
  )

  has_started
}

test "the server won't start with a key of 15 bytes" {
  role = each("planner", "sender")
  (long, short) = (Text("0123456789abcdef"), Text("fedcba987654321"))
  expect not starts_with_keys(role, "pat:{long},sam:{short}", [long, short])
}

test "the server starts with a key of 16 bytes" {
  expect starts_with_keys(each("planner", "sender"), "pat:0123456789abcdef", ["0123456789abcdef"])
}

test "the server starts just when each key has 16 bytes, however the keys are written" (seed: u64) {
  var rng = random.new(seed)
  keys = List.filled_by(1 + rng.below(3), number => {
    size = [2, 14, 15, 16, 16, 17, 32, 64][rng.below(8)]
    var key = "~{number}"
    while key.size < size { key.add(["x", "x", ":", "é"][rng.below(4)]) }
    key
  })

  name = "n".repeat(1 + rng.below(20))
  pairs = keys.map(key => "{name}:{key}").join(",")
  object = "\{" + keys.map(key => "\"{key}\": \"{name}\"").join(", ") + "}"
  setting = [pairs, pairs, object, " " + object.replace("x", `\u0078`)][rng.below(4)]
  role = ["planner", "sender"][rng.below(2)]
  expect starts_with_keys(role, setting, keys) == keys.all(key => key.size >= 16)
}
