// What holds of the replies in any game. The worked examples are in examples/.
import ./events { Event }
import ./protocol
import ./samples { enter, people, random_history, state_of }

fn ask(history: [Event], line: Str) -> Text {
  answer(state_of(history), protocol.parse_query(line)).trim_end()
}

// Adds up a field, in the lines that have a certain word.
fn sum_of(reply: Str, word: Str, field: Str) -> Int {
  words = reply.lines().filter(line => line.words().has(word)).flat_map(line => line.words().list())
  words.filter_map(each => each.strip_prefix("{field}=")?.to_int()).sum()
}

test "RANK, COMPARE and UNCLAIMED agree with EXPLAIN, and account for each entry" (
  seed: u64,
  rule: Rule,
) {
  history = random_history(seed) + people.map(person => enter(person, EntryId("{person}"), 8))
  options = "window=5d" + each(Text(""), " decimals={seed % 7}")
  ranked = ask(history, "RANK {rule.name} {options}")
  compared = ask(history, "COMPARE {options}")
  explained = people.map(person => ask(history, "EXPLAIN {person} {options}")).join("\n")

  for campaign in ["banner", "poster", "radio"] {
    earned = sum_of(explained, campaign, rule.name)
    expect sum_of(ranked, campaign, "credit") == earned
    expect sum_of(compared, campaign, rule.name) == earned
  }

  unclaimed = sum_of(explained, "enter", "unclaimed")
  expect sum_of(compared, "total", "unclaimed") * 1_000_000 == unclaimed
  expect ask(history, "UNCLAIMED window=5d").count("reason=") * 1_000_000 == unclaimed
  expect sum_of(compared, "campaign", rule.name) + unclaimed == 5_000_000
}

// With one entry and four decimals, one percentage in ten is at an exact half.
test "every percentage is the exact ratio to the nearest tenth, and halves go up" (seed: u64) {
  history = random_history(seed) + [enter("ann", "e1", 9)]
  for request in ["RANK recency", "COMPARE"] {
    reply = ask(history, "{request} decimals=4")
    whole = sum_of(reply, "total", "credit")
    for line in reply.lines() {
      (before, some(after)) = line.cut_text(" percent=") else continue
      amount = before.cut_last('=').1?.to_int() else panic("the credit comes first")
      tenths = after.cut(' ').0.replace(".", "").to_int() else panic("it's a number")
      expect if whole == 0 {
        tenths == 0
      } else {
        -whole <= 2_000 * amount - 2 * tenths * whole < whole
      }
    }
  }
}
