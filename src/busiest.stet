// Finds the tokens that are named in the most events.
import crc
import ./events { Token }
import ./state { State }

pub data Tally { token: Token, events: Int }

// A count for every token at once can take several times the memory of the saved events, and a
// planner has no way to ask for less. So the tokens are counted one group at a time.
const group_count = 8

// The most events come first, and ties go by name.
pub fn find(state: State, limit: Size) -> List<Tally> {
  var leaders = List<Tally>()
  for group in 0..group_count {
    var counts = Map<Token, Int>()
    state.for_each_mention(token => if group_of(token) == group { counts.increment(token) })
    for token, events in counts { leaders.push(Tally { token, events }) }
    leaders.sort_with((a, b) => a.events > b.events or (a.events == b.events and a.token < b.token))
    leaders.truncate(limit)
  }

  leaders
}

fn group_of(token: Token) -> Int { crc.crc32(0, Text(token)) % group_count }
