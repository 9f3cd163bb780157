// Who a client is. A client's key is secret, unlike the anonymous tokens in events.
import json
import net
import settings
import server/auth_throttle
import server/config
import ./rejection { Rejection }

// A sender can only add events, and a planner can only read reports.
pub type Role = sender | planner

pub type AccessKeys { senders: config.Tokens, planners: config.Tokens }

pub fn AccessKeys.from_env() -> AccessKeys {
  senders = read_keys("SENDER_KEYS")
  planners = read_keys("PLANNER_KEYS")
  if senders.overlaps(planners) {
    fail config.exit_error(2, "SENDER_KEYS and PLANNER_KEYS can't have a key in common")
  }

  AccessKeys { senders, planners }
}

const min_key_size = 16

// The library only warns of a short key, and keeps only hashes, so the setting is read again.
fn read_keys(variable: Literal) -> config.Tokens {
  keys = config.tokens_from_env(variable)
  setting = settings.secret(variable) else panic("the library has just read it")
  if key_sizes(setting.expose()).any(size => size < min_key_size) {
    fail config.invalid(variable, "each key has to be at least {min_key_size} bytes")
  }

  keys
}

// The library accepts name:key pairs, or a JSON object that maps each key to a name.
fn key_sizes(setting: Str) -> List<Int> {
  if setting.trim().starts_with("\{") {
    names = json.try_decode<Map<Text, Text>>(setting) else panic("the object is valid")
    names.map((key, _) => key.size)
  } else {
    setting.split(',').map(pair => pair.cut(':').1?.size else panic("each pair has a key"))
  }
}

pub fn AccessKeys.verify(self, socket: net.Conn, role: Role, key: Str) {
  // It fails unless the library finds this key among the role's own.
  claim if succeeds { auth_throttle.verify_token_text returned :valid(_) }
  claim before auth_throttle.verify_token_text(_, given, known) {
    given == key and identical(known, if role is :sender { @senders } else { @planners })
  }

  keys = match role {
    :sender => @senders
    :planner => @planners
  }

  match auth_throttle.verify_token_text(socket, key, keys) {
    :valid(_) => {}
    :invalid => fail Rejection.bad_key
    :try_later => fail Rejection.busy
  }
}
