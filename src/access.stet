// Who a client is. A client's key is secret, unlike the anonymous tokens in events.
import net
import server/auth_throttle
import server/config
import ./rejection { Rejection }

// A sender can only add events, and a planner can only read reports.
pub type Role = sender | planner

pub type AccessKeys { senders: config.Tokens, planners: config.Tokens }

pub fn AccessKeys.from_env() -> AccessKeys {
  senders = config.tokens_from_env("SENDER_KEYS")
  planners = config.tokens_from_env("PLANNER_KEYS")
  if senders.overlaps(planners) {
    fail config.exit_error(2, "SENDER_KEYS and PLANNER_KEYS can't have a key in common")
  }

  AccessKeys { senders, planners }
}

pub fn AccessKeys.verify(self, socket: net.Conn, role: Role, key: Str) {
  // It fails unless the library finds this key among the role's own.
  claim if succeeds { auth_throttle.verify_token_text returned :valid(_) }
  claim before auth_throttle.verify_token_text(_, given, known) {
    given == key and identical(known, if role is :sender { @senders } else { @planners })
  }

  keys = match role {
    :sender => @senders
    :planner => @planners
  }

  match auth_throttle.verify_token_text(socket, key, keys) {
    :valid(_) => {}
    :invalid => fail Rejection.bad_key
    :try_later => fail Rejection.busy
  }
}
