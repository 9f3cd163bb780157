// Why a request wasn't carried out. README.md explains each code.
pub table Rejection | code: Str {
  unknown_command   | "unknown-command"
  bad_arguments     | "bad-arguments"
  bad_name          | "bad-name"
  bad_time          | "bad-time"
  bad_rule          | "bad-rule"
  bad_option        | "bad-option"
  no_such_entry     | "no-such-entry"
  timed_out         | "timed-out"
  out_of_memory     | "out-of-memory"
  failed            | "failed"
  sign_in_first     | "sign-in-first"
  bad_key           | "bad-key"
  forbidden         | "forbidden"
  busy              | "busy"
  too_long          | "too-long"
  conflict          | "conflict"
  not_saved         | "not-saved"
  maybe_saved       | "maybe-saved"
}

pub fn Rejection.reply(self) -> Text { "ERR {@code}\n" }
