// Why a request wasn't carried out. The client gets `ERR` and the code.
pub table Rejection | code: Str         | closes_connection: Bool {
  // The client may be speaking another protocol, so its later lines mustn't run as commands.
  unknown_command   | "unknown-command" | true
  bad_arguments     | "bad-arguments"   | false
  bad_name          | "bad-name"        | false
  bad_time          | "bad-time"        | false
  conflict          | "conflict"        | false
  not_saved         | "not-saved"       | false
  maybe_saved       | "maybe-saved"     | false
}
