expect parse_event("") fails :unknown_command
expect parse_event([0xff]) fails :unknown_command
expect parse_event("ENTER ann e1") fails :bad_arguments
expect parse_event("ENTER ann@example.com e1 2027-01-05T12:00:00Z") fails :bad_name
expect parse_event("ENTER ann {"e".repeat(129)} 2027-01-05T12:00:00Z") fails :bad_name
expect parse_event("ENTER ann e1 2027-02-30T12:00:00Z") fails :bad_time
expect parse_event("ENTER ann e1 2027-01-05T12:00:00") fails :bad_time
expect parse_event("VIEW ann banner 2027-01-05T12:00:00Z twice") fails :bad_arguments
expect parse_event("CLICK ann bannér 2027-01-05T12:00:00Z") fails :bad_name

test "each event's words go in the right fields" {
  at = Moment.from_ms(1_500)
  expect parse_event("VIEW ann poster 1970-01-01T00:00:01.5Z")
    == :contact(Contact { token: "ann", kind: :view, campaign: "poster", at })
  expect parse_event("CLICK ann poster 1970-01-01T00:00:01.5Z")
    == :contact(Contact { token: "ann", kind: :click, campaign: "poster", at })
  expect parse_event("INVITE ann bob 1970-01-01T00:00:01.5Z")
    == :invitation(Invitation { inviter: "ann", guest: "bob", at })
  expect parse_event("ENTER ann e1 1970-01-01T00:00:01.5Z")
    == :entry("e1", Entry { token: "ann", at })
}
