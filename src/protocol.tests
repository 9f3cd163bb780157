import ./credit { Sharing }
import ./lookback { Lookback }

expect parse_event("") fails :unknown_command
expect parse_event([0xff]) fails :unknown_command
expect parse_event("ENTER ann e1") fails :bad_arguments
expect parse_event("ENTER ann@example.com e1 2027-01-05T12:00:00Z") fails :bad_name
expect parse_event("ENTER ann {"e".repeat(129)} 2027-01-05T12:00:00Z") fails :bad_name
expect parse_event("ENTER ann e1 2027-02-30T12:00:00Z") fails :bad_time
expect parse_event("ENTER ann e1 2027-01-05T12:00:00") fails :bad_time
expect parse_event("VIEW ann banner 2027-01-05T12:00:00Z twice") fails :bad_arguments
expect parse_event("CLICK ann bannér 2027-01-05T12:00:00Z") fails :bad_name

test "each event's words go in the right fields" {
  at = Moment.from_ms(1_500)
  expect parse_event("VIEW ann poster 1970-01-01T00:00:01.5Z")
    == :contact(Contact { token: "ann", kind: :view, campaign: "poster", at })
  expect parse_event("CLICK ann poster 1970-01-01T00:00:01.5Z")
    == :contact(Contact { token: "ann", kind: :click, campaign: "poster", at })
  expect parse_event("INVITE ann bob 1970-01-01T00:00:01.5Z")
    == :invitation(Invitation { inviter: "ann", guest: "bob", at })
  expect parse_event("ENTER ann e1 1970-01-01T00:00:01.5Z")
    == :entry("e1", Entry { token: "ann", at })
}

test "a time is cut to the microsecond" {
  expect parse_time("2027-01-01T00:00:00.000001999Z") == parse_time("2027-01-01T00:00:00.000001Z")
}

// What the parser makes of a time at the end of this request.
fn time_after(start: Str, written: Str) -> Moment? {
  if start.ends_with("=") {
    options = parse_query(start + written).options
    return options.from else options.before
  }

  match parse_event("{start} {written}") {
    :contact(contact) => contact.at
    :invitation(invitation) => invitation.at
    :entry(_, entry) => entry.at
  }
}

test "wherever a time is given, it reads back as it was written, or is refused" {
  start = each(
    "VIEW a b",
    "CLICK a b",
    "INVITE a b",
    "ENTER a b",
    "COMPARE from=",
    "RANK last before=",
    "UNCLAIMED from=",
  )

  // All but the last of these minutes may have a leap second.
  (minute, zone, offset) = each(
    ("2016-12-31T23:59", "Z", 0m),
    ("2015-06-30t23:59", "z", 0m),
    ("2017-01-01T05:29", "+05:30", 330m),
    ("1960-12-31T17:59", "-0600", -6h),
    ("2027-01-05T12:00", "+01", 1h),
  )
  for second in 0..=61 {
    for fraction in ["", ".6", ".601", ".999999"] {
      local = "{minute}:{second.zero_pad(2)}{fraction}"
      if second < 60 {
        expect time_after(start, local + zone).map(at => "{time.Timestamp.of(at + offset)}")
          == "{local.upper_ascii()}Z"
      } else {
        expect time_after(start, local + zone) fails :bad_time
      }
    }
  }
}

expect parse_event("EXPLAIN e1") fails :forbidden
expect parse_query("RANK") fails :bad_arguments
expect parse_query("RANK best") fails :bad_rule
expect parse_query("RANK last from=today") fails :bad_time

expect parse_query(
  "RANK last from=2027-01-02T00:00:00Z before=2027-01-01T00:00:00Z"
) fails :bad_option

expect parse_query("EXPLAIN") fails :bad_arguments

expect parse_query("EXPLAIN e1").options
  == Options { lookback: Lookback { window: 720h }, sharing: Sharing { half_life: 168h } }

expect parse_query("EXPLAIN e1 half-life=90m window=2d").options
  == Options { lookback: Lookback { window: 48h }, sharing: Sharing { half_life: 90m } }

expect parse_query("EXPLAIN e1 window=0s half-life=3h").options
  == Options { lookback: Lookback { window: 0s }, sharing: Sharing { half_life: 3h } }

test "the view window can't be longer than the window, whichever is given first" {
  command = each("COMPARE", "RANK last", "VIEWS last", "UNCLAIMED", "EXPLAIN e1")
  expect parse_query("{command} view-window=30d").options.lookback.view_window == 720h
  expect parse_query("{command} view-window=40d window=40d").options.lookback.view_window == 960h
  for options in [
    "view-window=31d",
    "view-window=2592001s",
    "view-window=25h window=1d",
    "window=1d view-window=25h",
  ] {
    expect parse_query("{command} {options}") fails :bad_option
  }
}

test "a view's weight is any percentage from 1 to 100" {
  command = each("COMPARE", "RANK last", "VIEWS last", "EXPLAIN e1")
  for percent in 1..=100 {
    expect parse_query("{command} view-weight={percent}").options.sharing.view_weight == percent
  }
}

test "a share can have from 0 to 6 decimals" {
  command = each("COMPARE", "RANK last", "VIEWS last", "EXPLAIN e1")
  decimals = each(0..=6)
  expect parse_query("{command} decimals={decimals}").options.sharing.decimals == decimals
}

test "a report refuses an option that isn't for it" {
  request = each(
    "BUSIEST 10",
    "BUSIEST window=1d",
    "BUSIEST view-window=1d",
    "BUSIEST decimals=2",
    "EXPLAIN e1 from=2027-01-02T00:00:00Z",
    "UNCLAIMED prefer=clicks",
    "UNCLAIMED view-weight=50",
    "UNCLAIMED decimals=2",
    "VIEWS last after=e1",
  )
  expect parse_query(request) fails :bad_option
}

test "a bad option is refused" {
  option = each(
    "window",
    "window=",
    "window=d",
    "window=7",
    "window=7é",
    "window=7dd",
    "window=-1d",
    "window=1.5d",
    "window=3660001d",
    "window=9223372036854775807d",
    "window=1d window=2d",
    "half-life=0s",
    "prefer",
    "prefer=",
    "prefer=views",
    "prefer=Clicks",
    "prefer=clicks prefer=clicks",
    "view-window=",
    "view-window=1",
    "view-window=-1d",
    "view-window=1d view-window=1d",
    "view-weight=",
    "view-weight=0",
    "view-weight=101",
    "view-weight=2.5",
    "view-weight=-5",
    "view-weight=+5",
    "view-weight=5%",
    "view-weight=18446744073709551615",
    "view-weight=100 view-weight=100",
    "decimals",
    "decimals=",
    "decimals=a",
    "decimals=7",
    "decimals=00",
    "decimals=02",
    "decimals=+2",
    "decimals=-1",
    "decimals=-0",
    "decimals=2.0",
    "decimals=2 decimals=2",
    "decimals=6 decimals=6",
    "color=red",
  )
  expect parse_query("{each("EXPLAIN e1", "COMPARE")} {option}") fails :bad_option
}

expect parse_query("COMPARE without=a,YQ==,a").options.without == Set.of([Token("a"), "YQ=="])

test "a bad list of tokens is refused" {
  command = each("COMPARE", "RANK last", "VIEWS last", "UNCLAIMED", "EXPLAIN e1")
  list = each(Text(""), ",", "a,", ",a", "a,,b", "a*b", "a, b", "a".repeat(129), "a without=b")
  expect parse_query("{command} without={list}") fails :bad_option
}

test "no line makes a parser panic" (line: List<u8>, value: Text) {
  _ = parse_sign_in(line)
  _ = parse_event(line) catch _ {}
  _ = parse_query(line) catch _ {}
  _ = parse_query("EXPLAIN e1 window={value}") catch _ {}
  _ = parse_query("EXPLAIN e1 without={value}") catch _ {}
  _ = parse_query("EXPLAIN e1 view-weight={value}") catch _ {}
  _ = parse_query("EXPLAIN e1 decimals={value}") catch _ {}
}
