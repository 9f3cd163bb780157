// Worked examples of UNCLAIMED.
import server/scenarios
import ../harness { ask, with_events }

with scenarios

test "each unclaimed entry is listed with its reason" {
  lines = """
    ENTER ann e-ann 1970-02-10T00:00:00Z
    ENTER bob e-bob 1970-02-10T00:00:00Z
    ENTER cy e-cy 1970-02-10T00:00:00Z
    ENTER di e-di 1970-02-10T00:00:00Z
    ENTER ed e-ed 1970-02-10T00:00:00Z
    VIEW ann poster 1970-01-02T00:00:00Z
    VIEW ann poster 1970-02-11T00:00:00Z
    VIEW bob poster 1970-01-02T00:00:00Z
    INVITE ann bob 1970-01-21T00:00:00Z
    CLICK cy banner 1970-02-11T00:00:00Z
    INVITE di di 1970-01-21T00:00:00Z
    VIEW ed radio 1970-01-21T00:00:00Z
    """
  with_events(lines, () => {
    expect ask("UNCLAIMED") == """
      OK 4
      enter ann e-ann 1970-02-10T00:00:00Z reason=too-old
      enter bob e-bob 1970-02-10T00:00:00Z reason=word-of-mouth
      enter cy e-cy 1970-02-10T00:00:00Z reason=too-late
      enter di e-di 1970-02-10T00:00:00Z reason=no-contact
      """
    expect ask("UNCLAIMED window=39d").starts_with("OK 2\nenter cy ")
    expect ask("UNCLAIMED before=1970-02-10T00:00:00Z") == "OK 0"
  })
}

// A sender reports the first day of 1970 if its clock was never set.
test "a contact is too old or too late even if it's decades from the entry" {
  lines = """
    VIEW ann poster 1970-01-01T00:00:00Z
    ENTER ann e1 2027-01-08T00:00:00Z
    VIEW bob poster 2027-01-08T00:00:00Z
    ENTER bob e2 1970-01-01T00:00:00Z
    """
  with_events(lines, () => {
    expect ask("UNCLAIMED") == """
      OK 2
      enter ann e1 2027-01-08T00:00:00Z reason=too-old
      enter bob e2 1970-01-01T00:00:00Z reason=too-late
      """
  })
}

test "a long list of unclaimed entries comes in pages" {
  entries = List.filled_by(1_001, i => "ENTER ann {i.zero_pad(4)} 1970-01-01T00:00:00Z")
  with_events(entries.join("\n"), () => {
    first_page = ask("UNCLAIMED")
    expect first_page.starts_with("OK 1001\nenter ann 0000 ")
      and first_page.ends_with("\nmore after=0999")
    expect ask("UNCLAIMED after=0999")
      == "OK 1\nenter ann 1000 1970-01-01T00:00:00Z reason=no-contact"
    expect not ask("UNCLAIMED after=0000").contains("more")
  })
}
