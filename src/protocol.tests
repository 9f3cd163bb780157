expect parse("") fails :unknown_command
expect parse([0xff]) fails :unknown_command
expect parse("ENTER ann e1") fails :bad_arguments
expect parse("ENTER ann@example.com e1 2027-01-05T12:00:00Z") fails :bad_name
expect parse("ENTER ann {"e".repeat(129)} 2027-01-05T12:00:00Z") fails :bad_name
expect parse("ENTER ann e1 2027-02-30T12:00:00Z") fails :bad_time
expect parse("ENTER ann e1 2027-01-05T12:00:00") fails :bad_time
