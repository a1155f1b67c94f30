import ./helpers { backlog, hour }

test "each line is an example, even if it repeats or has no key" {
  sheet = parse("note,at,depot\r\n\"a, b\",1970-01-02,north\r\n\r\n,1970-01-01,\r\n,1970-01-01,", [
    backlog(6h),
  ])
  blank = Example { at: hour(0), fields: ["", "1970-01-01", ""], keys: [""] }
  expect sheet.headings == ["note", "at", "depot"]
  expect sheet.examples == [
    Example { at: hour(24), fields: ["a, b", "1970-01-02", "north"], keys: ["north"] },
    blank,
    blank,
  ]
}

test parse_moment {
  "1970-01-01T05:00:00Z"           => hour(5)
  "1970-01-01T05:00:00+02:00"      => hour(3)
  "1970-01-01T05:00:00.000000999Z" => hour(5)
  "1970-01-02"                     => hour(24)
  "1970-01-01T05:00:00"            => none
  "1970-02-30"                     => none
}

test "a bad line is refused, and not skipped" {
  expect parse("at,depot\n1970-01-01,north\n,\n", []) fails Problem.bad_moment(3)
  expect parse("at,depot\n1970-01-01\n", []) fails csv.ParseError { line: 2, .. }
}

test "the headings have to suit the columns" {
  expect parse("", []) fails Problem.no_heading("at")
  expect parse("at,route\n", [backlog(6h)]) fails Problem.no_heading("depot")
  expect parse("at,depot,backlog\n", [backlog(6h)]) fails Problem.name_taken("backlog")
  expect parse("at,depot\n", [backlog(6h), backlog(1h)]) fails Problem.name_taken("backlog")
}
