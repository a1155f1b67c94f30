import ./helpers { backlog, delay, hour }

test "each line is an example, even if it repeats or has no key" {
  sheet = parse("note,at,depot\r\n\"a, b\",1970-01-02,north\r\n\r\n,1970-01-01,\r\n,1970-01-01,", [
    backlog(6h),
  ])
  blank = Example { at: hour(0), fields: ["", "1970-01-01", ""], keys: [""] }
  expect sheet.headings == ["note", "at", "depot"]
  expect sheet.examples == [
    Example { at: hour(24), fields: ["a, b", "1970-01-02", "north"], keys: ["north"] },
    blank,
    blank,
  ]
}

test parse_moment {
  "1970-01-01T05:00:00Z"           => hour(5)
  "1970-01-01T05:00:00+02:00"      => hour(3)
  "1970-01-01T05:00:00.000000999Z" => hour(5)
  "1970-01-02"                     => hour(24)
  "1970-01-01T05:00:00"            => none
  "1970-02-30"                     => none
}

test "a bad line is refused, and not skipped" {
  expect parse("at,depot\n1970-01-01,north\n,\n", []) fails Problem.bad_moment(3)
  expect parse("at,depot\n1970-01-01\n", []) fails csv.ParseError { line: 2, .. }
}

test "the headings have to suit the columns" {
  expect parse("", []) fails Problem.no_heading("at")
  expect parse("at,route\n", [backlog(6h)]) fails Problem.no_heading("depot")
  expect parse("at,depot,backlog\n", [backlog(6h)]) fails Problem.name_taken("backlog")
  expect parse("at,depot\n", [backlog(6h), backlog(1h)]) fails Problem.name_taken("backlog")
}

test "in a backtest, an example's key and id are taken exactly as they're written" {
  sheet = parse("parcel,at,depot\n A1 ,1970-01-01,north\n,1970-01-01,\n", [], delay())
  expect sheet.examples.map(example => example.subject)
    == [Subject { key: "north", id: " A1 " }, Subject { key: "", id: "" }]
}

test "the headings have to suit the backtest" {
  expect parse("at,parcel\n", [], delay()) fails Problem.no_heading("depot")
  expect parse("at,depot,Parcel\n", [], delay()) fails Problem.no_heading("parcel")

  name = Text(each("delay", "delay_set", "delay_state"))
  column = Column { ..backlog(6h), name }
  expect parse("at,depot,parcel,{name}\n", [], delay()) fails Problem.outcome_name_taken(name)
  expect parse("at,depot,parcel\n", [column], delay()) fails Problem.outcome_name_taken(name)
}
