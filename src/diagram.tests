test "a valve can come before its places" {
  parsed =
    parse("valve 2 relief réservoir roof # to air\n\n# places\ntank réservoir\r\nvent roof", 4)
  expect parsed.places
    == [Place { name: "réservoir", kind: :tank }, Place { name: "roof", kind: :vent }]
  expect parsed.valves == [Valve { number: 2, name: "relief", one_end: 0, other_end: 1 }]
  expect parsed.unlisted_valves(4) == [0, 1, 3]
}

test "a mistake is reported with its line" {
  (line, message) = each(
    ("pump p", "expected tank, pipe, vent, valve or routine"),
    ("pipe", "expected `pipe NAME`"),
    ("tank big dewar", "expected `tank NAME`"),
    ("pipe dewar", "there's already a place named dewar"),
    ("pipe a\u{1b}b", "a name can't have a control character"),
    ("valve 1 a\u{1b}b dewar roof", "a name can't have a control character"),
    ("valve 1 dewar roof", "expected `valve NUMBER NAME PLACE PLACE`"),
    ("valve 2 spare dewar roof", "the log's valves are numbered from 0 to 1"),
    ("valve -1 spare dewar roof", "the log's valves are numbered from 0 to 1"),
    ("valve 0 spare dewar roof", "there's already a valve 0"),
    ("valve 1 relief dewar roof", "there's already a valve named relief"),
    ("valve 1 spare dewar dewar", "a valve needs two different places"),
    ("valve 1 spare dewar attic", "no tank, pipe or vent is named attic"),
  )

  expect parse("tank dewar\nvent roof\nvalve 0 relief dewar roof\n{line}", 2) fails Error {
    line: some(4),
    message,
  }
}

test "a diagram needs a tank and a vent" {
  expect parse("vent roof", 1) fails Error { line: none, message: "it has no tank" }
  expect parse("tank dewar", 1) fails Error { line: none, message: "it has no vent" }
}

const two_outlets = """
  tank dewar
  pipe line
  vent roof
  valve 0 fill dewar line
  valve 1 purge roof line
  valve 2 relief dewar roof
  """

test "a routine line can come anywhere, and gives its outlet a limit" {
  parsed = parse("routine purge 1 # after a fill\n{two_outlets}\nroutine relief 86400", 3)
  expect parsed.valves.map(valve => valve.routine_seconds) == [none, some(1), some(86400)]
}

test "a valve between two vents can have a routine line" {
  parsed = parse("{two_outlets}\nvent yard\nvalve 3 outside roof yard\nroutine outside 5", 4)
  expect parsed.valves[3].routine_seconds == 5
}

test "a mistake in a routine line is reported with its line" {
  bad_seconds = "the seconds must be a whole number from 1 to 86400"
  (line, message) = each(
    ("routine purge", "expected `routine OUTLET SECONDS`"),
    ("routine purge 60 seconds", "expected `routine OUTLET SECONDS`"),
    ("routine drain 60", "no valve is named drain"),
    ("routine roof 60", "no valve is named roof"),
    ("routine fill 60", "fill isn't an outlet, since neither of its ends is a vent"),
    ("routine relief 30", "there's already a routine line for relief"),
    ("routine purge 0", bad_seconds),
    ("routine purge 86401", bad_seconds),
    ("routine purge -1", bad_seconds),
    ("routine purge 1.5", bad_seconds),
    ("routine purge 60s", bad_seconds),
    ("routine purge 18446744073709551676", bad_seconds),
  )

  expect parse("routine relief 30\n{two_outlets}\n{line}", 3) fails Error { line: some(8), message }
}
