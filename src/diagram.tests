test "a valve can come before its places" {
  parsed =
    parse("valve 2 relief réservoir roof # to air\n\n# places\ntank réservoir\r\nvent roof", 4)
  expect parsed.places
    == [Place { name: "réservoir", kind: :tank }, Place { name: "roof", kind: :vent }]
  expect parsed.valves == [Valve { number: 2, name: "relief", one_end: 0, other_end: 1 }]
  expect parsed.unlisted_valves(4) == [0, 1, 3]
}

test "a mistake is reported with its line" {
  (line, message) = each(
    ("pump p", "expected tank, pipe, vent or valve"),
    ("pipe", "expected `pipe NAME`"),
    ("tank big dewar", "expected `tank NAME`"),
    ("pipe dewar", "there's already a place named dewar"),
    ("pipe a\u{1b}b", "a name can't have a control character"),
    ("valve 1 a\u{1b}b dewar roof", "a name can't have a control character"),
    ("valve 1 dewar roof", "expected `valve NUMBER NAME PLACE PLACE`"),
    ("valve 2 spare dewar roof", "the log's valves are numbered from 0 to 1"),
    ("valve -1 spare dewar roof", "the log's valves are numbered from 0 to 1"),
    ("valve 0 spare dewar roof", "there's already a valve 0"),
    ("valve 1 relief dewar roof", "there's already a valve named relief"),
    ("valve 1 spare dewar dewar", "a valve needs two different places"),
    ("valve 1 spare dewar attic", "no tank, pipe or vent is named attic"),
  )

  expect parse("tank dewar\nvent roof\nvalve 0 relief dewar roof\n{line}", 2) fails Error {
    line: some(4),
    message,
  }
}

test "a diagram needs a tank and a vent" {
  expect parse("vent roof", 1) fails Error { line: none, message: "it has no tank" }
  expect parse("tank dewar", 1) fails Error { line: none, message: "it has no vent" }
}
