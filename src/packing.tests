import ./samples { frames_of, joined, scan }

test "each line becomes a record, apart from comments and blank lines" {
  text = "# two valves\n1970-01-01T00:00:01Z 01\r\n\n  1970-01-01T00:00:02Z\t11  # fill\n"
  expect pack(text, 5) == joined(frames_of([scan(1000, "01"), scan(2000, "11")], 5))
}

test "a mistake is reported with its line" {
  (line, problem) = each(
    ("1970-01-01T00:00:02Z", Problem.not_a_scan),
    ("1970-01-01T00:00:02Z 0 1", Problem.not_a_scan),
    ("1970-01-01T00:00:02Z 0?", Problem.not_a_scan),
    ("noon 01", Problem.bad_time),
    ("1970-01-01T00:00:01Z 01", Problem.time_not_later),
    ("1970-01-01T00:00:02Z 011", Problem.other_valve_count),
  )

  expect pack("1970-01-01T00:00:01Z 01\n\n{line}", 5) fails Error { line: 3, problem }
}

test "a log needs a scan, and can't have more valves than its format can number" {
  expect pack("# nothing\n", 5) fails NoScans {}
  expect pack("1970-01-01T00:00:01Z {"0".repeat(65_536)}", 5) fails Error {
    line: 1,
    problem: :too_many_valves,
  }
}
