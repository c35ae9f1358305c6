import ./reader
import ./samples { frames_of, joined, scan }

const lab = """
  tank dewar
  tank spare
  pipe line
  vent roof
  valve 0 fill dewar line
  valve 1 top-up spare line
  valve 2 purge line roof
  routine purge 1
  """

// Each row is a time and a snapshot. The record of a row that's "???" is damaged.
fn openings_in(rows: [(Int, Str)], since: Int? = none, until: Int? = none) -> List<Opening> {
  var frames = frames_of(rows.map(((time, row)) => scan(time, row)), 1)
  for index, (_, row) in rows {
    if row == "???" { frames[index].truncate(9) }
  }

  log = reader.read(joined(frames))
  plumbing = diagram.parse(lab, 3)
  period = Span {
    start: since else log.period().start,
    end: 1 + (until else (log.period().end - 1)),
  }

  find(plumbing, log.timeline, losses.find(plumbing, log, plumbing.tanks(), period), period)
}

test "time counts once, however many tanks drain" {
  expect openings_in([
    (0, "000"),
    (10, "101"),
    (30, "111"),
    (60, "011"),
    (100, "001"),
    (150, "000"),
  ])
    == [
      Opening {
        outlet: 2,
        span: Span { start: 10, end: 150 },
        is_routine: true,
        lengths: Lengths { open: 140, draining: 90, unknown: 0 },
        sources: [
          Source { tank: 0, draining: 50, is_certain: true },
          Source { tank: 1, draining: 70, is_certain: true },
        ],
      },
    ]
}

test "an opening counts only if a route gets out in it" {
  rows: List<(Int, Str)> = [(0, "000"), (1, "001"), (2, "100"), (3, "001"), (4, "000"), (5, "001")]
  expect openings_in(rows).map(opening => opening.span) == [Span { start: 3, end: 4 }]
  expect openings_in(rows, since: 4) == []
}

test "damage doesn't split an opening" {
  expect openings_in([(0, "000"), (10, "101"), (20, "???"), (30, "001"), (45, "000")]) == [
    Opening {
      outlet: 2,
      span: Span { start: 10, end: 45 },
      is_routine: false,
      lengths: Lengths { open: 16, draining: 1, unknown: 19 },
      sources: [
        Source { tank: 0, draining: 1, is_certain: true },
        Source { tank: 1, draining: 0, is_certain: false },
      ],
    },
  ]
}

test "an opening is routine up to its limit, wherever the period cuts it" {
  (end, expected) = each((1010, true), (1011, false))
  (since, until) = each((0, 2000), (10, 10), (0, 500), (500, 600), (1009, 2000))
  found = openings_in([(0, "000"), (10, "101"), (end, "000"), (2000, "000")], since, until)
  expect found.map(opening => opening.is_routine) == [expected]
}

test "an opening that touches damage or an end of the log isn't routine" {
  for rows in [
    [(0, "101"), (10, "101"), (20, "101"), (30, "000"), (40, "000")],
    [(0, "000"), (10, "000"), (20, "101"), (30, "101"), (40, "101")],
    [(0, "000"), (10, "???"), (20, "101"), (30, "000"), (40, "000")],
    [(0, "000"), (10, "101"), (20, "101"), (30, "???"), (40, "000")],
  ] {
    expect openings_in(rows).map(opening => opening.is_routine) == [false]
    expect openings_in(rows, since: 20, until: 20).map(opening => opening.is_routine) == [false]
  }
}

test "an opening at the period's last instant counts, and has no length" {
  expect openings_in([(0, "000"), (10, "101"), (20, "000")], until: 10)
      .map(opening => opening.lengths)
    == [Lengths { open: 0, draining: 0, unknown: 0 }]
}
