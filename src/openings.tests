import random
import time as calendar
import ./labs { Inquiry, busy_inquiry }
import ./reader
import ./report
import ./samples { ShortInterval, broken_off, frames_of, joined, scan }

const lab = """
  tank dewar
  tank spare
  pipe line
  vent roof
  valve 0 fill dewar line
  valve 1 top-up spare line
  valve 2 purge line roof
  routine purge 1
  """

// Each row is a time and a snapshot. The record of a row that's "???" is damaged.
fn openings_in(rows: [(Int, Str)], since: Int? = none, until: Int? = none) -> List<Opening> {
  var frames = frames_of(rows.map(((time, row)) => scan(time, row)), 1)
  for index, (_, row) in rows {
    if row == "???" { frames[index] = broken_off(frames[index]) }
  }

  log = reader.read(joined(frames))
  plumbing = diagram.parse(lab, 3)
  period = Span { start: since else log.period.start, end: 1 + (until else (log.period.end - 1)) }

  find(plumbing, log.timeline, losses.find(plumbing, log, plumbing.tanks(), period), period)
}

test "time counts once, however many tanks drain" {
  expect openings_in([
    (0, "000"),
    (10, "101"),
    (30, "111"),
    (60, "011"),
    (100, "001"),
    (150, "000"),
  ])
    == [
      Opening {
        outlet: 2,
        span: Span { start: 10, end: 150 },
        is_routine: true,
        lengths: Lengths { open: 140, draining: 90, unknown: 0 },
        sources: [
          Source { tank: 0, draining: 50, is_certain: true },
          Source { tank: 1, draining: 70, is_certain: true },
        ],
      },
    ]
}

test "an opening counts only if a route gets out in it" {
  rows: List<(Int, Str)> = [(0, "000"), (1, "001"), (2, "100"), (3, "001"), (4, "000"), (5, "001")]
  expect openings_in(rows).map(opening => opening.span) == [Span { start: 3, end: 4 }]
  expect openings_in(rows, since: 4) == []
}

test "damage doesn't split an opening" {
  expect openings_in([(0, "000"), (10, "101"), (20, "???"), (30, "001"), (45, "000")]) == [
    Opening {
      outlet: 2,
      span: Span { start: 10, end: 45 },
      is_routine: false,
      lengths: Lengths { open: 16, draining: 1, unknown: 19 },
      sources: [
        Source { tank: 0, draining: 1, is_certain: true },
        Source { tank: 1, draining: 0, is_certain: false },
      ],
    },
  ]
}

test "an opening is routine up to its limit, wherever the period cuts it" {
  (end, expected) = each((1010, true), (1011, false))
  (since, until) = each((0, 2000), (10, 10), (0, 500), (500, 600), (1009, 2000))
  found = openings_in([(0, "000"), (10, "101"), (end, "000"), (2000, "000")], since, until)
  expect found.map(opening => opening.is_routine) == [expected]
}

test "an opening that touches damage or an end of the log isn't routine" {
  for rows in [
    [(0, "101"), (10, "101"), (20, "101"), (30, "000"), (40, "000")],
    [(0, "000"), (10, "000"), (20, "101"), (30, "101"), (40, "101")],
    [(0, "000"), (10, "???"), (20, "101"), (30, "000"), (40, "000")],
    [(0, "000"), (10, "101"), (20, "101"), (30, "???"), (40, "000")],
  ] {
    expect openings_in(rows).map(opening => opening.is_routine) == [false]
    expect openings_in(rows, since: 20, until: 20).map(opening => opening.is_routine) == [false]
  }
}

test "an opening at the period's last instant counts, and has no length" {
  expect openings_in([(0, "000"), (10, "101"), (20, "000")], until: 10)
      .map(opening => opening.lengths)
    == [Lengths { open: 0, draining: 0, unknown: 0 }]
}

// A generated lab with a damaged log, and what the program makes of it. Time is cut into steps in
// which nothing changes. Step n begins at `cuts[n]`, and is row n of `truth` and of `logged`.
data Trial {
  cuts: List<Int>,
  truth: Inquiry,
  logged: Inquiry,

  // By the valve's number, in milliseconds.
  limits: Map<Size, Int>,
  since: Int,
  until: Int,
  plumbing: Diagram,
  lost: Losses,
  found: List<Opening>,
}

// Records are garbled, lost, repeated and reordered, at the log's ends too.
fn damage(edit frames: List<List<u8>>, edit rng: random.Rng) {
  for _ in 0..rng.below(4) {
    (one, other) = (rng.below(frames.size), rng.below(frames.size))
    match rng.below(4) {
      0 => frames[one] = broken_off(frames[one])
      1 => _ = frames.remove(one)
      2 => frames.insert(other, copy frames[one])
      else => frames.swap(one, other)
    }
  }
}

// Returns none if the damage leaves no snapshot.
fn random_trial(seed: u64, snapshot_every: ShortInterval) -> Trial? {
  var rng = random.new(seed)
  inquiry = busy_inquiry(~seed).varied(seed ^ 1)

  // The first row is true before the log, and the last one after it. The gaps between records often
  // add up to a limit, or miss it by a millisecond.
  var rows = inquiry.rows.map(row => if row.has('?') { "1111111" } else { row })
  var starts: List<Int> = [0]
  rng.shuffle(edit rows)
  for _ in 1..rows.size {
    starts.push(starts[starts.size - 1] + [1, 499, 500, 1000, 1001][rng.below(5)])
  }

  var frames =
    frames_of(List.filled_by(rows.size - 2, n => scan(starts[n + 1], rows[n + 1])), snapshot_every)
  damage(edit frames, edit rng)
  log = reader.read(joined(frames)) catch _ { return none }

  var text = inquiry.plumbing(), limits = Map<Size, Int>()
  for valve in inquiry.valves {
    seconds = rng.below(4)
    if not inquiry.lab.is_outlet(valve) or seconds == 0 { continue }
    text.add("routine v{valve} {seconds}\n")
    limits[valve] = seconds * 1000
  }

  var cuts = starts.flat_map(start => [start, start + 1, start + 2])
  var ends = [log.period.start, log.period.end - 1]
  for edit end in ends {
    if rng.below(2) == 0 { end = cuts[rng.below(cuts.size)] + 250 * rng.below(2) }
  }

  ends.sort()
  period = Span { start: ends[0], end: ends[1] + 1 }
  cuts.extend([ends[0], ends[1], period.end, log.period.start])
  cuts.sort()
  cuts.dedup()

  plumbing = diagram.parse(text, labs.valve_count)
  lost =
    losses.find(plumbing, log, inquiry.tanks.filter_map(tank => inquiry.places.find(tank)), period)
  found = find(plumbing, log.timeline, lost, period)
  true_rows = cuts.map(cut => copy rows[starts.count(start => start <= cut) - 1])
  logged_rows =
    cuts.map(cut => log.timeline.states_at(cut).map(state => "{Char(state.symbol)}").join(""))
  Trial {
    cuts,
    truth: Inquiry { ..inquiry, rows: true_rows },
    logged: Inquiry { ..inquiry, rows: logged_rows },
    limits,
    since: ends[0],
    until: ends[1],
    plumbing,
    lost,
    found,
  }
}

// The time between the period's two ends that's in the steps which pass the test.
fn Trial.time_where(self, passes: fn(Int) -> Bool) -> Int {
  var total = 0
  for step, cut in @cuts {
    if @since <= cut < @until and passes(step) { total += @cuts[step + 1] - cut }
  }

  total
}

fn drains(inquiry: Inquiry, tanks: [Size], outlet: Size, step: Int) -> Bool {
  tanks.any(tank => inquiry.outlets(tank, step, "1").has(outlet))
}

test "whatever the damage, a routine opening really closed within its limit" (
  seed: u64,
  snapshot_every: ShortInterval,
) {
  trial = random_trial(seed, snapshot_every) else return
  for opening in trial.found.filter(opening => opening.is_routine) {
    outlet = trial.truth.valves[opening.outlet]
    var first = trial.cuts.find(opening.span.start) else panic("it starts at a step"), end = first
    while trial.truth.symbol_at(outlet, first - 1) == '1' { first -= 1 }
    while trial.truth.symbol_at(outlet, end) == '1' { end += 1 }
    expect trial.truth.symbol_at(outlet, first - 1) == '0'
      and trial.truth.symbol_at(outlet, end) == '0'
    expect 0 < trial.cuts[end] - trial.cuts[first] <= trial.limits[outlet]
  }
}

test "whatever the damage, the totals bound the time that tanks really drained" (
  seed: u64,
  snapshot_every: ShortInterval,
) {
  trial = random_trial(seed, snapshot_every) else return
  for index, outlet in trial.truth.valves {
    real = trial.time_where(step => drains(trial.truth, trial.truth.tanks, outlet, step))
    match totals(trial.found).first_where(total => total.outlet == index) {
      some(total) =>
        expect total.lengths.draining <= real <= total.lengths.draining + total.lengths.unknown
      none => expect real == 0
    }
  }
}

// The model, which follows README.md's words. It's given the valves' states and the routes, and
// finds when tanks drain by flooding the lab.
data Entry { is_routine: Bool, start: Int, lengths: [Int; 3], text: Text }

fn duration(ms: Int) -> Text { calendar.format_duration(Duration.from_ms(ms)) }

fn lengths_text(ms: [Int]) -> Text {
  "open {duration(ms[0])}, draining {duration(ms[1])}, unknown {duration(ms[2])}"
}

// The opening that takes up the steps from `first` through `last`, if it counts.
fn Trial.entry(self, outlet: Size, first: Size, last: Size) -> Entry? {
  (start, end) = (@cuts[first], @cuts.get(last + 1) else Int.max_value())
  routes = @lost.routes.filter(found => {
    @logged.valves[found.last_hop().valve] == outlet and start <= found.last_hop().span.start < end
  })

  if routes.is_empty() { return none }
  var names = List<Text>()
  for index, tank in @logged.places {
    own = routes.filter(found => found.first_hop().source == index)
    if own.is_empty() { continue }
    mark = if own.all(found => found.hops.any(hop => hop.state == :unknown)) { "?" } else { "" }
    ms = @time_where(step => first <= step <= last and drains(@logged, [tank], outlet, step))
    names.push(if ms == 0 { "{tank}{mark}" } else { "{tank}{mark} ({duration(ms)})" })
  }

  lengths = [
    @time_where(step => first <= step <= last and @logged.symbol_at(outlet, step) == '1'),
    @time_where(step => first <= step <= last and drains(@logged, @logged.tanks, outlet, step)),
    @time_where(step => first <= step <= last and @logged.symbol_at(outlet, step) == '?'),
  ]

  from = if start <= @lost.searched.start { "the start" } else { times.format(start) }
  to = if end > @until { "the end" } else { times.format(end) }
  Entry {
    is_routine: @logged.rows[first..last + 1].all(row => row[outlet] == '1')
      and @limits.get(outlet) is some(limit)
      and end - start <= limit,
    start: max(start, @lost.searched.start),
    lengths,
    text: "\nv{outlet} to {@logged.lab.ends(outlet).1}, from {from} to {to}\n"
      + "  {lengths_text(lengths)}\n  gas from {names.join(", ")}\n",
  }
}

fn Trial.entries(self, outlet: Size) -> List<Entry> {
  var entries = List<Entry>(), first = 0
  for run in @logged.rows.chunks_by(row => row[outlet] == '0') {
    if run[0][outlet] != '0' and @entry(outlet, first, first + run.size - 1) is some(entry) {
      entries.push(entry)
    }

    first += run.size
  }

  entries
}

test "the openings, their order and their totals match the model" (
  seed: u64,
  snapshot_every: ShortInterval,
) {
  trial = random_trial(seed, snapshot_every) else return
  var listed = List<Entry>(), total_lines = ""
  for outlet in trial.logged.valves {
    entries = trial.entries(outlet)
    if entries.is_empty() { continue }
    listed.append(entries.filter(entry => not entry.is_routine))
    sums = List.filled_by(3, which => entries.sum(entry => entry.lengths[which]))
    total_lines.add("  v{outlet}: {entries.size.with_noun("opening", "openings")} ")
    total_lines.add("({entries.count(entry => entry.is_routine)} routine), {lengths_text(sums)}\n")
  }

  // Each sort is stable, and the entries began in the diagram's order.
  listed.sort_by(entry => entry.start)
  listed.sort_by(entry => -(entry.lengths[1] + entry.lengths[2]))
  expect to_look_into(trial.found)
      .map(opening => report.opening(trial.plumbing, opening, trial.lost.searched))
    == listed.map(entry => entry.text)
  expect report.totals(trial.plumbing, totals(trial.found)).trim_prefix("\nTotals\n") == total_lines
}
