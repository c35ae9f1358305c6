// A plumbing diagram. Its lines can come in any order:
//
//   tank dewar
//   pipe line
//   vent roof
//   valve 0 fill dewar line  # bit 0 of the log is the valve "fill", between dewar and line
//   valve 1 purge line roof
//   routine purge 60         # it's routine for this outlet to be open for up to 60 seconds

pub type Kind = tank | pipe | vent

pub data Place { name: Text, kind: Kind }

const max_routine_seconds = 86400

pub type RoutineSeconds = Int where 1 <= it <= max_routine_seconds

// `number` is the valve's bit in the log. Its two ends are indexes of places, and gas can go either
// way between them.
pub data Valve {
  number: Size,
  name: Text,
  one_end: Size,
  other_end: Size,

  // The longest opening that's routine, if it's an outlet with a `routine` line.
  routine_seconds: RoutineSeconds? = none,
}

pub fn Valve.across_from(self, place: Size) -> Size {
  if place == @one_end { @other_end } else { @one_end }
}

pub type Diagram { pub readonly places: List<Place>, pub readonly valves: List<Valve> }
  where valves.all(valve => valve.one_end < places.size and valve.other_end < places.size)

pub data Error { line: Int?, message: Text }

pub fn parse(text: Str, logged_valves: Size) -> Diagram {
  // The search relies on this, and would panic without it.
  claim if succeeds {
    every valve in result.valves { valve.number < logged_valves }
  }

  var draft = Draft { logged_valves }
  each_statement(text, words => if words[0] is not "valve" | "routine" { draft.add_place(words) })
  each_statement(text, words => if words[0] == "valve" { draft.add_valve(words) })
  each_statement(text, words => if words[0] == "routine" { draft.add_routine(words) })
  for kind in [Kind.tank, :vent] {
    if not draft.places.any(place => place.kind == kind) {
      fail Error { line: none, message: "it has no {kind.name}" }
    }
  }

  Diagram { places: take draft.places, valves: take draft.valves }
}

pub fn Diagram.is_vent(self, place: Size) -> Bool { @places[place].kind == :vent }

pub fn Diagram.tanks(self) -> List<Size> {
  claim every index: Size { result.has(index) == (@places.get(index)?.kind == :tank) }

  var tanks = List<Size>()
  for index, place in @places {
    if place.kind == :tank { tanks.push(index) }
  }

  tanks
}

// The log's valves that the diagram leaves out, so that no route can use them.
pub fn Diagram.unlisted_valves(self, logged_valves: Size) -> List<Size> {
  var is_listed = List.filled(logged_valves, false), unlisted = List<Size>()
  for valve in @valves { is_listed[valve.number] = true }
  for number in 0..logged_valves {
    if not is_listed[number] { unlisted.push(number) }
  }

  unlisted
}

type Mistake { message: Text }

// Calls `handle` with the words of each line that has any.
fn each_statement(text: Str, handle: fn([Str]) fails Mistake) {
  for index, line in text.lines() {
    (content, _comment) = line.cut('#')
    words = content.words().list()
    if words.is_empty() { continue }
    handle(words) catch mistake { fail Error { line: index + 1, message: mistake.message } }
  }
}

type Draft {
  logged_valves: Size,
  places: List<Place> = [],
  valves: List<Valve> = [],
  place_indexes: Map<Text, Size> = Map(),
  valve_indexes: Map<Text, Size> = Map(),
  valve_numbers: Set<Size> = Set(),
}
  claim every valve in @valves { valve.number < @logged_valves }

fn Draft.add_place(edit self, words: [Str]) {
  kind = Kind.from_name(words[0])
    else fail Mistake { message: "expected tank, pipe, vent, valve or routine" }
  [_, name] = words else fail Mistake { message: "expected `{kind.name} NAME`" }
  check_name(name)
  if @place_indexes.has(name) {
    fail Mistake { message: "there's already a place named {name}" }
  }

  @place_indexes[name] = @places.size
  @places.push(Place { name, kind })
}

fn Draft.add_valve(edit self, words: [Str]) {
  [_, digits, name, one_place, other_place] = words
    else fail Mistake { message: "expected `valve NUMBER NAME PLACE PLACE`" }

  number = @logged_number(digits)
    else fail Mistake { message: "the log's valves are numbered from 0 to {@logged_valves - 1}" }

  check_name(name)
  if @valve_numbers.has(number) { fail Mistake { message: "there's already a valve {number}" } }
  if @valve_indexes.has(name) {
    fail Mistake { message: "there's already a valve named {name}" }
  }

  if one_place == other_place {
    fail Mistake { message: "a valve needs two different places" }
  }

  @valve_indexes[name] = @valves.size
  @valves.push(Valve { number, name, one_end: @find(one_place), other_end: @find(other_place) })
  @valve_numbers.add(number)
}

fn Draft.add_routine(edit self, words: [Str]) {
  [_, name, digits] = words else fail Mistake { message: "expected `routine OUTLET SECONDS`" }
  index = @valve_indexes.get(name) else fail Mistake { message: "no valve is named {name}" }
  edit valve = @valves[index]
  if @places[valve.one_end].kind != :vent and @places[valve.other_end].kind != :vent {
    fail Mistake { message: "{name} isn't an outlet, since neither of its ends is a vent" }
  }

  if valve.routine_seconds is not none {
    fail Mistake { message: "there's already a routine line for {name}" }
  }

  valve.routine_seconds = routine_seconds(digits) else fail Mistake {
    message: "the seconds must be a whole number from 1 to {max_routine_seconds}",
  }
}

fn routine_seconds(digits: Str) -> RoutineSeconds? {
  RoutineSeconds.of(try digits.parse_digits(10))
}

fn Draft.logged_number(self, digits: Str) -> Size? {
  number = try Size.of(try digits.parse_digits(10))
  if number < @logged_valves { number } else { none }
}

fn Draft.find(self, name: Str) -> Size {
  @place_indexes.get(name) else fail Mistake { message: "no tank, pipe or vent is named {name}" }
}

// Names are printed as they are.
fn check_name(name: Str) {
  if name.chars.any(c => c.is_unsafe_to_print()) {
    fail Mistake { message: "a name can't have a control character" }
  }
}
