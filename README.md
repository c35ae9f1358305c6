# valvelog

valvelog helps a cryogenics lab find out where its helium went. It reads the lab's packed log of
valve states and a diagram of its plumbing, and reports when gas could have got from a tank to a
vent, even if it waited in a sealed pipe on the way.

It replaces the C reader in legacy/, which stops at the first damaged record. This one marks the
valves as unknown, and starts again at the next snapshot.

## A first run
You need Stet and a C compiler. `stet build` writes the program to tmp/main, which needs
tmp/main.foreign beside it.

A diagram names the lab's tanks, pipes and vents. Each valve's line gives its number in the log, its
name and the two places that it joins. These are the lines of example/lab.txt, without its comments:

    tank dewar
    tank cryostat
    tank bag
    pipe transfer-line
    pipe return-line
    vent roof

    valve 0 supply   dewar         transfer-line
    valve 1 inlet    transfer-line cryostat
    valve 2 boil-off cryostat      return-line
    valve 3 recovery return-line   bag
    valve 4 purge    transfer-line roof
    valve 5 relief   return-line   roof

    routine purge 30

A lab already has its logs, but `pack` makes one from text. Each line of that is a scan, which has a
time and a digit for each valve, starting with valve 0. A 1 means that the valve is open. These are
the scans in example/scans.txt:

    2027-01-08T09:00:00Z 001100
    2027-01-08T09:05:00Z 101100  # The transfer line is filled from the dewar,
    2027-01-08T09:10:00Z 001100  # sealed off,
    2027-01-08T09:12:00Z 001110  # and purged.
    2027-01-08T09:13:00Z 001100
    2027-01-08T10:00:00Z 001100

Start with `openings`, which lists the times when gas could have got out, worst first. The diagram
says that a purge of up to 30 seconds is routine, but this one took a minute.

    $ tmp/main pack example/scans.txt tmp/day.log
    $ tmp/main openings tmp/day.log example/lab.txt
    From 2027-01-08T09:00:00.000Z through 2027-01-08T10:00:00.000Z: 1 opening to look into, and 0 routine.

    purge to roof, from 2027-01-08T09:12:00.000Z to 2027-01-08T09:13:00.000Z
      open 1m0s, draining 0s, unknown 0s
      gas from dewar

    Totals
      purge: 1 opening (0 routine), open 1m0s, draining 0s, unknown 0s

Then `routes` shows how the gas got there, and `connections` shows what was joined at the time.

    $ tmp/main routes tmp/day.log example/lab.txt
    From 2027-01-08T09:00:00.000Z through 2027-01-08T10:00:00.000Z: 1 route through open valves, and 0 through unknown ones.

    dewar to roof, in 2 stages
      from 2027-01-08T09:05:00.000Z to 2027-01-08T09:10:00.000Z: dewar -[supply]-> transfer-line
        waits in transfer-line for 2m0s
      from 2027-01-08T09:12:00.000Z to 2027-01-08T09:13:00.000Z: transfer-line -[purge]-> roof
    $ tmp/main connections tmp/day.log example/lab.txt 2027-01-08T09:12:30Z
    dewar: not vented
    cryostat, bag, return-line: not vented
    transfer-line: open to roof

## The commands
| Command | What it does |
|-|-|
| `openings LOG DIAGRAM [--tank NAME]... [--since TIME] [--until TIME]` | Lists the openings in which gas could have got out, worst first, and sets the routine ones aside. |
| `routes LOG DIAGRAM [--tank NAME]... [--since TIME] [--until TIME]` | Lists the routes from tanks to a vent. A valve that was unknown is marked `?`. |
| `connections LOG DIAGRAM TIME` | Lists the tanks and pipes that were connected. |
| `states LOG [--at TIME]` | Prints the valves at each record: 1 open, 0 closed, ? unknown. |
| `changes LOG BEFORE AFTER` | Lists the valves that differ between two times. |
| `compare LOG` | Runs the old C reader beside the new one, and checks that every state matches. |
| `pack SCANS LOG [--snapshot-every N]` | Writes a new log with the C writer. SCANS may be `-`. |
| `excerpt LOG FIRST LAST NEW [--snapshot-every N]` | Copies the times from FIRST through LAST to a new log, which the old reader can read too. |

Times are written as in RFC 3339, and legacy/valvelog.h describes the format of a log.

The exit code is 0 for success, 1 if the log is damaged (the output is still complete, and standard
error says where), 2 for bad input, 3 if the output couldn't be written, and 4 if the readers differ.
A closed pipe, as after `| head`, ends it quietly with 141.

### Openings
An outlet is a valve that has a vent at one end, and an opening is an unbroken stretch in which it's
open or unknown. An opening counts only if `routes`, with the same options, lists a route that gets
out during it. Its times are the true ones, with "the start" and "the end" as in a route. Its lengths
count only the time between the period's two ends, so 09:00 through 10:00 is 1h0m0s:
- **open** is the time in which the outlet was known to be open.
- **draining** is the time in which valves known to be open led from a tank out through it. Time
  counts once, however many tanks drained. With `--tank`, only the named tanks count.
- **unknown** is the time in which the outlet was unknown.

The opening with the longest draining plus unknown time comes first. Ties go to the earlier start,
and then to the diagram's order. "gas from" names the tanks of the opening's routes, each with its
own draining time unless that's zero. A tank is marked `?` if all its routes there use unknown
valves.

A line such as `routine purge 30`, anywhere in the diagram, makes an opening of that outlet routine
if it lasted 30 seconds or less and no part of it is unknown, whether or not a tank drained. An
outlet may have one such line, for 1 to 86400 whole seconds. The whole opening is judged, even where
the period cuts it, and one that's open at the log's first or last record is never routine. Routine
openings aren't listed, but they're in the totals.

### Routes
A route is a way from a tank to a vent, through valves that were open or unknown. The gas may go in
several stages, and wait in a pipe or another tank between them.

A place holds a tank's gas until it's open to a vent while it's cut off from that tank. Whenever that
gas is let out, a route shows it, waiting only in places that held it. If a pipe that was emptied is
vented again through another outlet, that may get a route as well, which comes first.

**A route waits in one place at most twice.** If gas is passed back and forth until it comes to wait
there a third time, the stages since the second are left out. So a route's second wait in a place may
span a time when that place was empty. No other route is cut short.

### Choosing tanks and a period
`--tank` may be given several times. Each tank that's named is followed once, so naming them all, in
any order, is the same as naming none. A name that isn't a tank's is refused.

`--since` and `--until` are both included in the period. `--since` chooses routes by when the gas gets
out, however long before it left its tank. Gas is followed from the start of the log, or from
`--since` if that's earlier, and that's what "the start" means in a route. A route is left out if its
last stage is over by `--since`, so one that ends "to 09:13" is kept at 09:12:59.999 and not at 09:13.
The rest are printed whole, with their true times. `--until` stops the search, and is "the end".
A second `--since` or `--until` replaces the first.

### Damaged logs
A damaged log is widened just enough to cover every sound record, which is one that's well formed and
has a good checksum, even if it can't be used. The valves are unknown in the added time. `states`
prints a line of `?` where each unknown stretch begins, and its last line is at the log's end.

### Excerpts
`excerpt` copies part of a log to a new one, which can be passed on.

    $ tmp/main excerpt tmp/day.log 2027-01-08T09:11:00Z 2027-01-08T09:30:00Z tmp/part.log
    $ tmp/main states tmp/part.log
    2027-01-08T09:11:00.000Z 001100
    2027-01-08T09:12:00.000Z 001110
    2027-01-08T09:13:00.000Z 001100
    2027-01-08T09:30:00.000Z 001100

NEW has a record at FIRST, one for each record of LOG between the two times, even if no valve changed
in it, and one at LAST. No time gets two. It's byte for byte what `pack` would write from those
scans, and like `pack`, `excerpt` prints nothing and never replaces a file.

**NEW holds nothing from before FIRST, so `routes` on it won't show gas that had already left its
tank.** It finds no route in the excerpt above, since the transfer line was filled at 09:05. To pass
on a loss, start no later than its route's first stage.

`excerpt` refuses, with exit code 2 and no file written, if FIRST is later than LAST, if either is
outside the log, or if damage leaves the valves unknown at any time from FIRST through LAST, since a
log can't record that. If the damage leaves none of that time unknown, it warns, writes NEW and exits
with 1.

## What is proved, and what is only tested
In short, it's proved that the valves' states are what the log says, that each route goes through
valves that were open or unknown, in time order, and that the search finds a tank's first loss
through each outlet. That it finds the later losses too is only tested, and so is the match with the
old C reader.

The proofs are about calls that return, so they don't rule out a crash. They stop at the valves'
states, the lists of routes and openings, and an excerpt's scans. Both ends of the program, where it
reads what you typed and prints the answer, are only tested.

For a damaged log, it's only tested which of its times have records, and whether its ends take in a
millisecond more than its sound records do. An excerpt's records rest on the first of those.

**Proved of the reader,** for every file (src/reader.stet and src/guarantees.stet):
- A record is decoded if it follows the format in legacy/valvelog.h, and never otherwise.
- An intact log is accepted, with no damage reported. At every time in it, each valve is as the last
  snapshot left it, flipped by each toggle of it since. That the old C reader gives those same
  states is only tested.
- After a damaged or missing record, every valve is unknown from the last good record until the next
  good snapshot, which sets them all again. They're also unknown before the first and after the last
  good record. src/meaning.stet defines the state at every time.
- However records are lost, garbled, repeated or reordered, each state is the true one or unknown.
  This assumes that a garbled record fails its CRC-32, that no record comes from another log, and
  that the log has fewer than 2^32 records.
- The log covers the time of every sound record, and goes at most a millisecond beyond them at
  either end.
- A log with a damaged or missing record is noted as damaged, unless only its last records are
  missing, which can't be seen. Where the damage is said to be is only tested.

**Proved of the search,** for every diagram, period and choice of tanks (src/route.stet,
src/search.stet and src/losses.stet):
- Each route leads from a tank to a vent, through valves that were open or unknown, in time order,
  and never comes back from a vent. That's also checked on every run.
- Each listed route's last stage, the one to the vent, lies at least partly within the period.
- If gas could have gone from a tank out through an outlet, even in stages, the search finds a route
  for the first time that it could. If it could through open valves alone, the same goes for the
  first such time, with a route through open valves. **That each later loss from that tank through
  that outlet gets a route too is only tested.** So is the opening that such a loss belongs to.
- A `--since` after the log's start drops only the routes that are over by then, and changes none of
  the rest. That no loss is hidden by `--until`, or by a `--since` before the log, is only tested.

**Proved of the openings,** for every log, diagram, period and choice of tanks (src/openings.stet):
- Each route belongs to exactly one opening. Each opening has a route, and is a whole stretch in
  which its outlet is open or unknown, cut off only where the search starts or ends.
- An opening is routine if the log shows its outlet closed, then open for no longer than its limit,
  and then closed again, and never otherwise. The period and the tanks play no part in that.
- Each opening that isn't routine is listed, longest draining plus unknown first. Ties are only
  tested.
- An opening's open and unknown times are exact. Its draining time is the time in which one of its
  routes was open from tank to vent, so it's never too long. That it's never too short is only
  tested.

**Proved of an excerpt,** for every readable log and pair of times (src/excerpts.stet and
src/main.stet):
- It's refused if its times are out of order or outside the log, or if a valve is unknown at any
  millisecond of it, and never otherwise. A refusal writes no file.
- The times chosen for its records are FIRST, LAST and the log's own between them, in order and
  once each. The log shows no change and no unknown valve between one of them and the next.
- Each scan that's given to the C writer holds the valves as the log shows them at its time. That
  NEW then has just those records, and that the old reader reads it, are only tested.

**Checked by the compiler:** the only way the program writes a file is to create a new one. The C
code runs in a sandbox, and is given no files.

**The rest is only tested:**
- The C code is tested by running the old reader beside the new one on written, damaged and forged
  logs. `compare` does that for a log of yours.
- Later losses, the order of the routes, and that they don't repeat each other are tested against a
  model that floods generated labs from every time, and follows which pipes still hold gas. The same
  goes for where a route says that gas waited, and on long logs with damage too.
- Tests show that a place which joins nothing changes no route, and that the quick search for a
  change of one valve finds the same routes as a flood from the tank.
- Reading the diagram and the options, working out the period from them, and printing are tested by
  running the commands. What `routes` prints is read back and followed through generated labs, valve
  by valve and wait by wait.
- Each tank's draining time and mark, the order of ties, and the totals are tested against a model
  that floods generated labs. Their logs have records garbled, lost, repeated and reordered, and the
  time that tanks really drained has to be at least an outlet's total draining, and at most that
  plus its total unknown.
- An excerpt's bytes are tested against what `pack` writes from the true scans of generated logs,
  whole and damaged. The old reader reads those excerpts back from end to end.
- Looking up a valve's state at a time is tested, and the proofs share that with the code.
- The exit codes and the warnings are tested, and so is what `connections`, `states`, `changes`,
  `compare` and `pack` do beyond reading the log.

## Speed
On a log of a million records and 96 valves, `routes` for one tank and `pack` each took about 1.5
seconds, `states` 3 and `compare` 5. `openings` takes about as long as `routes`, and `excerpt` of
the whole log about as long as `pack`. If half the valves change in every record, reading the log
takes 6 seconds, and copying it about 10.

`routes` and `openings` follow each tank separately, and twice if any valve is unknown, so `--tank`
saves time and `--since` doesn't. With 47 dewars on one header, and a million records in which one
valve changes at a time, they take 5 to 8 seconds, or 12 if there are half a million routes.

**They're still slow when many tanks are joined together and either several valves change in one
record, or the valve that changes is on a loop,** such as one with an open bypass. Such a record has
everything that's joined to each tank searched again. A million of them would take about two and a
half minutes in that lab.
