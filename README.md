# valvelog

Reads a cryogenics lab's packed valve logs, and follows where its helium could have gone. It
replaces the C reader in legacy/, which stops at the first damaged record. This one marks the valves
as unknown, and starts again at the next snapshot.

## Running it
You need a C compiler. `stet build` writes tmp/main, which needs tmp/main.foreign beside it.

    $ tmp/main pack example/scans.txt tmp/day.log
    $ tmp/main routes tmp/day.log example/lab.txt
    From 2027-01-08T09:00:00.000Z through 2027-01-08T10:00:00.000Z: 1 route through open valves, and 0 through unknown ones.

    dewar to roof, in 2 stages
      from 2027-01-08T09:05:00.000Z to 2027-01-08T09:10:00.000Z: dewar -[supply]-> transfer-line
        waits in transfer-line for 2m0s
      from 2027-01-08T09:12:00.000Z to 2027-01-08T09:13:00.000Z: transfer-line -[purge]-> roof
    $ tmp/main connections tmp/day.log example/lab.txt 2027-01-08T09:12:30Z
    dewar: not vented
    cryostat, bag, return-line: not vented
    transfer-line: open to roof

| Command | What it does |
|-|-|
| `routes LOG DIAGRAM [--tank NAME] [--since TIME] [--until TIME]` | Lists the routes from tanks to the vent. A valve that was unknown is marked `?`. |
| `connections LOG DIAGRAM TIME` | Lists the tanks and pipes that were connected. |
| `states LOG [--at TIME]` | Prints the valves at each record: 1 open, 0 closed, ? unknown. |
| `changes LOG BEFORE AFTER` | Lists the valves that differ between two times. |
| `compare LOG` | Runs the old C reader beside the new one, and checks that every state matches. |
| `pack SCANS LOG [--snapshot-every N]` | Writes a new log with the C writer. SCANS may be `-`. |

Times are in RFC 3339. example/lab.txt shows the form of a diagram, and example/scans.txt that of
scans. legacy/valvelog.h describes the log.

The exit code is 0 for success, 1 if the log is damaged (the output is still complete, and standard
error says where), 2 for bad input, 3 if the output couldn't be written, and 4 if the readers differ.

## How sure it is
**Proved**, of each step that the reader takes: after a damaged or missing record, every valve is
unknown from the last good record until a snapshot is accepted. That snapshot sets every valve. No
record changes an earlier state, and every valve is unknown after the last good one. Splitting the
file, decoding records and deciding whether one fits its place in the log are only tested.

**Checked on every run:** each route leads from a tank to a vent through valves that were open or
unknown, in time order. The check is proved to pass only such routes, and none is printed without
passing it. Reading the diagram and printing the routes are only tested.

**Checked by the compiler:** the only way the program writes a file is to create a new one. The C
code runs in a sandbox, and is given no files.

**Only tested:**
- On intact logs, every state matches the old reader's. `compare` checks that for a log of yours.
- Damage never gives a wrong state. This rests on each record's CRC-32 and sequence number.
- No way to the vent is missed, against a model that floods generated labs from every time.
- `connections`, `changes`, `pack` and all of the C code.

On a log of a million records and 96 valves, `routes` took about 1 second, `states` 5, `pack` 10 and
`compare` 20.
