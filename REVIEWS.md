# Reviews

## 2027-01-09, at bbf07dd
One bug, which is about speed. I found no answer that the spec or the notes rule out.

### What I tried
All of it was on the built program.
- 6,000 random labs of up to 3 tanks, 6 pipes and 14 valves, about half with garbled records, against
  a model and a log writer of my own. They checked `states`, `compare`, `routes`, the totals of
  `openings`, and an excerpt's bytes and refusals, on the whole log and on periods at and beside its
  records. Nothing differed.
- The example log cut from either end, padded with zeros, or given a framing byte, at every offset.
  The same log twice over, and a record from another log.
- Times from 1970 to 9999 and in odd forms, and a diagram with a byte order mark and CRLF.
- NEW as LOG itself, a folder, a dangling link, a path through a link and an odd name. Three excerpts
  to one name at once, logs from pipes, and `states` piped into `pack`.
- A million records, in labs with many tanks.

### Bug: `routes` and `openings` take 9 minutes when many tanks share a header
**Input.** 47 dewars are normally open to one recovery header and its bag, which makes 96 valves. The
log has a million records, with at most one valve changing in each. The only valve to the vent opens
once, for 50 seconds.

    from datetime import datetime, timedelta
    with open("big.lab", "w") as f:
        print("tank bag\npipe header\nvent roof", file=f)
        print("valve 0 recovery header bag\nvalve 1 relief header roof", file=f)
        for i in range(47):
            print(f"tank d{i}\npipe l{i}\nvalve {2 + 2 * i} boil{i} d{i} l{i}", file=f)
            print(f"valve {3 + 2 * i} tie{i} l{i} header", file=f)
    with open("big.txt", "w") as f:
        for t in range(1_000_000):
            row = ["1"] * 96
            if not 999_900 <= t < 999_950: row[1] = "0"
            if t % 2 and t < 999_890: row[2 + 2 * (t // 2 % 47)] = "0"
            print((datetime(2027, 1, 1) + timedelta(seconds=t)).isoformat() + "Z", "".join(row), file=f)

    tmp/main pack big.txt big.log
    tmp/main routes big.log big.lab
    tmp/main openings big.log big.lab --since 2027-01-12T13:00:00Z

**The right answer** is 48 direct routes in one opening, within seconds. README.md gives about 1.5
seconds for a log of this very size, and warns only of logs in which half the valves change at once.
`states --at` reads this whole log in 0.3 seconds.

**What it did.** `routes` found the 48 routes after 9m1s. `openings` took 9m0s, though it was asked
about only the last 47 minutes. Smaller cases are slow too: `routes` took 28 seconds to find nothing
in the first 50,000 records, 29 seconds for a lab of 10 dewars, and 10 seconds with `--tank d3`.

### For the owner to decide
I saw each of these, and each could mislead someone. All but the last follow from NOTES.md or
README.md. Times are on one day, and the scans are for example/lab.txt unless a diagram is given.

1. **A route can blame a pipe that was already vented, and leave out the one that held the gas.** Take
   the valves `fill` (dewar to sealed), `feed` (dewar to header), `dump` (sealed to header), and `purge`
   and `relief` (both header to roof), with `09:00 10000`, `09:10 01000`, `09:20 00010`, `09:30 00000`,
   `11:00 00101` and `11:10 00000`. The header was vented at 09:20, so the gas lost at 11:00 is the
   sealed pipe's. The route says that it "waits in header for 1h40m0s", and the output is just the same
   if `dump` never opens. Nor is a sealed pipe named if it's let into a header that's already draining
   the tank. Should a pipe that still holds gas always be named?
2. **Damage after the last snapshot drops the rest of the log from the totals.** Pack `09:00 000000`,
   `09:05 000001`, `09:10 000000`, `22:00 100010` and `23:00 000000`, and overwrite byte 25. The dewar
   drained for an hour, but `openings` covers only 09:00 through 09:00:00.001, and says "draining 0s,
   unknown 0s". It warns and exits with 1, which README.md says means that the output is complete.
   `excerpt` calls 21:00 "outside the log". Should the log last until its last readable record?
3. **A log that's cut between two records passes as whole.** Cut that log after its third record, and
   `routes` finds nothing and exits with 0. Only the period in its first line shows it.
4. **A record from another log can give wrong states with no warning.** In a log of `09:00 000000`,
   `09:05 100010` and `09:10 000000`, swap the second record for that of a log with the same times in
   which nothing opens. `states` shows the dewar shut at 09:05 and draining at 09:10, and exits with 0.
   This and the last one are limits of the old format.
5. **A routine opening is set aside even if a tank drained straight out through it.** With
   `routine purge 60`, a minute of `100010` gives "0 openings to look into". Only the totals show it.
6. **A second `--tank` silently replaces the first.** On the example, `routes --tank dewar --tank bag`
   says "0 routes" and exits with 0, though the dewar has one. The output doesn't say which tank was
   followed. Should it follow both, or refuse?
