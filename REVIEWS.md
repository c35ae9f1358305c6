# Reviews

## 2027-01-09, at bbf07dd
One bug, which is about speed. I found no answer that the spec or the notes rule out.

### What I tried
All of it was on the built program.
- 6,000 random labs of up to 3 tanks, 6 pipes and 14 valves, about half with garbled records, against
  a model and a log writer of my own. They checked `states`, `compare`, `routes`, the totals of
  `openings`, and an excerpt's bytes and refusals, on the whole log and on periods at and beside its
  records. Nothing differed.
- The example log cut from either end, padded with zeros, or given a framing byte, at every offset.
  The same log twice over, and a record from another log.
- Times from 1970 to 9999 and in odd forms, and a diagram with a byte order mark and CRLF.
- NEW as LOG itself, a folder, a dangling link, a path through a link and an odd name. Three excerpts
  to one name at once, logs from pipes, and `states` piped into `pack`.
- A million records, in labs with many tanks.

### Bug: `routes` and `openings` take 9 minutes when many tanks share a header
**Input.** 47 dewars are normally open to one recovery header and its bag, which makes 96 valves. The
log has a million records, with at most one valve changing in each. The only valve to the vent opens
once, for 50 seconds.

    from datetime import datetime, timedelta
    with open("big.lab", "w") as f:
        print("tank bag\npipe header\nvent roof", file=f)
        print("valve 0 recovery header bag\nvalve 1 relief header roof", file=f)
        for i in range(47):
            print(f"tank d{i}\npipe l{i}\nvalve {2 + 2 * i} boil{i} d{i} l{i}", file=f)
            print(f"valve {3 + 2 * i} tie{i} l{i} header", file=f)
    with open("big.txt", "w") as f:
        for t in range(1_000_000):
            row = ["1"] * 96
            if not 999_900 <= t < 999_950: row[1] = "0"
            if t % 2 and t < 999_890: row[2 + 2 * (t // 2 % 47)] = "0"
            print((datetime(2027, 1, 1) + timedelta(seconds=t)).isoformat() + "Z", "".join(row), file=f)

    tmp/main pack big.txt big.log
    tmp/main routes big.log big.lab
    tmp/main openings big.log big.lab --since 2027-01-12T13:00:00Z

**The right answer** is 48 direct routes in one opening, within seconds. README.md gives about 1.5
seconds for a log of this very size, and warns only of logs in which half the valves change at once.
`states --at` reads this whole log in 0.3 seconds.

**What it did.** `routes` found the 48 routes after 9m1s. `openings` took 9m0s, though it was asked
about only the last 47 minutes. Smaller cases are slow too: `routes` took 28 seconds to find nothing
in the first 50,000 records, 29 seconds for a lab of 10 dewars, and 10 seconds with `--tank d3`.

### For the owner to decide
I saw each of these, and each could mislead someone. All but the last follow from NOTES.md or
README.md. Times are on one day, and the scans are for example/lab.txt unless a diagram is given.

1. **A route can blame a pipe that was already vented, and leave out the one that held the gas.** Take
   the valves `fill` (dewar to sealed), `feed` (dewar to header), `dump` (sealed to header), and `purge`
   and `relief` (both header to roof), with `09:00 10000`, `09:10 01000`, `09:20 00010`, `09:30 00000`,
   `11:00 00101` and `11:10 00000`. The header was vented at 09:20, so the gas lost at 11:00 is the
   sealed pipe's. The route says that it "waits in header for 1h40m0s", and the output is just the same
   if `dump` never opens. Nor is a sealed pipe named if it's let into a header that's already draining
   the tank. Should a pipe that still holds gas always be named?
2. **Damage after the last snapshot drops the rest of the log from the totals.** Pack `09:00 000000`,
   `09:05 000001`, `09:10 000000`, `22:00 100010` and `23:00 000000`, and overwrite byte 25. The dewar
   drained for an hour, but `openings` covers only 09:00 through 09:00:00.001, and says "draining 0s,
   unknown 0s". It warns and exits with 1, which README.md says means that the output is complete.
   `excerpt` calls 21:00 "outside the log". Should the log last until its last readable record?
3. **A log that's cut between two records passes as whole.** Cut that log after its third record, and
   `routes` finds nothing and exits with 0. Only the period in its first line shows it.
4. **A record from another log can give wrong states with no warning.** In a log of `09:00 000000`,
   `09:05 100010` and `09:10 000000`, swap the second record for that of a log with the same times in
   which nothing opens. `states` shows the dewar shut at 09:05 and draining at 09:10, and exits with 0.
   This and the last one are limits of the old format.
5. **A routine opening is set aside even if a tank drained straight out through it.** With
   `routine purge 60`, a minute of `100010` gives "0 openings to look into". Only the totals show it.
6. **A second `--tank` silently replaces the first.** On the example, `routes --tank dewar --tank bag`
   says "0 routes" and exits with 0, though the dewar has one. The output doesn't say which tank was
   followed. Should it follow both, or refuse?

## 2027-01-09, second review, at 48e1545
One new bug: on a damaged log, a real loss can go unreported. No code has changed since the first
review, so its bug and its questions still stand.

### What I tried
All of it was on the built program, and I found nothing wrong but what's below.
- 4,000 random labs, half with records lost, cut short, repeated or out of order, against a model and
  a log writer of my own. They checked that each loss has a route, that narrowing the period hides
  none, and of the openings, what's set aside as routine, the order, "gas from" and the draining times.
- 2,000 labs of 3 to 7 pipes, mostly in a row, with 600 records of which 15 were lost. The bug shows
  in 156 of them.
- A month at four scans a second, which is 10.7 million records of 6 valves, whole and with 50,000 bytes
  garbled. No command took over 27 seconds or 700 MB.
- A write of NEW that fails partway, and an `excerpt` that's interrupted or killed as it writes. None
  left a partial NEW, and running the stopped ones again worked.
- Closed standard streams, options in odd places, names that aren't UTF-8, the program reached through
  a link, and a period of 8,000 years.

### Bug: after damage, a later loss from a sealed pipe gets no route and no opening
**Input.** The example lab. The dewar fills the bag at 09:05, and that record is damaged. Everything
but the bag is purged at 09:20. The transfer line is filled at 09:30 and purged at 09:40. At 09:50 the
bag's gas is let back into the transfer line, which is sealed at 10:00, and purged at 22:00.

    printf '2027-01-08T%s:00Z %s\n' 09:00 000000 09:05 111100 09:10 000000 09:20 011010 \
      09:30 100000 09:40 000010 09:50 011100 10:00 000000 22:00 000010 23:00 000000 > tmp/back.txt
    tmp/main pack tmp/back.txt tmp/whole.log --snapshot-every 2
    cp tmp/whole.log tmp/hurt.log
    printf x | dd of=tmp/hurt.log bs=1 seek=25 conv=notrunc
    tmp/main routes tmp/hurt.log example/lab.txt --tank dewar --since 2027-01-08T21:00:00Z
    tmp/main openings tmp/hurt.log example/lab.txt --tank dewar --since 2027-01-08T21:00:00Z

**The right answer** is one route through unknown valves that gets out by `purge` at 22:00, and its
opening, with "gas from dewar?". The dewar's gas really was lost then, and tmp/whole.log lists a route.
Rule 2 in NOTES.md says that a route "shows each time that a sealed pipe's gas is let out, whatever has
used that vent valve before".

**What it did.** It said "0 routes through open valves, and 0 through unknown ones", and "0 openings to
look into, and 0 routine", which clears the very night of the loss. The only warning is of the damage
from 09:00 to 09:10. The route is missing without `--since` too. Without `--tank`, the opening has "gas
from cryostat, bag", and if those two are declared as pipes, there's no opening at all.

Adding the line `pipe unused` to the diagram, which joins nothing, gives the right answer.

### For the owner to decide
I saw each of these. Times are on one day, and the scans are for example/lab.txt.

1. **On an intact log, a route can tell the wrong story when only one is true.** On tmp/whole.log above,
   the dewar's loss at 22:00 is shown as the fill of 09:30, which "waits in transfer-line for 12h20m0s".
   But that fill was purged at 09:40, as the route before it says. The gas came back from the bag, which
   isn't named. With `pipe unused` in the diagram, the route does go through the bag. The valves that it
   names were open in that order, so rule 1 holds. Should a route ever wait in a pipe that was vented
   meanwhile? The first review's first question is like this one.
2. **Damage to the first snapshot drops the start of the log from the totals,** as damage after the last
   one drops the end. Pack `09:00 000000`, `09:05 100010`, `10:05 000000` and `11:00 000000` with
   `--snapshot-every 3`, and overwrite byte 5. The dewar drained for an hour, but `openings` starts at
   10:59:59.999, and says "draining 0s, unknown 1ms". It warns and exits with 1.
3. **If two logs are joined in the wrong order, the earlier one is dropped whole.** Pack those first
   three scans as am.log, and `21:00 000000` and `22:00 000000` as pm.log. On `cat pm.log am.log`,
   `openings` shows no draining. It exits with 1, but its warning is of the time "after 22:00", and nothing
   mentions the morning. Should it say that good records were skipped, and from when?
4. **A diagram that leaves out an outlet gives a clean answer and exit code 0.** Without the lab's
   `purge` lines, `routes` on am.log finds nothing, and `connections` at 09:30 calls the draining dewar
   "not vented". Only standard error says that valve 4 was ignored, so a saved report doesn't show it.
   Should the output say so, if such a valve was ever open?
