# Notes

## Open questions
None.

## Rules that must always hold
1. Every reported route leads from a tank to a vent, and gets there within the period, through valves that were open, or unknown, in the required time order.
2. If gas could have gone from a tank to a vent, even in stages, a route says so. Whenever gas that a place still holds could get out, a route shows that outlet in use then, whatever has used it before and however the log is damaged. That route waits only in places that held the gas for the whole wait, unless it has already waited twice in one place and is cut short.
3. Narrowing the period never hides a loss. If the whole log shows a tank's gas getting out through an outlet at some time, so does every period that includes that time.
4. Adding a place that joins nothing changes no route.
5. On an intact log, every state matches the old reader's exactly.
6. After a damaged record, every valve is unknown until the next snapshot. Damage never makes a valve look open when it was closed, or closed when it was open.
7. Every sound record's time lies within the log, even if the record can't be used.
8. Each route that `routes` lists belongs to exactly one opening, listed or routine.
9. An opening is set aside as routine only if the log shows that it closed within its limit. No damage, period or choice of tank makes a longer one look routine.
10. However a log is damaged, the time that tanks really drained through an outlet in the period is at least its total draining, and at most that plus its total unknown.
11. A log that already exists is never changed.
12. The old reader reads every log that `excerpt` writes, from end to end.
13. `excerpt` refuses, with exit code 2, if damage leaves the valves unknown at any time from FIRST through LAST. Whenever it refuses, it writes no file.

## Other rules
### Logs
- Times are whole milliseconds from 1970 to 9999, and are printed in UTC. A finer one is refused. A leap second is read as the second after it.
- The valves in one record change at the same instant. A valve that opened and closed between two records can't be seen.
- Valves are unknown before a log's first record and after its last, since a log that was cut between two records looks whole.
- A record that's missing, repeated, no later than the one before, or wrong about the number of valves counts as damaged. Another log's record passes as intact if its sequence number, time and valves fit, and can give wrong states.
- A damaged record's time can't be trusted, so the valves are unknown from a millisecond after the last good record.
- Damage at either end of a log takes up one millisecond, unless a sound record lies further out. Any time beyond that is outside the log, so a later `--since` is refused unless `--until` is given.
- A warning of damage gives the good records on either side of it in the file. So if two logs are joined in the wrong order, it doesn't mention the unknown time before the first good record.
- A log with no readable snapshot is refused.
- If an excerpt's FIRST is later than its LAST, and one of them is also outside the log, the refusal says "outside the log".

### Diagrams
- A diagram may have several vents. Gas never comes back from one, so sharing a vent doesn't connect two places.
- A valve between two vents is an outlet, so it may have a `routine` line. No route uses it, so none of its openings counts.
- A valve that the diagram leaves out is ignored, with a warning.

### Routes
- Gas crosses a valve either way and at once, and can wait in a pipe or another tank for any length of time. Pressure and volume aren't considered.
- For each tank and outlet, one route is reported every time that gas which left the tank since the last report could get out there, and every time that a place which still holds the tank's gas is opened to it. A pipe that was emptied, and is vented again without being refilled, gets a route only through another outlet, which no gas as recent has used.
- Gas that's let into a line which is already draining its tank gets no route of its own, and nor does what's left in that line when the tank is shut off from it.
- Of several ways to the same outlet at the same time, only one need be shown. So if two pipes are vented at the same instant, or are joined first, naming one is enough.
- Routes through unknown valves are reported as well as those through open ones, and never in their place. An unknown valve never empties a place.
- Routes are listed in the order in which they reach a vent.
- The first line of `routes` gives the period that was asked for, and counts only the routes that are listed. Both counts group their digits, as in 1,898.

### Openings
- An opening that starts at the period's last instant counts, though all its lengths are 0s.
- Openings that are printed as from "the start" have the same start, when a tie is broken.
- An opening's "gas from" and its `?` marks go by the routes that are listed for the period, and not by those that were over before it.
