# Notes

## Open questions
- **What is the log's real format?** The spec gives none, and has us write the old C module. So the format is the one in legacy/valvelog.h. If the lab has logs in another, src/records.stet is the part to change.
- **Which routes are wanted?** A diagram can have too many to list. For each tank and each valve to the vent, one route is reported every time that gas which left the tank since the last report could get out there.
- **What does "compares valve states" compare?** It could be the two readers or two times, so there's a command for each.
- **Does the last state outlast the log?** A log that was cut between two records looks whole, so we say no: valves are unknown before its first record and after its last.

## Rules that must always hold
1. Every reported route leads from a tank to the vent through valves that were open, or unknown, in the required time order.
2. If gas could have gone from a tank to the vent, even in stages, a route says so.
3. After a damaged record, every valve is unknown until the next snapshot.
4. Damage never makes a valve look open when it was closed, or closed when it was open.
5. On an intact log, every state matches the old reader's exactly.
6. A log that already exists is never changed.
