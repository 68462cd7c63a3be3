# Notes

## Open questions about the spec
None.

## Rules that must always hold
A test is a cycle of `leak_test` or `bowie_dick`. A load's cycle is one of any other program.

1. The clean door opens only after a load's cycle has passed, and only on the load that went through it. A test never unlocks it.
2. The two doors are never open together, and both stay shut for the whole of a cycle.
3. No door opens under pressure or vacuum, while a liquid load is too hot, or while the chamber reads above 80 °C.
4. Any cycle but a leak test passes only after all of its pulses and then an unbroken hold, with every probe in range and the steam saturated for all of it.
5. A cycle that dries its load passes only if every reading from the 150th second of drying to its last was 10 kPa or less.
6. A cycle that has failed, or been aborted in either way, never passes, and its record gives the first reason.
7. Only `ABORT now` skips or shortens a cycle's drying or cooling.
8. A liquid isn't vented while it's hot enough to boil, or left under vacuum.
9. A leak test passes only after 10 full minutes shut, from 10 kPa or less, with a rise of at most 1.3 kPa. What ran before it can't hide a leak from it.
10. Once a test has failed, other than by an abort, no load's cycle starts until that same test has passed.
11. A record tells the truth about the cycle whose number it has, and never changes.
12. A recall that says it's complete leaves out no passed load in its span.

## Other rules

### Doors and loads
- Opening a door that's open and closing one that's shut both succeed, and change nothing.
- After its load is out, the clean door can be opened again until the dirty door has been, or a leak test has started. Opening the dirty door also clears `cycle` and `phase` from the status.
- The `chamber` probe lags, and can keep the doors locked for a few seconds after a cycle is done.
- A failed load may be run again without being taken out. A passed one may not be run again.
- A test pack stays used for as long as it's inside, even if the dirty door is opened. Each `LOAD` puts in a new pack, whatever its label.

### Failures
- Each half of a pulse may take 5 minutes, and heating may take 15. The load then has 10 minutes to come into range, or an hour if it's a liquid.
- Bad steam fails a cycle from 15 seconds after it reaches its pressure, or from the start of the hold if that's sooner.
- Once the pressure has been reached, `weak_steam` is given in place of `trapped_air`, `superheated` or `cold_load` if it has been more than 1 kPa too low in the last 15 seconds. The probes lag behind a change, whether a leak or the supply caused it.
- If one reading in the hold has several faults, the reason is the first of `too_cold`, `too_hot`, `trapped_air` and `superheated`.
- A load's cycle finds a leak only by its effects, so a solid passes with `leak 1` and a liquid with `leak 300`. Finding small leaks is the leak test's job.
- A leak test is judged only at the end of `settling` and of `measuring`, however high the pressure gets before then.

### Aborts
- An abort fails a cycle until it's done, even after a complete hold. A plain `ABORT` of a cycle that has failed but is still winding down succeeds, and changes nothing.
- With no fault set, a solid's dirty door opens 30 seconds after `ABORT now`, whenever in the cycle it was sent.

### Liquids
- A liquid is in sealed bottles, so it may be above its boiling point during a cycle, and doesn't boil away.
- Steam that's lost before the hold leaves a vacuum as it condenses. A liquid's cycle then fails with `weak_steam` as soon as it's below 95 kPa, and air is let in.
- A liquid is vented once all three probes are below 90 °C, so its cycle ends a little before its door unlocks. `ABORT now` goes by the liquid's own probe alone, however hot the chamber is, and isn't remembered if that reads too hot. A liquid that it vents can go on warming for a few seconds, but never reads above 95 °C, whatever faults are set. With none set, its door unlocks for good at most 30 seconds later than after a plain `ABORT`.

### Recalls
- A recall's span leaves out both tests, so it can be complete after the record of `since` has expired. Failed and aborted tests don't move `since`.
- A recall can be 12 MB. If the server is short of memory, a long one waits for some, and gets `server_full` if that takes too long.

### The protocol
- Conditions stay as they were set from one cycle to the next. A value may have two decimal places, or one for `steam_pressure`.
- A label may have 200 bytes of UTF-8, and a line 1,024 bytes.
- A connection is closed after 2 hours of silence, or if a line takes over 30 seconds to arrive. A cycle goes on without its client.
