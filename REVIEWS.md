# Reviews

## 2027-01-09, a second look after `ABORT now`

One new small bug, which fails a load that should pass. Nothing that I tried opened the wrong door or panicked. The code hasn't changed since the review below, and its bug is still there.

I tried these on the built server, over TCP:
- 472,000 random commands without `ABORT now`, sent both to this build and to the one from before the ticket. Every reply was the same.
- Each load's program across every weight and the range of each condition, and 48,000 cycles with a fault that comes and goes. Each reason fitted its fault, as NOTES.md describes.
- 38,000 reruns of a failed load once its fault was mended, each compared with a fresh load. This found the bug.
- Labels with Unicode spaces, control characters and exactly 200 bytes, bad options, and a port in use.
- A client that hangs up straight after `ABORT now`, one that stops in mid-line, and 160,000 commands in one stream while 8 other clients poll.
- 40 clients that never read their 12 MB recalls, a recall as its first records expire, and pausing the process at three speeds.

The inputs start as in the review below.

### Bugs

1. **After `ABORT now`, dense textiles can fail their rerun on a sound machine, even a day later.** This is minor, since it errs on the safe side, needs a supply that's about 20% air or more, and another run passes.
   - Input: load 50 kg of textiles, `SET steam_air 100`, `START solid_134`, `ADVANCE 500`, `ABORT now`, `SET steam_air 0`, `ADVANCE 600`, `OPEN dirty`, `ADVANCE 86400`, `CLOSE dirty`, `START solid_134`, `ADVANCE 3000`, `RECORD 2`.
   - Right answer: `passed`. The load has stood for a day with the door open, and NOTES.md says that after a second of that, the chamber holds only the room's air. The same load passes on a new server, with a plain `ABORT` in place of `ABORT now`, or with `UNLOAD` and `LOAD` before `CLOSE dirty`.
   - What it did: record 2 fails with `cold_load` at second 1095, with the load at 133.86 °C, so the load is blamed for the earlier fault. It happens from 49 to 57 kg, or from 45 to 51 kg if the rerun is `solid_121`. With `steam_air 20`, it's 54 to 57 kg.

### For the owner to decide

These are in addition to the nine below. I saw each one, and the worst are first.

1. **`ABORT now` lets a door open on live steam.** Run `solid_134` on 12 kg of instruments, and send `ADVANCE 500`, `ABORT now` and `ADVANCE 14`. `OPEN dirty` and `UNLOAD` both give `OK`, with the chamber full of steam at 101.6 °C and the load at 134.3 °C. After a plain `ABORT`, they're at 24 and 76 °C when the door unlocks. The spec limits only a liquid's temperature, but a person would be scalded.
2. **A leaking machine releases loads until someone tests it.** With `SET leak 1.5`, over ten times the leak test's limit, 10 kg of textiles passes `solid_134` and the clean door opens. So does 10 kg of liquid with `leak 300`. NOTES.md leaves small leaks to the leak test, but nothing ever requires a first one.
3. **A liquid can be above its boiling point as it cools, and still pass.** Run `liquid_121` on 10 kg, and send `ADVANCE 1635` and `SET leak 1000`. For 40 seconds the load is hotter than `saturation`, by up to 5.6 °C. The record says `passed`, and the clean door opens. NOTES.md allows it, since the bottles are sealed.
4. **Aborted cycles push real records out, even a recall that's still needed.** Pass a load, then fail a leak test with `SET leak 1`, so that `RECALL 2` lists it. Send `START leak_test`, `ABORT` and `ADVANCE 1` 10,000 times, which takes under a second. `RECALL 2` and `RECORD 1` then give `expired`, while the machine is still out of service. A client that's stuck retrying could do this.
5. **A used test pack can put the machine back in service.** After a failed `bowie_dick`, mend the fault, `UNLOAD` the pack and `LOAD` it again under the same label. It's accepted, and passes. NOTES.md counts each `LOAD` as a new pack.
6. **An abort names no cycle, so a repeated one can stop someone else's.** One client sends `ABORT now`, and 30 seconds later another starts cycle 2. If the first then sends its command again, it gets `OK`, and cycle 2 fails. `ABORT now` frees the machine within seconds, so this is likelier than it was.
7. **A blank line closes the connection.** It counts as an `unknown_command`, as does `abort now` in lower case, and the commands after it aren't run.

## 2027-01-09, after `ABORT now`

One small bug. Nothing that I tried opened the wrong door, passed a broken hold, boiled a liquid or panicked.

I tried these on the built server, over TCP:
- The ticket's six cases, and README.md's recipe for each reason of a load's failure, with both solid programs.
- Both kinds of abort across weights and moments, 1,500 tries at a rerun straight after `ABORT now`, and tests on either side of their limits after an abort.
- 60,000 random sessions that stop a warm liquid under leaks and odd supplies, watching its temperature and pressure each second.
- Odd numbers and labels, CRLF, lines at the size limit, a last line cut short, an HTTP request, and 40,000 commands at once with a bad one among them.
- 16 clients at once at `--speed 10000`, a restart, and a 12 MB recall whose first record had expired.

Each input below starts on a new server at `--speed 0`. "Load 2 kg of liquid" means `OPEN dirty`, `LOAD x liquid 2` and `CLOSE dirty`.

### Bugs

1. **With a large leak, `ABORT now` leaves a liquid hotter than NOTES.md allows.** This is minor, since the liquid doesn't boil and the doors stay locked.
   - Input: load 2 kg of liquid, `SET leak 1000`, `SET steam_pressure 600`, `START liquid_121`, `ADVANCE 41`, `SET leak 0`, `ABORT now`, `ADVANCE 50`, `STATUS`.
   - Right answer: NOTES.md says that it warms "to about 95 °C at most". The session checker in src/commands.tests also wants it more than 4.5 °C short of boiling.
   - What it did: the load reads 96.64 °C, with `saturation` at 99.85. With the leak left on, it reaches 96.21. In a chamber still full of steam from an earlier `ABORT now`, it reaches 97.07, which is 2.8 °C short of boiling. With no leak, I found nothing above 94.88.

### For the owner to decide

The program does these by design, or its documents allow them. I saw each one, and the worst are first.

1. **A leaking machine can pass its leak test and go back into service.** NOTES.md asks about this. `SET leak 0.3`, `START leak_test` and `ADVANCE 1100` fail with a `rise` of 2.7. Then load a test pack and send `START bowie_dick`, `ADVANCE 500`, `ABORT now`, `ADVANCE 30`, `OPEN dirty`, `UNLOAD`, `CLOSE dirty`, `START leak_test` and `ADVANCE 1100`. That passes with a `rise` of 1.1, and `out_of_service` is gone, though the leak is over twice the limit. It happens at the default speed too, if a client sends those commands without a pause. A smaller leak can give a negative `rise`, and still pass. A plain `ABORT` of a liquid can hide a little too: after one at second 31 on 1 kg, `leak 0.16` passed, which fails on a new server.
2. **A restart puts a failed machine back in service.** After `SET leak 1`, a failed leak test and a restart, nothing is owed, and `RECALL 1` gives `no_such_cycle`. The list of loads in doubt is lost, and their cycle numbers are given out again. README.md says that nothing is saved.
3. **`ABORT now` can make the wait for a warm liquid longer than `ABORT` does.** Load 3 kg of liquid, `START liquid_121` and `ADVANCE 60`, when it reads 77 °C. The door unlocks 88 seconds after `ABORT`, but 376 seconds after `ABORT now`. For 10 kg at second 200, it's 179 against 640. For 5 kg at second 80, the door unlocks after 3 seconds, and locks again from 35 to 213, where `ABORT` unlocks it for good at 19. The ticket asks for venting at once, but its purpose is a shorter wait.
4. **A leak during drying is missed if it has stopped by the end.** Run `solid_134` on 10 kg of textiles, and send `ADVANCE 700`, `SET leak 1000`, `ADVANCE 30`, `SET leak 0` and `ADVANCE 600`. Unfiltered air takes the chamber up to 85.6 kPa, yet the cycle passes and the clean door opens. The same air at the end of drying would fail it.
5. **An abort erases a leak test that's certain to fail.** With `SET leak 5`, `START leak_test` and `ADVANCE 400`, the chamber is at 25.6 kPa, against a limit of 10. After `ABORT`, the machine stays in service.
6. **`ABORT now` on a liquid at 90 °C or more replies `OK`, but doesn't vent.** NOTES.md asks about this. It departs from the ticket, and is the safer choice. Only `STATUS` tells the client which happened.
7. **After `ABORT now`, `done` can come before the pressure has settled.** Run `solid_134` on 12 kg of textiles, and send `ADVANCE 100` and `ABORT now`. It's `done` one second later, at 102 kPa, but the pressure goes on down to 92.8, and the door is locked with `under_pressure` from 2 seconds to 21. So a client that opens the door once there's a record may be refused. A cold liquid of 100 kg sags to 94.6 kPa, just below the 95 that would fail a running cycle.
8. **A door can be open on a liquid just above 80 °C.** NOTES.md allows a few tenths. The most that I found was 80.52, a second after the door opened, with `leak 1000`.
9. **Anyone who can connect can abort a cycle, open a door or set a fault.** README.md says that there's no sign-in.
