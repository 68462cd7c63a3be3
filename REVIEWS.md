# Reviews

## 2027-01-09, after `ABORT now`

One small bug. Nothing that I tried opened the wrong door, passed a broken hold, boiled a liquid or panicked.

I tried these on the built server, over TCP:
- The ticket's six cases, and README.md's recipe for each reason of a load's failure, with both solid programs.
- Both kinds of abort across weights and moments, 1,500 tries at a rerun straight after `ABORT now`, and tests on either side of their limits after an abort.
- 60,000 random sessions that stop a warm liquid under leaks and odd supplies, watching its temperature and pressure each second.
- Odd numbers and labels, CRLF, lines at the size limit, a last line cut short, an HTTP request, and 40,000 commands at once with a bad one among them.
- 16 clients at once at `--speed 10000`, a restart, and a 12 MB recall whose first record had expired.

Each input below starts on a new server at `--speed 0`. "Load 2 kg of liquid" means `OPEN dirty`, `LOAD x liquid 2` and `CLOSE dirty`.

### Bugs

1. **With a large leak, `ABORT now` leaves a liquid hotter than NOTES.md allows.** This is minor, since the liquid doesn't boil and the doors stay locked.
   - Input: load 2 kg of liquid, `SET leak 1000`, `SET steam_pressure 600`, `START liquid_121`, `ADVANCE 41`, `SET leak 0`, `ABORT now`, `ADVANCE 50`, `STATUS`.
   - Right answer: NOTES.md says that it warms "to about 95 °C at most". The session checker in src/commands.tests also wants it more than 4.5 °C short of boiling.
   - What it did: the load reads 96.64 °C, with `saturation` at 99.85. With the leak left on, it reaches 96.21. In a chamber still full of steam from an earlier `ABORT now`, it reaches 97.07, which is 2.8 °C short of boiling. With no leak, I found nothing above 94.88.

### For the owner to decide

The program does these by design, or its documents allow them. I saw each one, and the worst are first.

1. **A leaking machine can pass its leak test and go back into service.** NOTES.md asks about this. `SET leak 0.3`, `START leak_test` and `ADVANCE 1100` fail with a `rise` of 2.7. Then load a test pack and send `START bowie_dick`, `ADVANCE 500`, `ABORT now`, `ADVANCE 30`, `OPEN dirty`, `UNLOAD`, `CLOSE dirty`, `START leak_test` and `ADVANCE 1100`. That passes with a `rise` of 1.1, and `out_of_service` is gone, though the leak is over twice the limit. It happens at the default speed too, if a client sends those commands without a pause. A smaller leak can give a negative `rise`, and still pass. A plain `ABORT` of a liquid can hide a little too: after one at second 31 on 1 kg, `leak 0.16` passed, which fails on a new server.
2. **A restart puts a failed machine back in service.** After `SET leak 1`, a failed leak test and a restart, nothing is owed, and `RECALL 1` gives `no_such_cycle`. The list of loads in doubt is lost, and their cycle numbers are given out again. README.md says that nothing is saved.
3. **`ABORT now` can make the wait for a warm liquid longer than `ABORT` does.** Load 3 kg of liquid, `START liquid_121` and `ADVANCE 60`, when it reads 77 °C. The door unlocks 88 seconds after `ABORT`, but 376 seconds after `ABORT now`. For 10 kg at second 200, it's 179 against 640. For 5 kg at second 80, the door unlocks after 3 seconds, and locks again from 35 to 213, where `ABORT` unlocks it for good at 19. The ticket asks for venting at once, but its purpose is a shorter wait.
4. **A leak during drying is missed if it has stopped by the end.** Run `solid_134` on 10 kg of textiles, and send `ADVANCE 700`, `SET leak 1000`, `ADVANCE 30`, `SET leak 0` and `ADVANCE 600`. Unfiltered air takes the chamber up to 85.6 kPa, yet the cycle passes and the clean door opens. The same air at the end of drying would fail it.
5. **An abort erases a leak test that's certain to fail.** With `SET leak 5`, `START leak_test` and `ADVANCE 400`, the chamber is at 25.6 kPa, against a limit of 10. After `ABORT`, the machine stays in service.
6. **`ABORT now` on a liquid at 90 °C or more replies `OK`, but doesn't vent.** NOTES.md asks about this. It departs from the ticket, and is the safer choice. Only `STATUS` tells the client which happened.
7. **After `ABORT now`, `done` can come before the pressure has settled.** Run `solid_134` on 12 kg of textiles, and send `ADVANCE 100` and `ABORT now`. It's `done` one second later, at 102 kPa, but the pressure goes on down to 92.8, and the door is locked with `under_pressure` from 2 seconds to 21. So a client that opens the door once there's a record may be refused. A cold liquid of 100 kg sags to 94.6 kPa, just below the 95 that would fail a running cycle.
8. **A door can be open on a liquid just above 80 °C.** NOTES.md allows a few tenths. The most that I found was 80.52, a second after the door opened, with `leak 1000`.
9. **Anyone who can connect can abort a cycle, open a door or set a fault.** README.md says that there's no sign-in.
