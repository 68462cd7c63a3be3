# Notes

## Open questions about the spec
- **Should records outlive the server?** The spec has the sterilizer return a record, and doesn't ask it to save one. So nothing is saved, and cycle numbers start again after a restart.
- **Does a broken hold start again?** Here it doesn't. The cycle fails.
- **May a passed load go back out on the dirty side?** Here it may not, since its proper door is the clean one. Any other load can leave only on the dirty side.
- **What is weak steam?** It could be a low supply pressure, air in the steam, or steam that's superheated. Tests can add each of them.
- **May a liquid be above its boiling point during a cycle?** Here it may, since it's in sealed bottles. A load of 1 kg heats so fast that it's 15 °C above at a trough. If the steam is lost while equalizing, 20 kg can be at 114 °C as the chamber reaches 95 kPa, which is 16 °C above. The alternative is to fail the cycle and let air in as soon as the load is hotter than `saturation`, with gentler pulses for light loads.
- **Should a liquid's cycle wait for lost steam to come back?** Here it waits only until the chamber is below 95 kPa, and then fails, so that the liquid isn't left under vacuum.
- **Should any leak fail a cycle?** Here a leak is found only by its effects. A solid load passes with `leak 1`, or with `leak 10` from the hold on, though that draws some air over it as it dries. A liquid passes with `leak 300`, since it's never under vacuum. The alternative is a leak test in every cycle.

## Rules that must always hold
1. The clean door opens only after a cycle has passed, and only on the load that went through it.
2. The two doors are never open together.
3. A cycle passes only after all of its pulses and then an unbroken hold, with every probe in range and the steam saturated for all of it.
4. No door opens under pressure or vacuum, or while a liquid load is too hot.
5. A door stays shut for the whole of a cycle.
6. A cycle that has failed stays failed, and its record gives the first reason.
7. A liquid isn't vented while it's hot enough to boil, or left under vacuum.
8. A record tells the truth about the cycle whose number it has, and never changes.

## Other rules
- A failed load may be run again without being taken out. A passed one may not.
- After its load is out, the clean door can be opened again until the dirty door has been. Opening the dirty door also clears `cycle` and `phase` from the status.
- Opening a door that's open, closing one that's shut and aborting a cycle that has failed but is still winding down all succeed, and change nothing.
- An abort fails a cycle until it's done, even after a complete hold.
- Each half of a pulse may take 5 minutes, and heating may take 15. The load then has 10 minutes to come into range, or an hour if it's a liquid.
- Bad steam fails a cycle from 15 seconds after it reaches its pressure, or from the start of the hold if that's sooner.
- Once the pressure has been reached, `weak_steam` is given in place of `trapped_air`, `superheated` or `cold_load` if it has been more than 1 kPa too low in the last 15 seconds. The probes lag behind a change, whether a leak or the supply caused it.
- If one reading in the hold has several faults, the reason is the first of `too_cold`, `too_hot`, `trapped_air` and `superheated`.
- Drying takes 5 minutes. If it doesn't end at 10 kPa or less, the cycle fails with `no_vacuum`, since a leak has drawn unfiltered air over the load.
- A liquid is in sealed bottles, and doesn't boil away. It's cooled under air pressure to below 90 °C, so its cycle ends a little before its door unlocks.
- Steam that's lost before the hold leaves a vacuum as it condenses. A liquid's cycle then fails with `weak_steam` as soon as it's below 95 kPa, and air is let in.
- The pressure is checked as a door opens. After a second with a door open, the chamber holds only the room's air.
- Conditions stay as they were set from one cycle to the next. A value may have two decimal places, or one for `steam_pressure`.
- The latest 10,000 records are kept. A label may have 200 bytes of UTF-8, and a line 1,024 bytes.
- A connection is closed after 2 hours of silence, or if a line takes over 30 seconds to arrive. A cycle goes on without its client.
