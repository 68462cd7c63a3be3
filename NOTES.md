# Notes

## Open questions about the spec
- **Should records outlive the server?** The spec has the sterilizer return a record, and doesn't ask it to keep one. So nothing is saved, and the tracking software keeps the records.
- **Does a broken hold start again?** Here it doesn't. The cycle fails.
- **May a passed load go back out on the dirty side?** Here it may not, since its proper door is the clean one. Any other load can leave only on the dirty side.
- **What is weak steam?** It could be a low supply pressure, air in the steam, or steam that's superheated. Tests can add each of them.

## Rules that must always hold
1. The clean door opens only after a cycle has passed, and only on the load that went through it.
2. The two doors are never open together.
3. A cycle passes only after an unbroken hold, with every probe in range and the steam saturated for all of it.
4. No door opens under pressure or vacuum, or while a liquid load is too hot.
5. A door stays shut for the whole of a cycle.
6. A cycle that has failed stays failed, and its record gives the first reason.
