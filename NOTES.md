# Notes

## Open questions
- **What if the watch oversleeps?** SPEC.md says that an alarm fires inside its window, which can't
  be done once the window has closed. We report the alarm once as *missed*, and never as fired, and
  the firmware decides whether the chore is still worth doing.

## Rules that must always hold
1. An alarm never fires outside its window.
2. If I wake when I'm told to, every alarm fires exactly once, unless I cancelled it. If I
   oversleep, I'm told of each one that I missed.
3. For alarms known in advance, no other plan wakes the watch fewer times.
4. A full table refuses a new alarm and loses none of the old ones. One with room never says that
   it's full.
5. The handle of an alarm that's gone can never cancel or move another alarm.
6. Nothing is allocated after setup.
