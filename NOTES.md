# Notes

## Open questions
- **How long was the laptop off?** After a reboot only the wall clock can say, so a clock that was
  changed between the last save and the restart can't be told from time that passed. The program
  goes by the wall clock, never counts less than the new uptime, and says that it's an estimate.
- **Does a late reminder move the steps after it?** Here it doesn't. The kiln kept burning while the
  laptop slept, so every step keeps its time from the start of the firing, and a hold is the time
  between two steps in the schedule.
- **Is a step still replaced if the step that replaces it was missed too?** Here it is, since the
  older instruction is even further out of date. Both are reported.
- **Is a reminder repeated if the program died while giving it?** An essential one is. Any other is
  reported and not run again, since turning the gas up twice is worse than reading that it was due.

## Rules that must always hold
1. Changing the clock never shortens or stretches a hold, and time asleep counts in full.
2. No reminder comes early.
3. A stale or replaced reminder is never run, and I'm told that I missed it.
4. An essential step always comes through, however late.
5. A command that hangs never delays the next reminder.
6. A restart continues the same firing, and doesn't repeat an ordinary reminder.
7. A sleep is never reported as a clock change, nor a clock change as a sleep.
