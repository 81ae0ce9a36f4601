# Notes

## Rules that must always hold
1. Changing the clock never shortens or stretches a hold, and time asleep counts in full. A hold is
   the time between two steps in the schedule. (For a reboot, see README.md.)
2. No reminder comes early.
3. A stale or replaced reminder is never run, and I'm told that I missed it. An essential step is
   the exception, but even its repeats are never run once its replacement is due.
4. An essential step always comes through, however late, unless I've said that it's done. A real
   firing never gives up on one.
5. A command that hangs never delays the next reminder.
6. A restart continues the same firing, from whatever folder, and keeps its steps and its time.
7. A restart doesn't give an ordinary reminder or a repeat again. Unless I move it, a step never
   gets more repeats than it asks for, through sleeps and restarts. (See "Saving" for a bad disk.)
8. A sleep is never reported as a clock change, nor a clock change as a sleep.
9. Trying a step again never makes another reminder early, repeated or lost, and a repeat never
   moves another step.
10. After `done`, and until I move it again, each hold that follows is exactly as long as the
    schedule says, through sleeps, clock changes and restarts.
11. A `done` or `delay` that exits with 0 is saved, and takes effect once. One that's refused
    changes nothing, then or later. (See "Saving" for a disk that leaves it in doubt.)
12. Only someone who can write to the state folder can move a firing.
13. If my saved firing can be read, syncs that fail or stall never keep me from resuming it.
14. One firing's progress is never saved over another's.

## Other rules

### Clocks
- Waking is noticed within a second. A sleep or a clock change of under 2s isn't mentioned, nor is a
  freeze of under 10s. After a reboot, the program says that it went by the wall clock.
- If /proc/uptime can't be read, a firing doesn't begin or resume. One that's running goes on by
  the kernel's own clock for the time since the boot.

### Schedules and rehearsals
- `stale after` and `timeout` are at least 1s, and a step can only be replaced by one that's due
  later. It's replaced even if that one was missed, and both are reported.
- The schedule's folder is the one that really holds the file, after any links. So `start` and
  `rehearse` can't read a schedule from a pipe. If the folder has gone, commands run in the
  program's working folder.
- In a rehearsal, a sleep that begins at a step's time comes first, except at 0s. With `--run`, a
  command that starts at the very moment of a move gets 200ms before the move can stop it.

### Reminders and their commands
- Every reminder that's run is printed too, and rings a terminal's bell. A missed one is only
  printed.
- An output that's stuck, closed or full neither delays a command nor makes it fail. One that falls
  far behind (4 MB, or 1,024 short writes) loses what the commands print next, but never one of the
  program's own messages.
- Stopping a command sends SIGTERM to all that it started, and SIGKILL half a second later. What a
  command leaves in the background when it exits by itself keeps running, and can still print
  after the program has ended, unless the program was killed outright.
- Time asleep counts against an ordinary command's time limit, and not against an essential one's.
  After a move, an ordinary command makes room for the next step at its new time.
- An essential step that an earlier build or a rehearsal gave up stays given up, and is listed as
  `Unsure` each time that I come back. "Nothing needs doing" is never said beside `Unsure`.

### Repeats
- A step that was missed has no repeats. One that was interrupted, or that a rehearsal gave up, has
  those that are left.
- An essential step is being retried from its first failure until an attempt works. That drops only
  its own repeats. One that falls during the first attempt is given.
- A repeat's command is stopped, and timed, like any other of its step's. So it carries on after
  `done` for a step below, and the program waits for it before it ends.

### Moves
- Reminders that are due when a running firing hears of a move come first. Moves that have had to
  wait are made in the order that they were said.
- An essential step that's already being tried doesn't stand in the way of `done` for a step below
  it. It isn't skipped, and goes on being tried.
- A `delay` of under 1s and a negative `--ago` are a wrong command line.
- A move that has been saved exits with 0 even if its bulletin can't be printed. If its command is
  interrupted or killed, it's only made if its save was already under way.

### Starting, stopping and resuming
- Only one copy of the program can run a firing, and `abandon` is refused while one does.
- When `start` continues a firing, the line after `Resumed` says that no new firing has begun.
  `resume` never says that.
- If the program's end cuts off an essential step's attempt, that's made again on resuming, and
  only counts once. A repeat that's cut off is used up, and isn't reported. An ordinary step that's
  cut off doesn't keep `start` on the old firing, so if it's all that's left, only `resume` reports
  it.
- A saved firing that can't be read is left alone until it's abandoned, and is then renamed to
  `firing.unreadable-N` and not deleted.

### Saving
- **What waits for a save.** A reminder waits for its own save, and for that of one given just
  before it, but for no other. A retry's, a repeat's or a move's save gives way to the next step,
  and the repeat is then saved and given with that step. `resume`, `start` and `abandon` wait for
  each move that's being saved, so a stalled disk can add 5s for each.
- **How long a save gets.** It has README.md's 5s, with three exceptions. A move that the disk can
  neither confirm nor take back gets 2s more, and if it's still in doubt, points to `kiln status`.
  A new firing's first save has no limit unless it replaces a firing that `resume` could still run,
  and then it counts as made if just its last sync is left. `abandon` has no limit, and the firing
  can be resumed meanwhile.
- **When a save fails or is given up.** A new firing doesn't begin. Any other goes on with a
  warning, and a restart may then give again the reminders and repeats that weren't saved, even
  beyond what rule 7 allows. While its state folder is removed, moved away or replaced, a firing
  saves nothing and follows no move.
