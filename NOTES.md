# Notes

## Open questions
- Should `check` show an essential step's `replaced by`, now that it ends the step's repeats? For
  now the row only says `essential`, and lists the repeats.
- Should `start` count a repeat that's still ahead, if its step is already stale or replaced? For
  now it does, as the ticket is worded. So it continues the old firing, only to report that repeat
  as missed, and says that no new firing has begun.

## Rules that must always hold
1. Changing the clock never shortens or stretches a hold, and time asleep counts in full. (For a
   reboot, see the first of the other rules.)
2. No reminder comes early.
3. A stale or replaced reminder is never run, and I'm told that I missed it.
4. An essential step always comes through, however late, unless I've said that it's done. A real
   firing never gives up on one.
5. A command that hangs never delays the next reminder.
6. A restart continues the same firing, and doesn't give an ordinary reminder or a repeat again.
7. A sleep is never reported as a clock change, nor a clock change as a sleep.
8. Trying a step again never makes another reminder early, repeated or lost.
9. Continuing a firing, from whatever folder, keeps its steps and its time.
10. After `done`, and until I move it again, each hold that follows is exactly as long as the
    schedule says, through sleeps, clock changes and restarts.
11. A `done` or `delay` that exits with 0 is saved, and takes effect once. One that's refused
    changes nothing, then or later. (For a disk that leaves it in doubt, see the other rules.)
12. Only someone who can write to the state folder can move a firing.
13. Unless I move it, a step never gets more repeats than it asks for, through sleeps and restarts.
14. A repeat never moves another step.
15. If my saved firing can be read, syncs that fail or stall never keep me from resuming it.
16. One firing's progress is never saved over another's.
17. No repeat is run once its step's replacement is due.

## Other rules
- After a reboot only the wall clock can say how long the laptop was off. `resume` goes by it
  without asking, never counts less than the new uptime, and says that it went by the clock.
  `resume --elapsed` overrules it: either way on the first restart, and only forward after that.
- A late reminder doesn't move later steps. Only `done` and `delay` do, and a hold is the time
  between two steps in the schedule.
- A finished firing can't be moved after a reboot. `done` and `delay` are refused until the firing
  has run again, and `resume` doesn't run one that's over.
- If the disk takes a move, and then can neither confirm it nor take it back, the command exits with
  1, says that the change may or may not have been saved, and points to `kiln status`. It waits 2s
  more for the disk to confirm it.
- A move counts from when I gave the command, even if the running firing hears of it later, as when
  the lid closes first. Reminders that are due by then come first. Moves that have had to wait are
  made in the order that they were said.
- An essential step that's already being tried doesn't stand in the way of `done` for a step below
  it. It isn't skipped, and goes on being tried.
- A `delay` of under 1s and a negative `--ago` are a wrong command line.
- A move that has been saved exits with 0 even if its bulletin can't be printed. If its command is
  interrupted or killed, it's only made if its save was already under way.
- After a move, an ordinary command that's still running makes room for the next step at its new
  time.
- With `--run`, a command that starts at the very moment of a `--done` or `--delay` gets 200ms of
  real time before the move can stop it.
- A step that was missed has no repeats. One that was interrupted, or that a rehearsal gave up, has
  those that are left.
- An essential step is being retried from its first failure until an attempt works. That drops only
  its own repeats. One that falls during the first attempt is given.
- No command is stopped to make room for a repeat, even its own step's. They run side by side.
- A repeat's command is stopped, and timed, like any other of its step's. So it carries on after
  `done` for a step below, and the program waits for it before it ends.
- A repeat that's cut off by the program's end is used up, even if its step is essential, and isn't
  reported.
- A step is replaced even if its replacement was missed. Both are reported.
- Only an essential step is given again if the program died while giving it. Any other is reported
  and not run again.
- A missed reminder runs no command. It's only printed, with no bell.
- A firing keeps the schedule that it began with. While it's under way, `start` refuses a different
  one. Once it's over, `start` begins another. A `start` that's refused changes nothing.
- `start` treats a stopped firing as over unless a step is waiting or to be tried again, or a
  repeat's time is still ahead. An ordinary command that was cut off is none of those, whether or
  not its step has repeats, so then only `resume` reports it.
- `start` continues any other firing however old it is. Whenever it does, the line after `Resumed`
  says that no new firing has begun. `resume` never says that.
- Only one copy of the program can run a firing, and `abandon` is refused while one does. `resume`,
  `start` and `abandon` wait for a move that's being saved, so a stalled disk can add 5s for each.
- A firing doesn't begin if it can't be saved. If saving fails later, or as it's resumed, the
  reminders and repeats go on with a warning. A restart may then give again those that weren't
  saved, even beyond what rules 6 and 13 allow.
- A running firing whose state folder is removed, moved away or replaced goes on with that warning.
  It saves nothing and follows no move, unless its own folder is put back.
- A save that stalls is given up after 5s, unless it hangs in its rename. Under the program's limits
  on files, which stay, that blocks the whole program, and the shut-off with it.
- A new firing's first save only has that limit if it replaces a firing that `resume` could still
  run. If just its last sync is left by then, the firing begins. Otherwise `start` is refused.
- `abandon` waits for a stalled disk with no limit, and the firing can be resumed meanwhile.
- A reminder waits for its own save, and for that of one given just before it, but for no other.
  A retry's, a repeat's or a move's save gives way to the next step, and the repeat is then saved
  and given with that step. A repeat and a retry that are due together share a save. Progress is
  saved at each change, and every 30s.
- A saved firing that can't be read is left alone until it's abandoned, and is then renamed to
  `firing.unreadable-N` and not deleted.
- Waking is noticed within a second. A sleep or a clock change of under 2s isn't mentioned, nor is a
  freeze of under 10s.
- If /proc/uptime can't be read, a firing doesn't begin or resume. One that's running goes on by
  the kernel's own clock for the time since the boot.
- An attempt at an essential command that's cut off by the program's end is made again on resuming,
  and only counts once.
- An essential step that an earlier build gave up stays given up. Like one that a rehearsal gives
  up, it's listed as `Unsure` each time that the potter comes back. "Nothing needs doing" is never
  said beside an `Unsure` step.
- Every reminder that's run is printed too, and rings a terminal's bell. An output that's stuck,
  closed or full neither delays a command nor makes it fail.
- Commands print to pipes, which the program passes on. An output that falls far behind (4 MB, or
  1,024 short writes) loses what they print next, but never one of the program's own messages.
- Stopping a command sends SIGTERM to all that it started, and SIGKILL half a second later. What a
  command leaves in the background when it exits by itself keeps running, and can still print
  after the program has ended, unless the program was killed outright.
- Time asleep counts against an ordinary command's time limit, and not against an essential one's.
- The schedule's folder is the one that really holds the file, after any links. So `start` and
  `rehearse` can't read a schedule from a pipe.
- If the schedule's folder has gone, commands run in the program's working folder.
- `stale after` and `timeout` are at least 1s, and a step can only be replaced by one that's later.
- In a rehearsal, a sleep that begins at a step's time comes first, except at 0s.
