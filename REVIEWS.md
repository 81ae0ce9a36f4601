# Reviews

Bugs 1, 3 and 4 below have since been fixed, and so have items 1 and 2 for the owner.

## 2027-01-06, at 31f31d9
I ran 10,000 drawn rehearsals with repeats, sleeps, clock changes and moves against a model written
from README.md, and all agreed. On the built program I tried odd times, counts, messages and folder
names, 60 kills during a step's repeats, `nohup`, a freeze, closed and flooded outputs, commands
that call `done` and `delay` themselves, a saved file that's cut short, a state folder that's a link
or is removed, the last build's saved firing, and 1,000 steps with 99 repeats each. Slow, hung and
full disks were made with `strace`, and a reboot by changing the boot id in the saved file. I tried
no real suspend or clock change. There are two bugs.

### Bug 1: a program whose state folder was removed overwrites the next firing
one.kiln is `firing One`, `run true`, `step off at 6s` and `essential`, a line each. two.kiln is the
same with `Two` and `1h`. The potter clears the folder to begin again, and forgets the first window:

    kiln --state s start one.kiln &
    sleep 1; rm -r s
    timeout 2 kiln --state s start two.kiln    # begins Two, and is stopped as by Ctrl-C
    kiln --state s delay off 10m               # exits with 0, and shows Two's off at 1h10m
    wait
    kiln --state s resume

- **Right:** `resume` continues Two, with `off` at 1h10m (rules 4, 6 and 11 in NOTES.md). Or else
  the second `start` is refused, since only one copy can run.
- **Seen:** `resume` prints `One: no reminders are left` and exits with 0. Two, its delay and its
  essential step are gone, and nothing says so. If Two is left running, `status` shows One as
  finished in its place, and a kill then loses Two in the same way.

### Bug 2: on a slow disk, quick repeats keep `done` from ever working
s.kiln is `step off at 0s`, `run true`, `essential` and `repeat 99 times every 1s`, and then
`step unload at 1h`, `run true` and `essential`. Each sync takes 200ms, and none fails:

    strace -f -o /dev/null -e trace=fsync -e inject=fsync:delay_enter=200000 \
      kiln --state s start s.kiln &
    sleep 8; kiln --state s done off

- **Right:** `done` ends the repeats, as the ticket says. The disk works, and the next step is an
  hour off. Without the `repeat` line, `done` takes 1.2s on the same disk.
- **Seen:** after 10s it exits with 1, saying `the running program didn't answer within 10s`, and
  the repeats go on. Three tries in a row all did that, and the program showed no `Trouble`. It's
  the same with 500ms syncs and `every 2s`, or 1s syncs and `every 5s`. It worked with 150ms and
  `every 1s`, 500ms and `every 10s`, and 1s and `every 2m`.

### For the owner to decide
Each of these follows the rules as they're written, and I saw each happen.
1. **Unused repeats can swallow the next firing's `start`.** She hears the shut-off, and presses
   Ctrl-C with repeats still to come. Every row says `given`, but the firing isn't over. Her next
   `start` of that schedule, however much later, gives the old shut-off again and exits with 0. It
   does say that no new firing has begun, but if she walks away the new one has no reminders. Should
   `start` begin a new firing when only overdue repeats are left?
2. **An essential step goes on repeating after its replacement.** With `gas` at 8h, `essential`,
   `replaced by off` and `repeat 3 times every 20m`, and `off` at 8h30m, she's told to turn the gas
   up at 8h40m and 9h, after the shut-off. Should a replacement end an essential step's repeats?
3. **`check` accepts repeats that can never come.** With `stale after 2m` and
   `repeat 3 times every 2m` it lists all three, but the first is reported as missed and none is
   given. Should `check` warn, or refuse that? This goes with the first open question in NOTES.md.
4. **A disk that hangs in a rename holds up the shut-off.** A 15s hang made it 13s late. NOTES.md
   has this as settled.
5. **A full disk and a restart give an extra repeat.** `repeat 2 times` gave three, after the usual
   warning. This is the second open question in NOTES.md.

## 2027-01-06, at 924608e
The code is the same as above, so I looked where that review didn't. All of this used the built
program:
- Sleeps, clock changes, reboots with right and wrong clocks, and a change to summer time. A tracer
  altered what the program read from the clocks, so there was still no real suspend.
- 240 drawn firings that mixed sleeps, clock changes and reboots with kills, moves, repeats and
  commands that fail or hang. None panicked, and every essential step was given or done.
- 1,200 `delay`s, eight at a time, while some were interrupted and the firing was killed and
  resumed. The step moved by exactly as much as those that printed `Delayed`.
- A real terminal with Ctrl-S, Ctrl-Z and a hang-up; odd values of `HOME`, `XDG_STATE_HOME` and
  `TZ`; and the program's own file replaced during a firing.
- Commands that ignore SIGTERM or leave their session, 601 commands at once, a system that can't
  start a process, and memory and open files over 1,000 commands.
- Syncs that fail or stall, made with `strace`, under a stopped firing as well as a running one.

The last of those showed two more bugs, which are numbered on from the two above. For both, s.kiln
is `step off at 2s`, `run touch rang` and `essential`, a line each. Each begins in a new folder,
with a firing that's stopped and whose shut-off is overdue:

    bad() { how=$1; shift; strace -f -o /dev/null -e trace=fsync -e inject=fsync:$how "$@"; }
    timeout 1 kiln --state s start s.kiln; sleep 2

### Bug 3: on a disk whose syncs fail, a firing can't be resumed, so the shut-off never comes

    bad error=EIO kiln --state s resume

- **Right:** it warns that progress can't be saved, and gives `off`. NOTES.md says that if saving
  fails once a firing has begun, "the reminders go on with a warning" (and see rules 4 and 6). A
  firing that's already running does just that on the same disk, and so does `resume` if the
  renames fail instead.
- **Seen:** it prints only `kiln: s: the system reported an error`, exits with 1 and runs nothing.
  Every try does that, as does `start s.kiln`, and it's the same with ENOSPC or EROFS. The saved
  firing is sound: on the same disk, `status` reads it and says to resume.

### Bug 4: once a firing is stopped, a stalled sync isn't given up after 5s

    bad delay_enter=60s kiln --state s resume

Or, from the same beginning:

    bad delay_enter=20s kiln --state s delay off 10s &
    sleep 15; kiln --state s resume; kiln --state s status

- **Right:** "A save that stalls is given up after 5s, unless it hangs in its rename" (NOTES.md).
  README.md's warning about a hung disk makes the same one exception, and no rename hangs here. So
  `off` comes about 5s after `resume`, and the `delay` is refused after 5s. A running firing keeps
  to both of those times when its syncs stall.
- **Seen:** the first `resume` prints nothing for 65s, and then gives `off` as `1m6s late`. With
  150s syncs it waits for 155s. The `delay` takes 100s. Meanwhile `resume` is refused with `another
  kiln is running this firing`, and `status` leaves out both `Stopped` and `DO NOW`, though nothing
  is giving the reminders. `off` could only be given at `1m30s late`.

### For the owner to decide
No rule forbids these, and I saw each happen.

6. **"Nothing needs doing" is said of a reminder that was cut off.** Take an ordinary step with
   `run sleep 3; echo rang` and `stale after 3h`, and close the lid a second into it, for 5m. On
   waking it says `Nothing needs doing`, and then that the command ran out of time. It never rings,
   though it's far from stale. After a stop at that moment, `status` says `Nothing needs doing` too,
   where `resume` says `Unsure`. Should all three say `Unsure`?
7. **`status` doesn't warn that the program is frozen.** After Ctrl-Z, with the shut-off past, the
   only sign is `overdue` in the table. There's no `Stopped` or `DO NOW`, and `resume` says that
   another kiln is running. Should an overdue essential step always get its `DO NOW`?
8. **A paused terminal keeps a finished firing from being moved.** After Ctrl-S, the commands all
   run on time. But once the shut-off has been given, `delay` for it is refused after 10s as
   unanswered. That's just when she'd want it, if the cone is still standing.
