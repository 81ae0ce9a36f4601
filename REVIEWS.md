# Reviews

## 2027-01-06, at 31f31d9
I ran 10,000 drawn rehearsals with repeats, sleeps, clock changes and moves against a model written
from README.md, and all agreed. On the built program I tried odd times, counts, messages and folder
names, 60 kills during a step's repeats, `nohup`, a freeze, closed and flooded outputs, commands
that call `done` and `delay` themselves, a saved file that's cut short, a state folder that's a link
or is removed, the last build's saved firing, and 1,000 steps with 99 repeats each. Slow, hung and
full disks were made with `strace`, and a reboot by changing the boot id in the saved file. I tried
no real suspend or clock change. There are two bugs.

### Bug 1: a program whose state folder was removed overwrites the next firing
one.kiln is `firing One`, `run true`, `step off at 6s` and `essential`, a line each. two.kiln is the
same with `Two` and `1h`. The potter clears the folder to begin again, and forgets the first window:

    kiln --state s start one.kiln &
    sleep 1; rm -r s
    timeout 2 kiln --state s start two.kiln    # begins Two, and is stopped as by Ctrl-C
    kiln --state s delay off 10m               # exits with 0, and shows Two's off at 1h10m
    wait
    kiln --state s resume

- **Right:** `resume` continues Two, with `off` at 1h10m (rules 4, 6 and 11 in NOTES.md). Or else
  the second `start` is refused, since only one copy can run.
- **Seen:** `resume` prints `One: no reminders are left` and exits with 0. Two, its delay and its
  essential step are gone, and nothing says so. If Two is left running, `status` shows One as
  finished in its place, and a kill then loses Two in the same way.

### Bug 2: on a slow disk, quick repeats keep `done` from ever working
s.kiln is `step off at 0s`, `run true`, `essential` and `repeat 99 times every 1s`, and then
`step unload at 1h`, `run true` and `essential`. Each sync takes 200ms, and none fails:

    strace -f -o /dev/null -e trace=fsync -e inject=fsync:delay_enter=200000 \
      kiln --state s start s.kiln &
    sleep 8; kiln --state s done off

- **Right:** `done` ends the repeats, as the ticket says. The disk works, and the next step is an
  hour off. Without the `repeat` line, `done` takes 1.2s on the same disk.
- **Seen:** after 10s it exits with 1, saying `the running program didn't answer within 10s`, and
  the repeats go on. Three tries in a row all did that, and the program showed no `Trouble`. It's
  the same with 500ms syncs and `every 2s`, or 1s syncs and `every 5s`. It worked with 150ms and
  `every 1s`, 500ms and `every 10s`, and 1s and `every 2m`.

### For the owner to decide
Each of these follows the rules as they're written, and I saw each happen.
1. **Unused repeats can swallow the next firing's `start`.** She hears the shut-off, and presses
   Ctrl-C with repeats still to come. Every row says `given`, but the firing isn't over. Her next
   `start` of that schedule, however much later, gives the old shut-off again and exits with 0. It
   does say that no new firing has begun, but if she walks away the new one has no reminders. Should
   `start` begin a new firing when only overdue repeats are left?
2. **An essential step goes on repeating after its replacement.** With `gas` at 8h, `essential`,
   `replaced by off` and `repeat 3 times every 20m`, and `off` at 8h30m, she's told to turn the gas
   up at 8h40m and 9h, after the shut-off. Should a replacement end an essential step's repeats?
3. **`check` accepts repeats that can never come.** With `stale after 2m` and
   `repeat 3 times every 2m` it lists all three, but the first is reported as missed and none is
   given. Should `check` warn, or refuse that? This goes with the first open question in NOTES.md.
4. **A disk that hangs in a rename holds up the shut-off.** A 15s hang made it 13s late. NOTES.md
   has this as settled.
5. **A full disk and a restart give an extra repeat.** `repeat 2 times` gave three, after the usual
   warning. This is the second open question in NOTES.md.
