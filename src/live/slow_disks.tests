// Disks that are slow or have stalled. test/stall.sh slows a real one.
import exec { Script }
import server/scenarios {
  read_file_bytes, run_command, set_disk_fault, start_command, wait, write_file,
}
import /src/helpers { commands_run, seconds_late, started }
import ./harness {
  TimedSteps, cannot_save, launch, let_uptime_run, register_timed, row_of, saved_bytes, saved_file,
  state_files, state_folder, tiles, with_laptop,
}

with scenarios

table Rival | arguments: Str {
  start     | "start tiles.kiln"
  abandon   | "abandon"
  done      | "done off"
  delay     | "delay off 1h"
  status    | "status"
}

// A running firing.

test "a save that takes 4s isn't given up, and the command waits for it" {
  with_laptop((edit kernel) => {
    kiln = launch("start tiles.kiln")
    set_disk_fault(:slow(2s))  // A save has two syncs.
    kernel.run_for(7)
    expect commands_run() == "light"
    set_disk_fault(:ok)
    kernel.run_for(1)
    expect kiln.wait_for_exit(1s) == 0 and not kiln.stdout().contains("Trouble")
  })
}

test "a disk that has stalled doesn't keep an essential step back" {
  with_laptop((edit kernel) => {
    _ = launch("start tiles.kiln")
    set_disk_fault(:slow(1h))
    kernel.sleep_for(3h)
    kernel.run_for(6)
    expect commands_run() == "light off"
    set_disk_fault(:ok)
  })
}

test "nor does a state folder whose mount has hung, and saving goes on when it's back" {
  with_laptop((edit kernel) => {
    write_file("tiles.kiln", "{tiles}\nstep unload after 1d\nrun unload\nessential")
    kiln = launch("start tiles.kiln")
    set_disk_fault(:stalled(state_folder))
    kernel.sleep_for(3h)
    kernel.run_for(6)
    expect commands_run() == "light off" and kiln.stdout().contains("progress can't be saved")

    set_disk_fault(:ok)
    kernel.run_for(36)
    expect kiln.stdout().contains("being saved again")
    expect run_command("status").stdout.contains("off     given")
  })
}

test "on a disk that has stalled, a command that hangs doesn't make the next reminder stale" {
  with_laptop((edit kernel) => {
    write_file("tiles.kiln", tiles.replace("4s", "20s").replace("after 1h", "after 7s"))
    Exec.register("/bin/sh", Script { steps: [:sleep(24h)] }, ["light"])
    _ = launch("start tiles.kiln")
    set_disk_fault(:stalled(state_folder))
    kernel.run_for(35)
    expect commands_run() == "light gas"
    set_disk_fault(:ok)
  })
}

test "on a disk that has stalled, a retry doesn't make the next reminder stale" {
  with_laptop((edit kernel) => {
    write_file(
      "off.kiln",
      "step off at 0s\nrun off\nessential\nstep gas at 11s\nrun gas\nstale after 7s",
    )
    Exec.register_once("/bin/sh", Script { code: 7 }, ["off"])
    _ = launch("start off.kiln")
    set_disk_fault(:stalled(state_folder))
    kernel.run_for(25)
    expect commands_run() == "off off gas"
    set_disk_fault(:ok)
  })
}

test "on a disk that has stalled, a repeat's save doesn't hold the next step up" {
  with_laptop((edit _kernel) => {
    write_file(
      "off.kiln",
      "step off at 0s\nrun off\nessential\nrepeat 1 times every 10s\nstep gas at 11s\nrun gas\nstale after 7s",
    )
    kiln = launch("start off.kiln")
    let_uptime_run()
    set_disk_fault(:stalled(state_folder))
    expect kiln.wait_for_exit(1m) == 0
    set_disk_fault(:ok)

    // Both waited for the step's own save.
    expect commands_run() == "off off gas" and seconds_late() == "0 16 5"
  })
}

test "however long commands run, a stalled disk costs each reminder only its own save" (
  steps: TimedSteps,
) {
  set_time_limit(120s)
  with_laptop((edit _kernel) => {
    write_file("timed.kiln", "timeout 1m\n{register_timed(steps)}")
    kiln = launch("start timed.kiln")
    let_uptime_run()
    set_disk_fault(:stalled(state_folder))
    expect kiln.wait_for_exit(5m) is not none
    set_disk_fault(:ok)

    expect started().map(one => one.seconds_late) == List<Text>.filled(steps.size, "5")
    expect kiln.stdout().count("progress can't be saved") == 1
  })
}

// Moves.

test "a move's save gives way to a reminder, and is made after it" {
  with_laptop((edit kernel) => {
    kiln = launch("start tiles.kiln")
    kernel.run_for(3)
    set_disk_fault(:slow(600ms))
    mover = start_command("delay off 1h")
    kernel.run_for(3)
    set_disk_fault(:ok)
    expect mover.wait_for_exit(5s) == 0 and row_of("off") == "1h8s off to come"
    expect kiln.stdout().cut_text("Delayed off").0.contains("DO NOW  gas")
  })
}

test "with stalled syncs, a stopped firing's move gives up after 5s, and it resumes in 5s" {
  with_laptop((edit kernel) => {
    launch("start tiles.kiln").signal(:kill)
    kernel.sleep_for(1m)
    saved = saved_bytes()
    set_disk_fault(:slow(each(20s, 60s)))
    mover = start_command(each("delay off 10s", "done off"))
    expect mover.wait_for_exit(4900ms) is none and mover.wait_for_exit(300ms) == 1
    expect mover.stderr().contains("the change can't be saved, so nothing has moved")
    expect read_file_bytes(saved_file) == saved and state_files() == [saved_file]

    kiln = launch(each("resume", "start tiles.kiln"))
    wait(5s)
    expect commands_run() == "light off" and kiln.stdout().contains(cannot_save)
    wait(5m)
    expect kiln.exit_code() == 0 and read_file_bytes(saved_file) == saved
    set_disk_fault(:ok)
  })
}

test "however slow the syncs, a stopped firing's move ends in time, and resume isn't refused" {
  set_time_limit(120s)
  with_laptop((edit kernel) => {
    kernel.leave_overdue([:step])

    // A move has five syncs, and the last comes after its rename. test/stall.sh tries 3s.
    sync_time = each(300ms, 900ms, 1100ms, 1200ms, 1300ms, 2s, 1m)
    set_disk_fault(:slow(sync_time))
    mover = launch("delay end 1h")
    resumes_after = each(0s, 2s, 4s, 6s)
    wait(resumes_after)
    kiln = start_command(each("resume", "start s.kiln"))
    wait(7s - resumes_after)

    is_made = sync_time * 4 < 5s
    expect mover.exit_code() == if is_made { 0 } else { 1 }
    wait(4500ms)
    expect kiln.stderr() == "" and commands_run() == "s0"
    kiln.signal(:kill)
    set_disk_fault(:ok)
    expect row_of("end") == if is_made { "25h end to come" } else { "24h end to come" }
  })
}

test "a move whose syncs stall after its rename is left in doubt, and doesn't wait for them" {
  with_laptop((edit kernel) => {
    kernel.leave_overdue([:step])
    if each(false, true) { _ = launch("resume") }
    set_disk_fault(:slow(1s))
    mover = launch("delay end 1h")
    wait(3500ms)
    set_disk_fault(:slow(1m))
    expect mover.wait_for_exit(4s) == 1 and mover.stderr().contains("may or may not")
    set_disk_fault(:ok)
  })
}

// Commands that hold the lock.

test "resume doesn't wait for ever for a move that's frozen in its save" {
  with_laptop((edit kernel) => {
    kernel.leave_overdue([:step])
    set_disk_fault(:slow(1s))
    mover = launch("delay end 1h")
    mover.signal(:stop)
    expect start_command("resume").wait_for_exit(7s) == 1 and commands_run() == ""
    mover.signal(:kill)
  })
}

test "resume isn't kept out by an abandon or a new firing that's waiting for a stalled disk" {
  with_laptop((edit kernel) => {
    kernel.stop_bisque()
    kernel.sleep_for(1h)
    set_disk_fault(:slow(1m))
    other = launch(each("abandon", "start s.kiln"))
    wait(5s)

    kiln = launch("resume")
    wait(5s)
    expect kiln.stderr() == "" and commands_run() == "light off off"
    other.signal(:kill)
    kiln.signal(:kill)
    set_disk_fault(:ok)
  })
}

test "a new firing only has 5s to be saved if it takes the place of one that could be resumed" {
  with_laptop((edit kernel) => {
    kernel.stop_bisque()
    kernel.sleep_for(1h)

    // The first save has three syncs, and the last comes after its rename.
    (is_over, sync_time, begins) =
      each((false, 1s, true), (false, 2s, true), (false, 3s, false), (true, 20s, true))
    if is_over { expect run_command("resume").exit_code == 0 }
    saved = read_file_bytes(saved_file)
    set_disk_fault(:slow(sync_time))
    kiln = start_command("start tiles.kiln")
    expect kiln.wait_for_exit(5200ms) == if begins { none } else { some(1) }
    wait(2m)
    expect kiln.stdout().contains("Begun   Test tiles") == begins
    expect (read_file_bytes(saved_file) != saved) == begins
    kiln.signal(:kill)
    set_disk_fault(:ok)
  })
}

test "whenever syncs stall under another command, a firing that it leaves as it was can be resumed" {
  set_time_limit(120s)
  with_laptop((edit kernel) => {
    kernel.stop_bisque(seconds: each(0, 1))  // This leaves either `off` or just its repeats.
    kernel.sleep_for(1h)
    (saved, given) = (read_file_bytes(saved_file), commands_run())

    good_syncs = each(0..3)
    set_disk_fault(:slow(if good_syncs == 0 { 1m } else { 100ms }), optional: true)
    rival = start_command(each(Rival.all).arguments)
    wait(max(good_syncs * 100ms - 50ms, 50ms))
    set_disk_fault(:slow(1m), optional: true)
    if each(false, true) { rival.signal(:int) }
    wait(5s)

    if read_file_bytes(saved_file) == saved {
      kiln = launch("resume")
      wait(5s)
      expect kiln.stderr() == "" and commands_run() == "{given} off"
      kiln.signal(:kill)
    }

    rival.signal(:kill)
    set_disk_fault(:ok)
  })
}
