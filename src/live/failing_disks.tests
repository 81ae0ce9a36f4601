// Disks that are full or report errors, and simulations in which anything may fail.
import server/scenarios {
  DiskFault, read_file_bytes, run_command, set_disk_fault, wait, write_file,
}
import /src/helpers { commands_run }
import ./harness {
  Kernel, Overdue, bisque, cannot_save, launch, let_uptime_run, row_of, saved_bytes, saved_file,
  state_files, tiles, with_laptop,
}

with scenarios

type Overdues = List<Overdue> where 1 <= it.size <= 3
type Comeback = start | resume | resume_by_hand
type GoodSyncs = Int where 0 <= it <= 6
type BadDisk = full | fails_after(GoodSyncs) | stalled

fn BadDisk.fault(self) -> DiskFault {
  match self {
    :full => :full
    :fails_after(syncs) => :error_after(syncs)
    :stalled => :slow(1m)
  }
}

test "a full disk stops a firing from beginning, but not from going on" {
  with_laptop((edit _kernel) => {
    set_disk_fault(:full)
    expect launch("start tiles.kiln").exit_code() == 1 and commands_run() == ""
    set_disk_fault(:ok)
    kiln = launch("start tiles.kiln")
    let_uptime_run()  // The test can't write /proc/uptime while the disk is full.
    set_disk_fault(:full)
    wait(6s)
    expect commands_run() == "light gas" and kiln.stdout().count("progress can't be saved") == 1
    set_disk_fault(:ok)
    expect kiln.wait_for_exit(3s) == 0 and kiln.stdout().contains("being saved again")
  })
}

test "an overdue shut-off is given on resuming, though the disk's syncs fail" {
  with_laptop((edit kernel) => {
    launch("start tiles.kiln").signal(:kill)
    kernel.sleep_for(1m)
    set_disk_fault(:error)
    kiln = launch(each("resume", "start tiles.kiln"))
    expect kiln.stderr() == "" and kiln.stdout().contains(cannot_save)
    expect commands_run() == "light off" and kiln.exit_code() == 0
  })
}

test "on a disk whose syncs fail, no firing is begun or abandoned" {
  with_laptop((edit kernel) => {
    if each(true, false) {
      kernel.stop_bisque()
      kernel.sleep_for(1h)
    } else {
      write_file("s.kiln", bisque)
    }

    (saved, given) = (read_file_bytes(saved_file), commands_run())
    set_disk_fault(:error)
    expect run_command(each("start s.kiln", "abandon")).exit_code == 1
    expect read_file_bytes(saved_file) == saved and commands_run() == given
  })
}

test "however bad the disk, a firing that can be read is continued, and gives what's overdue" (
  overdues: Overdues,
  comeback: Comeback,
  disk: BadDisk,
) {
  set_time_limit(120s)
  with_laptop((edit kernel) => {
    kernel.leave_overdue(overdues)
    if comeback is :resume_by_hand { kernel = Kernel.boot("second", uptime: 1) }
    given_before = Exec.calls.size
    set_disk_fault(disk.fault(), optional: true)
    kiln = launch(match comeback {
      :start => "start s.kiln"
      :resume => "resume"
      :resume_by_hand => "resume --elapsed 2h"
    })

    wait(5s)
    expect kiln.stderr() == "" and Exec.calls.size == given_before + overdues.size
    expect kiln.stdout().count("DO NOW") == overdues.size

    // A save has two syncs.
    if disk is :full | :stalled | :fails_after(0 | 1) { expect kiln.stdout().contains(cannot_save) }
    kiln.signal(:kill)
    set_disk_fault(:ok)
  })
}

test "a move that can't be saved is refused, whichever sync fails" {
  with_laptop((edit _kernel) => {
    launch("start tiles.kiln").signal(:kill)
    saved = saved_bytes()
    set_disk_fault(each(DiskFault.full, :error, :error_after(1), :error_after(2)))
    result = run_command("delay gas 1m")
    set_disk_fault(:ok)
    expect result.exit_code == 1 and result.stderr.contains("the change can't be saved")
    expect read_file_bytes(saved_file) == saved and state_files() == [saved_file]
  })
}

test "a running firing that can't save a move doesn't follow it, then or later" {
  with_laptop((edit kernel) => {
    write_file("tiles.kiln", tiles.replace("4s", "10s"))
    kiln = launch("start tiles.kiln")
    set_disk_fault(each(DiskFault.full, :error, :error_after(1), :error_after(2), :slow(3s)))
    result = run_command("done off")
    set_disk_fault(:ok)
    expect result.exit_code == 1 and result.stderr.contains("the change can't be saved")
    expect row_of("off") == "20s off to come"
    kernel.run_for(20)
    expect commands_run() == "light gas off" and not kiln.stdout().contains("Done")
  })
}

test "whatever fails, the essential step comes through and no other is repeated or lost" {
  set_time_limit(120s)
  with_laptop((edit kernel) => {
    write_file(
      "short.kiln",
      """
        step light at 0s
          run light
          stale after 1d
        step off at 1s
          run off
          essential
        """,
    )
    first = simulate(() => {
      kiln = launch("start short.kiln")
      kernel.run_for(1)
      kiln.signal(:kill)
      kiln
    })

    kernel = Kernel.boot("second")
    second = run_command("resume")
    if second.stderr.contains("no firing has been started") {
      expect commands_run() == ""
      return
    }

    runs = commands_run()
    expect runs.contains("off") and second.stdout.contains("off    given")
    expect runs.count("light") <= 1 or first.stdout().contains("progress can't be saved")
    expect runs.contains("light")
      or second.stdout.contains("light  interrupted")
      or second.stdout.contains("light  its command FAILED")
  })
}

test "whatever fails, a step gets no more repeats than it asks for, unless it says that it can't save" {
  set_time_limit(120s)
  with_laptop((edit kernel) => {
    write_file("gas.kiln", "step gas at 0s\nrun gas\nstale after 1d\nrepeat 1 times every 1s")
    first = simulate(() => {
      kiln = launch("start gas.kiln")
      kernel.run_for(1)
      kiln.signal(:kill)
      kiln
    })

    kernel = Kernel.boot("second")
    _ = run_command("resume")
    expect Exec.calls.size <= 2 or first.stdout().contains("progress can't be saved")
  })
}

test "whatever fails, a move that exits with 0 is made once, and one that's refused never is" {
  set_time_limit(120s)
  with_laptop((edit kernel) => {
    write_file("tiles.kiln", tiles.replace("4s", "4h"))
    kiln = launch("start tiles.kiln")
    if each(false, true) { kiln.signal(:kill) }
    result = simulate(() => run_command("delay gas 1h"))

    kernel.run_for(2)
    kiln.signal(:term)
    _ = kiln.wait_for_exit(20s)
    (is_made, is_unmade) = (row_of("off") == "9h off to come", row_of("off") == "8h off to come")
    if result.exit_code == 0 {
      expect is_made
    } else if result.exit_code == 1 and not result.stderr.contains("may or may not") {
      expect is_unmade
    } else {
      expect is_made or is_unmade  // It was killed, or it says that the disk has left it in doubt.
    }
  })
}
