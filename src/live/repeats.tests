// Repeats, through restarts and sleeps. main.tests rehearses their times.
import exec { Script }
import unix
import server/scenarios { run_command, set_disk_fault, start_command, write_file }
import /src/helpers { seconds_late }
import ./harness { launch, with_laptop }

with scenarios

test "a restart gives no repeat again, even one whose command it cut off" {
  with_laptop((edit kernel) => {
    kind = each("essential", "stale after 1h")
    write_file("off.kiln", "step off at 0s\nrun off\n{kind}\nrepeat 4 times every 3s")
    Exec.register("/bin/sh", Script { steps: [:sleep(1h)] })
    Exec.register_once("/bin/sh", Script {})
    first = launch("start off.kiln")
    kernel.run_for(3)
    first.signal(each(unix.SignalKind.kill, :int))
    expect first.wait_for_exit(2s) is not none
    expect run_command("status").stdout.ends_with("Firing: under way\n0s  off  given\n")

    launch("resume").signal(:kill)
    expect seconds_late() == "0 3"
    Exec.register("/bin/sh", Script {})
    kernel.run_for(7)
    second = launch(each("resume", "start off.kiln"))
    kernel.run_for(2)
    expect seconds_late() == "0 3 10 12" and second.exit_code() == 0
  })
}

test "a step that was interrupted still has its repeats, and each rings the bell" {
  with_laptop((edit kernel) => {
    write_file("gas.kiln", "step gas at 0s\nrun gas\nstale after 1h\nrepeat 2 times every 2s")
    Exec.register_once("/bin/sh", Script { steps: [:sleep(1h)] })
    launch("start gas.kiln").signal(:kill)
    kiln = start_command("resume", has_terminal: true)
    kernel.run_for(4)
    expect seconds_late() == "0 2 4" and kiln.exit_code() == 0
    expect kiln.terminal_output().count("\u{7}") == 2
    expect kiln.terminal_output().contains("gas  interrupted")
  })
}

test "a sleep during the save of a step or a repeat makes one reminder, or none if it's stale" {
  with_laptop((edit kernel) => {
    (saved_at, asleep, expected) = each((4, 1m, 1), (8, 1m, 2), (4, 1h, 0), (8, 1h, 1))
    write_file("gas.kiln", "step gas at 4s\nrun gas\nstale after 1h\nrepeat 5 times every 4s")
    kiln = launch("start gas.kiln")
    kernel.run_for(saved_at - 1)
    set_disk_fault(:slow(1s))
    kernel.run_for(1)
    expect Exec.calls.size == saved_at / 4 - 1
    kernel.sleep_for(asleep)
    set_disk_fault(:ok)
    expect kiln.wait_for_exit(20s) == 0 and Exec.calls.size == expected
  })
}
