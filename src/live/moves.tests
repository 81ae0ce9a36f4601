// `done` and `delay`, on a firing that's stopped and on one that's running. For a bad disk, see
// failing_disks.tests and slow_disks.tests.
import exec { Script }
import file_details
import io
import unix
import server/scenarios {
  CommandResult, main_host, move_clock, power_loss, read_file_bytes, run_command, set_disk_fault,
  start_command, wait, write_file,
}
import /src/helpers { commands_run, from_hex }
import ./harness {
  Kernel, launch, row_of, saved_bytes, saved_file, state_files, tiles, with_laptop, words_after,
}

with scenarios

const stopped = "  Stopped Time runs on, with no reminders until you resume.\n"

// This has no checksum, and decodes to a firing in which a move has a negative time.
const garbled_answer = """
  c1411e876c2db36cba78aa8dc1958dd62df04a546573742074696c6573462f686572652fa105503b
  ad42d85da1a099cbc109bf1c00904e5a033c00998b5a031fbfffc0468c2e620301400000a3044318
  c74a53654bdd00c082a6e0897e14162cdf30ad42b171828bebd9edd97af61b80c3c901456c696768
  74456c6967687400e060456c696768741ac0c62d0000c072e803897e14162cdf30ad42b171828beb
  d9edd97af61b80c3c90143676173436761731a00093de0a102df30ad42436f66661a00127a436761
  731b00a493d60000c072e81c00a2c85a03897e14162cdf30ad42b171828bebd9edd97af61b80c3c9
  01436f6666436f66661a00127ae060436f6666e001841c004171338acce3014566697273741e5ea1
  68061a08b704
  """

fn set_folder_mode(mode: Int) {
  main_host().run_function(() => {
    file_details.set_metadata(io.Folder.open_to_edit("/home/ann/.local/state"), "kiln", mode: mode)
  })
}

test "done moves a stopped firing and runs nothing, and the hold is kept after a restart" {
  with_laptop((edit kernel) => {
    write_file("tiles.kiln", tiles.replace("4s", "1m"))
    launch("start tiles.kiln").signal(:kill)
    kernel.sleep_for(3m)
    move_clock(1h)
    expect run_command("done gas --ago 50s") == CommandResult {
      stdout: """
        Mon 10:03:00, 3m into the firing
          Clock   The clock was set forward 1h. No hold has changed.
          Done    gas (gas, at 2m10s)
        {stopped}  Next    off (off, essential, in 10s, at 10:03)

        Test tiles: under way
           0s  light  given
        2m10s  gas    done
        3m10s  off    to come

        """,
    }

    expect commands_run() == "light"

    kiln = launch(each("resume", "start tiles.kiln"))
    kernel.run_for(9)
    expect commands_run() == "light"
    kernel.run_for(1)
    expect commands_run() == "light off" and kiln.exit_code() == 0
  })
}

test "a finished firing can be moved, and needs resuming only if a step comes afresh" {
  with_laptop((edit kernel) => {
    _ = launch("start tiles.kiln")
    kernel.run_for(8)
    expect not run_command("done off").stdout.contains("Stopped")
    expect run_command("delay off 3s").stdout
      .contains("Delayed off (off, essential, to 11s)\n{stopped}")
    kiln = launch(each("resume", "start tiles.kiln"))
    kernel.run_for(3)
    expect commands_run() == "light gas off off" and kiln.exit_code() == 0
  })
}

test "a move that's refused says why, and changes nothing" {
  with_laptop((edit kernel) => {
    expect run_command("done gas").stderr == "kiln: no firing has been started\n"
    write_file("tiles.kiln", "{tiles}\nstep unload after 1d\nrun unload\nstale after 1h")
    launch("start tiles.kiln").signal(:kill)
    saved = saved_bytes()
    for (arguments, exit_code, why) in [
      ("delay air 1m", 1, "no step named air"),
      ("done gas --ago 1s", 1, "before the firing began"),
      ("done unload", 1, "would skip off, which is essential"),
      ("delay gas 999ms", 2, "at least 1s"),
      ("done gas --ago=-1s", 2, "has to be a length of time"),
    ] {
      result = run_command(arguments)
      expect result.exit_code == exit_code and result.stderr.contains(why) and result.stdout == ""
    }

    kernel = Kernel.boot("second", uptime: 1)
    result = run_command("delay gas 1m")
    expect result.exit_code == 1 and result.stderr.contains("the laptop has restarted")
    expect read_file_bytes(saved_file) == saved and state_files() == [saved_file]

    launch("resume").signal(:kill)
    expect run_command("delay gas 1m").exit_code == 0
  })
}

test "a move that exits with 0 outlasts a power cut, even if it couldn't be shown" {
  with_laptop((edit _kernel) => {
    launch("start tiles.kiln").signal(:kill)
    mover = start_command("delay gas 1h")
    mover.close_output()
    expect mover.wait_for_exit(1s) == 0
    power_loss()
    expect run_command("status").stdout.contains("1h8s  off")
  })
}

test "a running firing follows within a second, and shows the same bulletin" {
  with_laptop((edit kernel) => {
    kiln = launch("start tiles.kiln")
    kernel.run_for(2)
    wait(each(0..10) * 100ms)
    mover = start_command("done gas")
    expect mover.wait_for_exit(1s) == 0
    (bulletin, some(steps)) = mover.stdout().cut_text("\n\n") else panic("it has two parts")
    expect bulletin.contains("  Done    gas (gas, at 2s)\n  Next    off (off, essential, in 4s")
    expect kiln.stdout().ends_with("{bulletin}\n\n")
    expect steps == "Test tiles: under way\n0s  light  given\n2s  gas    done\n6s  off    to come\n"
    expect state_files() == [saved_file]

    kernel.run_for(3)
    expect commands_run() == "light"
    kernel.run_for(1)
    expect commands_run() == "light off" and kiln.exit_code() == 0
  })
}

test "a running firing refuses a wrong move, and goes on" {
  with_laptop((edit kernel) => {
    kiln = launch("start tiles.kiln")
    expect run_command("done air")
      == CommandResult { exit_code: 1, stderr: "kiln: this firing has no step named air\n" }
    kernel.run_for(8)
    expect commands_run() == "light gas off" and kiln.exit_code() == 0
  })
}

test "done stops a shut-off that hangs, and ends the firing with no failure" {
  with_laptop((edit kernel) => {
    Exec.register("/bin/sh", Script { steps: [:sleep(1h)] }, ["off"])
    kiln = launch("start tiles.kiln")
    kernel.run_for(9)
    result = run_command("done off")
    expect result.stdout.ends_with("9s  off    done\n") and not result.stdout.contains("Stopped")
    expect kiln.wait_for_exit(1s) == 0 and not kiln.stdout().contains("Trouble")
    expect Exec.signals.has(:term)
  })
}

test "a hold counts from when done was said, though the lid closes before it's heard" {
  with_laptop((edit kernel) => {
    write_file("tiles.kiln", tiles.replace("4s", "1h"))
    kiln = launch("start tiles.kiln")
    kernel.run_for(5)
    kiln.signal(:stop)
    mover = launch("done gas")
    kernel.sleep_for(20m)
    kiln.signal(:cont)
    expect mover.wait_for_exit(2s) == 0 and row_of("off") == "1h5s off to come"
  })
}

test "someone who can only read the state folder can't move a firing" {
  with_laptop((edit kernel) => {
    kiln = launch("start tiles.kiln")
    if each(false, true) { kiln.signal(:kill) }
    set_folder_mode(0o500)
    result = run_command("done off")
    expect result.exit_code == 1 and result.stderr.contains("the change can't be saved")
    set_folder_mode(0o700)
    kernel.run_for(1)
    expect row_of("off") == "8s off to come"
  })
}

test "several moves at once each take effect once, whoever is running the firing" {
  with_laptop((edit _kernel) => {
    kiln = launch("start tiles.kiln")
    (is_stopped, is_resumed) = each((false, false), (true, false), (true, true))
    if is_stopped { kiln.signal(:kill) }
    set_disk_fault(:slow(20ms))
    movers = ["1h", "2h", "4h"].map(time => start_command("delay gas {time}"))
    if is_resumed { _ = start_command("resume") }
    for mover in movers {
      expect mover.wait_for_exit(5s) == 0
      if not is_resumed { expect mover.stdout().contains(stopped) == is_stopped }
    }

    set_disk_fault(:ok)
    expect row_of("off") == "7h8s off to come" and state_files() == [saved_file]
  })
}

test "moves that have had to wait are made in the order that they were said" {
  with_laptop((edit kernel) => {
    write_file("tiles.kiln", tiles.replace("4s", "1h"))
    kiln = launch("start tiles.kiln")
    kiln.signal(:stop)
    movers = List.filled_by(5, _ => {
      kernel.run_for(1)
      launch("done gas")
    })

    kiln.signal(:cont)
    for mover in movers { expect mover.wait_for_exit(1s) == 0 }
    expect words_after("Done    gas (gas, at", kiln.stdout()) == ["1s)", "2s)", "3s)", "4s)", "5s)"]
  })
}

test "a move that a frozen program doesn't answer is never made" {
  with_laptop((edit kernel) => {
    kiln = launch("start tiles.kiln")
    kiln.signal(:stop)
    mover = start_command("done off")
    expect mover.wait_for_exit(9900ms) is none
    ending: unix.SignalKind? = each(none, some(unix.SignalKind.int), some(unix.SignalKind.kill))
    if ending is some(signal) { mover.signal(signal) }
    expect mover.wait_for_exit(200ms) is some(code) and code != 0
    if ending is none {
      expect mover.exit_code() == 1 and mover.stderr().contains("within 10s")
    }

    kiln.signal(:cont)
    kernel.run_for(8)
    expect commands_run() == "light gas off" and state_files() == [saved_file]
  })
}

test "a move whose answer is damaged goes by the saved firing" {
  with_laptop((edit _kernel) => {
    write_file("tiles.kiln", tiles.replace("4s", "4h"))
    kiln = launch("start tiles.kiln")
    kiln.signal(:stop)
    mover = launch("delay gas 1h")
    mover.signal(:stop)
    kiln.signal(:cont)
    wait(1s)

    path =
      state_files().first_where(name => name.ends_with(".answer")) else panic("it has answered")
    answer = read_file_bytes(path) else panic("it was listed")
    garbled = from_hex(garbled_answer)
    write_file(
      path,
      if each(true, false) { garbled } else { answer.replace("Test tiles", "Test tilez") },
    )
    mover.signal(:cont)
    expect mover.wait_for_exit(11s) == 0 and mover.stdout().contains("Test tiles: under way")
    expect row_of("off") == "9h off to come"
  })
}

test "whenever the running program is frozen or killed, a move is made just if it exits with 0" {
  set_time_limit(120s)
  with_laptop((edit _kernel) => {
    kiln = launch("start tiles.kiln")
    set_disk_fault(:slow(100ms), optional: true)
    mover = start_command("delay gas 1h")
    wait(each(0..12) * 50ms)
    signal: unix.SignalKind = each(:stop, :kill, :term)
    kiln.signal(signal)
    exit_code = mover.wait_for_exit(11s)
    expect exit_code == 0 or (exit_code == 1 and signal == :stop)

    kiln.signal(:cont)
    wait(2s)
    set_disk_fault(:ok)
    expect row_of("off") == if exit_code == 0 { "1h8s off to come" } else { "8s off to come" }
  })
}
