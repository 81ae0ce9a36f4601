// When progress is saved, and what becomes of a saved firing that's damaged.
import io
import server/scenarios {
  main_host, read_file, read_file_bytes, run_command, set_disk_fault, start_command, wait,
  write_file,
}
import /src/helpers { commands_run }
import ./harness { launch, saved_bytes, saved_file, state_folder, tiles, with_laptop }

with scenarios

test "with no news, progress is saved every 30s" {
  with_laptop((edit kernel) => {
    (seconds, unsaved) = each((29, 29), (30, 0), (59, 29), (60, 0))
    write_file("tiles.kiln", tiles.replace("4s", "4h"))
    kiln = launch("start tiles.kiln")
    kernel.run_for(seconds)
    kiln.signal(:kill)
    expect run_command("status").stdout.contains("It's been {unsaved}s since the last save.")
  })
}

test "a missed reminder is saved as missed at once" {
  with_laptop((edit kernel) => {
    write_file("tiles.kiln", tiles.replace("after 4s", "after 4h"))
    kiln = launch("start tiles.kiln")
    kernel.sleep_for(3h)
    kernel.run_for(1)
    kiln.signal(:kill)
    expect run_command("status").stdout.contains("gas    missed: stale")
  })
}

test "a signal saves the firing before it ends the program" {
  with_laptop((edit kernel) => {
    kiln = launch("start tiles.kiln")
    kernel.run_for(3)
    kiln.signal(:term)
    expect kiln.wait_for_exit(1s) is not none
    expect run_command("status").stdout.contains("It's been 0s since the last save.")
  })
}

test "a signal that comes during a save doesn't lose the reminder that's being saved" {
  with_laptop((edit kernel) => {
    kiln = launch("start tiles.kiln")
    kernel.run_for(3)
    set_disk_fault(:slow(1s))
    kernel.run_for(1)
    expect commands_run() == "light"
    kiln.signal(:term)
    set_disk_fault(:ok)
    expect kiln.wait_for_exit(5s) is not none and commands_run() == "light gas"
    expect kiln.stdout().contains("DO NOW  gas") and not kiln.stdout().contains("Trouble")
  })
}

test "a signal during a new firing's first save leaves it saved just if it says that it began" {
  with_laptop((edit _kernel) => {
    main_host().run_function(() => io.make_folders("/home/ann/.local/state/kiln"))
    set_disk_fault(:slow(1s))
    kiln = start_command("start tiles.kiln")
    (moment, begins) = each((500ms, false), (1500ms, false), (2500ms, true))
    wait(moment)
    kiln.signal(:int)
    expect kiln.wait_for_exit(10s) is not none and kiln.stdout().contains("Begun") == begins
    expect (read_file_bytes(saved_file) is not none) == begins
    set_disk_fault(:ok)
  })
}

test "a damaged firing is kept until it's abandoned" {
  with_laptop((edit _kernel) => {
    launch("start tiles.kiln").signal(:kill)
    saved = saved_bytes()
    write_file(saved_file, saved[..saved.size / 2])
    expect run_command(each("start tiles.kiln", "resume", "status")).stderr
      .contains("can't be read")
    expect run_command("abandon").exit_code == 0 and read_file_bytes(saved_file) is none
  })
}

test "a saved firing whose shut-off has been damaged isn't resumed" {
  with_laptop((edit kernel) => {
    launch("start tiles.kiln").signal(:kill)
    saved = saved_bytes()
    write_file(saved_file, saved.replace("off", "ofg"))
    kiln = launch("resume")
    kernel.run_for(8)
    expect kiln.stderr().contains("can't be read") and commands_run() == "light"
  })
}

test "abandon doesn't destroy a file of the potter's that happens to be named firing" {
  with_laptop((edit _kernel) => {
    for (notes, number) in [("Cone 10 flat at 17:20", 1), ("Cone 9 only", 2)] {
      write_file("{state_folder}/firing", notes)
      refusal = run_command("start tiles.kiln")
      expect refusal.exit_code == 1
        and refusal.stdout == ""
        and refusal.stderr.contains("Abandon it")
      result = run_command("abandon")
      expect result.exit_code == 0
      expect result.stdout
        == "What couldn't be read is kept in the same folder, as firing.unreadable-{number}.\n"
    }

    expect read_file("{state_folder}/firing.unreadable-1") == "Cone 10 flat at 17:20"
    expect read_file("{state_folder}/firing.unreadable-2") == "Cone 9 only"
  })
}
