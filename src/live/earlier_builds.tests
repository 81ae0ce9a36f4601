// Firings that earlier builds saved. progress.tests has one from before there were checksums.
import exec { Script }
import server/scenarios { run_command, write_file }
import /src/helpers { commands_run, from_hex }
import ./harness { launch, saved_file, tiles, with_laptop }

with scenarios

// A build that stopped at three attempts saved these, for `off` at 0s and `look` at 2m.
const saved_after_two_failures = """
  4b494c4ec4e55462866c2db36caa8dc1958dd62df046466972696e67462f686572652f1a80969800
  a202c74a4bddc24e9d1b002d310103887e14162cdf30ad42828bebd9edd97af61b80c3c901436f66
  66436f66660060436f6666e001c072e8887e14162cdf30ad42828bebd9edd97af61b80c3c901446c
  6f6f6b446c6f6f6b1b000e270760446c6f6f6b1b00a493d600841c004171338acce31c80889e2a01
  4566697273741ec65da33ea168061a88599b
  """

const saved_after_giving_up = """
  4b494c4ee9172e85866c2db36caa8dc1958dd62df046466972696e67462f686572652f1b002d3101
  00a202c74a4bddc0182f887e14162cdf30ad42828bebd9edd97af61b80c3c901436f6666436f6666
  0060436f6666e001c072e8887e14162cdf30ad42828bebd9edd97af61b80c3c901446c6f6f6b446c
  6f6f6b1b000e270760446c6f6f6b1b00a493d600841c004171338acce31c001f372b014566697273
  741e3a633d3fa168061b385f3501
  """

// The last build without repeats saved this for tiles.kiln, after `delay gas 2s`.
const saved_before_repeats = """
  4b494c4ee1e90370876c2db36cba78aa8dc1958dd62df04a546573742074696c6573462f68657265
  2fa105503bad42d85da1a099cbc109bf1a80841e1a808d5b1fef4eae5f1c54107101401a40420f00
  a303c74a53654bddc082a6e0887e14162cdf30ad42828bebd9edd97af61b80c3c901456c69676874
  456c696768740060456c696768741ac0c62d00c072e81a808d5b887e14162cdf30ad42828bebd9ed
  d97af61b80c3c90143676173436761731a00093da102df30ad42436f66661a00127a436761731b00
  a493d600c072e81a809698887e14162cdf30ad42828bebd9edd97af61b80c3c901436f6666436f66
  661a00127a60436f6666e001841c004171338acce31c4034152a014566697273741eb699273ea168
  061a08921f
  """

test "a step that an earlier build gave up stays given up, and one that it was trying goes on" {
  with_laptop((edit kernel) => {
    (hex, expected, exit_code) =
      each((saved_after_giving_up, "look", 3), (saved_after_two_failures, "off off look", 0))
    write_file(saved_file, from_hex(hex))
    Exec.register_once("/bin/sh", Script { code: 7 }, ["off"])
    kernel.sleep_for(30s)
    kiln = launch("resume")
    kernel.run_for(90)
    expect commands_run() == expected and kiln.exit_code() == exit_code
  })
}

test "a firing that was saved before there were repeats continues, and doesn't gain any" {
  with_laptop((edit kernel) => {
    write_file(saved_file, from_hex(saved_before_repeats))
    write_file("more.kiln", "{tiles}\nrepeat 3 times every 1s")
    kernel.run_for(1)
    expect run_command("start more.kiln").stderr.contains("on a different schedule")
    kiln = launch(each("resume", "start tiles.kiln"))
    kernel.run_for(8)
    expect commands_run() == "gas"
    kernel.run_for(1)
    expect commands_run() == "gas off" and kiln.exit_code() == 0
  })
}
