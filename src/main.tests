// These tests run the real main on a simulated machine.
import server/scenarios { CommandResult, run_command, write_file }

const pharmacy: [u8] = embed "../examples/pharmacy.txt"
const perfect_network = "--loss 0 --repeats 0 --max-delay 0"

fn with_tool(scene: fn()) { scenarios.run(main, autostart: false, scene) }

test "the pharmacy's report is the same on any network" with scenarios {
  expected = """
    == Every scanner holds 5 records ==
    Stock
      A1  amoxicillin-17  35..40
      B2  morphine-03     7..12
    Unexplained differences
      B2  morphine-03  shortage of 3..8 between ann's 20 at 09:10 and ann's 12 at 11:00
    Shelves to recount
      B2  morphine-03 (shortage)
      A1  amoxicillin-17 (order unknown)

    """

  with_tool(() => {
    write_file("pharmacy", pharmacy)
    for options in [perfect_network, "--seed 5", "--loss 90 --repeats 50 --max-delay 20"] {
      ran = run_command("run pharmacy {options}")
      expect ran.exit_code == 0 and ran.stdout.cut_text("Network").0 == expected
    }
  })
}

test "a scanner that crashes forgets what it hadn't saved, and catches up" with scenarios {
  input = """
    scanners ann bob
    withdraw bob A1 amox 5 09:00..10:00
    tick 1
    crash ann
    offline bob
    restart ann
    sync
    report ann
    online bob
    sync
    count ann A1 amox 40 09:30
    """

  stdout = """
    == ann holds 0 records ==
    Stock
      none
    Unexplained differences
      none
    Shelves to recount
      none

    == Every scanner holds 2 records ==
    Stock
      A1  amox  40
    Unexplained differences
      none
    Shelves to recount
      none
    Network
      ticks 5, packets sent 13, repeated 0, lost 0
      crashes 1, unsaved records dropped and fetched again 1

    """

  with_tool(() => {
    expect run_command("run {perfect_network}", input: input) == CommandResult { stdout }
  })
}

test "a bad script exits with 1, and a bad file or option with 2" with scenarios {
  with_tool(() => {
    expect run_command("run", input: "scanners ann\nreport ann\ncrash bob")
      == CommandResult { exit_code: 1, stderr: "stockroom: line 3: no such scanner: bob\n" }
    write_file("binary", [0xff])
    expect run_command("run binary")
      == CommandResult { exit_code: 1, stderr: "stockroom: the script isn't UTF-8\n" }
    expect run_command("run x")
      == CommandResult { exit_code: 2, stderr: "stockroom: \"x\": no such file or folder\n" }
    expect run_command("run --loss 100").exit_code == 2
  })
}

test "simulate prints what running the generated script does, and then the truth" with scenarios {
  with_tool(() => {
    generated = run_command("generate --seed 7 --records 30")
    ran = run_command("run --seed 7", input: generated.stdout)
    simulated = run_command("simulate --seed 7 --records 30")
    (report, truth) = simulated.stdout.cut_text("What is really on the shelves\n")
    expect report == ran.stdout and report.starts_with("== Every scanner holds 30 records ==")
    expect truth?.lines().size == 6
    expect run_command("simulate --scanners 0").exit_code == 2
  })
}

test "each option reaches the network" with scenarios {
  input = workday.generate(Shape { records: 10 }, 1).script.text()
  faults = Faults { loss: 60, repeats: 30, max_delay: 7 }
  stdout = playback.play(script.parse(input), faults, 5).text
  with_tool(() => {
    ran = run_command("run --loss 60 --repeats 30 --max-delay 7 --seed 5", input: input)
    expect ran == CommandResult { stdout }
  })
}

test "a pasted no-break space is refused, and doesn't split a lot in two" with scenarios {
  input = """
    scanners ann
    count ann A1 x 40 08:00
    withdraw ann A1 x\u{a0} 5 09:00
    count ann A1 x 35 10:00
    """

  stderr = "stockroom: line 3: the line has an invisible character, U+00A0\n"
  with_tool(() => {
    expect run_command("run {perfect_network}", input: input)
      == CommandResult { exit_code: 1, stderr }
  })
}

test "a byte order mark, accents and an invisible character in a comment are fine" with scenarios {
  input = """
    \u{feff}scanners zoé
    # pasted\u{a0}note
    count zoé A1 codéine 40 08:00
    count zoé A1 codéine 35 10:00
    report zoé
    """

  report = """
    Stock
      A1  codéine  35
    Unexplained differences
      A1  codéine  shortage of 5 between zoé's 40 at 08:00 and zoé's 35 at 10:00
    Shelves to recount
      A1  codéine (shortage)
    """

  stdout = """
    == zoé holds 2 records ==
    {report}

    == Every scanner holds 2 records ==
    {report}
    Network
      ticks 0, packets sent 0, repeated 0, lost 0
      crashes 0, unsaved records dropped and fetched again 0

    """

  with_tool(() => {
    expect run_command("run {perfect_network}", input: input) == CommandResult { stdout }
  })
}

test "a void with no record to cancel prints no reports, and exits with 1" with scenarios {
  input = """
    scanners ann bob
    count ann A1 x 4 08:00
    report ann
    void bob count ann A1 x 4 08:00
    """

  stderr = "stockroom: line 4: bob holds no such record to void\n"
  with_tool(() => {
    expect run_command("run {perfect_network}", input: input)
      == CommandResult { exit_code: 1, stderr }
  })
}
