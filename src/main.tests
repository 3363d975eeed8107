// These tests run the real main on a simulated machine.
import server/scenarios { run_command }

test "a seed repeats a game, and nothing is read after quit" with scenarios {
  scenarios.run(main, autostart: false, () => {
    input = "gran photo\r\n\nwait 2\nquit\nlook\n"
    first = run_command("--seed 7", input: input)
    expect first.exit_code == 0 and first.stderr == ""
    expect first.stdout.starts_with("Game 7 of PLEASE TAKE A NUMBER\n")
    expect first.stdout.ends_with("You go home and drink the lemonade yourselves.\n")
    expect run_command("--seed 7", input: input) == first
    expect run_command("--seed 8", input: input) != first
  })
}

test "the end of input ends the game, and a bad seed is refused" with scenarios {
  scenarios.run(main, autostart: false, () => {
    expect run_command("", input: "").exit_code == 0
    refused = run_command("--seed lemon")
    expect refused.exit_code == 2 and refused.stdout == "" and refused.stderr.contains("integer")
  })
}
