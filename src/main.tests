// These tests run the real main on a simulated machine.
import server/scenarios { CommandResult, run_command, write_file }
import ./helpers { unfold_outline }

fn with_deck(folded: Str, scene: fn()) {
  scenarios.run(main, autostart: false, () => {
    write_file("deck", unfold_outline(folded))
    scene()
  })
}

test "text prints each card" with scenarios {
  with_deck("card Study [ on play [ you draw 2 cards ] ]; card Bear", () => {
    expect run_command("text deck")
      == CommandResult { stdout: "Study\n  Draw two cards.\n\nBear\n" }
  })
}

test "a mistake in the deck gives its line, and no output" with scenarios {
  with_deck("card Bear; card Study [ on play ]", () => {
    expect run_command("text deck") == CommandResult {
      exit_code: 1,
      stderr: "deck:3: this line needs an effect indented below it\n",
    }
  })
}

test "a missing file, the help and the standard words" with scenarios {
  with_deck("", () => {
    expect run_command("text x")
      == CommandResult { exit_code: 2, stderr: "cardtext: \"x\": no such file or folder\n" }
    expect run_command("--help").stdout.contains("usage")
    expect run_command("words").stdout.contains("action <player> tap|taps <thing>\n")
  })
}
