// Tests the command line, exit codes and files, by running the real main on a simulated machine.
// The tests of other modules borrow the pub helpers, for their end-to-end cases.
import server/scenarios { CommandResult, read_file, read_file_bytes, run_command, write_file }
import ./helpers { unfold_outline }

// Runs the scene on a machine that has the deck in a file called "deck".
pub fn with_deck(folded: Str, scene: fn()) {
  scenarios.run(main, autostart: false, () => {
    write_file("deck", unfold_outline(folded))
    scene()
  })
}

pub fn expect_output(command: Str, folded: Str, expected: Str) {
  with_deck(folded, () => {
    expect run_command("{command} deck") == CommandResult { stdout: expected }
  })
}

// Every command has to refuse the deck with this line number and message, and save nothing.
pub fn expect_refusal(folded: Str, message: Str) {
  command = each("text deck", "glossary deck", "reference deck", "sheets deck out")
  with_deck(folded, () => {
    expect run_command(command) == CommandResult { exit_code: 1, stderr: "deck:{message}\n" }
    expect read_file("out") is none
  })
}

test "text prints each card" with scenarios {
  with_deck("card Study [ on play [ you draw 2 cards ] ]; card Bear", () => {
    expect run_command("text deck")
      == CommandResult { stdout: "Study\n  Draw two cards.\n\nBear\n" }
  })
}

test "a mistake in the deck gives its line, and no output" with scenarios {
  with_deck("card Bear; card Study [ on play ]", () => {
    expect run_command("text deck") == CommandResult {
      exit_code: 1,
      stderr: "deck:3: this line needs an effect indented below it\n",
    }
  })
}

test "a missing file, the help and the standard words" with scenarios {
  with_deck("", () => {
    expect run_command("text x")
      == CommandResult { exit_code: 2, stderr: "cardtext: \"x\": no such file or folder\n" }
    expect run_command("--help").stdout.contains("usage")
    expect run_command("words").stdout.contains("action <player> tap|taps <thing>\n")
  })
}

// The text of a saved page's cards, without its tags.
pub fn printed_words(page: Str) -> Text {
  page.lines().filter_map(line => line.strip_suffix("</text>")?.cut_last('>').1).join(" ")
}

test "sheets hold nine cards each, and escape what a deck says" with scenarios {
  with_deck(
    "card <Imp> & Co [ copies 9 ] card Study [ cost 2; type Spell; on play [ you draw 2 cards ] ]",
    () => {
      expect run_command("sheets deck out.html") == CommandResult {}
      page = read_file("out.html") else panic("no sheets")
      expect page.count("<svg") == 2 and page.count("<rect") == 10
      expect printed_words(page)
        == "&lt;Imp&gt; &amp; Co ".repeat(9) + "Study 2 Draw two cards. Spell"
    },
  )
}

test "a crowded card loses its reminder, and says so" with scenarios {
  with_deck(
    "keyword Rich [ when self dies [ you gain 1 gold ] ] card A [ {"Rich; ".repeat(13)} ]",
    () => {
      expect run_command("sheets deck out")
        == CommandResult { stderr: "note: A had no room for 1 reminder\n" }
      expect printed_words(read_file("out") else "") == "A" + " Rich.".repeat(13)
    },
  )
}

test "rules that can't fit leave the old sheets alone" with scenarios {
  long = "on play [ you draw a card ] ".repeat(30)
  with_deck("card A [ {long} ] card B; card C [ {long} ]", () => {
    write_file("out", "old")
    expect run_command("sheets deck out") == CommandResult {
      exit_code: 1,
      stderr: "deck: too much text, or too long a word, for one card: A; C\n",
    }

    expect read_file("out") == "old"
  })
}

test "the sheets never replace the deck" with scenarios {
  with_deck("card A", () => {
    expect run_command("sheets deck ./deck").exit_code == 1
    expect read_file("deck") == "card A"
  })
}

fn refusal(name: Str) -> CommandResult {
  CommandResult {
    exit_code: 2,
    stderr: "cardtext: {name} isn't a page of sheets, so it was left as it was\n",
  }
}

test "the sheets don't replace another deck" with scenarios {
  with_deck("card Study [ on play [ you draw 2 cards ] ]", () => {
    write_file("b.cards", "card Rest\n  on play\n    you gain 3 life\n")
    expect run_command("sheets deck b.cards") == refusal("b.cards")
    expect run_command("text b.cards") == CommandResult { stdout: "Rest\n  Gain 3 life.\n" }
  })
}

// Pages that people have already saved begin like this, whatever sheets.html says by now.
const saved_start =
  "<!doctype html>\n<html lang=\"en\">\n<meta charset=\"utf-8\">\n<title>Cards to cut out</title>"

fn expect_replaced(contents: [u8]) {
  write_file("out", contents)
  expect run_command("sheets deck out") == CommandResult {}
  expect printed_words(read_file("out") else panic("no sheets")) == "A"
}

fn expect_kept(contents: [u8]) {
  write_file("out", contents)
  expect run_command("sheets deck out") == refusal("out")
  expect read_file_bytes("out") is some(kept) and kept == contents
}

test "sheets replace an empty file, and sheets that were just made" with scenarios {
  with_deck("card A", () => {
    expect_replaced("")
    write_file("other", "card B")
    expect run_command("sheets other made") == CommandResult {}
    expect_replaced(read_file("made") else panic("no sheets"))
  })
}

test "a page of sheets is known by its start, whatever follows" (rest: List<u8>) with scenarios {
  with_deck("card A", () => expect_replaced(concat([saved_start, rest])))
}

test "a file that holds anything else is kept" (first: u8, rest: List<u8>) with scenarios {
  with_deck("card A", () => {
    expect_kept(concat([[first], rest]))
    expect_kept(concat([[first], saved_start, rest]))
  })
}

test "so is one that stops short of that start, or differs from it anywhere" with scenarios {
  with_deck("card A", () => {
    for at in 0..saved_start.size {
      expect_kept("{saved_start[..at]}?{saved_start[at + 1..]}\n<p>My rules</p>\n")
      if at > 0 { expect_kept(saved_start[..at]) }
    }

    expect_kept(saved_start.replace("Cards to cut out", "My game") + "\n<p>The rules.</p>\n")
  })
}
