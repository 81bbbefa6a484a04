// Runs the examples in README.md, as they're shown there.
import server/scenarios { CommandResult, read_file, run_command, write_file }
import ./main { printed_words, with_deck }

const readme: [u8] = embed "../README.md"

// The text of one of the README's fenced blocks, counting from 0.
fn block(at: Int) -> Text {
  readme.utf8_lossy().split_text("```\n").map(part => "{part}")[2 * at + 1]
}

test "the README's first deck gives the text that's shown, and then sheets" with scenarios {
  with_deck("", () => {
    write_file("first.cards", block(0))
    expect run_command("text first.cards") == CommandResult { stdout: block(1) }
    expect run_command("sheets first.cards first.html") == CommandResult {}
    expect printed_words(read_file("first.html") else "").count("Crypt Leech") == 2
  })
}

test "the README's words and phrases can be added to that deck" with scenarios {
  with_deck("", () => {
    write_file("first.cards", block(0) + block(2))
    expect run_command("text first.cards") == CommandResult { stdout: block(1) }
  })
}
