// The command line. Only this module touches files.
import cli
import io
import system
import ./deck
import ./listings
import ./outline
import ./vocabulary

// Writes consistent rules text from a deck file's descriptions of card effects.
data Options { command: Command }

type Command =
  | text(deck: cli.File)       // print each card's text
  | glossary(deck: cli.File)   // print what each keyword means
  | reference(deck: cli.File)  // print every card in full, from A to Z
  | words                      // print the standard words and phrases

Options is cli.Cli { command as "COMMAND" }

// A problem that the deck's author can mend.
type BadDeck { message: Text }

fn load(file: cli.File) -> deck.Deck {
  source = io.read_text(file.path())
  deck.parse(source) catch outline.Mistake { line_number, message } {
    fail BadDeck { message: "{file.text()}:{line_number}: {message}" }
  }
}

fn run(command: Command) {
  match command {
    :text(file) => io.write_stdout(listings.texts(load(file)))
    :glossary(file) => io.write_stdout(listings.glossary(load(file)))
    :reference(file) => io.write_stdout(listings.reference(load(file)))
    :words => io.write_stdout(vocabulary.standard_source())
  }
}

fn main() -> u8 {
  options = cli.read<Options>("cardtext") catch e { return cli.report(e) }
  run(options.command) catch failure {
    return match failure {
      BadDeck(bad) => io.report(1, "{system.unquoted_line(bad.message)}")
      io.Error(error) => io.report(2, "cardtext: {error}")
    }
  }

  0
}
