// The command line. Only this module touches files.
import cli
import io
import system
import ./deck
import ./listings
import ./outline
import ./sheets
import ./vocabulary

// Sheets go only where nothing would be lost, and no file is changed in any other way.
claim before io.save_or_print(out, _) { out is some(path) and has_nothing_to_lose(path) }
claim never uses files except [files.read, io.save_or_print]

// What was seen of the path shows that it's no ordinary file, or is empty, or begins as sheets do.
spec fn has_nothing_to_lose(path: Path) -> Bool {
  is_standard_stream(path)
    or (last io.stat(path) returned found
      and (if found is some(stat) { stat.kind != :file or stat.size == 0 }))
    or (any io.File.read_exact(file, at, _) returned found {
      file.name == path.display()
        and at == 0
        and found is some(start)
        and start == sheets.signature.bytes
    })
}

// These are written to and never replaced, even where the shell has sent them to a file.
fn is_standard_stream(path: Path) -> Bool {
  path.display() is "/dev/stdout" | "/dev/stderr" | "/dev/fd/1" | "/dev/fd/2" | "/proc/self/fd/1"
    | "/proc/self/fd/2"
}

// Writes consistent rules text from a deck file's descriptions of card effects.
data Options { command: Command }

type Command =
  | text(deck: cli.File)                   // print each card's text
  | sheets(deck: cli.File, out: cli.File)  // save a web page of cards to print and cut out
  | glossary(deck: cli.File)               // print what each keyword means
  | reference(deck: cli.File)              // print every card in full, from A to Z
  | words                                  // print the standard words and phrases

Options is cli.Cli { command as "COMMAND" }

// A problem that the deck's author can mend.
type BadDeck { message: Text }

// An OUT that holds something other than sheets.
type NotSheets { name: Text }

fn load(file: cli.File) -> deck.Deck {
  source = io.read_text(file.path())
  deck.parse(source) catch outline.Mistake { line_number, message } {
    fail BadDeck { message: "{file.text()}:{line_number}: {message}" }
  }
}

fn can_take_sheets(path: Path) -> Bool {
  if is_standard_stream(path) { return true }
  stat = io.stat(path) else return true
  if stat.kind != :file or stat.size == 0 { return true }
  io.open(path).read_exact(0, sheets.signature.size) is some(start)
    and start == sheets.signature.bytes
}

fn save_sheets(file: cli.File, out: cli.File) {
  if io.is_same_file(file.path(), out.path()) {
    fail BadDeck { message: "{file.text()}: the sheets would overwrite this deck" }
  }

  loaded = load(file)
  cards = sheets.fit_cards(loaded) catch too_long {
    names = too_long.names.join("; ")
    fail BadDeck {
      message: "{file.text()}: too much text, or too long a word, for one card: {names}",
    }
  }

  // This comes last, to leave the least time for the file to change.
  if not can_take_sheets(out.path()) { fail NotSheets { name: out.text() } }
  io.save_or_print(out.path(), add => sheets.write(cards, add))
  for fitted in cards {
    if fitted.dropped_reminders == 0 { continue }
    dropped = fitted.dropped_reminders.with_noun("reminder", "reminders")
    io.print_error("note: {fitted.card.name} had no room for {dropped}")
  }
}

fn run(command: Command) {
  match command {
    :text(file) => io.write_stdout(listings.texts(load(file)))
    :sheets(file, out) => save_sheets(file, out)
    :glossary(file) => io.write_stdout(listings.glossary(load(file)))
    :reference(file) => io.write_stdout(listings.reference(load(file)))
    :words => io.write_stdout(vocabulary.standard_source())
  }
}

fn main() -> u8 {
  options = cli.read<Options>("cardtext") catch e { return cli.report(e) }
  run(options.command) catch failure {
    return match failure {
      BadDeck(bad) => io.report(1, "{system.unquoted_line(bad.message)}")
      NotSheets(out) =>
        io.report(2, "cardtext: {out.name} isn't a page of sheets, so it was left as it was")
      io.Error(error) => io.report(2, "cardtext: {error}")
    }
  }

  0
}
