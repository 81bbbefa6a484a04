// Tests the command line, exit codes and files, by running the real main on a simulated machine.
// The tests of other modules borrow the pub helpers, for their end-to-end cases.
import server/scenarios { CommandResult, read_file, read_file_bytes, run_command, write_file }
import ./helpers { unfold_outline }

// Runs the scene on a machine that has the deck in a file called "deck".
pub fn with_deck(folded: Str, scene: fn()) {
  scenarios.run(main, autostart: false, () => {
    write_file("deck", unfold_outline(folded))
    scene()
  })
}

pub fn expect_output(command: Str, folded: Str, expected: Str) {
  with_deck(folded, () => {
    expect run_command("{command} deck") == CommandResult { stdout: expected }
  })
}

// Every command has to refuse the deck with this line number and message, and save nothing.
pub fn expect_refusal(folded: Str, message: Str) {
  command = each("text deck", "glossary deck", "reference deck", "sheets deck out")
  with_deck(folded, () => {
    expect run_command(command) == CommandResult { exit_code: 1, stderr: "deck:{message}\n" }
    expect read_file("out") is none
  })
}

test "text prints each card" with scenarios {
  with_deck("card Study [ on play [ you draw 2 cards ] ]; card Bear", () => {
    expect run_command("text deck")
      == CommandResult { stdout: "Study\n  Draw two cards.\n\nBear\n" }
  })
}

test "a mistake in the deck gives its line, and no output" with scenarios {
  with_deck("card Bear; card Study [ on play ]", () => {
    expect run_command("text deck") == CommandResult {
      exit_code: 1,
      stderr: "deck:3: this line needs an effect indented below it\n",
    }
  })
}

test "a missing file, the help and the standard words" with scenarios {
  with_deck("", () => {
    expect run_command("text x")
      == CommandResult { exit_code: 2, stderr: "cardtext: \"x\": no such file or folder\n" }
    expect run_command("--help").stdout.contains("usage")
    expect run_command("words").stdout.contains("action <player> tap|taps <thing>\n")
  })
}

const with_keywords = """
  keyword Study N:number [ you draw N cards; you discard a card ]
  keyword Echo N:number [ repeat N [ you untap self ] ]
  card Zealot [ type Creature; cost 2; stats 2/1; copies 3; when self dies [ Study 1 ] ]
  card Élan [ on play [ you draw 2 cards; you discard 1 card ] ]
  card ant
  """

test "the glossary defines each keyword, and says where it's used" with scenarios {
  with_deck(with_keywords, () => {
    expect run_command("glossary deck").stdout == """
      Echo N: N times in a row, untap this card.
        Not on any card.

      Study N: Draw N cards, then discard a card.
        On: Élan; Zealot

      """
  })
}

test "the reference has every card, with its keywords spelled out" with scenarios {
  with_deck(with_keywords, () => {
    expect run_command("reference deck").stdout == """
      ant (1 copy)

      Élan (1 copy)
        Rules:
          Study 2.
        In full:
          Draw two cards, then discard a card.

      Zealot (3 copies)
        Type: Creature
        Cost: 2
        Stats: 2/1
        Rules:
          Whenever this card dies, Study 1.
        In full:
          Whenever this card dies, draw a card, then discard a card.

      """
  })
}

test "a deck with artifacts and artifact creatures" with scenarios {
  with_deck(
    """
      words adjective artifact;
      keyword Shatter [ you destroy target artifact ]
      card Smash [ on play [ you destroy target artifact ] ]
      card Scrap [ on play [ you destroy target artifact creature ] ]
      card Rust [ on play [ you banish target artifact enemy creature ] ]
      card Corrode [ on play [ you banish target enemy artifact creature ] ]
      card Oil Can [ when an artifact as part enters [ you untap part ] ]
      card Forge [ activate [
        cost you sacrifice an artifact;
        each artifact friendly creature gets +1/+1 until end of turn
      ] ]
      """,
    () => {
      expect run_command("text deck").stdout == """
        Smash
          Shatter.
          (Shatter: Destroy target artifact.)

        Scrap
          Destroy target artifact creature.

        Rust
          Banish target enemy artifact creature.

        Corrode
          Banish target enemy artifact creature.

        Oil Can
          Whenever an artifact enters, untap it.

        Forge
          Sacrifice an artifact: Each friendly artifact creature gets +1/+1 until end of turn.

        """
    },
  )
}

test "a card may have 999 copies" with scenarios {
  with_deck("card Coin [ copies 999; on play [ you gain 1 gold ] ]", () => {
    expect run_command("reference deck")
      == CommandResult { stdout: "Coin (999 copies)\n  Rules:\n    Gain 1 gold.\n" }
  })
}

test "more copies are a mistake for every command" with scenarios {
  copies = each("1000", "99999999999999999999")
  expect_refusal(
    "card Coin [ copies {copies}; on play [ you gain 1 gold ] ]",
    "2: expected a number of copies, from 1 to 999",
  )
}

test "no command cuts a card with several abilities, or an ability with several lines"
    with scenarios {
  with_deck(
    """
      keyword Fork [ choose 1 [ option [ you draw a card ] option [ you gain 1 life ] ] ]
      card A [
        on play [ Fork ] at the end of your turn [ repeat 2 [ may you tap self; you win the game ] ]
      ]
      """,
    () => {
      expect run_command("text deck").stdout == """
        A
          Fork.
          (Fork: Choose one:
          • Draw a card.
          • Gain 1 life.)
          At the end of your turn, twice in a row:
          – You may tap this card.
          – Win the game.

        """
      expect run_command("glossary deck").stdout
        == "Fork: Choose one:\n  • Draw a card.\n  • Gain 1 life.\n  On: A\n"
      expect run_command("reference deck").stdout == """
        A (1 copy)
          Rules:
            Fork.
            At the end of your turn, twice in a row:
            – You may tap this card.
            – Win the game.
          In full:
            Choose one:
            • Draw a card.
            • Gain 1 life.
            At the end of your turn, twice in a row:
            – You may tap this card.
            – Win the game.

        """
    },
  )
}

// The text of a saved page's cards, without its tags.
fn printed_words(page: Str) -> Text {
  page.lines().filter_map(line => line.strip_suffix("</text>")?.cut_last('>').1).join(" ")
}

test "sheets hold nine cards each, and escape what a deck says" with scenarios {
  with_deck(
    "card <Imp> & Co [ copies 9 ] card Study [ cost 2; type Spell; on play [ you draw 2 cards ] ]",
    () => {
      expect run_command("sheets deck out.html") == CommandResult {}
      page = read_file("out.html") else panic("no sheets")
      expect page.count("<svg") == 2 and page.count("<rect") == 10
      expect printed_words(page)
        == "&lt;Imp&gt; &amp; Co ".repeat(9) + "Study 2 Draw two cards. Spell"
    },
  )
}

test "a crowded card loses its reminder, and says so" with scenarios {
  with_deck(
    "keyword Rich [ when self dies [ you gain 1 gold ] ] card A [ {"Rich; ".repeat(13)} ]",
    () => {
      expect run_command("sheets deck out")
        == CommandResult { stderr: "note: A had no room for 1 reminder\n" }
      expect printed_words(read_file("out") else "") == "A" + " Rich.".repeat(13)
    },
  )
}

test "rules that can't fit leave the old sheets alone" with scenarios {
  long = "on play [ you draw a card ] ".repeat(30)
  with_deck("card A [ {long} ] card B; card C [ {long} ]", () => {
    write_file("out", "old")
    expect run_command("sheets deck out") == CommandResult {
      exit_code: 1,
      stderr: "deck: too much text, or too long a word, for one card: A; C\n",
    }

    expect read_file("out") == "old"
  })
}

test "the sheets never replace the deck" with scenarios {
  with_deck("card A", () => {
    expect run_command("sheets deck ./deck").exit_code == 1
    expect read_file("deck") == "card A"
  })
}

fn refusal(name: Str) -> CommandResult {
  CommandResult {
    exit_code: 2,
    stderr: "cardtext: {name} isn't a page of sheets, so it was left as it was\n",
  }
}

test "the sheets don't replace another deck" with scenarios {
  with_deck("card Study [ on play [ you draw 2 cards ] ]", () => {
    write_file("b.cards", "card Rest\n  on play\n    you gain 3 life\n")
    expect run_command("sheets deck b.cards") == refusal("b.cards")
    expect run_command("text b.cards") == CommandResult { stdout: "Rest\n  Gain 3 life.\n" }
  })
}

// Pages that people have already saved begin like this, whatever sheets.html says by now.
const saved_start =
  "<!doctype html>\n<html lang=\"en\">\n<meta charset=\"utf-8\">\n<title>Cards to cut out</title>"

fn expect_replaced(contents: [u8]) {
  write_file("out", contents)
  expect run_command("sheets deck out") == CommandResult {}
  expect printed_words(read_file("out") else panic("no sheets")) == "A"
}

fn expect_kept(contents: [u8]) {
  write_file("out", contents)
  expect run_command("sheets deck out") == refusal("out")
  expect read_file_bytes("out") is some(kept) and kept == contents
}

test "sheets replace an empty file, and sheets that were just made" with scenarios {
  with_deck("card A", () => {
    expect_replaced("")
    write_file("other", "card B")
    expect run_command("sheets other made") == CommandResult {}
    expect_replaced(read_file("made") else panic("no sheets"))
  })
}

test "a page of sheets is known by its start, whatever follows" (rest: List<u8>) with scenarios {
  with_deck("card A", () => expect_replaced(concat([saved_start, rest])))
}

test "a file that holds anything else is kept" (first: u8, rest: List<u8>) with scenarios {
  with_deck("card A", () => {
    expect_kept(concat([[first], rest]))
    expect_kept(concat([[first], saved_start, rest]))
  })
}

test "so is one that stops short of that start, or differs from it anywhere" with scenarios {
  with_deck("card A", () => {
    for at in 0..saved_start.size {
      expect_kept("{saved_start[..at]}?{saved_start[at + 1..]}\n<p>My rules</p>\n")
      if at > 0 { expect_kept(saved_start[..at]) }
    }

    expect_kept(saved_start.replace("Cards to cut out", "My game") + "\n<p>The rules.</p>\n")
  })
}

const abilities = """
  keyword Elusive [ always [ self can't be blocked ] ]
  keyword Salvage N:number [ when self dies [ you draw N cards ] ]
  """

test "cards give keywords" with scenarios {
  expect_output(
    "text",
    """
      {abilities}
      card Cloak [
        on play [ target creature as friend gets +2/+2 until end of turn;
        friend gains Elusive until end of turn; you untap friend ]
      ]
      card Captain [
        Elusive; always [ for each other friendly creature as ally [ ally gets +1/+1;
        ally has Elusive ] ]
      ]
      card Last Will [ on play [ each friendly creature gains Salvage 2 until end of turn ] ]
      card Thief [ always [ if you control an artifact [ self has Elusive ] ] ]
      card Sprite [ when self attacks [ self gains Elusive until end of turn ] ]
      card Fog [ always [ each friendly creature can't be blocked ] ]
      """,
    """
      Cloak
        Target creature gets +2/+2 until end of turn, then gains Elusive until end of turn. Untap that creature.
        (A card with Elusive has "This card can't be blocked.")

      Captain
        Elusive.
        (Elusive: This card can't be blocked.)
        Each other friendly creature gets +1/+1 and has Elusive.

      Last Will
        Each friendly creature gains Salvage 2 until end of turn.
        (A card with Salvage 2 has "Whenever this card dies, draw two cards.")

      Thief
        As long as you control an artifact, this card has Elusive.
        (A card with Elusive has "This card can't be blocked.")

      Sprite
        Whenever this card attacks, it gains Elusive until end of turn.
        (A card with Elusive has "This card can't be blocked.")

      Fog
        Each friendly creature can't be blocked.

      """,
  )
}

test "cards ask about keywords" with scenarios {
  expect_output(
    "text",
    """
      {abilities}
      card Quake [ on play [ self deals 2 damage to each creature without Elusive ] ]
      card Broker [
        when another friendly creature with Salvage as newcomer enters [ you untap newcomer ]
      ]
      card Ground [ on play [ target creature loses Salvage until end of turn ] ]
      card Snipe [
        on play [ if target creature as prey has Elusive [ you destroy prey ] else [ you tap prey ]
        ]
      ]
      card Altar [
        activate [ cost you sacrifice a creature with Salvage;
        you tap target enemy creature with Elusive ] Elusive
      ]
      """,
    """
      Quake
        This card deals 2 damage to each creature without Elusive.
        (A card with Elusive has "This card can't be blocked.")

      Broker
        Whenever another friendly creature with Salvage enters, untap that creature.
        (A card with Salvage N has "Whenever this card dies, draw N cards.")

      Ground
        Target creature loses Salvage until end of turn.
        (A card with Salvage N has "Whenever this card dies, draw N cards.")

      Snipe
        If target creature has Elusive, destroy that creature. Otherwise, tap that creature.
        (A card with Elusive has "This card can't be blocked.")

      Altar
        Sacrifice a creature with Salvage: Tap target enemy creature with Elusive.
        (A card with Salvage N has "Whenever this card dies, draw N cards.")
        (A card with Elusive has "This card can't be blocked.")
        Elusive.

      """,
  )
}

const passed_on = """
  keyword Bequeath N:number [ target creature gains Salvage N until end of turn ]
  keyword Shoot [ you destroy target creature with Elusive ]
  card Heirloom [ on play [ target creature gains Salvage 3 until end of turn ] ]
  card Arrow [ on play [ you destroy target creature with Elusive ] ]
  card Pit [ on play [ you destroy target creature without Elusive ] ]
  card Doom [ on play [ you destroy target creature ] ]
  card Wisp [ Elusive; always [ each other creature has Elusive ] ]
  """

test "keywords give and ask about other keywords" with scenarios {
  expect_output(
    "text",
    "{abilities} {passed_on}",
    """
      Heirloom
        Bequeath 3.
        (Bequeath 3: Target creature gains Salvage 3 until end of turn.)
        (A card with Salvage 3 has "Whenever this card dies, draw three cards.")

      Arrow
        Shoot.
        (Shoot: Destroy target creature with Elusive.)
        (A card with Elusive has "This card can't be blocked.")

      Pit
        Destroy target creature without Elusive.
        (A card with Elusive has "This card can't be blocked.")

      Doom
        Destroy target creature.

      Wisp
        Elusive.
        (Elusive: This card can't be blocked.)
        Each other creature has Elusive.

      """,
  )
}

test "the glossary says which cards give a keyword, and which ask about it" with scenarios {
  expect_output(
    "glossary",
    "{abilities} {passed_on}",
    """
      Bequeath N: Target creature gains Salvage N until end of turn.
        On: Heirloom

      Elusive: This card can't be blocked.
        On: Wisp
        Given by: Wisp
        Asked about by: Arrow; Pit

      Salvage N: Whenever this card dies, draw N cards.
        Given by: Heirloom

      Shoot: Destroy target creature with Elusive.
        On: Arrow

      """,
  )
}

test "the reference keeps a keyword that's given or asked about by name" with scenarios {
  with_deck("{abilities} {passed_on}", () => {
    reference = run_command("reference deck").stdout
    expect reference.contains("Shoot.\n  In full:\n    Destroy target creature with Elusive.\n")
    expect reference.contains("In full:\n    Target creature gains Salvage 3 until end of turn.\n")
    expect reference.ends_with(
      "In full:\n    This card can't be blocked.\n    Each other creature has Elusive.\n"
    )
  })
}

test "the sheets have these reminders too, and drop them for room" with scenarios {
  gift = "always [ each token has Elusive ] "
  with_deck("{abilities} card A [ {gift} ] card B [ {gift.repeat(13)} ]", () => {
    expect run_command("sheets deck out")
      == CommandResult { stderr: "note: B had no room for 1 reminder\n" }
    expect printed_words(read_file("out") else "").replace("&quot;", "\"").replace("&#39;", "'")
      == "A Each token has Elusive. (A card with Elusive has \"This card can't be blocked.\") B"
        + " Each token has Elusive.".repeat(13)
  })
}

// Each is the rest of a deck, and what's wrong with it.
const keyword_mistakes: List<(Text, Text)> = [
  (
    """
      keyword Drain N:number [ each opponent loses N life; you gain N life ]
      card Fangs [ on play [ target creature gains Drain 2 until end of turn ] ]
      """,
    "12: Drain stands for effects, and not for a whole ability, so no card can have it",
  ),
  (
    "card Wisp [ always [ self has Elusive ] ]",
    "9: this card always has Elusive, so put Elusive on a line of its own",
  ),
  (
    """
      keyword Scavenge [ Salvage 1 ]
      card Rat [ Salvage 1 ]
      card Purge [ on play [ you banish target creature with Salvage ] ]
      """,
    "11: asking about Salvage on Purge would miss Scavenge on Rat, which fits its definition",
  ),
]

test "a keyword that's misused is a mistake for every command" with scenarios {
  (rest, message) = keyword_mistakes[each(0..keyword_mistakes.size)]
  expect_refusal("{abilities} {rest}", message)
}

test "a card deals damage to any target" with scenarios {
  expect_output(
    "text",
    """
      card Bolt [ on play [ self deals 3 damage to any target ] ]
      card Imp [ when self enters [ self deals 1 damage to any target; you draw 1 card ] ]
      """,
    """
      Bolt
        This card deals 3 damage to any target.

      Imp
        Whenever this card enters, it deals 1 damage to any target. You draw a card.

      """,
  )
}

test "the text comes back to that target" with scenarios {
  expect_output(
    "text",
    """
      card Sting [
        on play [ you put 1 poison counter on any target as victim; self deals 1 damage to victim ]
      ]
      card Volley [ on play [ any target as victim; repeat 3 [ self deals 1 damage to victim ] ] ]
      card Finish [
        on play [ self deals 2 damage to any target as victim;
        if you have at most 5 life [ self deals 2 damage to victim ] ]
      ]
      """,
    """
      Sting
        Put a poison counter on any target. This card deals 1 damage to that target.

      Volley
        Choose any target. Three times in a row, this card deals 1 damage to that target.

      Finish
        This card deals 2 damage to any target. If you have at most 5 life, this card deals 2 damage to that target.

      """,
  )
}

const aimed = """
  keyword Zap N:number V:anyone [ self deals N damage to V; you gain N life ]
  keyword Ping [ activate [ cost you tap self; self deals 1 damage to any target ] ]
  keyword Singe [ self deals 3 damage to target creature ]
  card Leech [ on play [ self deals 2 damage to any target; you gain 2 life ] ]
  card Tick [ on play [ Zap 1 any target ] ]
  card Mage [ activate [ cost you tap self; self deals 1 damage to any target ] ]
  card Archer [ activate [ cost you tap self; self deals 1 damage to target creature ] ]
  card Bolt [ on play [ self deals 3 damage to any target ] ]
  """

test "any target is a keyword's argument, or a part of its definition" with scenarios {
  expect_output("text", aimed, """
    Leech
      Zap 2 any target.
      (Zap 2 V: This card deals 2 damage to V. You gain 2 life.)

    Tick
      Zap 1 any target.
      (Zap 1 V: This card deals 1 damage to V. You gain 1 life.)

    Mage
      Ping.
      (Ping: Tap this card: It deals 1 damage to any target.)

    Archer
      Tap this card: It deals 1 damage to target creature.

    Bolt
      This card deals 3 damage to any target.

    """)
}

test "the glossary keeps any target apart from target creature" with scenarios {
  expect_output("glossary", aimed, """
    Ping: Tap this card: It deals 1 damage to any target.
      On: Mage

    Singe: This card deals 3 damage to target creature.
      Not on any card.

    Zap N V: This card deals N damage to V. You gain N life.
      On: Leech; Tick

    """)
}

test "any target is a mistake where just a thing or a player is wanted" with scenarios {
  steps = each(
    "self deals 1 damage to any target; you destroy any target",
    "self deals 1 damage to any target as victim; victim discards 1 card",
  )
  with_deck("card Doom [ on play [ {steps} ] ]", () => {
    ran = run_command("text deck")
    expect ran.exit_code == 1 and ran.stdout == "" and ran.stderr.starts_with("deck:4: ")
  })
}

const mixed_traits = """
  keyword Elusive [ always [ self can't be blocked ] ]
  keyword Statue [ always [ self can't attack; self can't block ] ]
  card Wisp [ always [ self can't be blocked; self can't block ] ]
  card Twin [ Elusive; always [ self can't block ] ]
  card Idol [
    always [
      self gets +0/+2;
      self can't be targeted;
      self can't attack;
      self can't block;
      self can't be blocked
    ]
  ]
  card Thief [ always [ if you control an artifact [ self can't be blocked; self can't block ] ] ]
  card Arrow [ on play [ you destroy target creature with Elusive ] ]
  """

test "a keyword is found among the other traits below one always" with scenarios {
  expect_output("text", mixed_traits, """
    Wisp
      Elusive.
      (Elusive: This card can't be blocked.)
      This card can't block.

    Twin
      Elusive.
      (Elusive: This card can't be blocked.)
      This card can't block.

    Idol
      This card gets +0/+2 and can't be targeted.
      Statue.
      (Statue: This card can't attack and can't block.)
      Elusive.
      (Elusive: This card can't be blocked.)

    Thief
      As long as you control an artifact, this card can't be blocked and can't block.

    Arrow
      Destroy target creature with Elusive.
      (A card with Elusive has "This card can't be blocked.")

    """)
}

test "the glossary lists such a card" with scenarios {
  expect_output("glossary", mixed_traits, """
    Elusive: This card can't be blocked.
      On: Idol; Twin; Wisp
      Asked about by: Arrow

    Statue: This card can't attack and can't block.
      On: Idol

    """)
}
