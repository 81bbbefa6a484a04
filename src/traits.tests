// Where an `always` can be split, a card is the same whether its traits are below one or several.
import server/scenarios
import ./helpers { complaint, deck_of, deck_with_cards }
import ./listings
import ./main { expect_output }

const mixed_traits = """
  keyword Elusive [ always [ self can't be blocked ] ]
  keyword Statue [ always [ self can't attack; self can't block ] ]
  card Wisp [ always [ self can't be blocked; self can't block ] ]
  card Twin [ Elusive; always [ self can't block ] ]
  card Idol [
    always [
      self gets +0/+2;
      self can't be targeted;
      self can't attack;
      self can't block;
      self can't be blocked
    ]
  ]
  card Thief [ always [ if you control an artifact [ self can't be blocked; self can't block ] ] ]
  card Arrow [ on play [ you destroy target creature with Elusive ] ]
  """

test "a keyword is found among the other traits below one always" with scenarios {
  expect_output("text", mixed_traits, """
    Wisp
      Elusive.
      (Elusive: This card can't be blocked.)
      This card can't block.

    Twin
      Elusive.
      (Elusive: This card can't be blocked.)
      This card can't block.

    Idol
      This card gets +0/+2 and can't be targeted.
      Statue.
      (Statue: This card can't attack and can't block.)
      Elusive.
      (Elusive: This card can't be blocked.)

    Thief
      As long as you control an artifact, this card can't be blocked and can't block.

    Arrow
      Destroy target creature with Elusive.
      (A card with Elusive has "This card can't be blocked.")

    """)
}

test "the glossary lists such a card" with scenarios {
  expect_output("glossary", mixed_traits, """
    Elusive: This card can't be blocked.
      On: Idol; Twin; Wisp
      Asked about by: Arrow

    Statue: This card can't attack and can't block.
      On: Idol

    """)
}

test "an always is split, but two are never joined" with scenarios {
  expect_output(
    "reference",
    """
      keyword Statue [ always [ self can't attack; self can't block ] ]
      card Gargoyle [ always [ self gets +0/+2; self can't attack; self can't block ] ]
      card Pillar [ always [ self can't attack ] always [ self can't block ] ]
      """,
    """
      Gargoyle (1 copy)
        Rules:
          This card gets +0/+2.
          Statue.
        In full:
          This card gets +0/+2.
          This card can't attack and can't block.

      Pillar (1 copy)
        Rules:
          This card can't attack.
          This card can't block.

      """,
  )
}

const traits: List<Text> = [
  "self can't attack",
  "self can't block",
  "self gets +1/+1",
  "each token can't block",
  "for each spell as s [ s can't attack; self can't attack ]",
  "if self is tapped [ self can't attack; self gets +1/+1 ]",
]

// Each keyword's name, and its traits by their places above. They overlap in every way.
const runs: List<(Text, List<Int>)> = [
  ("Meek", [0]),
  ("Statue", [0, 1]),
  ("Bulky", [1, 2]),
  ("Tyrant", [1, 2, 3]),
  ("Jailer", [3]),
  ("Sleepy", [5, 4]),
]

fn always(picks: [Int]) -> Text { "always [ {picks.map(pick => traits[pick]).join("; ")} ]" }

fn definitions(keywords: [(Text, List<Int>)]) -> Text {
  keywords.map(((name, picks)) => "keyword {name} [ {always(picks)} ]").join(" ")
}

// A slow model, from the ticket's words: the card with each run typed as its keyword, and the
// lines between runs below an `always` of their own.
fn typed_apart(picks: [Int], keywords: [(Text, List<Int>)]) -> List<Text> {
  for at in 0..picks.size {
    fitting = keywords.filter(((_, run)) => picks[at..].first_items(run.size) == run)
    (name, run) = fitting.max_by(((_, own)) => own.size) else continue
    return typed_apart(picks[..at], []) + [name] + typed_apart(picks[at + run.size..], keywords)
  }

  if picks.is_empty() { [] } else { [always(picks)] }
}

fn all_picks(max_size: Int) -> List<List<Int>> {
  if max_size == 0 { return [] }
  rests: List<List<Int>> = [[]] + all_picks(max_size - 1)
  rests.flat_map(rest => List.filled_by(traits.size, first => [first] + rest))
}

test "every short always makes the same card as its runs and the lines between them would" {
  set_time_limit(120s)
  keywords = each(runs, runs.reversed(), copy runs[1..], copy runs[2..])
  picks = all_picks(4)
  together = deck_with_cards(picks.map(own => always(own)), definitions(keywords))
  apart =
    deck_with_cards(picks.map(own => typed_apart(own, keywords).join("; ")), definitions(keywords))
  for at, card in together.cards {
    expect (picks[at], card.rules.size) == (picks[at], typed_apart(picks[at], keywords).size)
    expect card == apart.cards[at]
  }
}

const meek = "keyword Meek [ always [ self can't attack ] ]"

fn rules(folded: Str) -> Text {
  deck_of(folded).cards[0].rules.map(rule => rule.lines[0].text).join(" / ")
}

test "a run takes its arguments, and the most specific keyword wins a tie" {
  keywords = """
    keyword Pump B:bonus [ always [ self gets B ] ] keyword Tough [ always [ self gets +0/+1 ] ]
    """
  expect rules(
    "{keywords} card A [ always [ self gets +2/+0; self can't block; self gets +0/+1 ] ]"
  ) == "Pump +2/+0. / This card can't block. / Tough."
}

test "an always that has a target is never split" {
  target = each("target creature", "any target")
  expect rules("{meek} card A [ always [ self can't attack; {target} can't be targeted ] ]")
    .starts_with("This card can't attack. ")
}

test "nor is a keyword's definition" {
  lines = "always [ self can't attack; self can't block ]"
  folded = "{meek} keyword Statue [ {lines} ] card A [ {each("Statue", lines)} ]"
  expect rules(folded) == "Statue."
  expect listings.glossary(deck_of(folded))
    .ends_with("Not on any card.\n\nStatue: This card can't attack and can't block.\n  On: A\n")
}

test "a run counts under the rule that an ability has one name" {
  expect complaint("""
    keyword Pump B:bonus [ always [ self gets B ] ] keyword Tough [ Pump +0/+1 ]
    card A [ always [ self can't block; self gets +0/+1 ] ]
    card B [ on play [ you destroy target creature with Pump ] ]
    """)
    .ends_with("asking about Pump on B would miss Tough on A, which fits its definition")
}
