// A deck's own phrases and labels win over `any target`, `with K` and the phrases that name a
// keyword. clauses.stet has the order in which a line's readings are tried.
import server/scenarios { run_command }
import ./helpers { complaint, played, rule_for }
import ./main { expect_output, with_deck }
import ./vocabulary { Relation }

const defined = """
  keyword Elusive [ always [ self can't be blocked ] ]
  keyword Salvage N:number [ when self dies [ you draw N cards ] ]
  keyword Drain N:number [ each opponent loses N life; you gain N life ]
  keyword Last Word [ when self dies [ self deals 1 damage to target creature ] ]
  """

fn keyword_in(ability: Str, declarations: Str) -> (Relation, Text)? {
  steps = rule_for(ability, "{defined} {declarations}").ability.effects
  [:clause(clause) | :branch(clause, _, _)] = steps else panic("{ability} has one step")
  clause.phrase.keyword
}

test "a line that fits a deck's own phrase keeps that meaning" {
  name = each("Elusive", "Drain")
  (phrase, ability) = each(
    (
      "action <thing> gain|gains <keyword> until end of turn",
      "on play [ self gains K until end of turn ]",
    ),
    ("action <thing> lose|loses K until end of turn", "on play [ self loses K until end of turn ]"),
    ("trait <thing> have|has <keyword>", "always [ self has K ]"),
    ("condition <anyone> has K", "on play [ if self has K [ you win the game ] ]"),
    ("action <thing> have|has <keyword>", "on play [ self has K ]"),
    ("trait <thing> gain|gains K until end of turn", "always [ self gains K until end of turn ]"),
  )
  declarations = "words keyword Elusive Drain; {phrase.replace("K", name)}"
  expect keyword_in(ability.replace("K", name), declarations) is none
}

test "a line that doesn't fit the deck's own phrase can still name a keyword" {
  expect keyword_in(
    "on play [ self gains Salvage 1 until end of turn ]",
    "words keyword Salvage; action <thing> gain|gains <keyword> until end of turn",
  ) == (Relation.gives, "Salvage")
}

// The keywords that the ability's descriptions ask about.
fn asked_in(ability: Str, declarations: Str) -> List<Text> {
  terms = rule_for(ability, "{defined} words ability Elusive Drain; {declarations}").ability.terms()
  terms.filter_map(term => term.asked_keyword())
}

test "a deck's own with keeps its meaning" {
  (declaration, ability) = each(
    (
      "action <player> destroy|destroys <thing> with <ability>",
      "on play [ you destroy a token with K ]",
    ),
    (
      "event <thing> without <ability> die|dies",
      "when a token without K dies [ you win the game ]",
    ),
    ("trait <thing> with <ability> can't block", "always [ target token with K can't block ]"),
    ("action <thing> with <ability>", "on play [ target token with K ]"),
    (
      "words link with; keyword Arm X:thing L:link A:ability [ X bonds L A ] action <thing> bond|bonds <link> <ability>",
      "on play [ Arm target token with K ]",
    ),
  )
  expect asked_in(ability.replace("K", each("Elusive", "Drain")), declaration) == []
}

test "one line may have both a deck's own with and a keyword's" {
  own = "action <thing> fight|fights <thing> with <ability>"
  expect asked_in("on play [ target token with Salvage fights a token with Elusive ]", own)
    == ["Salvage"]
  expect asked_in("on play [ self fights a token with Salvage with Elusive ]", own) == ["Salvage"]
}

test "a deck's own phrase for giving a keyword gets no reminder" with scenarios {
  expect_output(
    "text",
    """
      {defined} words ability Elusive; action <thing> gain|gains <ability> until end of turn;
      card Cloak [ on play [ target creature gains Elusive until end of turn ] ]
      """,
    "Cloak\n  Target creature gains Elusive until end of turn.\n",
  )
}

const sly = "keyword Sly [ always [ self can't attack ] ]"

// How many times the card's first ability uses the form `any target`.
fn forms_in(steps: Str, declarations: Str) -> Int {
  rule_for("on play [ {steps} ]", declarations).ability.terms().count(term => term.is_any_target())
}

const own_phrase = "action <thing> deal|deals <number> damage to any target"

test "a line that can be read without the form is read that way" {
  (declarations, steps) = each(
    (own_phrase, "self deals 1 damage to any target"),
    ("{own_phrase}; {sly}", "target token with Sly deals 1 damage to any target"),
    ("{own_phrase} as <type>", "self deals 1 damage to any target as spell"),
    (
      "action <thing> deal|deals <number> damage to any <thing>",
      "self deals 1 damage to any target card",
    ),
    (
      "keyword Zap V:anyone [ self deals 1 damage to V ] keyword Zap any target [ you win the game ]",
      "Zap any target",
    ),
    (
      "{sly} action <thing> hit <thing> and any target; action <thing> hit <thing> with Sly and <anyone>",
      "self hit a token with Sly and any target",
    ),
    ("action <thing> target|targets <thing>", "you tap target card as any; any target self"),
    (
      "keyword Duel A:anyone B:thing [ B deals 1 damage to A ]",
      "you tap target card as any; Duel any target token",
    ),
  )
  expect forms_in(steps, declarations) == 0
}

test "a line that can't be may still use the form" {
  expect forms_in("self deals 1 damage to any target as v", own_phrase) == 1
  expect forms_in("you tap target card as any; any deals 1 damage to any target", "") == 1
  expect forms_in(
    "any target guards any target",
    "action <anyone> guard|guards <anyone>; action <anyone> guard|guards any target",
  ) == 1
}

test "a card with the form can't read the same as one with a deck's own words for it" {
  expect complaint("""
    card A [ on play [ self deals 1 damage to any target as v ] ]
    {own_phrase};
    card B [ on play [ self deals 1 damage to any target ] ]
    """)
    .starts_with("5: \"This card deals 1 damage to any target.\" would mean one thing")
}

test "a lone any target is a step if it fits a deck's own phrase, after a label called any" {
  steps = "you tap target card as any; any target as spell"
  expect played(steps, "action <thing> target|targets as <type>")
    == "Tap target card. It targets as spell."
  expect forms_in("{steps}; self deals 1 damage to spell", "") == 1
}

test "a line that names another target isn't changed by the form either" {
  bane = "keyword Hit any target [ always [ self can't block ] ] action <thing> with Hit <anyone>"
  expect played("target token with Hit any target as t; you tap t", bane)
    == "Tap target token with Hit any target."
  expect played(
    "target token with Nap hits any target",
    "keyword Nap [ you tap self ] action <thing> with Nap hits <anyone>",
  ) == "Target token with Nap hits any target."
}

test "a deck's own phrase for any target brings in no other player" with scenarios {
  expect_output(
    "text",
    "{own_phrase}; card Bolt [ on play [ self deals 3 damage to any target; you draw 1 card ] ]",
    "Bolt\n  This card deals 3 damage to any target. Draw a card.\n",
  )
}

test "one deck may have both its own words and the built-in forms" with scenarios {
  expect_output(
    "text",
    """
      words ability Elusive;
      action <thing> fight|fights <thing> with <ability>;
      action <thing> deal|deals <number> damage to any target;
      keyword Elusive [ always [ self can't be blocked ] ]
      keyword Salvage N:number [ when self dies [ you draw N cards ] ]
      keyword Duel A:anyone B:thing [ B deals 1 damage to A; you gain 1 life ]
      card Brawl [ on play [ target token with Salvage fights a token with Elusive ] ]
      card Spark [ on play [ target token with Elusive deals 1 damage to any target ] ]
      card Sting [
        on play [
          self deals 2 damage to any target as victim;
          you put 1 poison counter on victim
        ]
      ]
      card Feud [ on play [ you tap target artifact as any; Duel any target creature ] ]
      """,
    """
      Brawl
        Target token with Salvage fights a token with Elusive.
        (A card with Salvage N has "Whenever this card dies, draw N cards.")

      Spark
        Target token with Elusive deals 1 damage to any target.
        (A card with Elusive has "This card can't be blocked.")

      Sting
        This card deals 2 damage to any target. You put a poison counter on that target.

      Feud
        Tap target artifact. Duel it and target creature.
        (Duel A and B: B deals 1 damage to A. You gain 1 life.)

      """,
  )
}

test "a line that fits no reading, or two phrases, is refused" with scenarios {
  (command, folded, message) = each(
    (
      "text",
      "action <player> draw|draws a card; card Study [ on play [ you draw a card ] ]",
      "fits both",
    ),
    (
      "glossary",
      "keyword Elusive [ always [ self can't be blocked ] ] "
        + "card Net [ on play [ you tap target creature with Flying ] ]",
      "`Flying` isn't a known keyword",
    ),
  )
  with_deck(folded, () => {
    ran = run_command("{command} deck")
    expect ran.exit_code == 1 and ran.stdout == "" and ran.stderr.contains(message)
  })
}

test "a line that fits two phrases by a deck's own with isn't read with a keyword instead" {
  phrases = """
    {sly} action <anyone> guard <anyone> with Sly; action <anyone> guard <thing> with Sly;
    action <anyone> guard <thing>;
    """
  subject = each("self", "any target")
  expect complaint("{phrases} card A [ on play [ {subject} guard a token with Sly ] ]")
    .contains("this line fits both")
}
