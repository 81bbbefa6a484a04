// Lists every small ability that can be built from a few openings and steps.
import ./deck { Deck }
import ./helpers { deck_with_cards }

// A step that uses one of these labels gets the target. E is the creature of a `for each`.
const declarations: List<Text> = [
  "target creature as X",
  "target creature as Y",
  "target other creature as O",
  "target enemy tapped creature as F",
  "target player as P",
  "target creature with Sly as W",
  "any target as V",
  "any target as Z",
]

// What abilities are built from.
data Kit {
  steps: List<Text>,
  loop_steps: List<Text>,
  loops: List<Text>,  // what a `for each` may be over
  condition: Text = "self is tapped",
  is_ongoing: Bool = false,
}

// Every effect that has this many steps and headings.
fn Kit.effects(self, size: Int, is_in_loop: Bool) -> List<Text> {
  offers: List<Text> = if @is_ongoing { [] } else { ["may you pay 1 gold"] }
  if size == 1 { return @steps + offers + @loop_steps.filter(_ => is_in_loop) }

  tests = offers + ["if {@condition}"]
  var headings = tests + offers.map(offer => "{offer}; else"), found = List<Text>()
  if not @is_ongoing { headings.push("repeat 2") }
  for body in @blocks(size - 1, is_in_loop) {
    for heading in headings { found.push("{heading} [ {body} ]") }
  }

  if not is_in_loop {
    for body in @blocks(size - 1, true) {
      for over in @loops { found.push("for each {over} as E [ {body} ]") }
    }
  }

  for first_size in 1..size - 1 {
    for first in @blocks(first_size, is_in_loop) {
      for second in @blocks(size - 1 - first_size, is_in_loop) {
        for test in tests { found.push("{test} [ {first} ] else [ {second} ]") }
        if not @is_ongoing {
          found.push("choose 1 [ option [ {first} ] option [ {second} ] ]")
        }
      }
    }
  }

  found
}

fn Kit.blocks(self, size: Int, is_in_loop: Bool) -> List<Text> {
  var found = @effects(size, is_in_loop)
  for first_size in 1..size {
    rests = @blocks(size - first_size, is_in_loop)
    for first in @effects(first_size, is_in_loop) {
      for rest in rests { found.push("{first}; {rest}") }
    }
  }

  found
}

// No two samples do the same thing.
pub data Sample { opening: Text, costs: List<Text> = [], steps: Text }

// Swapping X and Y, or V and Z, gives the same ability, so only those with X and V first are kept.
fn Kit.samples(self, max_size: Int, opening: Str, costs: [Text] = []) -> List<Sample> {
  List
    .filled_by(max_size, at => @blocks(at + 1, false))
    .flat_map(blocks => blocks.filter(steps => steps.find_or_end('X') <= steps.find_or_end('Y')))
    .filter(steps => steps.find_or_end('V') <= steps.find_or_end('Z'))
    .map(steps => Sample { opening, costs, steps })
}

fn Sample.targets(self) -> List<Text> {
  declarations.filter(line => @steps.contains(line.last_bytes(1)))
}

fn Sample.written(self, costs: [Text], targets: [Text]) -> Text {
  lines = costs.map(cost => "cost {cost}") + targets + [@steps]
  "{@opening} [ {lines.join("; ")} ]"
}

// Just the steps, after the targets that they use.
pub fn Sample.effects(self) -> Text { (@targets() + [@steps]).join("; ") }

pub fn Sample.typed(self) -> Text { @written(@costs, @targets()) }

// The same ability, typed as differently as it can be.
pub fn Sample.disguised(self) -> Text {
  @written(@costs.reversed(), @targets().reversed())
    .replace("X", "zed")
    .replace("Y", "abe")
    .replace("T", "guest")
    .replace("V", "any")
    .replace("draw a card", "draws 1 cards")
    .replace("enemy tapped", "tapped enemy")
    .replace("another enemy", "an enemy other")
}

// Few kinds of step, nested in every way.
pub fn nested(max_size: Int = 4) -> List<Sample> {
  Kit {
    steps: [
      "you tap X",
      "you tap Y",
      "X deals 1 damage to Y",
      "you tap self",
      "you draw a card",
      "P draws a card",
    ],
    loop_steps: ["you tap E", "E deals 1 damage to X"],
    loops: ["creature"],
  }.samples(max_size, "on play")
}

// Each has the steps that can follow only that opening.
const openings: List<(Text, List<Text>)> = [
  ("on play", ["you tap F"]),
  ("at the end of your turn", []),
  ("when self dies", ["self deals 1 damage to F"]),
  ("when a creature as T dies", ["you tap T"]),
  ("when another enemy creature as T dies", ["you tap T"]),
  ("when a creature as T deals damage to a creature as U", ["you tap T", "you tap U"]),
  ("when a player as T discards a card", ["T draws a card"]),
]

const prices: List<List<Text>> = [
  ["you tap self"],
  ["you sacrifice another creature"],
  ["you pay 1 gold", "you tap self"],
]

// Every kind of opening, with traits, adjectives and `other`.
pub fn varied(max_size: Int = 3) -> List<Sample> {
  actions = Kit {
    steps: ["you tap X", "you tap O", "you tap self"],
    loop_steps: ["you tap E"],
    loops: ["creature", "other creature"],
  }

  traits = Kit {
    steps: ["self gets +1/+1", "self can't block", "O can't block", "you can't be targeted"],
    loop_steps: ["E gets +1/+1", "E can't block"],
    loops: ["creature", "other creature", "enemy tapped creature"],
    is_ongoing: true,
  }

  openings.flat_map(
    ((opening, own)) => Kit { ..actions, steps: actions.steps + own }.samples(max_size, opening)
  )
    + prices.flat_map(costs => actions.samples(max_size, "activate", costs))
    + traits.samples(max_size + 1, "always")
}

// No sample is either of these, so they're named only where they're given or asked about.
const givable = """
  keyword Sly [ always [ self can't attack ] ]
  keyword Lucky N:number [ when self blocks [ self deals N damage to target creature ] ]
  """

// Every way to give a keyword or to ask about one.
pub fn with_keywords(max_size: Int = 3) -> List<Sample> {
  actions = Kit {
    steps: [
      "you tap X",
      "you tap W",
      "you tap self",
      "you tap O",
      "X gains Sly until end of turn",
      "self gains Lucky 2 until end of turn",
      "self loses Lucky until end of turn",
    ],
    loop_steps: ["E loses Sly until end of turn"],
    loops: ["creature with Sly", "other creature without Sly"],
    condition: "self has Lucky",
  }

  traits = Kit {
    steps: ["self gets +1/+1", "X has Sly", "W has Lucky 2"],
    loop_steps: ["E has Sly", "E has Lucky 1"],
    loops: ["other creature", "creature without Lucky"],
    condition: "self has Sly",
    is_ongoing: true,
  }

  actions.samples(max_size, "on play")
    + actions.samples(max_size, "when self attacks")
    + actions.samples(max_size, "activate", ["you tap self"])
    + actions.samples(max_size, "when a creature with Lucky as T dies")
    + actions.samples(max_size, "activate", [
      "self loses Sly until end of turn",
      "you tap a creature",
    ])
    + traits.samples(max_size + 1, "always")
}

// `any target`, beside a second one and every other kind of target.
pub fn with_any_target(max_size: Int = 3) -> List<Sample> {
  actions = Kit {
    steps: [
      "self deals 1 damage to V",
      "X deals 1 damage to V",
      "self deals 1 damage to Z",
      "you tap X",
      "you tap O",
      "you tap self",
      "P draws a card",
    ],
    loop_steps: ["you tap E", "E deals 1 damage to V"],
    loops: ["creature"],
    condition: "V is tapped",
  }

  traits = Kit {
    steps: [
      "self can't block",
      "V can't be targeted",
      "Z can't be targeted",
      "X can't be targeted",
    ],
    loop_steps: ["E can't block"],
    loops: ["other creature"],
    condition: "V is tapped",
    is_ongoing: true,
  }

  triggered = Kit { ..actions, steps: actions.steps + ["T deals 1 damage to V"] }
  actions.samples(max_size, "on play")
    + actions.samples(max_size, "when self attacks")
    + actions.samples(max_size, "activate", ["you tap self"])
    + actions.samples(max_size, "when self deals damage to any target")
    + actions.samples(max_size, "at the end of your turn")
    + actions.samples(max_size, "when self dies")
    + triggered.samples(max_size, "when a creature as T dies")
    + triggered.samples(max_size, "when another creature as T enters")
    + traits.samples(max_size + 1, "always")
}

// Every kind of target, beside a deck's own phrase. Only targets are creatures or players here.
pub fn with_own_phrase(step: Str) -> List<Sample> {
  Kit {
    steps: [step, "you tap X", "self deals 1 damage to V", "P draws a card", "you tap self"],
    loop_steps: ["you tap E"],
    loops: ["artifact"],
  }.samples(3, "on play")
}

// Reads a card for each ability, below these keywords and those that the samples give.
pub fn as_deck(abilities: [Text], keywords: [Text]) -> Deck {
  deck_with_cards(abilities, "{givable} {keywords.join(" ")}")
}
