# cardtext

Describe what your cards do, and cardtext writes their rules text the same way every time. It spots your keywords, joins repeated subjects, adds reminders where there's room, and makes sheets to cut out, a glossary and a reference list.

Build it with `stet build`, which writes `tmp/main`. Then:

    tmp/main text examples/embers.cards                    # each card's text
    tmp/main sheets examples/embers.cards tmp/sheets.html  # open in a browser, and print at 100%
    tmp/main glossary examples/embers.cards                # each keyword, and the cards it's on
    tmp/main reference examples/embers.cards               # every card, with and without keywords
    tmp/main words                                         # the words and phrases you can start with

Sheets have nine 63 × 88 mm cards, for A4 or Letter paper. The exit code is 1 for a problem with the deck, and 2 for one with a file or the command line.

## A deck file

    keyword Drain N:number
      each opponent loses N life
      you gain N life

    card Crypt Leech
      type Creature
      cost 3
      stats 1/3
      copies 2
      when self attacks
        self gets +1/+0 until end of turn
        may you discard 1 card
          each opponent loses 2 life
          you gain 2 life

becomes

    Crypt Leech
      Whenever this card attacks, it gets +1/+0 until end of turn. You may discard a card. If you do, Drain 2.
      (Drain 2: Each opponent loses 2 life. You gain 2 life.)

Indent a line below the one that it belongs to. A line that starts with `#` is a comment. `type`, `cost`, `stats` and `copies` are optional, and a card may have any number of abilities:

| An ability starts with | And below it go |
|-|-|
| `on play` | effects |
| `when EVENT`, as in `when another creature dies` | effects |
| `at MOMENT`, as in `at the end of your turn` | effects |
| `activate` | costs, as in `cost you pay 2 gold`, and then effects |
| `always` | traits, as in `self can't block`, which may be inside `if` and `for each` |

| An effect | Means |
|-|-|
| `you draw 2 cards` | an action from the vocabulary, with its slots filled |
| `if CONDITION` | do what's below if it holds, or else what's below the `else` after it |
| `may ACTION` | an optional action. What's below happens if it's taken, and an `else` if it isn't |
| `for each enemy creature as foe` | do what's below once for each |
| `repeat 3` | do what's below three times |
| `choose one` | below it go `option` lines, each with effects below it |
| `target creature as victim` | names a target for later lines. A loop's targets are named above the loop |
| `Drain 2` | the same as typing out the keyword's definition |

A player or a thing is `you`, `self` (this card), or `target`, `each` or `a` followed by any adjectives and a type, `player` or `opponent`. `other` leaves out this card. To come back to a target, an `each`, or the `a` in a trigger, label it with `as`, as in `when a creature as visitor enters`.

**Keywords** stand for a run of effects or for one whole ability, and may use the keywords above them. A parameter is a capitalized name and a kind: `number`, `thing`, `player`, `anyone`, `bonus` (as in +1/+1), or a word list such as `resource`.

**Your own vocabulary** goes in the deck file, in the form that `words` prints. A word that isn't declared is refused, so "life" can't become "health" on one card. `<number>` prints as 2, and `<count>` as "two".

    words resource mana coin|coins
    words type ship
    action <player> roll|rolls <count> die|dice
    event <thing> sink|sinks

## What's proved, and what's tested

Proved, for calls that return:
- A keyword is picked only if its definition, filled in, is exactly the effects or the ability that it replaces. No effect is lost or reordered by that, and a keyword never hides a target that's used outside it. Filling in a definition is only tested.
- The check that allows "it" passes only for a thing that has been named, when no other thing or noun has come up, even inside a keyword. Keeping track of what has come up is only tested.
- When a card is laid out, every word of its rules is on it, in order, and the text's measured height fits the box. Drawing that layout as a sheet is only tested.

Only tested: that identical effects get identical text, and that different effects never do. Both are tried, along with a count of what each "it" could mean, on every ability of up to four parts built from a small set of steps, which is over 10,000. Reading deck files, the grammar, the glossary and the reference list are tested by examples. No test opens the sheets in a browser.
