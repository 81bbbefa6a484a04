# cardtext

Describe what your cards do, and cardtext writes their rules text the same way every time. It spots your keywords, joins repeated subjects, adds reminders where there's room, and makes sheets to cut out, a glossary and a reference list.

Build it with `stet build`, which writes `tmp/main`. Then:

    tmp/main text examples/embers.cards                    # each card's text
    tmp/main sheets examples/embers.cards tmp/sheets.html  # open in a browser, and print at 100%
    tmp/main glossary examples/embers.cards                # each keyword, and the cards that use it
    tmp/main reference examples/embers.cards               # every card, with and without keywords
    tmp/main words                                         # the words and phrases you can start with

Sheets have nine 63 × 88 mm cards, for A4 or Letter paper. `sheets` replaces a file only if it's empty or is an earlier page of sheets, whatever it's called. Any other file is left as it was, with exit code 2. The exit code is 1 for a problem with the deck, and 2 for one with a file or the command line.

## A deck file

    keyword Drain N:number
      each opponent loses N life
      you gain N life

    card Crypt Leech
      type Creature
      cost 3
      stats 1/3
      copies 2
      when self attacks
        self gets +1/+0 until end of turn
        may you discard 1 card
          each opponent loses 2 life
          you gain 2 life

becomes

    Crypt Leech
      Whenever this card attacks, it gets +1/+0 until end of turn. You may discard a card. If you do, Drain 2.
      (Drain 2: Each opponent loses 2 life. You gain 2 life.)

Indent a line below the one that it belongs to. A line that starts with `#` is a comment. `type`, `cost`, `stats` and `copies` (from 1 to 999) are optional, and a card may have any number of abilities:

| An ability starts with | And below it go |
|-|-|
| `on play` | effects |
| `when EVENT`, as in `when another creature dies` | effects |
| `at MOMENT`, as in `at the end of your turn` | effects |
| `activate` | costs, as in `cost you pay 2 gold`, and then effects |
| `always` | traits, as in `self can't block`, which may be inside `if` and `for each` |

| An effect | Means |
|-|-|
| `you draw 2 cards` | an action from the vocabulary, with its slots filled |
| `if CONDITION` | do what's below if it holds, or else what's below the `else` after it |
| `may ACTION` | an optional action. What's below happens if it's taken, and an `else` if it isn't |
| `for each enemy creature as foe` | do what's below once for each |
| `repeat 3` | do what's below three times |
| `choose one` | below it go `option` lines, each with effects below it |
| `target creature as victim` | names a target for later lines, as does `any target as victim`. A loop's targets are named above the loop |
| `Drain 2` | the same as typing out the keyword's definition |

A player or a thing is `you`, `self` (this card), or `target`, `each` or `a` followed by any adjectives and a type, `player` or `opponent`. `other` leaves out this card. To come back to a target, an `each`, or the `a` in a trigger, label it with `as`, as in `when a creature as visitor enters`.

**`any target`** is one target, which may be a player or a thing, as in `self deals 3 damage to any target`. It goes in an `<anyone>` slot, as a keyword's `anyone` argument or on a line by itself, on a card or in a definition. It may have a label, but no adjectives, `other` or `with K`. Where just a player or just a thing is wanted, it's a mistake, and so is its label. It can't be the subject of a `may` line, since who decides would depend on what it is. To a keyword, it's neither `target creature` nor `target player`.

The text comes back to it as "that target". If that could mean another, it says "the first target" or "the second target", counting targets of every kind. A line that fits a phrase of your own keeps that meaning, so delete any phrase that you used to fake `any target`.

A word may be both an adjective and a type. After `words adjective artifact`, you can write both `target artifact` and `target artifact creature`, which are different to a keyword. A description runs to the last type that it can reach, and the words before that are adjectives. Those that are also types are printed last, as in "enemy artifact creature". An artifact creature counts among the artifacts, so a card may say "the second targeted artifact".

**Keywords** stand for a run of effects or for one whole ability, and may use the keywords above them. A parameter is a capitalized name and a kind: `number`, `thing`, `player`, `anyone`, `bonus` (as in +1/+1), or a word list such as `resource`.

**A card can give a keyword, take it away or ask about it,** if the keyword stands for a whole ability. So can the definition of a keyword below that one, which may pass its parameters on.

| To | Write | As in |
|-|-|-|
| give it for a turn | the action `THING gains K until end of turn` | `target creature gains Salvage 2 until end of turn` |
| give it below `always` | the trait `THING has K` | `each other creature has Elusive` |
| take it away | the action `THING loses K until end of turn` | `target creature loses Salvage until end of turn` |
| check for it | the condition `THING has K` | `if prey has Elusive` |
| pick things by it | one `with K` or `without K` after a thing's type | `target creature with Elusive as prey` |

The first two take the keyword's arguments. The others ask by its name alone, whatever the arguments. `self has Elusive` can't go directly below `always`, so put `Elusive` on a line of its own. The card gets a reminder such as `(A card with Salvage 2 has "Whenever this card dies, draw two cards.")`, and the glossary lists it after `Given by:` or `Asked about by:`. A line that fits a phrase of your own keeps that meaning, and names no keyword, so delete any phrase that you used to fake these.

**One ability has one name.** A card has a keyword under the name that's printed, and gives it under the name that's typed. If Scavenge is defined as `Salvage 1`, a card typed with `Salvage 1` prints "Scavenge". The deck is then refused if a card gives `Salvage 1`, or asks about Salvage, even through another keyword's definition.

**Your own vocabulary** goes in the deck file, in the form that `words` prints. A word that isn't declared is refused, so "life" can't become "health" on one card. `<number>` prints as 2, and `<count>` as "two".

    words resource mana coin|coins
    words type ship
    action <player> roll|rolls <count> die|dice
    event <thing> sink|sinks

A phrase or a keyword that players could take for something else is refused, such as `keyword Draw a card`, or an action that reads as a trait. For a lasting bonus that's given once, declare `action <thing> get|gets <bonus> permanently`.

There's no list of banned names, so names that look like the program's own words are yours to avoid. `keyword Choose X:thing` prints "Choose target creature", just as naming a target does, and a parameter called `You` gives a reminder such as "You draws a card".

## What's proved, and what's tested

Proved, for calls that return:
- **A keyword is picked only if its whole definition matches:** the same steps in the same order, and for a whole ability, the same trigger or costs. Its arguments are of the right kinds. Each target that it hides is just as the definition describes, and isn't an argument, another hidden target or used outside it. No effect is lost or reordered. src/matching.stet says all this apart from the code. That the writer asks about the right effects and prints the answer, and that a keyword is spotted wherever it applies, are only tested.
- **`any target` is read only into a slot or an argument for `anyone`,** and so are its label and an `anyone` parameter. A keyword is spotted with it as an argument only for an `anyone` parameter. That it stays in such slots when a typed keyword is spelled out, and that it's accepted wherever it may go, are only tested. So is that a deck's own phrases and labels keep their meaning.
- **A thing is named "it" exactly when the writer has noted it, and no other thing or noun.** `any target` is never "it", and counts as another thing. Naming a thing always notes it. Noting the nouns of a phrase, the name of a keyword that's given or asked about, and what a keyword brings up is only tested, as is when an option may leave the options above it out of account. So is the use of "itself".
- **Each keyword that the writer has noted in a card's rules or reminders gets a reminder on that card,** for the same arguments, before any are dropped for room. That the writer notes every keyword that it prints is only tested, as are which arguments count as the same, the reminders' words and order, and that none is repeated.
- **Every card is laid out with every word of its rules, in order,** or else no sheets are made. That cards with room for their rules are accepted is only tested.
- **Every row of text is drawn inside its card's margins, and every card inside its sheet,** by the program's own measure of the text. That each row does get drawn, at its indent and clear of the others, and that a sheet fits the paper, is only tested, by reading the page back. No test opens it in a browser.
- **Sheets are saved over an ordinary file only if it was just seen to be empty, or to begin as a page of sheets does,** and the program changes files in no other way. Standard output and error go wherever the shell sent them, and a file that another program writes while the sheets are being drawn isn't noticed. That the start it looks for is the one that pages have, which names are standard output and error, that earlier sheets do get replaced, and that links are followed, are only tested.

Checked on every deck: **no two cards that do different things read the same,** and nor do any two abilities. The finished texts are compared, and it's proved that a deck which fails this is refused. Cards in different decks aren't compared. Refusing a misleading phrase or keyword even when no other card clashes with it is only tested, and doesn't find every one.

Also checked on every deck: **no ability goes by two names, and asking about a keyword misses none that fits its definition.** It's proved that the check finds a conflict exactly when there's one among the keywords that were found on the cards, and that such a deck is refused. Finding those keywords, working out the ability that each stands for, and noticing every ability that fits a definition are only tested.

Only tested: **identical effects get identical text.** That's tried on four sets of over 10,000 small abilities, each typed in two ways: every nesting of up to four parts from a few steps, smaller ones with each kind of trigger, costs, traits, adjectives and `other`, ones that give keywords or ask about them, and ones with `any target`. The same abilities show that different ones do get different text, and are used to count what each "it" could mean. That "that creature", "the second targeted player" and the like have one reading is tried after every run of up to five mentions of 14 kinds, again with nine kinds of artifact, creature and artifact creature, and again with ten that include two of `any target`. Reading deck files, the grammar and the plain-text listings are tested by examples.
