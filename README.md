# cardtext

Describe what your cards do, and cardtext writes their rules text the same way every time. It spots your keywords, joins repeated subjects, adds reminders where there's room, and makes sheets to cut out, a glossary and a reference list.

Build it with `stet build`, which writes `tmp/main`. Then:

    tmp/main text examples/embers.cards                    # each card's text
    tmp/main sheets examples/embers.cards tmp/sheets.html  # open in a browser, and print at 100%
    tmp/main glossary examples/embers.cards                # each keyword, and the cards that use it
    tmp/main reference examples/embers.cards               # every card, with and without keywords
    tmp/main words                                         # the words and phrases you can start with

Sheets have nine 63 × 88 mm cards, for A4 or Letter paper. `sheets` replaces a file only if it's empty or is an earlier page of sheets, whatever it's called. Any other file is left as it was, with exit code 2. The exit code is 1 for a problem with the deck, and 2 for one with a file or the command line.

## A deck file

    keyword Drain N:number
      each opponent loses N life
      you gain N life

    card Crypt Leech
      type Creature
      cost 3
      stats 1/3
      copies 2
      when self attacks
        self gets +1/+0 until end of turn
        may you discard 1 card
          each opponent loses 2 life
          you gain 2 life

becomes

    Crypt Leech
      Whenever this card attacks, it gets +1/+0 until end of turn. You may discard a card. If you do, Drain 2.
      (Drain 2: Each opponent loses 2 life. You gain 2 life.)

Indent a line below the one that it belongs to. A line that starts with `#` is a comment. `type`, `cost`, `stats` and `copies` (from 1 to 999) are optional, and a card may have any number of abilities:

| An ability starts with | And below it go |
|-|-|
| `on play` | effects |
| `when EVENT`, as in `when another creature dies` | effects |
| `at MOMENT`, as in `at the end of your turn` | effects |
| `activate` | costs, as in `cost you pay 2 gold`, and then effects |
| `always` | traits, as in `self can't block`, which may be inside `if` and `for each` |

| An effect | Means |
|-|-|
| `you draw 2 cards` | an action from the vocabulary, with its slots filled |
| `if CONDITION` | do what's below if it holds, or else what's below the `else` after it |
| `may ACTION` | an optional action. What's below happens if it's taken, and an `else` if it isn't |
| `for each enemy creature as foe` | do what's below once for each |
| `repeat 3` | do what's below three times |
| `choose one` | below it go `option` lines, each with effects below it |
| `target creature as victim` | names a target for later lines, as does `any target as victim`. A loop's targets are named above the loop |
| `Drain 2` | the same as typing out the keyword's definition |

A player or a thing is `you`, `self` (this card), or `target`, `each` or `a` followed by any adjectives and a type, `player` or `opponent`. `other` leaves out this card. To come back to a target, an `each`, or the `a` in a trigger, label it with `as`, as in `when a creature as visitor enters`.

**`any target`** is one target, which may be a player or a thing, as in `self deals 3 damage to any target`. It goes in an `<anyone>` slot, as a keyword's `anyone` argument or on a line by itself, on a card or in a definition. It may have a label, but no adjectives, `other` or `with K`. Where just a player or just a thing is wanted, it's a mistake, and so is its label. It can't be the subject of a `may` line, since who decides would depend on what it is. To a keyword, it's neither `target creature` nor `target player`.

The text comes back to it as "that target". If that could mean another, it says "the first target" or "the second target", counting targets of every kind. A line that fits a phrase of your own keeps that meaning, so delete any phrase that you used to fake `any target`.

**The text says "that player" or "that creature" only where nothing else could be meant,** or for a loop's own if that came up last. Otherwise it says "the targeted player", "the triggering creature" or the like. The words "player", "opponent", "owner" and "controller" rule out "that player" and "that opponent", as in "the owner's hand". No other word is known to mean a player, so take care with one such as "defender" in a phrase of your own. A token, even one just created, rules out "that creature", "that artifact" and so on for other things, and any other thing but this card rules out "that card". Neither works in reverse, and targets are counted by their printed type.

A word may be both an adjective and a type. After `words adjective artifact`, you can write both `target artifact` and `target artifact creature`, which are different to a keyword. A description runs to the last type that it can reach, and the words before that are adjectives. Those that are also types are printed last, as in "enemy artifact creature". An artifact creature counts among the artifacts, so a card may say "the second targeted artifact".

**Keywords** stand for a run of effects or for one whole ability, and may use the keywords above them. A parameter is a capitalized name and a kind: `number`, `thing`, `player`, `anyone`, `bonus` (as in +1/+1), or a word list such as `resource`.

**Traits can share an `always` and keep their keywords.** A run of lines directly below a card's `always` that matches a keyword's whole `always` is that keyword. Runs are picked from first to last, and the longest wins. For every command and rule, the card is then the same as if the run, the lines before it and the lines after it each had their own `always`. Lines inside `if` or `for each` are never split off, nor are those of a keyword's definition or of an `always` that has a target. Two of a card's `always` are never joined, so keep a keyword's lines below one.

**A card can give a keyword, take it away or ask about it,** if the keyword stands for a whole ability. So can the definition of a keyword below that one, which may pass its parameters on.

| To | Write | As in |
|-|-|-|
| give it for a turn | the action `THING gains K until end of turn` | `target creature gains Salvage 2 until end of turn` |
| give it below `always` | the trait `THING has K` | `each other creature has Elusive` |
| take it away | the action `THING loses K until end of turn` | `target creature loses Salvage until end of turn` |
| check for it | the condition `THING has K` | `if prey has Elusive` |
| pick things by it | one `with K` or `without K` after a thing's type | `target creature with Elusive as prey` |

The first two take the keyword's arguments. The others ask by its name alone, whatever the arguments. `self has Elusive` can't go directly below `always`, so put `Elusive` on a line of its own. The card gets a reminder such as `(A card with Salvage 2 has "Whenever this card dies, draw two cards.")`, and the glossary lists it after `Given by:` or `Asked about by:`. A line that fits a phrase of your own keeps that meaning, and names no keyword, so delete any phrase that you used to fake these.

**One ability has one name.** A card has a keyword under the name that's printed, and gives it under the name that's typed. If Scavenge is defined as `Salvage 1`, a card typed with `Salvage 1` prints "Scavenge". The deck is then refused if a card gives `Salvage 1`, or asks about Salvage, even through another keyword's definition.

**Your own vocabulary** goes in the deck file, in the form that `words` prints. A word that isn't declared is refused, so "life" can't become "health" on one card. `<number>` prints as 2, and `<count>` as "two".

    words resource mana coin|coins
    words type ship
    action <player> roll|rolls <count> die|dice
    event <thing> sink|sinks

**A target can't be named again after a phrase with a target of its own.** That's a phrase or a moment that says "target" or "targets", other than just after "the", "that", "this", "your" or "their". Such words could choose any number of targets, so the deck is refused if an ability would go on to say "that creature", "the second target" or the like of a target. That goes for its text with keywords or spelled out, and for a keyword's definition. An option that's worded without those above it ignores their phrases. Use a slot instead: `freeze|freezes <thing>`, and not `freeze|freezes target creature`.

A phrase or a keyword that players could take for something else is refused, such as `keyword Draw a card`, or an action that reads as a trait. For a lasting bonus that's given once, declare `action <thing> get|gets <bonus> permanently`.

There's no list of banned names, so names that look like the program's own words are yours to avoid. `keyword Choose X:thing` prints "Choose target creature", just as naming a target does, and a parameter called `You` gives a reminder such as "You draws a card".

## What's proved, and what's tested

Each proof covers one stage of the work, and holds whenever that stage finishes. Reading the deck file, passing one stage's answer to the next, and printing the result are only tested, except where this list says otherwise.

Proved:
- **A keyword is picked only if its whole definition matches:** the same steps in the same order, and for a whole ability, the same trigger or costs. No effect is lost or reordered, and the arguments are of the right kinds. A target that the keyword hides is just as the definition describes, and isn't an argument, another hidden target or used elsewhere in the ability. That a keyword is spotted wherever it applies is only tested.
- **Splitting an `always` loses no trait,** and doesn't reorder any or move one out of its `if` or `for each`. That it's split in the right places, so that a card has the same keywords as with several, is only tested, on every list of up to four traits from a set of six.
- **`any target` never goes where only a player or only a thing makes sense.** It's proved that a slot or an argument takes it only if that's for `anyone`, both when a line is read and when a keyword is spotted. When a line is read, the same goes for its label and for an `anyone` parameter. That it stays in such slots when a typed keyword is spelled out, and that it's accepted wherever it may go, are only tested.
- **"It" has only one thing that it could mean.** The program keeps a list of what an ability has mentioned. It's proved that a thing is called "it" exactly when it's the only thing or noun on that list, and that naming a thing adds it. `any target` counts as a thing there, but is never "it". That other nouns and keywords get onto the list, when an option of `choose one` may ignore the options above it, and the use of "itself" are only tested.
- **Each keyword in a card's rules or reminders gets a reminder on that card,** before any are dropped for room. That's proved for the keywords that the program lists as it writes the card. That it lists them all, that each reminder has the right words and arguments, and that one is dropped only for lack of room are only tested.
- **Rules text is never cut.** Every card is laid out with every word of its rules, in order, or else no sheets are made. That a card with room for its rules is accepted is only tested.
- **Text stays inside its card's margins, and each card inside its sheet,** by the program's own measure of the text. That every row gets drawn, clear of the others, and that a sheet fits the paper, are only tested, by reading the page back. No test opens it in a browser.
- **`sheets` replaces a file only if it was seen to be empty or to begin as a page of sheets does,** and the program changes files in no other way. Anything that you've added to such a page is lost with it, and so is what another program writes there meanwhile. Standard output and error go wherever the shell sent them. Recognizing those two and earlier pages, and following links, are only tested.

Checked on every deck, which is refused if it fails:
- **No two cards that do different things have the same rules text,** word for word, and nor do any two abilities. It's proved that such a deck is refused. Cards in different decks aren't compared. Refusing a phrase or a keyword that's merely misleading is only tested, and doesn't catch every one.
- **No ability goes by two names, and asking about a keyword misses no ability that fits its definition.** It's proved that a deck is refused if the keywords found on its cards conflict in either way. Finding those keywords, working out what each stands for, and noticing that an ability fits a definition are only tested. A keyword inside a definition is compared by name, so if `Tutor N` is "each token has Salvage N", "with Tutor" misses "each token has Scavenge", and the deck isn't refused.

Only tested:
- **Identical effects get identical text.** That's tried on four sets of over 10,000 small abilities, each typed in two ways. They cover nested effects, triggers, costs, traits, adjectives, giving and asking about keywords, and `any target`.
- **"That creature", "the second target" and the like have one reading.** That's tried after every run of up to five mentions, from several mixes of players, owners, creatures, artifacts, tokens, cards and `any target`. "Themselves", and refusing a deck for a phrase's own target, are tried on small abilities. A keyword's name isn't checked for targets, so keep "target" out of those.
- **A deck's own phrases and labels keep their meaning,** even if they look like `any target` or like giving a keyword.
