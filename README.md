# cardtext

cardtext writes the rules text for prototype cards, so that a playtest isn't lost to cards that say the same thing in three different ways. You describe what each card does in a deck file, and the program words it the same way every time. It spots your keywords, adds reminders where there's room, and makes sheets to cut out, a glossary and a reference list.

## Your first deck

Build the program by running `stet build` in this folder, which writes `tmp/main`. Then save this deck as `first.cards`:

```
keyword Drain N:number
  each opponent loses N life
  you gain N life

card Crypt Leech
  type Creature
  cost 3
  stats 1/3
  copies 2
  when self attacks
    self gets +1/+0 until end of turn
    may you discard 1 card
      each opponent loses 2 life
      you gain 2 life

card Study
  type Spell
  cost 1
  on play
    you draw 2 cards
```

Run `tmp/main text first.cards` to see each card's text. Crypt Leech never mentions Drain, but the program finds it there:

```
Crypt Leech
  Whenever this card attacks, it gets +1/+0 until end of turn. You may discard a card. If you do, Drain 2.
  (Drain 2: Each opponent loses 2 life. You gain 2 life.)

Study
  Draw two cards.
```

To print the cards, run `tmp/main sheets first.cards first.html`. Open first.html in a browser, print it at 100% on A4 or Letter paper, and cut along the lines. Each sheet holds nine cards of 63 × 88 mm. A crowded card may lose its reminders, but its rules are never cut.

There are three more commands:
- `tmp/main glossary first.cards` explains each keyword, and lists the cards that use it.
- `tmp/main reference first.cards` prints every card, both with keywords and without them.
- `tmp/main words` prints the words and phrases that every deck starts with.

If a deck has a mistake, the program tells you the line and what's wrong with it. For a larger deck to copy from, see [examples/embers.cards](examples/embers.cards).

## Writing cards

Indent each line below the one that it belongs to. A line that starts with `#` is a comment. A card's `type`, `cost`, `stats` and `copies` (from 1 to 999) are optional, and it may have any number of abilities. There are five kinds of ability:

| An ability starts with | And below it go |
|-|-|
| `on play` | effects |
| `when EVENT`, as in `when another creature dies` | effects |
| `at MOMENT`, as in `at the end of your turn` | effects |
| `activate` | costs, as in `cost you pay 2 gold`, and then effects |
| `always` | traits, as in `self can't block`, which may be inside `if` and `for each` |

The `words` command lists the events, moments, traits, actions and conditions. Each effect is one of these:

| You write | And it means |
|-|-|
| `you draw 2 cards` | This action happens. |
| `if CONDITION` | What's below happens if the condition holds, and otherwise what's below an `else` after it. |
| `may ACTION` | The action is optional. What's below happens if it's taken, and an `else` if it isn't. |
| `for each enemy creature as foe` | What's below happens once for each of them. |
| `repeat 3` | What's below happens three times. |
| `choose one` | The player picks among the `option` lines below, each of which has effects below it. |
| `target creature as victim` | Later lines can call this target `victim`. A loop's targets are named above the loop. |
| `Drain 2` | This is the same as typing out the keyword's definition. |

To name a player or a thing, write `you`, or `self` for this card. For any other, write `target`, `each` or `a`, then any adjectives, and then a type, `player` or `opponent`, as in `target enemy creature`. The word `other` leaves out this card. For a target that may be either a player or a thing, write `any target`.

To come back to a target, an `each`, or the `a` in a trigger, label it with `as`, as in `when a creature as visitor enters`. Labels aren't printed. The program picks words such as "it", "that creature" or "the second targeted creature" for you.

## Adding keywords and words

A keyword stands for a run of effects, as Drain does, or for one whole ability. Its definition may use the keywords above it. Each parameter is a capitalized name and a kind, which is `number`, `thing`, `player`, `anyone`, `bonus` (as in +1/+1), or a word list such as `resource`.

Your own words and phrases go in the deck file, in the form that `words` prints. A word that isn't declared is refused, so "life" can't become "health" on one card. A bar separates a word's two forms. A `<number>` is printed as 2, and a `<count>` as "two".

```
words resource mana coin|coins
words type ship
action <player> roll|rolls <count> die|dice
event <thing> sink|sinks
```

## What's proved, and what's tested

A proof covers every input, and a test covers only those that it tries. Each proof here covers one stage of the work, and holds whenever that stage finishes. Reading the deck file, passing one stage's answer to the next, and printing the result are only tested, except where this list says otherwise.

These things are proved:
- **A keyword is picked only if its whole definition matches.** The card has the same steps in the same order, and for a whole ability, the same trigger or costs. No effect is lost or reordered, and the arguments are of the right kinds. A target that the keyword hides is just as the definition describes, and isn't an argument, another hidden target or used elsewhere in the ability. That a keyword is spotted wherever it applies is only tested.
- **Splitting an `always` loses no trait,** and doesn't reorder any or move one out of its `if` or `for each`. That it's split in the right places, so that a card has the same keywords as with several, is only tested, on every list of up to four traits from a set of six.
- **`any target` never goes where only a player or only a thing makes sense.** It's proved that a slot or an argument takes it only if that's for `anyone`, both when a line is read and when a keyword is spotted. When a line is read, the same goes for its label and for an `anyone` parameter. That it stays in such slots when a typed keyword is spelled out, and that it's accepted wherever it may go, are only tested.
- **"It" has only one thing that it could mean.** The program keeps a list of what an ability has mentioned. It's proved that a thing is called "it" exactly when it's the only thing or noun on that list, and that naming a thing adds it. `any target` counts as a thing there, but is never "it". That other nouns and keywords get onto the list, when an option of `choose one` may ignore the options above it, and the use of "itself" are only tested.
- **Each keyword in a card's rules or reminders gets a reminder on that card,** before any are dropped for room. That's proved for the keywords that the program lists as it writes the card. That it lists them all, that each reminder has the right words and arguments, and that one is dropped only for lack of room are only tested.
- **Rules text is never cut.** Every card is laid out with every word of its rules, in order, or else no sheets are made. That a card with room for its rules is accepted is only tested.
- **Text stays inside its card's margins, and each card inside its sheet,** by the program's own measure of the text. That every row gets drawn, clear of the others, and that a sheet fits the paper, are only tested, by reading the page back. No test opens it in a browser.
- **`sheets` replaces a file only if it was seen to be empty or to begin as a page of sheets does,** and the program changes files in no other way. Anything that you've added to such a page is lost with it, and so is what another program writes there meanwhile. Standard output and error go wherever the shell sent them. Recognizing those two and earlier pages, and following links, are only tested.

These things are checked on every deck, which is refused if it fails:
- **No two cards that do different things have the same rules text,** word for word, and nor do any two abilities. It's proved that such a deck is refused. Cards in different decks aren't compared. Refusing a phrase or a keyword that's merely misleading is only tested, and doesn't catch every one.
- **No ability goes by two names, and asking about a keyword misses no ability that fits its definition.** It's proved that a deck is refused if the keywords found on its cards conflict in either way. Finding those keywords, working out what each stands for, and noticing that an ability fits a definition are only tested. The known limits below give one case that's missed.

These things are only tested:
- **Identical effects get identical text.** That's tried on four sets of over 10,000 small abilities, each typed in two ways. They cover nested effects, triggers, costs, traits, adjectives, giving and asking about keywords, and `any target`.
- **"That creature", "the second target" and the like have one reading.** That's tried after every run of up to five mentions, from several mixes of players, owners, creatures, artifacts, tokens, cards and `any target`. "Themselves", and refusing a deck for a phrase's own target, are tried on small abilities.
- **A deck's own phrases and labels keep their meaning,** even if they look like `any target` or like giving a keyword.

## Finer points

You won't need these for a first deck. [NOTES.md](NOTES.md) has the rest of the rules.

### Giving a keyword, and asking about one
If a keyword stands for a whole ability, a card can give it, take it away or ask about it. So can the definition of a later keyword, which may pass its parameters on.

| To | Write | As in |
|-|-|-|
| give it for a turn | the action `THING gains K until end of turn` | `target creature gains Salvage 2 until end of turn` |
| give it below `always` | the trait `THING has K` | `each other creature has Elusive` |
| take it away | the action `THING loses K until end of turn` | `target creature loses Salvage until end of turn` |
| check for it | the condition `THING has K` | `if prey has Elusive` |
| pick things by it | one `with K` or `without K` after a thing's type | `target creature with Elusive as prey` |

The first two take the keyword's arguments, and the others ask by its name alone. The card gets a reminder, and the glossary lists it after "Given by" or "Asked about by". For a card that always has Elusive itself, write `Elusive` on a line of its own, since `self has Elusive` is refused directly below `always`.

One ability can't have two names. If Scavenge is defined as `Salvage 1`, a card that's typed with `Salvage 1` prints "Scavenge". The deck is then refused if a card gives `Salvage 1` or asks about Salvage.

### Traits that share an `always`
A keyword is found among the other traits below a card's `always`, which is then split around it. Two of a card's `always` are never joined, so keep a keyword's lines together below one.

### `any target`
`any target` goes in an `<anyone>` slot, as a keyword's `anyone` argument, or on a line by itself. It may have a label, but no adjectives, `other` or `with K`. Where just a player or just a thing is wanted, it's a mistake, and so is its label.

### A word that's both an adjective and a type
After `words adjective artifact`, you can write both `target artifact` and `target artifact creature`. An artifact creature counts among the artifacts, so a card may say "the second targeted artifact".

### Phrases of your own
A line that fits a phrase of your own keeps that meaning. So if you declared a phrase to imitate `any target` or one of the keyword forms above, delete it to get the real thing.

Give a phrase a slot for its target, as in `freeze|freezes <thing>`. If it chooses targets in its own words, as `freeze|freezes target creature` does, the program can't count them. It then refuses any ability that goes on to name a target again.

A phrase or a keyword is refused if players could take it for something else, as with `keyword Draw a card`, or an action that reads as a trait. For a lasting bonus that's given once, declare `action <thing> get|gets <bonus> permanently`.

### Files and exit codes
`sheets` replaces a file only if it's empty or is an earlier page of sheets, whatever it's called. It leaves any other file as it was, and exits with 2. The exit code is 1 for a problem with the deck, and 2 for one with a file or the command line.

## Known limits
- "A" and "an" go by spelling, so they can be wrong, as in "a 18" and "an UFO".
- A deck's own phrase can get a singular where it needs a plural, as in "two creature".
- A target that's hidden in a keyword counts in "the second targeted creature", though only the reminder shows it.
- In "Zap target creature with Salvage 2", the 2 may be Zap's and not Salvage's.
- `any target` is one chosen target, even in a trigger, a condition or a line with `each`.
- `words type Creature` makes a second type beside "creature".
- Only "player", "opponent", "owner" and "controller" are known to mean a player. After a word such as "defender" in a phrase of your own, a card may still say "that player" of someone else.
- A keyword's name isn't checked for "target", so keep that word out of your keywords' names.
- No name is banned for looking like the program's own words, so those are yours to avoid. `keyword Choose X:thing` prints "Choose target creature", just as naming a target does, and a parameter called `You` gives a reminder such as "You draws a card".
- A keyword inside a definition is compared by name. So if `Tutor N` is "each token has Salvage N" and Scavenge is `Salvage 1`, "with Tutor" misses "each token has Scavenge", and the deck isn't refused.

## Changing the program
A deck file passes through these modules in src/:
1. outline.stet reads its lines, and vocabulary.stet its words and phrases. abilities.stet and clauses.stet read the cards and keywords into the types in effects.stet.
2. spotting.stet finds the keywords, and wording.stet writes the English. It asks mentions.stet what to call each thing, and agreement.stet for plurals and articles.
3. deck.stet runs those stages, and refuses what lookalikes.stet, own_targets.stet, aliases.stet and clashes.stet find.
4. card_text.stet adds the reminders. listings.stet makes the plain text, and layout.stet and sheets.stet make the sheets.

Each .tests file is named for the module or the subject that it tests, and helpers.tests has what they share. Run `stet test` as you work. A change has to pass `stet prove --thorough`, and then `stet test --thorough --scripts`.
