# Notes

## Rules that must always hold
1. Identical effects get identical rules text, whichever card they're on.
2. A keyword is used only when its whole definition matches.
3. The word "it" appears only when there's one thing it could mean.
4. Reminders may be dropped to fit a card, but rules text is never cut.
5. Shorter wording never changes the meaning: cards that do different things never read the same.
6. Making sheets never changes a file that holds anything but earlier sheets.
7. When a card comes back to a player or a thing, as with "that player" or "the targeted artifact", its words have one reading, the right one, or the deck is refused.
8. In one deck, an ability never goes by two names, and asking about a keyword never misses an ability that fits its definition.
9. Every keyword that a card's rules or reminders name has its reminder on that card, unless it's dropped for room.
10. `any target` never ends up where only a player or only a thing makes sense, even through a label or a keyword.
11. Where an `always` can be split, a card has the same keywords as if it had been typed already split. Two of a card's `always` are never joined.

## Other rules
These are the rules that neither SPEC.md nor README.md gives.

### Reading a deck
- Only a deck's first mistake is reported, whichever command reads it. Two cards, or two keywords, can't share a name, whatever its case. A deck's size has no limit but the one on `copies`.
- Lines end with LF or CR LF, and a line with any other break or control character in it is refused, even a comment. A label can't start with `#`.
- A deck's words, phrases and keywords can't contain "it" or "its". A card's name, type, cost and stats are free text.
- A description runs to the last type that it can reach, and the words before that are adjectives. Where one keyword's name starts with another's, the longest that fits the words is meant.
- A line is read without `any target` if a deck's own phrase, or a label called `any`, allows that. It's read without `with K` if it then fits a declared phrase or a keyword's parameters. Even after a subject that has one of those forms, a declared phrase wins over them, and over `gains K`, `loses K` and `has K`. Words that are read as a declared phrase name no keyword.
- An action that could be printed as a trait is refused, and the reverse, since neither `on play` nor `always` is printed. So is a keyword that could be printed as an action, a trait or another keyword, or whose last step could, as in "Once, draw a card". Case, "and", "then" and "may" make no difference. Only declared phrases are compared, and not `any target` or the forms for giving and asking.

### What effects mean
- Two effects are identical when they have the same steps in the same order. Labels, the order of adjectives and of costs, and whether a keyword was typed or spelled out make no difference. Reordered steps or options are different, and so are "draw 2" and "draw 1" twice.
- Each target is chosen once and separately, so two targets may be the same creature.
- The player who takes a `may` action decides on it. If a thing takes it, you decide. It's a mistake for `any target` or an `anyone` parameter to take one, since who decides would depend on what it is.

### Sentences
- A card always calls itself "this card", and an event's trigger always starts with "Whenever".
- "If …", "For each …" and the like cover the rest of their sentence, or else the list below them.
- Up to three steps with one subject are joined. Two lines that start with `each opponent` are two rounds of the table, so they aren't joined.
- "Can't", "don't", "are" and any verb that's declared with one form are never commands. "You" is said again between one of them and an ordinary verb, and "each creature" is never their object.
- A `<count>` of 1 is "a" or "an" before its noun, and otherwise "one", as in "the top one card" and "one or more". A phrase's own "a" before a slot becomes "an" where the word needs it.
- Adjectives that are also types are printed last, as in "enemy artifact creature". `with K` comes before "other than this card". Gaining and losing a keyword come last among an ability's costs.

### Coming back to a player or a thing
- "It" looks back only within one ability, and never means a player or `any target`. Any other noun but "turn", "start" and "end" rules it out, even "damage". So does `any target`, a word after the first in a keyword's name, or in a reminder, a parameter for a thing.
- Where a phrase's subject is also its object, a thing is "itself", and a player other than you is "themselves", even for a `player` parameter. `any target` and an `anyone` parameter may be either, so they're named again.
- The text says "that creature" or "that player" where nothing else could be meant. A loop's own is also "that creature", until something else that may be a creature is named, even if that was named before the loop too. Otherwise the text says "the targeted creature", "the triggering creature", "the second targeted creature", or for a loop's own, "the creature in question".
- Besides another of the same type, these rule out "that …". A creature doesn't rule out "that token", nor a card "that creature".
  - `any target` rules it out for every type, and in a reminder, a parameter does for every type that it could be.
  - The words "player", "opponent", "owner" and "controller" rule out "that player" and "that opponent", as in "the owner's hand".
  - A token rules it out for every other thing, even if it has just been created. A token is a thing with the type or the adjective `token`, the word "token" or "tokens" in a deck's words, or whatever fills a `<token>` slot.
  - Any other thing but this card rules out "that card". So does a type's name in a deck's words, as in "the target of a spell", but not a noun such as "life" or "counter".
  - The adjective "artifact" rules out "that artifact", whatever its case, as in "target artifact creature". By itself, as in "if target creature is artifact", it does so too, but doesn't rule out "it".
- Targets are counted by their printed type, from the top of the ability, through every option. One inside a keyword is counted after the keyword's arguments. An opponent counts among the players, and an artifact creature among the artifacts, but not the reverse. An artifact creature is recalled as a creature. `any target` isn't counted among any type.
- Under headings for both each artifact and each artifact creature, or both each player and each opponent, "the artifact in question" or "the player in question" is numbered from the outermost heading, as in "the first artifact in question".
- `any target` comes back as "that target". Once its ability has another target, it's "the first target", "the second target" and so on, counting targets of every kind. A "target" in a deck's words that isn't a phrase's own target, such as a Target token, makes a lone one "the chosen target". A reminder's parameters aren't counted, and don't rule out "that target".
- The name of a keyword that's given or asked about counts as a noun, and so do the words among its arguments. So it rules out "it", and a name such as Creature Bane rules out "that creature". What its definition mentions doesn't count, nor do its targets.
- The options above count against "it", "that creature" and "another", since a player reads them all. But an option of `choose one` is worded without them, and without their phrases' own targets, if it names nothing from before the choice, has no `other`, and there's at most one target in it and before the choice. A phrase's own target counts toward that only if it's the bare word "target" after the verb, and the option has `any target`.
- A phrase or a moment has its own target if it says "target" or "targets", in any case, even as its verb or next to punctuation, other than just after "the", "that", "this", "your" or "their". From that word on, no target may be named again, in an ability's text with keywords or spelled out, or in a keyword's definition. "It" names a target again, but "itself", "themselves" and a subject that's left out don't.

### Keywords
- Keywords are matched from first step to last. The longest wins, then the one with fewer parameters, then the first by name, even if the card was typed with another.
- A keyword never stands for just a cost or for the action on a `may` line, and can't take `a creature` as an argument.
- A description matches only the same description, so `any target` is neither `target creature` nor `target player`, and `target artifact` isn't `target artifact creature`. What a definition gives or asks about is compared by name, so "gains Scavenge" doesn't fit "gains Salvage 1", even if Scavenge is `Salvage 1`.
- A run of lines directly below a card's `always` that matches a keyword's whole `always` is split off, from first to last, and the longest wins. The run, the lines before it and the lines after it then each have their own `always`, for every command and rule. A whole `if` with its `else`, or a whole `for each`, may be part of a run, but the lines inside one are never split off. A keyword's definition is never split, and nor is an `always` with a target, other than a phrase's own.
- A card has a keyword under the name that's printed, and gives it under the name that's typed. The arguments are part of that name, so if `Price 1 2` and `Price 2 1` stand for the same costs, a deck that has or gives both is refused. A deck that breaks rule 8 is refused at the later of the two cards. Just the keywords that cards' rules or reminders name count, even through another keyword's definition.
- A given keyword's arguments are printed as they are after the keyword by itself, as in "gains Price 1 and 2". A keyword that's given or asked about gets a reminder such as `(A card with Salvage 2 has "Whenever this card dies, draw two cards.")`.
- Asking about Salvage and having `Salvage 2` get a reminder each, since their arguments differ. A keyword's reminder comes before those of the keywords in its arguments.
- If Mentor gives Elusive, a card that only asks about Mentor isn't listed in the glossary as giving Elusive, though its reminders name Elusive.

### Sheets
- A card gets the largest type, from 9 points down to 6, that its rules fit in. If they don't fit at 6, no sheets are made and the card is named. Reminders take what's left, in order, and `sheets` says which cards lost any. A word is never split, so one that's too wide for the card is refused.
- A page of sheets is known by its exact bytes up to and including `</title>`, so that start can never change. A link is judged by the file that it leads to, and a file that can't be read isn't replaced.
- The output file is judged after the deck, so a problem with the deck, or an output file that is the deck, gives exit code 1 first.
- /dev/stdout and /dev/stderr, or their numbers in /dev/fd or /proc/self/fd, are devices even where the shell has sent them to a file, so `>> log` adds to the log.
