# Notes

## Rules that must always hold
1. Identical effects get identical rules text, whichever card they're on.
2. A keyword is used only when its whole definition matches.
3. The word "it" appears only when there's one thing it could mean.
4. Reminders may be dropped to fit a card, but rules text is never cut.
5. Shorter wording never changes the meaning: cards that do different things never read the same.
6. Making sheets never changes a file that holds anything but earlier sheets.
7. When a card comes back to a player or a thing, as with "that player" or "the targeted artifact", its words have one reading, the right one, or the deck is refused.
8. In one deck, an ability never goes by two names, and asking about a keyword never misses an ability that fits its definition.
9. Every keyword that a card's rules or reminders name has its reminder on that card, unless it's dropped for room.
10. `any target` never ends up where only a player or only a thing makes sense, even through a label or a keyword.
11. Where an `always` can be split, a card has the same keywords as if it had been typed already split. Two of a card's `always` are never joined.

## Other rules
- Two effects are identical when they have the same steps in the same order. Labels, the order of adjectives and of costs, and whether a keyword was typed or spelled out make no difference. Reordered steps or options are different, and so are "draw 2" and "draw 1" twice.
- A card always calls itself "this card", and an event's trigger always starts with "Whenever".
- "It" looks back only within one ability, and never means a player or `any target`. Any other noun but "turn", "start" and "end" rules it out, even "damage", and so does a word after the first in a keyword's name, or in a reminder, a parameter for a thing. "Itself" always means the subject of its clause.
- Where a player other than you is a phrase's subject and also its object, the object is "themselves", even for a `player` parameter. `any target` and an `anyone` parameter may be things, so they're named again.
- A deck's words, phrases and keywords can't contain "it" or "its". A card's name, type, cost and stats are free text.
- Where "that creature" could mean two things, the text says "the targeted creature", "the triggering creature", "the second targeted creature", or for a loop's own, "the creature in question". In a reminder, a parameter may be one of the two.
- Targets are counted from the top of the ability, through every option. A target inside a keyword is counted too, after the keyword's arguments. An opponent counts among the players, but not the reverse.
- `any target` may be of any type, so it rules out "it", "that creature" and "that player" for the others. It isn't counted in "the second targeted creature" or "the second targeted player".
- Once its ability has another target, so that "that target" could mean either, `any target` is called "the first target", "the second target" and so on.
- "The second target" counts targets of every kind. A "target" in a deck's words that isn't a phrase's own target, such as a Target token, makes a lone `any target` "the chosen target". A reminder's parameters aren't counted, and don't rule out "that target".
- A phrase's own target may be its verb, in any case, or next to punctuation, and a moment may have one too. It counts from that word on, so a slot before it may name a target again, and one after it may not. "It" names a target again, but "itself", "themselves" and a subject that's left out don't. A keyword's name has no target of its own.
- What counts as a token, and so rules out "that creature": a thing with the type or the adjective `token`, the word "token" or "tokens" in a deck's words, and whatever fills a `<token>` slot, as in "summon a Soldier". A type's name in a deck's words, as in "the target of a spell", is a thing that rules out "that card". Other nouns, such as "life" and "counter", aren't.
- A loop's own is "that creature" only until something else that may be a creature is named, even if that was named before the loop too.
- An artifact creature counts among the artifacts, even if the adjective's case differs, but is recalled as a creature. A plain artifact doesn't count among the creatures. An adjective by itself, as in "if target creature is artifact", rules out "that artifact" but not "it".
- Under headings for both each artifact and each artifact creature, "the artifact in question" is numbered from the outermost heading, as in "the first artifact in question". So is "the player in question" under headings for both each player and each opponent.
- The options above count against "it", "that creature" and "another", since a player reads them all. But an option of `choose one` is worded without them if it names nothing from before the choice, has no `other`, and there's at most one target in it and before the choice. A phrase's own target counts toward that only if it's the bare word "target" after the verb, and the option has `any target`.
- Each target is chosen once and separately, so two targets may be the same creature.
- "If …", "For each …" and the like cover the rest of their sentence, or else the list below them.
- Up to three steps with one subject are joined. Two lines that start with `each opponent` are two rounds of the table, so they aren't joined.
- "Can't", "don't", "are" and any verb that's declared with one form are never commands. "You" is said again between one of them and an ordinary verb, and "each creature" is never their object.
- A `<count>` of 1 is "a" or "an" before its noun, and otherwise "one", as in "the top one card" and "one or more". A phrase's own "a" before a slot becomes "an" where the word needs it.
- The player who takes a `may` action decides on it. If a thing takes it, you decide. It's a mistake for `any target` or an `anyone` parameter to take one, since who decides would depend on what it is.
- Keywords are matched from first step to last. The longest wins, then the one with fewer parameters, then the first by name, even if the card was typed with another.
- A whole `if` with its `else`, or a whole `for each`, may be part of a run below `always`. A phrase's own target doesn't stop an `always` from being split.
- A keyword never stands for just a cost or for the action on a `may` line, and can't take `a creature` as an argument.
- The name of a keyword that's given or asked about counts as a noun, and so do the words among its arguments. So it rules out "it", and a name such as Creature Bane rules out "that creature". What its definition mentions doesn't count, nor do its targets.
- A given keyword's arguments are printed as they are after the keyword by itself, as in "gains Price 1 and 2". Where one keyword's name starts with another's, the longest that fits the words is meant.
- `with K` comes before "other than this card". Gaining and losing a keyword come last among an ability's costs.
- When a definition is matched, what it gives or asks about is compared by name. So "gains Scavenge" doesn't fit a definition that says "gains Salvage 1", even if Scavenge is `Salvage 1`. If `Tutor N` is "each token has Salvage N", "with Tutor" passes over "each token has Scavenge", and the deck isn't refused for that.
- If Mentor gives Elusive, a card that only asks about Mentor isn't listed in the glossary as giving Elusive. Elusive does count under the rule of one name, since the card's reminders show it.
- A keyword's arguments are part of its name. If `Price 1 2` and `Price 2 1` stand for the same costs, a deck that has or gives both is refused.
- A line that fits a declared phrase, or a keyword's parameters, with no `with K` is read that way. A declared phrase also wins over `gains K`, `loses K` and `has K`, even after a subject with `with K`. Such a line names no keyword.
- A line that can be read without the form `any target`, by a deck's own phrase or with a label called `any`, is read that way. A declared phrase also wins after `any target` as the subject.
- The forms for giving and asking, and `any target`, don't make any declaration misleading. A deck is still refused if two of its abilities come to read the same.
- Asking about Salvage and having `Salvage 2` get a reminder each, since their arguments differ. A keyword's reminder comes before those of the keywords in its arguments.
- A deck that gives an ability two names, or asks in a way that would miss one, is refused at the later of the two cards. Keywords that no card's rules or reminders name don't count.
- A card gets the largest type, from 9 points down to 6, that its rules fit in. If they don't fit at 6, no sheets are made and the card is named. Reminders take what's left, in order, and `sheets` says which cards lost any. A word is never split, so one that's too wide for the card is refused.
- A page of sheets is known by its exact bytes up to and including `</title>`, so that start can never change. A link is judged by the file that it leads to, and a file that can't be read isn't replaced.
- OUT is judged after the deck, so a problem with the deck, or an OUT that is the deck, gives exit code 1 first.
- /dev/stdout and /dev/stderr, or their numbers in /dev/fd or /proc/self/fd, are devices even where the shell has sent them to a file, so `>> log` adds to the log.
- An action that could be printed as a trait is refused, and the reverse, since neither `on play` nor `always` is printed. So is a keyword that could be printed as an action, a trait or another keyword, or whose last step could, as in "Once, draw a card". Case, "and", "then" and "may" make no difference.
- A deck is refused if two of its cards, or two of its abilities, do different things and would still read the same. Each deck is judged by itself.
- No name is banned for looking like the program's own words, so `keyword Choose X:thing` and a parameter called `You` are allowed.
- `copies` goes from 1 to 999, and anything else is a mistake in the deck for every command. There's no other limit on a deck's size.
- A label can't start with `#`. Lines end with LF or CR LF, and a line with any other break or control character in it is refused, even a comment.
- Only a deck's first mistake is reported. Two cards, or two keywords, can't share a name, whatever its case.
