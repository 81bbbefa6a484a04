# Notes

## Open questions
- **When are two effects identical?** Here, when they have the same steps in the same order. Labels, the order of adjectives and of costs, and whether a keyword was typed or spelled out make no difference. Reordered steps or options count as different, and so do "draw 2" and "draw 1" twice, since a game may tell them apart.
- **What if the rules alone don't fit on a card?** The type shrinks as far as 6 points. Past that, no sheets are made and the card is named, since a deck with a card missing would spoil a playtest.
- **What if a deck's own words would make different things read the same?** The deck is refused, and its author rewords it. The program could instead add words, such as "When you play this card", but no such wording would be safe from a deck's own phrases either.

## Rules that must always hold
1. Identical effects get identical rules text, whichever card they're on.
2. A keyword is used only when its whole definition matches.
3. The word "it" appears only when there's one thing it could mean.
4. Reminders may be dropped to fit a card, but rules text is never cut.
5. Shorter wording never changes the meaning: cards that do different things never read the same.

## Other rules
- A card always calls itself "this card", and an event's trigger always starts with "Whenever".
- "It" looks back only within one ability, and never means a player. Any other noun rules it out, even "damage", and so does a word after the first in a keyword's name, or in a reminder, a parameter for a thing. "Itself" always means the subject of its clause.
- A deck's words, phrases and keywords can't contain "it" or "its". A card's name, type, cost and stats are free text.
- Where "that creature" could mean two things, the text says "the targeted creature", "the triggering creature", "the second targeted creature", or for a loop's own, "the creature in question". A target inside a keyword is counted too.
- Each target is chosen once and separately, so two targets may be the same creature.
- "If …", "For each …" and the like cover the rest of their sentence, or else the list below them.
- Up to three steps with one subject are joined. Two lines that start with `each opponent` are two rounds of the table, so they aren't joined.
- The player who takes a `may` action decides on it. If a thing takes it, you decide.
- Keywords are matched from first step to last. The longest wins, then the one with fewer parameters, then the first by name, even if the card was typed with another.
- A keyword never stands for just a cost or for the action on a `may` line, and can't take `a creature` as an argument.
- A card gets the largest type, from 9 points down, that its rules fit in. Reminders take what's left, in order, and `sheets` says which cards lost any. A word is never split, so one that's too wide for the card is refused.
- An action that could be printed as a trait is refused, and the reverse, since neither `on play` nor `always` is printed. So is a keyword that could be printed as an action, a trait or another keyword, or whose last step could, as in "Once, draw a card". Case, "and", "then" and "may" make no difference.
- A deck is refused if two of its cards, or two of its abilities, do different things and would still read the same. Each deck is judged by itself.
- Only a deck's first mistake is reported. Two cards, or two keywords, can't share a name, whatever its case.
