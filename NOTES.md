# Notes

## Open questions
- **When are two effects identical?** Here, when they have the same steps in the same order. Labels, the order of adjectives and of costs, and whether a keyword was typed or spelled out make no difference. Reordered steps or options count as different, and so do "draw 2" and "draw 1" twice, since a game may tell them apart.
- **What if the rules alone don't fit on a card?** The type shrinks as far as 6 points. Past that, no sheets are made and the card is named, since a deck with a card missing would spoil a playtest.

## Rules that must always hold
1. Identical effects get identical rules text, whichever card they're on.
2. A keyword is used only when its whole definition matches.
3. The word "it" appears only when there's one thing it could mean.
4. Reminders may be dropped to fit a card, but rules text is never cut.
5. Shorter wording never changes the meaning: cards that do different things never read the same.
