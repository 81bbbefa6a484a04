# Reviews

## 2027-01-09, after `any target` (3f4b851)

Tried by hand: `any target` in every kind of slot, with labels, keywords, loops and options; a deck's own phrases beside the standard ones; odd names, numbers and unfinished lines; and sheets sent to links, folders, devices and the deck itself. Of 30,000 random abilities, none panicked, the 29,709 that were accepted made one deck with no clash, and the 32 that I read were right. 5,000 cards with 1,000 keywords and 1,000 phrases take 8 s. I didn't open the sheets in a browser.

### Bugs, worst first
Each was seen with `tmp/main text`, which exits with 0 and gives no warning.

**1. After a phrase with two targets, `any target` gets the wrong number.**

    action <player> tap|taps <count> target creature|creatures
    card Storm
      on play
        you tap 2 target creatures
        self deals 1 damage to any target as victim
        you put a poison counter on victim

- Printed: "Tap two target creatures. This card deals 1 damage to any target. You put a poison counter on **the second target**."
- Right: "the third target", or other words that can only mean the victim. README.md counts targets of every kind, and rule 7 in NOTES.md wants one reading, the right one. As printed, a player poisons one of the tapped creatures.
- With `action <thing> deal|deals <number> damage to two targets`, those two aren't counted at all. After that step and `you tap target creature`, the victim is "the second target", and should be the fourth.

**2. After a phrase that says "target creature", "the first targeted creature" is the wrong creature.**

    action <player> freeze|freezes target creature
    card Swap
      on play
        you freeze target creature
        you tap target creature as first
        you untap target creature as second
        you destroy first

- Printed: "Freeze target creature, then tap target creature, then untap target creature. Destroy **the first targeted creature**."
- Right: "the second targeted creature", since targets are counted from the top of the ability (NOTES.md, and rule 7). As printed, a player destroys the frozen creature and not the tapped one.
- With one labeled target after the phrase, it has two readings: "Freeze target creature, then untap target creature. **The targeted creature** gets +1/+1 until end of turn."
- These decks have no `any target`, so rule 11 says that their text can't change. The owner has to say whether rule 7 or rule 11 gives way.

**3. "A" and "an" are wrong before 11, 18 and some words.** This one is only cosmetic.

    event <player> roll|rolls a <number>
    words token UFO X-Wing
    card Lucky
      when you roll an 18
        you create a UFO token
        you create an X-Wing token

- Printed: "Whenever you roll **a 18**, create **an UFO** token, then create **a X-Wing** token." Also "a 11", "an Ewe" and "an Ukulele".
- Right: "an 18", "a UFO" and "an X-Wing", as they were typed. NOTES.md says that "a" becomes "an" where the word needs it.

### For the owner to decide
These follow the ticket, README.md or NOTES.md, but could mislead a player.

1. **Asking can miss an ability that does the same thing.** With `Scavenge` defined as `Salvage 1`, and `Tutor N` as "each token has Salvage N", a deck with both "Each token has Scavenge." and "Destroy target creature with Tutor." is accepted. The first card does just what `Tutor 1` does, but doesn't say Tutor. NOTES.md allows this, though its rule 8 says "never misses".
2. **A keyword can read as the program's own words.** With `keyword Choose X:thing` defined as `you banish X`, one deck has "Choose target creature. Tap it.", which banishes, and "Choose target creature. Twice in a row, tap it.", which doesn't. Only the reminder tells them apart, and that may be dropped.
3. **A keyword's number can seem to belong to `with K`.** With `keyword Zap X:thing N:number` defined as `self deals N damage to X`, the line `self deals 2 damage to target creature with Salvage` is shortened to "Zap target creature with Salvage 2."
4. **`any target` doesn't always read as one chosen target.** "Each creature deals 1 damage to any target." means one target for all of them, and "If any target is damaged, …" means a target that's chosen there. Neither gets "Choose any target." first.
5. **A phrase that only mentions a target is counted as choosing one.** With `event <thing> become|becomes a target`, a card's only target is the second: "Whenever this card becomes a target, this card deals 1 damage to any target. You put a poison counter on the second target."

## 2027-01-09, a second look (4176894)

This looked where the review above didn't: wording from the standard phrases alone, reminders, the glossary and the reference list, names in other scripts or with HTML in them, a write that's cut short, eight `sheets` at once to one file, and abilities of 600 steps or 200 levels.

I also ran 10,000 random abilities without the form `any target`, in decks whose own phrases say those words. None panicked. The 9,695 that were accepted gave the same output as before the ticket (ac8cf4a) from all four commands, and the same text with keywords typed or spelled out. All but 8 fitted a card, and had every word of their rules on the sheet. I read 45. This machine has no browser, so the sheets still haven't been seen in one.

### Bugs, worst first
Each was seen with `tmp/main text`, which exits with 0 and gives no warning. Bugs 1 and 2 need no phrase of the deck's own. All three are in decks with no `any target`, so as with bug 2 above, mending them needs rule 11 to give way.

**1. When each player does something to themselves, "that player" reads as an earlier player.**

    card Plague
      on play
        target player draws a card
        each player as p puts a poison counter on p

- Printed: "Target player draws a card. Each player puts a poison counter on **that player**."
- Right: "on themselves", or other words that can't mean the target. Rule 7 wants one reading, the right one. As printed, the target gets all the counters, where each player should get one. That's the very effect that the program prints as "Each player puts a poison counter on the targeted player."
- After a trigger, `each player as p removes a poison counter from p` gives "Whenever a player draws a card, each player removes a poison counter from **that player**."
- Below `for each opponent`, it gives "For each opponent, each player puts a poison counter on **that player**."

**2. After "the owner's hand", "that player" reads as the owner.**

    card Recoil
      on play
        target player as friend draws a card
        you return target creature to the owner's hand
        friend gains 3 life

- Printed: "Target player draws a card. You return target creature to the owner's hand. **That player** gains 3 life."
- Right: "The targeted player gains 3 life." The owner is a player too, and the last one named, so there are two readings (rule 7). As printed, the life goes to the creature's owner.
- It's the same after a trigger: "Whenever a player draws a card, you return target enemy creature to the owner's hand. **That player** draws two cards."

**3. A deck's own phrase can get a singular where it needs a plural.** This one is only cosmetic.

    action <player> sacrifice|sacrifices <count> <type>
    action <player> trade|trades a card for <resource>
    card Feast
      on play
        you sacrifice 2 creature
        you trade a card for points

- Printed: "Sacrifice **two creature**, then trade a card for **point**."
- Right: "two creatures" and "for points". The deck can't supply the first: `you sacrifice 2 creatures` is refused, and so is `words type creature|creatures`.

### For the owner to decide
These follow README.md or NOTES.md, but could mislead a player.

1. **A target that's hidden in a keyword is counted.** With `Snipe` defined as `self deals 1 damage to target creature`, a card reads "Snipe. Tap target creature, then untap target creature, then destroy the second targeted creature." That means the tapped one, but a player who counts what's printed destroys the untapped one. Only the reminder shows Snipe's target, and that may be dropped.
2. **Two traits below one `always` lose their keyword.** With `Elusive` defined as `self can't be blocked` below `always`, a card with that line and `self can't block` below one `always` prints "This card can't be blocked and can't block." So "Destroy target creature with Elusive" misses it, and the deck is accepted. With an `always` for each line, the card does the same and has Elusive.
3. **Types are taken never to overlap, though a creature is a card, and a token may be a creature.** "Whenever you play a card, return target creature to the owner's hand, then banish that card." means the card that was played. "Tap target creature, then create a Soldier token. That creature gets +1/+1 until end of turn." means the tapped one.
4. **A type can be declared again in another case.** After `words type Creature`, the two are counted apart: "Tap target Creature, then untap target creature, then destroy the targeted creature."
