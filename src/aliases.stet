// Finds an ability that goes by a second name. Players go by names, so they'd think that "with
// Salvage" misses a card that says "Scavenge", even if Scavenge is defined as `Salvage 1`.
import ./dealings
import ./deck { Card }
import ./effects { Ability }
import ./keywords { Keyword, Naming, Use }
import ./spotting

// A keyword for a whole ability, and the first card that names it like this, by its place.
pub data Sighting { card: Int, is_asked: Bool, use: Use, ability: Ability }

pub fn sightings(cards: [Card], defined: [Frozen<Keyword>]) -> List<Sighting> {
  var found = List<Sighting>(), seen = Set<Naming>()
  for at, card in cards {
    // A card that asks about a keyword shows the names in its definition too, in a reminder.
    for naming in dealings.of_card(card, defined, follows_asking: true) {
      if seen.has(naming) { continue }
      seen.add(naming)
      use = naming.general_use(defined)
      if use.keyword.opening is none { continue }
      ability = keywords.renumbered(use.ability())
      found.push(Sighting { card: at, is_asked: naming.relation == :asks, use, ability })
    }
  }

  found
}

spec fn has_one_name(first: Sighting, second: Sighting) -> Bool {
  if not first.is_asked and not second.is_asked and first.ability == second.ability {
    first.use.keyword.name == second.use.keyword.name
      and first.use.arguments == second.use.arguments
  }
}

// Whether asking about the first would miss the second, which is had or given.
fn misses(question: Sighting, other: Sighting) -> Bool {
  question.is_asked
    and not other.is_asked
    and question.use.keyword.name != other.use.keyword.name
    and spotting.keyword_for(other.ability, [question.use.keyword]) is not none
}

pub spec fn are_clear(all: [Sighting]) -> Bool {
  every first in all {
    every second in all { has_one_name(first, second) and not misses(first, second) }
  }
}

// The first is a keyword that's asked about and would miss the second, or else another name for it.
pub data Alias { first: Sighting, second: Sighting }

pub fn find(all: [Sighting]) -> Alias? {
  claim (result is none) == are_clear(all)

  var first_with = Map<Ability, Int>()
  for at, second in all {
    invariant every ability, seen in first_with {
      0 <= seen < at and not all[seen].is_asked and all[seen].ability == ability
    }

    invariant every earlier in all[..at] {
      earlier.is_asked
        or (first_with.get(earlier.ability) is some(seen)
          and all[seen].use.keyword.name == earlier.use.keyword.name
          and all[seen].use.arguments == earlier.use.arguments)
    }

    if second.is_asked { continue }
    first = all[first_with.get_or_insert(second.ability, at)]
    if first.use.keyword.name != second.use.keyword.name
        or first.use.arguments != second.use.arguments {
      return Alias { first, second }
    }
  }

  for first in all {
    if not first.is_asked { continue }
    if all.first_where(other => misses(first, other)) is some(second) {
      return Alias { first, second }
    }
  }

  none
}
