// Finds which keywords a card has, gives and asks about.
import ./deck { Card }
import ./effects { Ability, Clause, clauses_in }
import ./keywords { Keyword, Naming }

// What the ability gives and asks about, whether or not a keyword is printed in place of that.
fn named_in(ability: Ability) -> List<Naming> {
  costs: List<Clause> = if ability.opening is :activate(own) { own } else { [] }
  in_phrases = (costs + clauses_in(ability.effects)).filter_map(clause => {
    (relation, name) = try clause.phrase.keyword
    Naming { relation, name, arguments: clause.objects }
  })

  asked = ability.terms().filter_map(term => term.asked_keyword())
  in_phrases + asked.map(name => Naming { relation: :asks, name })
}

// A card has the keywords that are printed in place of its effects. What a keyword that it gives
// goes on to give or ask about counts too. A card that only asks about a keyword doesn't do what
// that keyword does, so it's left to the caller whether to follow that definition.
pub fn of_card(
  card: Card,
  defined: [Frozen<Keyword>],
  follows_asking: Bool = false,
) -> List<Naming> {
  var found = card.rules.flat_map(rule => rule.named.filter(naming => naming.relation == :has))
  var pending = card.rules.flat_map(rule => named_in(rule.ability)), seen = Set<Naming>()
  while pending.pop() is some(naming) {
    if seen.has(naming) { continue }
    seen.add(naming)
    if naming.relation == :gives or follows_asking {
      pending.append(named_in(naming.general_use(defined).ability()))
    }

    found.push(naming)
  }

  found
}
