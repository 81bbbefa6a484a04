// Makes a phrase's nouns agree with its numbers, and decides where it has an article.
import ./effects { Clause }
import ./english
import ./vocabulary { Phrase }

// What's printed for one part of a phrase.
pub type Piece =
  | words(Text)
  | article                                // "a" or "an", to suit the next piece
  | object(index: Int, is_singular: Bool)  // one of the clause's objects

// Whether a count of one in this part can be "a", as in "draw a card". "One" is never wrong, so
// it's left for anything doubtful, such as "the top one card" and "one or more cards".
fn allows_article(phrase: Phrase, at: Int) -> Bool {
  for part in phrase.parts[..at] {
    if part is :their or (part is :fixed(word) and english.is_determiner(word.plain)) {
      return false
    }
  }

  for part in phrase.parts[at + 1..] {
    match part {
      :fixed(word) if english.refuses_article(word.plain) => return false
      :fixed(word) => if word.plain != word.inflected { return true }
      :slot(:word(_) | :bonus) => return true
      :slot(_) | :their => return false
    }
  }

  false
}

// A piece for each of the phrase's parts. A noun agrees with the last number or article before it,
// or else is plural.
pub fn pieces(clause: Clause) -> List<Piece> {
  phrase = clause.phrase.value
  var found = List<Piece>(), next_object = 0, is_singular = false
  for at, part in phrase.parts {
    match part {
      :their => found.push(:words(clause.subject.possessive()))
      :fixed(word) => {
        if english.is_article(word.plain) { is_singular = true }
        found.push(
          if phrase.is_open_article(at) { :article } else { :words(word.pick(is_singular)) }
        )
      }
      :slot(slot) => {
        term = clause.objects[next_object]
        if slot is :number | :count { is_singular = term == :number(1) }
        found.push(match (slot, term) {
          (:count, :number(1)) if allows_article(phrase, at) => :article
          (:count, :number(count)) => :words(english.cardinal(count))
          else => :object(next_object, is_singular)
        })

        next_object += 1
      }
    }
  }

  found
}
