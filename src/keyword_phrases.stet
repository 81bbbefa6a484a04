// The phrases that name a keyword. They're made for each keyword as a line needs them, and aren't
// part of the vocabulary, so they can't get in the way of what a deck declares.
import ./english { Forms }
import ./keywords { Keyword }
import ./vocabulary { Part, Phrase, PhraseKind, Relation, Vocabulary }

// Each reads `THING VERB KEYWORD ENDING`.
pub table Form | kind: PhraseKind | relation: Relation | verb: Str | inflected: Str | ending: Str {
  gaining      | :action          | :gives             | "gain"    | "gains"        | "until end of turn"
  granting     | :trait           | :gives             | "have"    | "has"          | ""
  losing       | :action          | :asks              | "lose"    | "loses"        | "until end of turn"
  checking     | :condition       | :asks              | "have"    | "has"          | ""
}

pub fn find(kind: PhraseKind, verb: Str) -> Form? {
  Form.all.first_where(form => form.kind == kind and (verb == form.verb or verb == form.inflected))
}

// Giving takes the keyword's arguments, and asking goes by its name alone.
pub fn Form.slots(self, keyword: Keyword) -> List<vocabulary.Slot> {
  if @relation == :gives { keyword.parameters.map(parameter => parameter.kind()) } else { [] }
}

pub fn Form.phrase(self, keyword: Keyword, known: Vocabulary) -> Phrase {
  ending = @ending.words().map(word => "{word}")
  slots = @slots(keyword).map(slot => "<{slot.name()}>")
  Phrase {
    kind: @kind,
    rank: known.phrases.size + Int(self),
    pattern: (["<thing> {@verb}|{@inflected} {keyword.name}"] + slots + ending).join(" "),
    subject: :thing,
    verb: Forms { plain: @verb, inflected: @inflected },
    keyword: (@relation, keyword.name),
    parts: ending.map(word => Part.fixed(Forms { plain: word, inflected: word })),
  }
}
