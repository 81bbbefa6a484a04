// Reads the words of one line as a clause, such as `self deals 2 damage to target creature as x`.
// A line may have several readings, and `Reader.first_reading` has the order that they're tried in.
import unicode
import ./effects { Clause, Description, Entity, Qualifier, Role, Term }
import ./english
import ./keyword_phrases { Form }
import ./keywords { Keyword }
import ./matching
import ./outline { Entry, Mistake }
import ./vocabulary { Phrase, PhraseKind, Slot, Vocabulary }

// What the lines of an ability have brought in so far.
pub data Scope { labels: Map<Text, Term> = Map(), entities: List<Entity> = [] }

pub fn Scope.add_entity(edit self, role: Role, description: Description) -> Term {
  entity = Entity { id: @entities.size, role, description }
  @entities.push(entity)
  :entity(entity)
}

pub fn Scope.add_label(edit self, entry: Entry, label: Str, term: Term) {
  if vocabulary.is_reserved(label) or english.read_number(label) is not none or @labels.has(label) {
    fail entry.mistake("`{label}` already means something here, so choose another label")
  }

  if outline.is_comment(label) {
    fail entry.mistake("a line that starts with `#` is a comment, so choose another label")
  }

  @labels[label] = term
}

// Tries a reading. The targets and labels that it brings in are kept only if it gives an answer.
fn Scope.attempt<T>(edit self, read_rest: fn(edit Scope) -> T? fails Mistake) -> T? {
  var after = copy self
  reading = try read_rest(edit after)
  self = after
  reading
}

// Words that the program gives a meaning, but that a deck's phrases or labels may also use.
pub type BuiltIn =
  | any_target
  | qualifier  // `with K` or `without K`

pub data Reader {
  vocabulary: read Vocabulary,
  keywords: [Frozen<Keyword>] = [],  // those that the line may give or ask about
  entry: read Entry,
  at: Int = 0,
  ignored: List<BuiltIn> = [],  // these are read as plain words
}

fn Reader.ignoring(self, built_in: BuiltIn) -> Reader {
  Reader { ..self, ignored: @ignored + [built_in] }
}

// This is asked of every word of every line, so it's inlined.
inline fn Reader.sees(self, built_in: BuiltIn, at: Int) -> Bool {
  words = @entry.words[at..]
  is_spelled_out = match built_in {
    :any_target => words is ["any", "target", ..]
    :qualifier =>
      words is ["with" | "without", ..] and keywords.at_start(words[1..], @keywords) is not none
  }

  is_spelled_out and not @ignored.has(built_in)
}

fn Reader.is_at(self, built_in: BuiltIn) -> Bool { @sees(built_in, @at) }

inline fn Reader.has_ahead(self, built_in: BuiltIn) -> Bool {
  for at in @at..@entry.words.size {
    if @sees(built_in, at) { return true }
  }

  false
}

// Reads the rest of the line. A deck's own words win, so the first of these that fits is taken:
//
//   1. `as_declared`, ignoring both `any target` and `with K`
//   2. `in_full`, ignoring `any target`
//   3. `as_declared`, ignoring `with K`
//   4. `in_full`
//
// A reading is skipped unless the line has what it ignores. `as_declared` takes only what the deck
// has declared, and returns none if that doesn't fit. A mistake in 1 or 2 leads on to 3, and one in
// 3 or 4 is reported.
fn Reader.first_reading<T: Owned>(
  self,
  edit scope: Scope,
  as_declared: fn(Reader, edit Scope) -> T? fails Mistake,
  in_full: fn(Reader, edit Scope) -> T fails Mistake,
) -> T {
  if @has_ahead(:any_target) {
    reader = @ignoring(:any_target)
    own = scope.attempt(
      (edit after) => some(reader.declared_or_full(edit after, as_declared, in_full))
    ) catch _ {
      none
    }

    if take own is some(reading) { return reading }
  }

  @declared_or_full(edit scope, as_declared, in_full)
}

// Readings 1 and 2, or 3 and 4.
fn Reader.declared_or_full<T: Owned>(
  self,
  edit scope: Scope,
  as_declared: fn(Reader, edit Scope) -> T? fails Mistake,
  in_full: fn(Reader, edit Scope) -> T fails Mistake,
) -> T {
  if @has_ahead(:qualifier) {
    own = scope.attempt((edit after) => as_declared(@ignoring(:qualifier), edit after))
    if take own is some(reading) { return reading }
  }

  in_full(self, edit scope)
}

fn Reader.peek(self) -> Str {
  if @at < @entry.words.size { @entry.words[@at] } else { "" }
}

fn Reader.eat(edit self, word: Str) -> Bool {
  if @peek() != word { return false }
  @at += 1
  true
}

fn Reader.expected(self, what: Str) -> Mistake {
  var found: Text = if @peek().is_empty() { "the line ends" } else { "found `{@peek()}`" }
  if @entry.words[@at..] is ["with" | "without", next, ..] and not @is_at(:qualifier) {
    found += ", and `{next}` isn't a known keyword"
  }

  @entry.mistake("expected {what}, but {found}")
}

pub fn Reader.expect_end(self) {
  if not @peek().is_empty() { fail @expected("the end of the line") }
}

// Reads the name of a keyword that's given or asked about, if one comes next.
fn Reader.keyword(edit self) -> Frozen<Keyword>? {
  keyword = try keywords.at_start(@entry.words[@at..], @keywords)
  @at += keyword.name.words().count()
  if keyword.opening is none {
    fail @entry.mistake(
      "{keyword.name} stands for effects, and not for a whole ability, so no card can have it"
    )
  }

  keyword
}

fn Reader.qualifier(edit self) -> Frozen<Qualifier>? {
  if not @is_at(:qualifier) { return none }
  is_with = @peek() == "with"
  @at += 1
  Frozen.of(Qualifier { is_with, keyword: (try @keyword()).name })
}

fn Reader.peek_noun(self) -> Text? {
  if @peek() is "player" | "opponent" { return "{@peek()}" }
  (try @vocabulary.find_word("type", @peek())).plain
}

// A word may be both an adjective and a type, so this runs to the last type that it can reach.
fn Reader.description(edit self, starts_with_another: Bool) -> Description {
  var is_other = starts_with_another, adjectives = List<Text>()
  var longest: (Description, Int)? = none
  loop {
    if @eat("other") { is_other = true }
    if @peek_noun() is some(noun) {
      adjectives.sort()
      also_types = adjectives.filter(word => @vocabulary.find_word("type", word) is not none)
      longest = (Description { is_other, adjectives, noun, also_types }, @at + 1)
    }

    adjective = @vocabulary.find_word("adjective", @peek()) else break
    adjectives.push_unique(adjective.plain)
    @at += 1
  }

  (description, end) = longest else fail @expected("a known adjective or type")
  @at = end
  if description.is_other and description.is_player() {
    fail @entry.mistake("`other` means other than this card. For a player, write `opponent`")
  }

  if description.is_player() { return description }
  is_card = unicode.name_key(description.noun) == "card"
  deck_types = if is_card { Frozen.of(@vocabulary.spellings("type")) } else { none }
  Description { ..description, qualifier: @qualifier(), deck_types }
}

fn Reader.entity(edit self, edit scope: Scope, role: Role, is_other: Bool = false) -> Term {
  @labeled(edit scope, scope.add_entity(role, @description(is_other)))
}

// Reads the term's label, if it has one.
fn Reader.labeled(edit self, edit scope: Scope, take term: Term) -> Term {
  if @eat("as") {
    if @peek().is_empty() { fail @expected("a label") }
    scope.add_label(@entry, @peek(), term)
    @at += 1
  }

  term
}

// Reads a bonus such as +2/-1 into its one spelling.
pub fn read_bonus(word: Str) -> Text? {
  var sides = List<Text>()
  for side in word.split('/') {
    if not side.starts_with("+") and not side.starts_with("-") { return none }
    amount = try side.to_int()
    sides.push(if amount < 0 { "{amount}" } else { "+{amount}" })
  }

  sides.join("/")
}

fn Reader.one_word_term(self, scope: Scope, slot: Slot) -> Term? {
  word = @peek()
  if scope.labels.get(word) is some(term) and term.fits(slot) { return term }
  match slot {
    :number | :count => :number(try english.read_number(word))
    :bonus => :bonus(try read_bonus(word))
    :word(list) => :word(list, try @vocabulary.find_word(list, word))
    :player | :anyone if word == "you" => :you
    :thing | :anyone if word == "self" => :this_card
    :player | :thing | :anyone => none
  }
}

fn describe(slot: Slot) -> Text {
  match slot {
    :player => "a player, such as `you`, `target opponent` or a label"
    :thing => "a thing, such as `self`, `target creature` or a label"
    :anyone => "a player or a thing, such as `you`, `target creature`, `any target` or a label"
    :number | :count => "a whole number"
    :bonus => "a bonus, such as `+2/-1`"
    :word(list) => "a word that's listed by `words {list}`"
  }
}

// In a trigger, `a creature` is the one that set it off, and can be labeled.
pub fn Reader.term(edit self, edit scope: Scope, slot: Slot, is_trigger: Bool = false) -> Term {
  claim if succeeds { matching.has_room(result, slot) }

  if slot == :anyone and @is_at(:any_target) {
    @at += 2
    return @labeled(edit scope, scope.add_entity(:target, effects.any_target))
  }

  if @one_word_term(scope, slot) is some(term) {
    @at += 1
    return term
  }

  if @is_at(:any_target) or (scope.labels.get(@peek()) is some(term) and term.is_any_target()) {
    fail @entry.mistake("expected {describe(slot)}, but `any target` may be a player or a thing")
  }

  is_other = @peek() == "another"
  term: Term = if @eat("target") {
    @entity(edit scope, :target)
  } else if @eat("each") {
    @entity(edit scope, :each)
  } else if @eat("a") or @eat("an") or @eat("another") {
    if is_trigger { @entity(edit scope, :trigger, is_other) } else { :any(@description(is_other)) }
  } else {
    fail @expected(describe(slot))
  }

  if not term.fits(slot) {
    fail @entry.mistake("expected a {slot.name()}, but found a {term.kind().name()}")
  }

  term
}

fn Reader.terms_to_end(self, edit scope: Scope, slots: [Slot]) -> List<Term> {
  claim if succeeds { matching.all_have_room(result, slots) }

  var reader = copy self
  terms = slots.map(slot => reader.term(edit scope, slot))
  reader.expect_end()
  terms
}

// Reads the rest of the line as a keyword's arguments. "With" may be one of them.
pub fn Reader.arguments(self, edit scope: Scope, slots: [Slot]) -> List<Term> {
  claim if succeeds { matching.all_have_room(result, slots) }

  @first_reading(
    edit scope,
    as_declared: (reader, edit after) => reader.terms_to_end(edit after, slots) catch _ { none },
    in_full: (reader, edit after) => reader.terms_to_end(edit after, slots),
  )
}

// Reads what follows the verb, to the end of the line.
fn Reader.objects(edit self, edit scope: Scope, phrase: Phrase, subject: Term) -> List<Term> {
  claim if succeeds { matching.has_room(subject, phrase.subject) }
  claim if succeeds {
    matching.all_have_room(result, matching.slots_in(phrase.parts))
  }

  if not subject.fits(phrase.subject) {
    fail @entry.mistake("the subject has to be {describe(phrase.subject)}")
  }

  var objects = List<Term>()
  for at, part in phrase.parts {
    invariant matching.all_have_room(objects, matching.slots_in(phrase.parts[..at]))

    match part {
      :fixed(_) if phrase.is_open_article(at) => if not @eat("a") and not @eat("an") {
        fail @expected("`a` or `an`")
      }
      :slot(slot) => objects.push(@term(edit scope, slot, phrase.kind == :event))
      :fixed(word) => if not @eat(word.plain) and not @eat(word.inflected) {
        fail @expected("`{word.inflected}`")
      }
      :their => if not @eat(subject.possessive()) { fail @expected("`{subject.possessive()}`") }
    }
  }

  @expect_end()
  objects
}

// Reads what follows the verb in a form that names a keyword, or returns none if it names none.
fn Reader.keyword_predicate(edit self, edit scope: Scope, form: Form, subject: Term) -> Clause? {
  keyword = try @keyword()
  phrase = form.phrase(keyword.value, @vocabulary)
  objects = {
    arguments = form.slots(keyword.value).map(slot => @term(edit scope, slot))
    arguments + @objects(edit scope, phrase, subject)
  } catch mistake {
    fail @entry.mistake(explained(mistake, phrase))
  }

  Clause { phrase: Frozen.of(phrase), subject, objects }
}

fn explained(mistake: Mistake, phrase: Phrase) -> Text {
  "{mistake.message}. The phrase is `{phrase.pattern}`"
}

// How far into the line each phrase got, and why it got no further.
type Misses = List<(Int, Text)>

// Reads from the verb on as a declared phrase. Several may share a verb, but only one may fit.
fn Reader.fit_phrases(
  self,
  edit scope: Scope,
  kind: PhraseKind,
  subject: Term,
  edit misses: Misses,
) -> Clause? {
  // Every phrase is tried before one is kept, so each needs a scope of its own.
  var readings = List<(Clause, Scope)>()
  for phrase in @vocabulary.phrases {
    if phrase.kind != kind or not phrase.verb.has(@peek()) { continue }
    var attempt = Reader { ..self, at: @at + 1 }, scope_after = copy scope
    objects = attempt.objects(edit scope_after, phrase.value, subject) catch mistake {
      misses.push((attempt.at, explained(mistake, phrase.value)))
      continue
    }

    readings.push((Clause { phrase, subject, objects }, scope_after))
  }

  if readings is [(first, _), (second, _), ..] {
    fail @entry.mistake(
      "this line fits both `{first.phrase.pattern}` and `{second.phrase.pattern}`"
    )
  }

  (clause, scope_after) = try readings.pop()
  scope = scope_after
  clause
}

// The same, for a reading whose misses nobody will be told of.
fn Reader.declared_predicate(self, edit scope: Scope, kind: PhraseKind, subject: Term) -> Clause? {
  var misses: Misses = []
  @fit_phrases(edit scope, kind, subject, edit misses)
}

fn Reader.verbs(self, kind: PhraseKind) -> List<Text> {
  declared = @vocabulary.phrases.filter(phrase => phrase.kind == kind)
  forms = Form.all.filter(form => form.kind == kind)
  verbs = declared.map(phrase => phrase.verb.plain) + forms.map(form => "{form.verb}")
  Set.of(verbs).keys().sorted()
}

// Reads from the verb on as a declared phrase, or else as a form that names a keyword.
fn Reader.any_predicate(self, edit scope: Scope, kind: PhraseKind, subject: Term) -> Clause {
  var misses: Misses = []
  if @fit_phrases(edit scope, kind, subject, edit misses) is some(clause) { return clause }

  if keyword_phrases.find(kind, @peek()) is some(form) {
    var attempt = Reader { ..self, at: @at + 1 }
    if attempt.keyword_predicate(edit scope, form, subject) is some(clause) { return clause }
    if misses.is_empty() or subject.fits(:thing) {
      misses.insert(0, (attempt.at, attempt.expected("the name of a known keyword").message))
    }
  }

  if misses.max_by(miss => miss.0) is some((_, message)) { fail @entry.mistake(message) }
  fail @expected("a known {kind} ({@verbs(kind).join(", ")})")
}

// Reads from the verb on. The readings start over here, since a deck's own words may follow a
// subject that has `any target` or `with K`.
fn Reader.predicate(self, edit scope: Scope, kind: PhraseKind, subject: Term) -> Clause {
  @first_reading(
    edit scope,
    as_declared: (reader, edit after) => reader.declared_predicate(edit after, kind, subject),
    in_full: (reader, edit after) => reader.any_predicate(edit after, kind, subject),
  )
}

// Returns the subject, and a reader for what follows it.
fn Reader.subject(self, edit scope: Scope, kind: PhraseKind) -> (Term, Reader) {
  var rest = copy self
  subject = rest.term(edit scope, :anyone, kind == :event)
  (subject, rest)
}

// Reads a subject and a declared phrase, if the rest of the line is that.
fn Reader.declared_clause(self, edit scope: Scope, kind: PhraseKind) -> Clause? {
  (subject, rest) = @subject(edit scope, kind) catch _ { return none }
  rest.declared_predicate(edit scope, kind, subject)
}

// Reads the rest of the line.
pub fn Reader.clause(self, edit scope: Scope, kind: PhraseKind) -> Clause {
  @first_reading(
    edit scope,
    as_declared: (reader, edit after) => reader.declared_clause(edit after, kind),
    in_full: (reader, edit after) => {
      (subject, rest) = reader.subject(edit after, kind)
      rest.predicate(edit after, kind, subject)
    },
  )
}

// Whether the line's first reading is a subject with nothing after it.
fn Reader.is_only_subject(self, edit scope: Scope, kind: PhraseKind) -> Bool {
  @first_reading(
    edit scope,
    as_declared: (reader, edit after) => reader.declared_clause(edit after, kind).map(_ => false),
    in_full: (reader, edit after) => {
      (subject, rest) = reader.subject(edit after, kind)
      if rest.peek().is_empty() { return true }

      // `any` may be a label and "target" a verb, but only if the whole line fits that reading.
      if reader.ignored.has(:any_target) { _ = rest.predicate(edit after, kind, subject) }
      false
    },
  )
}

// Reads a line that only names a target. Any other line gives false, and leaves the scope alone.
pub fn Reader.lone_target(self, edit scope: Scope, kind: PhraseKind) -> Bool {
  if @peek() != "target" and not @is_at(:any_target) { return false }
  scope.attempt((edit after) => if @is_only_subject(edit after, kind) { true } else { none })
    else false
}
