// Reads the words of one line as a clause, such as `self deals 2 damage to target creature as x`.
import unicode
import ./effects { Clause, Description, Entity, Qualifier, Role, Term }
import ./english
import ./keyword_phrases { Form }
import ./keywords { Keyword }
import ./matching
import ./outline { Entry, Mistake }
import ./vocabulary { Phrase, PhraseKind, Slot, Vocabulary }

// What the lines of an ability have brought in so far.
pub data Scope { labels: Map<Text, Term> = Map(), entities: List<Entity> = [] }

pub fn Scope.add_entity(edit self, role: Role, description: Description) -> Term {
  entity = Entity { id: @entities.size, role, description }
  @entities.push(entity)
  :entity(entity)
}

pub fn Scope.add_label(edit self, entry: Entry, label: Str, term: Term) {
  if vocabulary.is_reserved(label) or english.read_number(label) is not none or @labels.has(label) {
    fail entry.mistake("`{label}` already means something here, so choose another label")
  }

  if outline.is_comment(label) {
    fail entry.mistake("a line that starts with `#` is a comment, so choose another label")
  }

  @labels[label] = term
}

pub data Reader {
  vocabulary: read Vocabulary,
  keywords: [Frozen<Keyword>] = [],  // those that the line may give or ask about
  entry: read Entry,
  at: Int = 0,
  knows_any_target: Bool = true,
}

fn Reader.peek(self) -> Str {
  if @at < @entry.words.size { @entry.words[@at] } else { "" }
}

fn Reader.eat(edit self, word: Str) -> Bool {
  if @peek() != word { return false }
  @at += 1
  true
}

fn Reader.expected(self, what: Str) -> Mistake {
  var found: Text = if @peek().is_empty() { "the line ends" } else { "found `{@peek()}`" }
  if @entry.words[@at..] is ["with" | "without", next, ..] and not @is_at_qualifier() {
    found += ", and `{next}` isn't a known keyword"
  }

  @entry.mistake("expected {what}, but {found}")
}

pub fn Reader.expect_end(self) {
  if not @peek().is_empty() { fail @expected("the end of the line") }
}

// Reads the name of a keyword that's given or asked about, if one comes next.
fn Reader.keyword(edit self) -> Frozen<Keyword>? {
  keyword = try keywords.at_start(@entry.words[@at..], @keywords)
  @at += keyword.name.words().count()
  if keyword.opening is none {
    fail @entry.mistake(
      "{keyword.name} stands for effects, and not for a whole ability, so no card can have it"
    )
  }

  keyword
}

fn Reader.is_at_qualifier(self) -> Bool {
  @peek() is "with" | "without"
    and keywords.at_start(@entry.words[@at + 1..], @keywords) is not none
}

fn Reader.qualifier(edit self) -> Frozen<Qualifier>? {
  if not @is_at_qualifier() { return none }
  is_with = @peek() == "with"
  @at += 1
  Frozen.of(Qualifier { is_with, keyword: (try @keyword()).name })
}

// A reader that leaves `with K` alone, for a deck that has its own use for those words.
pub fn Reader.literal(self) -> Reader { Reader { ..self, keywords: [] } }

// A reader that leaves `any target` alone, for a deck whose phrases or labels have those words.
fn Reader.without_any_target(self) -> Reader { Reader { ..self, knows_any_target: false } }

fn Reader.is_at_any_target(self) -> Bool {
  @knows_any_target and @entry.words[@at..] is ["any", "target", ..]
}

fn Reader.has_any_target_ahead(self) -> Bool {
  for at in @at..@entry.words.size {
    if Reader { ..self, at }.is_at_any_target() { return true }
  }

  false
}

// Reads the rest of the line another way, if it says "any target" but makes sense without that
// form.
fn Reader.own_reading<T>(
  self,
  edit scope: Scope,
  read_rest: fn(edit Reader, edit Scope) -> T fails Mistake,
) -> T? {
  if not @has_any_target_ahead() { return none }
  var reader = @without_any_target(), scope_after = copy scope
  reading = read_rest(edit reader, edit scope_after) catch _ { return none }
  scope = scope_after
  reading
}

fn Reader.peek_noun(self) -> Text? {
  if @peek() is "player" | "opponent" { return "{@peek()}" }
  (try @vocabulary.find_word("type", @peek())).plain
}

// A word may be both an adjective and a type, so this runs to the last type that it can reach.
fn Reader.description(edit self, starts_with_another: Bool) -> Description {
  var is_other = starts_with_another, adjectives = List<Text>()
  var longest: (Description, Int)? = none
  loop {
    if @eat("other") { is_other = true }
    if @peek_noun() is some(noun) {
      adjectives.sort()
      also_types = adjectives.filter(word => @vocabulary.find_word("type", word) is not none)
      longest = (Description { is_other, adjectives, noun, also_types }, @at + 1)
    }

    adjective = @vocabulary.find_word("adjective", @peek()) else break
    adjectives.push_unique(adjective.plain)
    @at += 1
  }

  (description, end) = longest else fail @expected("a known adjective or type")
  @at = end
  if description.is_other and description.is_player() {
    fail @entry.mistake("`other` means other than this card. For a player, write `opponent`")
  }

  if description.is_player() { return description }
  is_card = unicode.name_key(description.noun) == "card"
  covers = if is_card { Frozen.of(@vocabulary.spellings("type")) } else { none }
  Description { ..description, qualifier: @qualifier(), covers }
}

fn Reader.entity(edit self, edit scope: Scope, role: Role, is_other: Bool = false) -> Term {
  @labeled(edit scope, scope.add_entity(role, @description(is_other)))
}

// Reads the term's label, if it has one.
fn Reader.labeled(edit self, edit scope: Scope, take term: Term) -> Term {
  if @eat("as") {
    if @peek().is_empty() { fail @expected("a label") }
    scope.add_label(@entry, @peek(), term)
    @at += 1
  }

  term
}

// Reads a bonus such as +2/-1 into its one spelling.
pub fn read_bonus(word: Str) -> Text? {
  var sides = List<Text>()
  for side in word.split('/') {
    if not side.starts_with("+") and not side.starts_with("-") { return none }
    amount = try side.to_int()
    sides.push(if amount < 0 { "{amount}" } else { "+{amount}" })
  }

  sides.join("/")
}

fn Reader.one_word_term(self, scope: Scope, slot: Slot) -> Term? {
  word = @peek()
  if scope.labels.get(word) is some(term) and term.fits(slot) { return term }
  match slot {
    :number | :count => :number(try english.read_number(word))
    :bonus => :bonus(try read_bonus(word))
    :word(list) => :word(list, try @vocabulary.find_word(list, word))
    :player | :anyone if word == "you" => :you
    :thing | :anyone if word == "self" => :this_card
    :player | :thing | :anyone => none
  }
}

fn describe(slot: Slot) -> Text {
  match slot {
    :player => "a player, such as `you`, `target opponent` or a label"
    :thing => "a thing, such as `self`, `target creature` or a label"
    :anyone => "a player or a thing, such as `you`, `target creature`, `any target` or a label"
    :number | :count => "a whole number"
    :bonus => "a bonus, such as `+2/-1`"
    :word(list) => "a word that's listed by `words {list}`"
  }
}

// In a trigger, `a creature` is the one that set it off, and can be labeled.
pub fn Reader.term(edit self, edit scope: Scope, slot: Slot, is_trigger: Bool = false) -> Term {
  claim if succeeds { matching.has_room(result, slot) }

  if slot == :anyone and @is_at_any_target() {
    @at += 2
    return @labeled(edit scope, scope.add_entity(:target, effects.any_target))
  }

  if @one_word_term(scope, slot) is some(term) {
    @at += 1
    return term
  }

  if @is_at_any_target() or (scope.labels.get(@peek()) is some(term) and term.is_any_target()) {
    fail @entry.mistake("expected {describe(slot)}, but `any target` may be a player or a thing")
  }

  is_other = @peek() == "another"
  term: Term = if @eat("target") {
    @entity(edit scope, :target)
  } else if @eat("each") {
    @entity(edit scope, :each)
  } else if @eat("a") or @eat("an") or @eat("another") {
    if is_trigger { @entity(edit scope, :trigger, is_other) } else { :any(@description(is_other)) }
  } else {
    fail @expected(describe(slot))
  }

  if not term.fits(slot) {
    fail @entry.mistake("expected a {slot.name()}, but found a {term.kind().name()}")
  }

  term
}

fn Reader.terms_to_end(edit self, edit scope: Scope, slots: [Slot]) -> List<Term> {
  claim if succeeds { matching.all_have_room(result, slots) }

  terms = slots.map(slot => @term(edit scope, slot))
  @expect_end()
  terms
}

// Reads the rest of the line as a keyword's arguments. "With" may be one of them.
pub fn Reader.arguments(edit self, edit scope: Scope, slots: [Slot]) -> List<Term> {
  claim if succeeds { matching.all_have_room(result, slots) }

  own = @own_reading(edit scope, (edit reader, edit after) => reader.arguments(edit after, slots))
  if own is some(arguments) { return arguments }

  var literal = @literal(), scope_after = copy scope
  arguments = literal.terms_to_end(edit scope_after, slots) catch _ {
    return @terms_to_end(edit scope, slots)
  }

  scope = scope_after
  arguments
}

// Reads what follows the verb, to the end of the line.
fn Reader.objects(edit self, edit scope: Scope, phrase: Phrase, subject: Term) -> List<Term> {
  claim if succeeds { matching.has_room(subject, phrase.subject) }
  claim if succeeds {
    matching.all_have_room(result, matching.slots_in(phrase.parts))
  }

  if not subject.fits(phrase.subject) {
    fail @entry.mistake("the subject has to be {describe(phrase.subject)}")
  }

  var objects = List<Term>()
  for at, part in phrase.parts {
    invariant matching.all_have_room(objects, matching.slots_in(phrase.parts[..at]))

    match part {
      :fixed(_) if phrase.is_open_article(at) => if not @eat("a") and not @eat("an") {
        fail @expected("`a` or `an`")
      }
      :slot(slot) => objects.push(@term(edit scope, slot, phrase.kind == :event))
      :fixed(word) => if not @eat(word.plain) and not @eat(word.inflected) {
        fail @expected("`{word.inflected}`")
      }
      :their => if not @eat(subject.possessive()) { fail @expected("`{subject.possessive()}`") }
    }
  }

  @expect_end()
  objects
}

// Reads what follows the verb in a form that names a keyword, or returns none if it names none.
fn Reader.keyword_clause(edit self, edit scope: Scope, form: Form, subject: Term) -> Clause? {
  keyword = try @keyword()
  phrase = form.phrase(keyword.value, @vocabulary)
  objects = {
    arguments = form.slots(keyword.value).map(slot => @term(edit scope, slot))
    arguments + @objects(edit scope, phrase, subject)
  } catch mistake {
    fail @entry.mistake(explained(mistake, phrase))
  }

  Clause { phrase: Frozen.of(phrase), subject, objects }
}

fn explained(mistake: Mistake, phrase: Phrase) -> Text {
  "{mistake.message}. The phrase is `{phrase.pattern}`"
}

// How far into the line each phrase got, and why it got no further.
type Misses = List<(Int, Text)>

// Reads from the verb on as a declared phrase. Several may share a verb, but only one may fit.
fn Reader.declared_clause(
  self,
  edit scope: Scope,
  kind: PhraseKind,
  subject: Term,
  edit misses: Misses,
) -> Clause? {
  var readings = List<(Clause, Scope)>()
  for phrase in @vocabulary.phrases {
    if phrase.kind != kind or not phrase.verb.has(@peek()) { continue }
    var attempt = Reader { ..self, at: @at + 1 }, scope_after = copy scope
    objects = attempt.objects(edit scope_after, phrase.value, subject) catch mistake {
      misses.push((attempt.at, explained(mistake, phrase.value)))
      continue
    }

    readings.push((Clause { phrase, subject, objects }, scope_after))
  }

  if readings is [(first, _), (second, _), ..] {
    fail @entry.mistake(
      "this line fits both `{first.phrase.pattern}` and `{second.phrase.pattern}`"
    )
  }

  (clause, scope_after) = try readings.pop()
  scope = scope_after
  clause
}

fn Reader.verbs(self, kind: PhraseKind) -> List<Text> {
  declared = @vocabulary.phrases.filter(phrase => phrase.kind == kind)
  forms = Form.all.filter(form => form.kind == kind)
  verbs = declared.map(phrase => phrase.verb.plain) + forms.map(form => "{form.verb}")
  Set.of(verbs).keys().sorted()
}

// Reads the rest of the line as a declared phrase, if it fits one without naming a keyword.
fn Reader.literal_clause(self, edit scope: Scope, kind: PhraseKind) -> Clause? {
  var reader = @literal(), scope_after = copy scope, misses: Misses = []
  subject = reader.term(edit scope_after, :anyone, kind == :event) catch _ { return none }
  clause = try reader.declared_clause(edit scope_after, kind, subject, edit misses)
  scope = scope_after
  clause
}

fn Reader.has_qualifier_ahead(self) -> Bool {
  for at in @at..@entry.words.size {
    if Reader { ..self, at }.is_at_qualifier() { return true }
  }

  false
}

// Reads a line that only names a target, and returns false if the line is anything else.
pub fn Reader.lone_target(edit self, edit scope: Scope, kind: PhraseKind) -> Bool {
  if @peek() != "target" and not @is_at_any_target() { return false }

  own = @own_reading(edit scope, (edit reader, edit after) => reader.lone_target(edit after, kind))
  if own is some(true) { return true }

  // "With Elusive" may be a deck's own phrase, and so may "target" after a label called `any`.
  var scope_after = copy scope
  if @own_clause(edit scope_after, kind) is not none
      or (@has_qualifier_ahead() and @literal_clause(edit scope_after, kind) is not none) {
    return false
  }

  _ = @term(edit scope_after, :anyone)
  if not @peek().is_empty() { return false }
  scope = scope_after
  true
}

fn Reader.own_clause(self, edit scope: Scope, kind: PhraseKind) -> Clause? {
  @own_reading(edit scope, (edit reader, edit after) => reader.clause(edit after, kind))
}

// Reads the rest of the line. A deck's own phrases may say "with Elusive", "gains Elusive" or "any
// target", so words are taken for those forms only where no declared phrase accounts for them.
pub fn Reader.clause(edit self, edit scope: Scope, kind: PhraseKind) -> Clause {
  if @own_clause(edit scope, kind) is some(clause) { return clause }
  if @has_qualifier_ahead() and @literal_clause(edit scope, kind) is some(clause) { return clause }

  subject = @term(edit scope, :anyone, kind == :event)
  @predicate(edit scope, kind, subject)
}

// Reads from the verb on.
fn Reader.predicate(self, edit scope: Scope, kind: PhraseKind, subject: Term) -> Clause {
  own = @own_reading(
    edit scope,
    (edit reader, edit after) => reader.predicate(edit after, kind, subject),
  )
  if own is some(clause) { return clause }

  var misses: Misses = []
  if @has_qualifier_ahead()
      and @literal().declared_clause(edit scope, kind, subject, edit misses) is some(clause) {
    return clause
  }

  misses.clear()
  if @declared_clause(edit scope, kind, subject, edit misses) is some(clause) { return clause }

  if keyword_phrases.find(kind, @peek()) is some(form) {
    var attempt = Reader { ..self, at: @at + 1 }
    if attempt.keyword_clause(edit scope, form, subject) is some(clause) { return clause }
    if misses.is_empty() or subject.fits(:thing) {
      misses.insert(0, (attempt.at, attempt.expected("the name of a known keyword").message))
    }
  }

  if misses.max_by(miss => miss.0) is some((_, message)) { fail @entry.mistake(message) }
  fail @expected("a known {kind} ({@verbs(kind).join(", ")})")
}
