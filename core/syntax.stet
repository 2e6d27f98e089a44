// Reads the text of a set of definitions. Names are looked up later, so they can come in any order.
import scan { ParseError, Scanner }

// How deep types may be nested, which bounds every recursion over them. C promises 63 levels.
pub const max_nesting = 64

const name_characters = ascii_set_where(c => c is 'a'..='z' | 'A'..='Z' | '0'..='9' | '_')
const value_characters = ascii_set_where(c => name_characters.has(c) or c is '+' | '-' | '.')

// `at` is where the word is in the text, for error messages.
pub data Word { text: Text, at: Size }

pub type Type = named(Word) | array(Type, Size) | required_link(Type) | optional_link(Type)
pub data Field { name: Word, type: Type, default: Word? }
pub type Body = record(List<Field>) | enum(List<Word>)

// In a field's note, both are paths from its record, such as "pos.x".
pub data Note { was: Word, now: Word }

// `old_names` is from the note on its own name, and `notes` are those on its members.
pub data Declaration { name: Word, old_names: List<Word>, body: Body, notes: List<Note> }

pub fn parse(text: Str) -> List<Declaration> fails ParseError {
  var input = scan.new(text, scan.Comments { line: "//" }), declarations = List<Declaration>()
  while input.skip_to_token() is not none { declarations.push(parse_declaration(edit input)) }
  declarations
}

// A mistake that's only found once the whole text has been read.
pub fn error_at(text: Str, at: Size, message: Str) -> ParseError {
  scan.new(text).error_at(at, message)
}

fn parse_declaration(edit input: Scanner) -> Declaration fails ParseError {
  var notes = List<Note>()
  if input.eat_keyword("record", name_characters) {
    name = parse_name(edit input)
    old_names = parse_old_names(edit input)
    fields = parse_members(edit input, (edit rest) => parse_field(edit rest, edit notes))
    Declaration { name, old_names, body: :record(fields), notes }
  } else if input.eat_keyword("enum", name_characters) {
    name = parse_name(edit input)
    if input.skip_to_token() == '(' { fail input.error("an enumeration's name takes no note") }
    choices = parse_members(edit input, (edit rest) => parse_choice(edit rest, edit notes))
    Declaration { name, old_names: [], body: :enum(choices), notes }
  } else {
    fail input.error("expected `record` or `enum`")
  }
}

// There has to be at least one member. An empty record would take no room, so two of them could
// share an address, and a link couldn't say which it meant.
fn parse_members<T: Owned>(
  edit input: Scanner,
  parse_member: fn(edit Scanner) -> T fails ParseError,
) -> List<T> fails ParseError {
  input.expect_token("\{")
  parse_list(edit input, "}", parse_member)
}

// Reads one or more items, and then the bracket that closes them. Commas are optional.
fn parse_list<T: Owned>(
  edit input: Scanner,
  bracket: Str,
  parse_item: fn(edit Scanner) -> T fails ParseError,
) -> List<T> fails ParseError {
  var items = List<T>()
  loop {
    items.push(parse_item(edit input))
    _ = input.eat_token(",")
    if input.eat_token(bracket) { return items }
  }
}

// Reads a note such as "(was garnet, rose)", if one comes next.
fn parse_old_names(edit input: Scanner) -> List<Word> fails ParseError {
  if not input.eat_token("(") { return [] }
  expect_was(edit input)
  parse_list(edit input, ")", parse_name)
}

fn expect_was(edit input: Scanner) fails ParseError {
  if not input.eat_keyword("was", name_characters) { fail input.error("expected `was`") }
}

fn parse_choice(edit input: Scanner, edit notes: List<Note>) -> Word fails ParseError {
  now = parse_name(edit input)
  for was in parse_old_names(edit input) { notes.push(Note { was, now }) }
  now
}

fn parse_field(edit input: Scanner, edit notes: List<Note>) -> Field fails ParseError {
  name = parse_name(edit input)
  if input.eat_token("(") {
    notes.append(parse_list(edit input, ")", (edit rest) => parse_field_note(edit rest, name)))
  }

  input.expect_token(":")
  type = parse_type(edit input) catch TooDeep(_) { fail input.error(too_deep_message()) }
  if not input.eat_token("=") { return Field { name, type, default: none } }

  default = eat_word(edit input, value_characters)
  if default.text.is_empty() { fail input.error("expected a default value") }
  Field { name, type, default }
}

// Reads "was size", which is about the field itself, or "depth was height", about one inside it.
fn parse_field_note(edit input: Scanner, field: Word) -> Note fails ParseError {
  first = parse_path(edit input)
  if first.text == "was" and not has_was_and_name(input) {
    return Note { was: parse_path(edit input), now: field }
  }

  expect_was(edit input)
  Note { was: parse_path(edit input), now: Word { ..first, text: "{field.text}.{first.text}" } }
}

// A field can be called "was", on either side of a note.
fn has_was_and_name(input: Scanner) -> Bool {
  var ahead = copy input
  ahead.eat_keyword("was", name_characters)
    and ahead.skip_to_token() is some(next)
    and name_characters.has(next)
}

fn parse_path(edit input: Scanner) -> Word fails ParseError {
  var path = parse_name(edit input)
  while input.eat_token(".") { path.text.add(".{parse_name(edit input).text}") }
  if input.skip_to_token() == '[' { fail input.error("a note's path can't have an index") }
  path
}

pub fn too_deep_message() -> Text { "types are nested more than {max_nesting} deep" }

fn parse_type(edit input: Scanner) -> Type {
  max_depth max_nesting

  if input.eat_token("[") {
    element = parse_type(edit input)
    input.expect_token(";")
    length = parse_length(edit input)
    input.expect_token("]")
    return :array(element, length)
  }

  if input.eat_keyword("link", name_characters) { return :required_link(parse_type(edit input)) }
  if not input.eat_keyword("optional", name_characters) { return :named(parse_name(edit input)) }
  if not input.eat_keyword("link", name_characters) { fail input.error("expected `link`") }
  :optional_link(parse_type(edit input))
}

fn parse_length(edit input: Scanner) -> Size fails ParseError {
  word = eat_word(edit input, name_characters)
  if word.text.to_int() is some(number) and Size.of(number) is some(length) and length > 0 {
    return length
  }

  fail input.error_at(word.at, "expected a length from 1 to 2^48")
}

fn parse_name(edit input: Scanner) -> Word fails ParseError {
  word = eat_word(edit input, name_characters)
  if word.text.is_empty() or word.text[0].is_digit() {
    fail input.error_at(word.at, "expected a name")
  }

  word
}

fn eat_word(edit input: Scanner, characters: AsciiSet) -> Word {
  _ = input.skip_to_token()
  at = input.offset()
  Word { text: input.eat_while(characters), at }
}
