// Reads a definition's text. From the loosest operator to the tightest, its grammar is:
//
//     one_of   = some_of ("|" some_of)*
//     some_of  = all_of ("||" all_of)*
//     all_of   = sequence ("&&" sequence)*
//     sequence = part+
//     part     = bracket | (slot | keyword) count?
//     bracket  = "[" one_of "]" "?"? | group
//     group    = "[" name ":" one_of "]" (count | "#" range?)?
//     slot     = "<" name (":" type ("|" type)*)? ("=" default)? ">"
//     default  = word+ | "<" name ">"
//     type     = name | keyword
//     count    = "?" | "*" | "+" | range
//     range    = "{" number ("," number?)? "}"
import scan
import ./declarations { Declarations }
import ./grammar { Grammar }
import ./pattern { Count, Pattern, optional }
import ./proofs/limits { has_member, mentions, total_mentions }
import ./scope { later_slots_change_nothing }
import ./slot { Default, FixedWords, Slot }
import ./types { BuiltIn, CustomType, Type }
import ./words

// Brackets are read by recursion, so this keeps a definition from overflowing the stack.
const max_nesting = 64

const expected_a_part = "expected a <slot>, a 'keyword' or a [group]"
const possible_separators = "/,"
const digits = ascii_set_where(c => c is '0'..='9')
const name_bytes = ascii_set_where(c => c is 'a'..='z' | 'A'..='Z' | '0'..='9' | '_' | '-')

type Reader {
  input: scan.Scanner,
  custom_types: [CustomType],
  declared: Declarations = Declarations(),
  keywords: List<Keyword> = [],
  default_offsets: Map<Size, Size> = Map(),  // The key is the slot's position.
}
  claim every slot in @declared.slots { slot.has_types_from(@custom_types) }

  claim every method { identical(@custom_types, old @custom_types) }

  // It never moves back, which shows that its loops end.
  claim every method { @input.remaining() <= (old self).input.remaining() }

type Keyword { text: Text, offset: Size }

pub fn read(text: Str, custom_types: [CustomType] = []) -> Grammar fails scan.ParseError {
  claim terminates

  var reader = Reader { input: scan.new(text), custom_types }
  pattern = reader.one_of() catch TooDeep(_) {
    fail reader.input.error("brackets can be nested at most {max_nesting} deep")
  }

  if reader.input.skip_to_token() is not none {
    fail reader.input.error("expected an operator, another part or the end")
  }

  separators = reader.separators()
  Grammar(pattern, reader.declared, separators) catch wrong {
    offset = reader.default_offsets.get(wrong.slot) else panic("it has a default")
    fail reader.input.error_at(offset, wrong.problem)
  }
}

// A slash or a comma only splits words if some slot has it as a keyword, so that other definitions
// can take paths and the like.
fn Reader.separators(self) -> List<u8> {
  claim if succeeds {
    every byte in result { byte is '/' | ',' }
  }

  separators = possible_separators.bytes.filter(
    byte => @declared.slots.any(slot => has_keyword(slot.types, byte))
  )

  // No value could ever match a keyword that would be split.
  for keyword in @keywords {
    if not words.is_one_word(keyword.text, separators) {
      fail @input.error_at(keyword.offset, "a keyword has to be one word")
    }
  }

  separators
}

fn has_keyword(types: [Type], byte: u8) -> Bool {
  types.any(own => own is :keyword(keyword) and keyword.bytes == [byte])
}

fn Reader.one_of(edit self) -> Pattern {
  max_depth max_nesting + 1
  claim if succeeds { @declared.has_added([result], old @declared) }

  var parts: List<Pattern> = [@some_of()]
  while @input.eat_token("|") {
    invariant @declared.has_added(parts, old @declared)

    parts.push(@some_of())
  }

  paired_up(parts, is_sequence: false)
}

fn Reader.some_of(edit self) -> Pattern {
  claim if succeeds { @declared.has_added([result], old @declared) }

  var parts: List<Pattern> = [@all_of()]
  while @input.eat_token("||") { parts.push(@all_of()) }

  if parts is [only] { only } else { :some_of(parts) }
}

fn Reader.all_of(edit self) -> Pattern {
  claim if succeeds { @declared.has_added([result], old @declared) }

  var parts: List<Pattern> = [@sequence()]
  while @input.eat_token("&&") { parts.push(@sequence()) }

  if parts is [only] { only } else { :all_of(parts) }
}

fn Reader.sequence(edit self) -> Pattern {
  claim if succeeds { @declared.has_added([result], old @declared) }

  var parts: List<Pattern> = [@part()]
  while @input.skip_to_token() is some('[' | '<' | '\'' | '"') {
    invariant @declared.has_added(parts, old @declared)

    parts.push(@part())
  }

  paired_up(parts, is_sequence: true)
}

// Joins parts in a balanced tree, so that a long list of them doesn't make a deep pattern.
fn paired_up(parts: [Pattern], is_sequence: Bool) -> Pattern {
  require parts.size >= 1
  claim every index: Size { mentions(index, result) == total_mentions(index, parts) }
  claim every member: Pattern {
    every part in parts {
      if has_member(part, member) { has_member(result, member) }
    }
  }

  if parts.size == 1 { return parts[0] }
  first = paired_up(parts[..parts.size / 2], is_sequence)
  second = paired_up(parts[parts.size / 2..], is_sequence)
  if is_sequence { :then(first, second) } else { :either(first, second) }
}

fn Reader.part(edit self) -> Pattern {
  claim if succeeds { @input.remaining() < (old self).input.remaining() }
  claim if succeeds { @declared.has_added([result], old @declared) }

  if @input.eat_token("[") { return @bracket() }

  slot = if @input.eat_token("<") {
    @slot()
  } else {
    keyword = @keyword() else fail @input.error(expected_a_part)
    Slot { name: none, types: [keyword], count: @count(), depth: @declared.scope.depth }
  }

  if @input.skip_to_token() == '#' {
    fail @input.error("only a named group takes a #, as in [items: <word>]#")
  }

  @declared.add_slot(slot)
}

// Reads what comes after a "[", which may or may not be a named group.
fn Reader.bracket(edit self) -> Pattern {
  claim if succeeds { @declared.has_added([result], old @declared) }

  if @input.skip_to_token() is some(first) and name_bytes.has(first) { return @named_group() }

  inside = @one_of()
  @input.expect_token("]")

  // A caller would have no name to ask for its rounds by.
  if @input.skip_to_token() is some('*' | '+' | '{' | '#') {
    fail @input.error("to repeat a group, name it, as in [items: <word>]+")
  }

  if @input.eat_token("?") { optional(inside) } else { inside }
}

fn Reader.named_group(edit self) -> Pattern {
  claim if succeeds { @declared.has_added([result], old @declared) }

  start = @token_start()
  name = @input.eat_word(name_bytes)

  // With no colon, it's more likely to be a slot or a keyword that lacks its brackets or quotes.
  if not @input.eat_token(":") { fail @input.error_at(start, expected_a_part) }
  @add_name(name, start)

  outside = @declared.open_group()
  contents = @one_of()
  @input.expect_token("]")

  has_commas = @input.eat_token("#")
  count = if has_commas and @input.skip_to_token() != '{' {
    Count { min: 1, max: none }
  } else {
    @count()
  }

  proof later_slots_change_nothing(outside, (old self).declared.slots, @declared.slots)
  @declared.close_group(outside, name, contents, count, has_commas)
}

fn Reader.add_name(edit self, name: Str, start: Size) {
  if @declared.owner_of(name) is some(owner) {
    fail @input.error_at(start, "there's already a {owner} named {name}")
  }

  @declared.add_name(name)
}

fn Reader.slot(edit self) -> Slot {
  claim if succeeds {
    @declared.can_add(result)
      and result.has_types_from(@custom_types)
      and every name in old @declared.names { @declared.names.has(name) }
  }

  start = @token_start()
  name = @input.eat_word(name_bytes)
  if name.is_empty() { fail @input.error("expected the slot's name") }
  @add_name(name, start)

  types: List<Type> = if @input.eat_token(":") { @types() } else { [@type_named(name, start)] }
  prove every slot_type in types { slot_type.is_from(@custom_types) }
  default = @default_and_end(types)
  Slot { name, types, count: @count(), default, depth: @declared.scope.depth }
}

// Reads the rest of a slot, up to its ">", and decides what each "<" in its default means. One may
// start the name of a slot to follow, or be part of a fixed word. Any other is a mistake.
fn Reader.default_and_end(edit self, types: [Type]) -> Default? {
  start = @token_start()
  if not @input.eat("=") {
    @input.expect_token(">")
    return none
  }

  @default_offsets[@declared.slots.size] = start
  if @eat_leader_and_end() is some(name) { return :follows(name) }

  fixed = @fixed_words(types)
  @input.expect_token(">")
  if not fixed.any(word => word.has('<')) { return :fixed(fixed) }

  // Neither of these can come after a slot, so that ">" was meant to close a name in the default.
  closes_a_name = @input.skip_to_token() is some(next) and (next == '>' or name_bytes.has(next))

  // But that name only explains one "<". A second means that the default has run on into another
  // slot, as in "<a: word = x <b: word = <c>>".
  strays = fixed.filter(word => has_stray_bracket(word, types))
  has_run_on = strays.size > 1

  if closes_a_name and not has_run_on {
    fail @input.error_at(start, "to follow a slot, the whole default has to be its <name>")
  }

  if strays.first() is some(word) {
    fail @input.error_at(start, "a > may be missing, since the default has a < in {word}")
  }

  :fixed(fixed)
}

// Reads "<name>>", or else nothing. Without the second ">", it may be a keyword such as "<b".
fn Reader.eat_leader_and_end(edit self) -> Text? {
  var ahead = @input
  if not ahead.eat_token("<") { return none }
  name = ahead.eat_word(name_bytes)
  if name.is_empty() or not ahead.eat_token(">") or not ahead.eat_token(">") { return none }
  @input = ahead
  name
}

// A fixed word can only have a "<" in quotes or parentheses, unless it's a keyword of its slot.
fn has_stray_bracket(word: Str, types: [Type]) -> Bool {
  words.has_bare(word, '<')
    and not types.any(own => own is :keyword(keyword) and word.equals_no_case_ascii(keyword))
}

// Reads the words up to the ">". They're written just as they would be in a value. Only the slot's
// own separators are known yet, and the grammar refuses a default that has any other.
fn Reader.fixed_words(edit self, types: [Type]) -> FixedWords {
  separators = possible_separators.bytes.filter(byte => has_keyword(types, byte))
  stops = concat([separators, ">"])

  var default = List<Text>()
  while @input.skip_to_token() is some(first) {
    end = if separators.has(first) {
      1
    } else {
      words.word_end(@input.rest, 0, stops) catch _ {
        fail @input.error("this word has an unclosed quote or parenthesis")
      }
    }

    if end == 0 { break }
    default.push(@eat_bytes(end))
  }

  if default.is_empty() { fail @input.error("expected a default") }
  default
}

fn Reader.types(edit self) -> List<Type> {
  claim if succeeds {
    every slot_type in result { slot_type.is_from(@custom_types) }
  }

  var types: List<Type> = [@slot_type()]
  while @input.eat_token("|") { types.push(@slot_type()) }
  types
}

fn Reader.slot_type(edit self) -> Type {
  claim if succeeds { result.is_from(@custom_types) }

  if @keyword() is some(keyword) { return keyword }

  start = @token_start()
  name = @input.eat_word(name_bytes)
  if name.is_empty() { fail @input.error("expected a type or a 'keyword'") }
  @type_named(name, start)
}

// The caller's types come first, so that a built-in type added later can't change a definition.
fn Reader.type_named(self, name: Str, start: Size) -> Type {
  claim if succeeds { result.is_from(@custom_types) }

  if @custom_types.first_where(custom => custom.name == name) is some(found) {
    return :custom(found)
  }

  if BuiltIn.from_name(name) is some(built_in) { return :built_in(built_in) }
  fail @input.error_at(start, "there's no type named {name} (a keyword goes in quotes)")
}

// Returns none if no quote comes next.
fn Reader.keyword(edit self) -> Type? {
  if not words.is_quote(try @input.skip_to_token()) { return none }

  start = @input.offset()
  end = words.quote_end(@input.rest, 0) else fail @input.error("this quote is never closed")
  keyword = words.unquote(@eat_bytes(end)) else panic("quote_end found a whole quoted word")
  @keywords.push(Keyword { text: keyword, offset: start })
  :keyword(keyword)
}

fn Reader.count(edit self) -> Count {
  start = @token_start()
  if @input.eat("?") { return Count { min: 0, max: 1 } }
  if @input.eat("*") { return Count { min: 0, max: none } }
  if @input.eat("+") { return Count { min: 1, max: none } }
  if not @input.eat("\{") { return Count { min: 1, max: 1 } }

  fewest = @number()
  var most: Size? = fewest
  if @input.eat_token(",") {
    most = if @input.skip_to_token() == '}' { none } else { @number() }
  }

  @input.expect_token("}")

  if most is some(limit) and limit < max(fewest, 1) {
    fail @input.error_at(start, "the upper limit has to be at least {max(fewest, 1)}")
  }

  Count { min: fewest, max: most }
}

fn Reader.number(edit self) -> Size {
  start = @token_start()
  text = @input.eat_word(digits)
  if text.is_empty() { fail @input.error("expected a number") }
  if text.to_int() is some(number) and Size.of(number) is some(size) { return size }
  fail @input.error_at(start, "this number is too large")
}

// Skips any spaces, and returns the offset of what comes next.
fn Reader.token_start(edit self) -> Size {
  _ = @input.skip_to_token()
  @input.offset()
}

fn Reader.eat_bytes(edit self, size: Size) -> Text {
  claim @input.remaining() == (old self).input.remaining() - size

  text = Text(@input.rest[..size])
  _ = @input.eat(text)
  text
}
