// Reads a definition's text. From the loosest operator to the tightest, its grammar is:
//
//     one_of   = some_of ("|" some_of)*
//     some_of  = all_of ("||" all_of)*
//     all_of   = sequence ("&&" sequence)*
//     sequence = part+
//     part     = bracket | (slot | keyword) count?
//     bracket  = "[" one_of "]" "?"? | group
//     group    = "[" name ":" one_of "]" (count | "#" range?)?
//     slot     = "<" name (":" type ("|" type)*)? ("=" default)? ">"
//     default  = word+ | "<" name ">"
//     type     = name | keyword
//     count    = "?" | "*" | "+" | range
//     range    = "{" number ("," number?)? "}"
import scan
import ./declarations { Declarations }
import ./proofs/limits { has_member, mentions, total_mentions }
import ./pattern { Count, Pattern, optional }
import ./scope { Address, Scope, later_slots_change_nothing, leader_of }
import ./slot { Default, FixedWords, Slot, has_distinct_names, have_labels }
import ./types { BuiltIn, CustomType, Type }
import ./words

// Brackets are read by recursion, so this keeps a definition from overflowing the stack.
const max_nesting = 64

const expected_a_part = "expected a <slot>, a 'keyword' or a [group]"
const possible_separators = "/,"
const digits = ascii_set_where(c => c is '0'..='9')
const name_bytes = ascii_set_where(c => c is 'a'..='z' | 'A'..='Z' | '0'..='9' | '_' | '-')

// The pattern refers to the slots by their positions, which are in the order they were declared.
pub type Grammar {
  pub readonly pattern: Pattern,
  pub readonly slots: List<Slot>,
  pub readonly scope: Scope,
  pub readonly addresses: Map<Text, Address>,
  pub readonly separators: List<u8>,
}
  claim @scope.first == @scope.depth == 0 and @scope.end == @slots.size
  claim @scope.is_sound(@slots) and @scope.describes(@pattern)
  claim has_distinct_names(@slots) and have_labels(@slots)
  claim every byte in @separators { byte is '/' | ',' }
  claim every slot in @slots { slot.could_take_default(@separators) }
  claim every slot in @slots { follows_safely(slot, @slots, @addresses, @separators) }
  claim @scope.has_its_leaders(@slots, @addresses)

type Reader {
  input: scan.Scanner,
  custom_types: [CustomType],
  declared: Declarations = Declarations(),
  keywords: List<Keyword> = [],
  default_offsets: Map<Size, Size> = Map(),  // The key is the slot's position.
}
  claim every slot in @declared.slots { slot.has_types_from(@custom_types) }

  claim every method { identical(@custom_types, old @custom_types) }

  // It never moves back, which shows that its loops end.
  claim every method { @input.remaining() <= (old self).input.remaining() }

type Keyword { text: Text, offset: Size }

pub fn read(text: Str, custom_types: [CustomType] = []) -> Grammar fails scan.ParseError {
  claim terminates

  var reader = Reader { input: scan.new(text), custom_types }
  pattern = reader.one_of() catch TooDeep(_) {
    fail reader.input.error("brackets can be nested at most {max_nesting} deep")
  }

  if reader.input.skip_to_token() is not none {
    fail reader.input.error("expected an operator, another part or the end")
  }

  separators = reader.separators()
  reader.check_defaults(separators)
  reader.check_followers(reader.declared.scope, [], separators)
  Grammar {
    pattern,
    slots: reader.declared.slots,
    scope: reader.declared.scope,
    addresses: reader.declared.addresses,
    separators,
  }
}

// A slash or a comma only splits words if some slot has it as a keyword, so that other definitions
// can take paths and the like.
fn Reader.separators(self) -> List<u8> {
  claim if succeeds {
    every byte in result { byte is '/' | ',' }
  }

  separators = possible_separators.bytes.filter(
    byte => @declared.slots.any(slot => has_keyword(slot.types, byte))
  )

  // No value could ever match a keyword that would be split.
  for keyword in @keywords {
    if not words.is_one_word(keyword.text, separators) {
      fail @input.error_at(keyword.offset, "a keyword has to be one word")
    }
  }

  separators
}

fn has_keyword(types: [Type], byte: u8) -> Bool {
  types.any(own => own is :keyword(keyword) and keyword.bytes == [byte])
}

// This comes last, since a separator may be declared after a default that has it.
fn Reader.check_defaults(self, separators: [u8]) {
  claim succeeds == every slot in @declared.slots { slot.could_take_default(separators) }

  for index, slot in @declared.slots {
    if slot.problem_with_default(separators) is some(problem) {
      fail @wrong_default(index, problem)
    }
  }
}

// `around` has the named slots of each scope around this one, from the outermost in.
fn Reader.check_followers(self, scope: Scope, around: [[Size]], separators: [u8]) {
  proved require scope.is_sound(@declared.slots), around.size == scope.depth
  claim if succeeds {
    scope.has_its_leaders(@declared.slots, @declared.addresses)
      and every index in scope.first..scope.end { @is_checked(index, around, separators) }
  }

  in_reach = around + [scope.named_slots[..]]
  for at, index in scope.named_slots {
    invariant every done in scope.named_slots[..at] {
      @is_checked(done, in_reach, separators) and @follows_within(done, in_reach.size)
    }

    @check_follower(index, in_reach, separators)
  }

  for at, group in scope.groups {
    invariant every done in scope.groups[..at] {
      done.inside.has_its_leaders(@declared.slots, @declared.addresses)
        and every index in done.inside.first..done.inside.end {
          @is_checked(index, in_reach, separators)
        }
    }

    @check_followers(group.inside, in_reach, separators)
  }
}

fn Reader.check_follower(self, index: Size, in_reach: [[Size]], separators: [u8]) {
  claim if succeeds {
    @is_checked(index, in_reach, separators) and @follows_within(index, in_reach.size)
  }

  some(:follows(name)) = @declared.slots[index].default else return
  leader = @declared.addresses.get(name) else {
    if @declared.names.has(name) {
      fail @wrong_default(index, "{name} is a group, and not a slot")
    }

    fail @wrong_default(index, "there's no slot named {name}")
  }

  if leader.slot == index { fail @wrong_default(index, "a slot can't follow itself") }

  // From outside a group, nothing would say which of its rounds to follow.
  if in_reach.get(leader.depth)?.get(leader.field) != leader.slot {
    fail @wrong_default(index, "{name} is in a named group that this slot isn't in")
  }

  if @declared.slots[index].problem_with_following(@declared.slots[leader.slot], separators)
      is some(problem) {
    fail @wrong_default(index, problem)
  }
}

fn Reader.wrong_default(self, index: Size, problem: Str) -> scan.ParseError {
  @input.error_at(@default_offsets.get(index) else panic("it has a default"), problem)
}

fn Reader.one_of(edit self) -> Pattern {
  max_depth max_nesting + 1
  claim if succeeds { @declared.has_added([result], old @declared) }

  var parts: List<Pattern> = [@some_of()]
  while @input.eat_token("|") {
    invariant @declared.has_added(parts, old @declared)

    parts.push(@some_of())
  }

  paired_up(parts, is_sequence: false)
}

fn Reader.some_of(edit self) -> Pattern {
  claim if succeeds { @declared.has_added([result], old @declared) }

  var parts: List<Pattern> = [@all_of()]
  while @input.eat_token("||") { parts.push(@all_of()) }

  if parts is [only] { only } else { :some_of(parts) }
}

fn Reader.all_of(edit self) -> Pattern {
  claim if succeeds { @declared.has_added([result], old @declared) }

  var parts: List<Pattern> = [@sequence()]
  while @input.eat_token("&&") { parts.push(@sequence()) }

  if parts is [only] { only } else { :all_of(parts) }
}

fn Reader.sequence(edit self) -> Pattern {
  claim if succeeds { @declared.has_added([result], old @declared) }

  var parts: List<Pattern> = [@part()]
  while @input.skip_to_token() is some('[' | '<' | '\'' | '"') {
    invariant @declared.has_added(parts, old @declared)

    parts.push(@part())
  }

  paired_up(parts, is_sequence: true)
}

// Joins parts in a balanced tree, so that a long list of them doesn't make a deep pattern.
fn paired_up(parts: [Pattern], is_sequence: Bool) -> Pattern {
  require parts.size >= 1
  claim every index: Size { mentions(index, result) == total_mentions(index, parts) }
  claim every member: Pattern {
    every part in parts {
      if has_member(part, member) { has_member(result, member) }
    }
  }

  if parts.size == 1 { return parts[0] }
  first = paired_up(parts[..parts.size / 2], is_sequence)
  second = paired_up(parts[parts.size / 2..], is_sequence)
  if is_sequence { :then(first, second) } else { :either(first, second) }
}

fn Reader.part(edit self) -> Pattern {
  claim if succeeds { @input.remaining() < (old self).input.remaining() }
  claim if succeeds { @declared.has_added([result], old @declared) }

  if @input.eat_token("[") { return @bracket() }

  slot = if @input.eat_token("<") {
    @slot()
  } else {
    keyword = @keyword() else fail @input.error(expected_a_part)
    Slot { name: none, types: [keyword], count: @count(), depth: @declared.scope.depth }
  }

  if @input.skip_to_token() == '#' {
    fail @input.error("only a named group takes a #, as in [items: <word>]#")
  }

  @declared.add_slot(slot)
}

// Reads what comes after a "[", which may or may not be a named group.
fn Reader.bracket(edit self) -> Pattern {
  claim if succeeds { @declared.has_added([result], old @declared) }

  if @input.skip_to_token() is some(first) and name_bytes.has(first) { return @named_group() }

  inside = @one_of()
  @input.expect_token("]")

  // A caller would have no name to ask for its rounds by.
  if @input.skip_to_token() is some('*' | '+' | '{' | '#') {
    fail @input.error("to repeat a group, name it, as in [items: <word>]+")
  }

  if @input.eat_token("?") { optional(inside) } else { inside }
}

fn Reader.named_group(edit self) -> Pattern {
  claim if succeeds { @declared.has_added([result], old @declared) }

  start = @token_start()
  name = @input.eat_word(name_bytes)

  // With no colon, it's more likely to be a slot or a keyword that lacks its brackets or quotes.
  if not @input.eat_token(":") { fail @input.error_at(start, expected_a_part) }
  @add_name(name, start)

  outside = @declared.open_group()
  contents = @one_of()
  @input.expect_token("]")

  has_commas = @input.eat_token("#")
  count = if has_commas and @input.skip_to_token() != '{' {
    Count { min: 1, max: none }
  } else {
    @count()
  }

  proof later_slots_change_nothing(outside, (old self).declared.slots, @declared.slots)
  @declared.close_group(outside, name, contents, count, has_commas)
}

fn Reader.add_name(edit self, name: Str, start: Size) {
  if @declared.owner_of(name) is some(owner) {
    fail @input.error_at(start, "there's already a {owner} named {name}")
  }

  @declared.add_name(name)
}

fn Reader.slot(edit self) -> Slot {
  claim if succeeds {
    @declared.can_add(result)
      and result.has_types_from(@custom_types)
      and every name in old @declared.names { @declared.names.has(name) }
  }

  start = @token_start()
  name = @input.eat_word(name_bytes)
  if name.is_empty() { fail @input.error("expected the slot's name") }
  @add_name(name, start)

  types: List<Type> = if @input.eat_token(":") { @types() } else { [@type_named(name, start)] }
  prove every slot_type in types { slot_type.is_from(@custom_types) }
  default = @default_and_end(types)
  Slot { name, types, count: @count(), default, depth: @declared.scope.depth }
}

// Reads the rest of a slot, up to its ">", and decides what each "<" in its default means. One may
// start the name of a slot to follow, or be part of a fixed word. Any other is a mistake.
fn Reader.default_and_end(edit self, types: [Type]) -> Default? {
  start = @token_start()
  if not @input.eat("=") {
    @input.expect_token(">")
    return none
  }

  @default_offsets[@declared.slots.size] = start
  if @eat_leader_and_end() is some(name) { return :follows(name) }

  fixed = @fixed_words(types)
  @input.expect_token(">")
  if not fixed.any(word => word.has('<')) { return :fixed(fixed) }

  // Neither of these can come after a slot, so that ">" was meant to close a name in the default.
  closes_a_name = @input.skip_to_token() is some(next) and (next == '>' or name_bytes.has(next))

  // But that name only explains one "<". A second means that the default has run on into another
  // slot, as in "<a: word = x <b: word = <c>>".
  strays = fixed.filter(word => has_stray_bracket(word, types))
  has_run_on = strays.size > 1

  if closes_a_name and not has_run_on {
    fail @input.error_at(start, "to follow a slot, the whole default has to be its <name>")
  }

  if strays.first() is some(word) {
    fail @input.error_at(start, "a > may be missing, since the default has a < in {word}")
  }

  :fixed(fixed)
}

// Reads "<name>>", or else nothing. Without the second ">", it may be a keyword such as "<b".
fn Reader.eat_leader_and_end(edit self) -> Text? {
  var ahead = @input
  if not ahead.eat_token("<") { return none }
  name = ahead.eat_word(name_bytes)
  if name.is_empty() or not ahead.eat_token(">") or not ahead.eat_token(">") { return none }
  @input = ahead
  name
}

// A fixed word can only have a "<" in quotes or parentheses, unless it's a keyword of its slot.
fn has_stray_bracket(word: Str, types: [Type]) -> Bool {
  words.has_bare(word, '<')
    and not types.any(own => own is :keyword(keyword) and word.equals_no_case_ascii(keyword))
}

// Reads the words up to the ">". They're written just as they would be in a value. Only the slot's
// own separators are known yet, and `check_defaults` refuses a default that has any other.
fn Reader.fixed_words(edit self, types: [Type]) -> FixedWords {
  separators = possible_separators.bytes.filter(byte => has_keyword(types, byte))
  stops = concat([separators, ">"])

  var default = List<Text>()
  while @input.skip_to_token() is some(first) {
    end = if separators.has(first) {
      1
    } else {
      words.word_end(@input.rest, 0, stops) catch _ {
        fail @input.error("this word has an unclosed quote or parenthesis")
      }
    }

    if end == 0 { break }
    default.push(@eat_bytes(end))
  }

  if default.is_empty() { fail @input.error("expected a default") }
  default
}

fn Reader.types(edit self) -> List<Type> {
  claim if succeeds {
    every slot_type in result { slot_type.is_from(@custom_types) }
  }

  var types: List<Type> = [@slot_type()]
  while @input.eat_token("|") { types.push(@slot_type()) }
  types
}

fn Reader.slot_type(edit self) -> Type {
  claim if succeeds { result.is_from(@custom_types) }

  if @keyword() is some(keyword) { return keyword }

  start = @token_start()
  name = @input.eat_word(name_bytes)
  if name.is_empty() { fail @input.error("expected a type or a 'keyword'") }
  @type_named(name, start)
}

// The caller's types come first, so that a built-in type added later can't change a definition.
fn Reader.type_named(self, name: Str, start: Size) -> Type {
  claim if succeeds { result.is_from(@custom_types) }

  if @custom_types.first_where(custom => custom.name == name) is some(found) {
    return :custom(found)
  }

  if BuiltIn.from_name(name) is some(built_in) { return :built_in(built_in) }
  fail @input.error_at(start, "there's no type named {name} (a keyword goes in quotes)")
}

// Returns none if no quote comes next.
fn Reader.keyword(edit self) -> Type? {
  if not words.is_quote(try @input.skip_to_token()) { return none }

  start = @input.offset()
  end = words.quote_end(@input.rest, 0) else fail @input.error("this quote is never closed")
  keyword = words.unquote(@eat_bytes(end)) else panic("quote_end found a whole quoted word")
  @keywords.push(Keyword { text: keyword, offset: start })
  :keyword(keyword)
}

fn Reader.count(edit self) -> Count {
  start = @token_start()
  if @input.eat("?") { return Count { min: 0, max: 1 } }
  if @input.eat("*") { return Count { min: 0, max: none } }
  if @input.eat("+") { return Count { min: 1, max: none } }
  if not @input.eat("\{") { return Count { min: 1, max: 1 } }

  fewest = @number()
  var most: Size? = fewest
  if @input.eat_token(",") {
    most = if @input.skip_to_token() == '}' { none } else { @number() }
  }

  @input.expect_token("}")

  if most is some(limit) and limit < max(fewest, 1) {
    fail @input.error_at(start, "the upper limit has to be at least {max(fewest, 1)}")
  }

  Count { min: fewest, max: most }
}

fn Reader.number(edit self) -> Size {
  start = @token_start()
  text = @input.eat_word(digits)
  if text.is_empty() { fail @input.error("expected a number") }
  if text.to_int() is some(number) and Size.of(number) is some(size) { return size }
  fail @input.error_at(start, "this number is too large")
}

// Skips any spaces, and returns the offset of what comes next.
fn Reader.token_start(edit self) -> Size {
  _ = @input.skip_to_token()
  @input.offset()
}

fn Reader.eat_bytes(edit self, size: Size) -> Text {
  claim @input.remaining() == (old self).input.remaining() - size

  text = Text(@input.rest[..size])
  _ = @input.eat(text)
  text
}

// The rest of this file is for the proof.

// If the slot follows a name, that's a slot's, and this one could hold whatever that one could.
pub spec fn follows_safely(
  slot: Slot,
  slots: [Slot],
  addresses: Map<Text, Address>,
  separators: [u8],
) -> Bool {
  some(:follows(name)) = slot.default else return true
  addresses.get(name) is some(address)
    and slots.get(address.slot) is some(leader)
    and leader.name == name
    and slot.can_follow(leader, separators)
}

// If the slot's leader is no deeper than these scopes, it's in one of them.
spec fn Reader.is_checked(self, index: Int, scopes: [[Size]], separators: [u8]) -> Bool {
  slot = @declared.slots.get(index) else return false
  follows_safely(slot, @declared.slots, @declared.addresses, separators)
    and if leader_of(slot, @declared.addresses) is some(leader) and leader.depth < scopes.size {
      scopes[leader.depth].get(leader.field) == leader.slot
    }
}

spec fn Reader.follows_within(self, index: Int, depth: Int) -> Bool {
  slot = @declared.slots.get(index) else return false
  if leader_of(slot, @declared.addresses) is some(leader) { leader.depth < depth } else { true }
}
