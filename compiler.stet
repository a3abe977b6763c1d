// Compiles a rule file, whose format is in README.md. It stops at the first mistake, since a rule
// that was skipped would let a worse one settle names.

import unicode
import ./flaws
import ./grammar { Case, Gender, Part, Role, max_variants }
import ./rule_format {
  file_asks_for, gives_case, has_any_pattern, has_own_line, has_pattern, is_one_line, line_asks_for,
  lists_one_pattern,
}
import ./rulebook { Rulebook, RuleId }
import ./rules { Kind, Pair, Rule, StemChange, Variant, Variants }
import ./spelling

// A mistake in a rule file. Lines are counted from 1.
pub data RuleError { line: Int, message: Text }

// The cases in the order of a line's columns. The nominative is the name itself.
const columns: List<Case> = [:genitive, :dative, :accusative, :instrumental, :locative, :vocative]

type Class { name: Text, nominative: List<Char>, endings: List<ClassEnding> }
  claim @endings.size == 6 and every at, ending in @endings { Int(ending.case) == at + 1 }

type ClassEnding { case: Case, variants: Variants }

// Whose names a line is about.
type Scope { parts: List<Part>, genders: List<Gender> }

spec fn Scope.covers(self, role: Role) -> Bool {
  @parts.has(role.part) and @genders.has(role.gender)
}

type Compiler {
  line: Int = 0,
  changes: Map<Text, Frozen<StemChange>> = Map(),
  classes: Map<Text, Class> = Map(),
  book: Rulebook = Rulebook.new(),
}
  // A lookup can undo any stem change that a rule could be given.
  claim every _, change in @changes { @book.reversals.has_pairs(change) }
  claim every _, class in @classes {
    every ending in class.endings { @book.has_changes_of(ending.variants) }
  }

// Compiles the contents of a rule file, which is in UTF-8.
export fn compile(source: [u8]) -> Rulebook fails RuleError {
  spec lines = (source.strip_prefix("\u{feff}") else source).parts('\n')

  // No rule is silently dropped, and none is made up. What a rule does to a name is only tested.
  claim if succeeds {
    every id: RuleId { result.has(id) == file_asks_for(lines, id) }
  }

  // Nor does a comment hide a line that an editor would show.
  claim if succeeds {
    every line in lines {
      line.utf8() is some(text) and is_one_line(unicode.nfc(text).char_list())
    }
  }

  // An ending that matches every word has its line to itself, however it was written.
  claim if succeeds {
    every id: RuleId {
      if result.has(id) and id.matches_every_word() { has_own_line(lines, id) }
    }
  }

  var compiler = Compiler {}
  for line in (source.strip_prefix("\u{feff}") else source).split('\n') {
    invariant 0 <= compiler.line <= lines.size and _rest.remaining() == lines[compiler.line..]
    invariant every id: RuleId {
      compiler.book.has(id) == (id.line <= compiler.line and file_asks_for(lines, id))
    }

    invariant every done in lines[..compiler.line] {
      done.utf8() is some(text) and is_one_line(unicode.nfc(text).char_list())
    }

    invariant every id: RuleId {
      if compiler.book.has(id) and id.matches_every_word() { has_own_line(lines, id) }
    }

    compiler.line += 1
    text = line.utf8() else fail compiler.error("this line isn't valid UTF-8")
    compiler.read_line(unicode.nfc(text))
  }

  take compiler.book
}

// Whether the rule `id` is from this line, and of this kind and scope.
spec fn Compiler.is_in(self, id: RuleId, kind: Kind, scope: Scope) -> Bool {
  id.line == @line and id.kind == kind and scope.covers(id.role)
}

fn Compiler.error(self, message: Str) -> RuleError { RuleError { line: @line, message } }

fn Compiler.read_line(edit self, text: Str) {
  claim if succeeds { is_one_line(text.char_list()) }
  claim if succeeds {
    @book.gained(old @book, id => id.line == @line and line_asks_for(text, id))
  }

  claim if succeeds and not lists_one_pattern(text) {
    every id: RuleId { not (id.matches_every_word() and line_asks_for(text, id)) }
  }

  // Otherwise a comment would hide what the linguist's editor shows as the next line.
  if inner_break(text.char_list()) is some(found) {
    fail @error("lines have to end with LF or CR LF, and not {flaws.describe(found)}")
  }

  (statement, _) = text.cut('#')
  (head, rest) = statement.cut(':')
  words = unicode.words(head)
  if words.is_empty() and rest is none { return }

  body = unicode.words(rest else fail @error("this line needs a colon"))
  match words {
    ["change", name] => @define_change(name, body)
    ["class", name, nominative] => @define_class(name, nominative, body)
    ["ending", parts, genders, _, ..] => @add_endings(@scope(parts, genders), words[3..], body)
    ["exception", parts, genders, _, ..] =>
      @add_exceptions(@scope(parts, genders), words[3..], body)
    ["change", ..] => fail @error("expected change NAME: FROM>TO ...")
    ["class", ..] => fail @error("expected class NAME -NOMINATIVE: and six endings")
    ["ending", ..] => fail @error("expected ending PARTS GENDERS -ENDING ...: CLASS")
    ["exception", ..] => fail @error("expected exception PARTS GENDERS NAME: a class or six forms")
    else => fail @error("a line has to begin with change, class, ending or exception")
  }
}

// Returns the first of Unicode's line breaks that has more than spaces after it.
fn inner_break(line: [Char]) -> Char? {
  claim (result is none) == is_one_line(line)

  last = try line.find_last_where(each => not each.is_space())
  at = try line[..last].find_where(each => each is '\n'..='\r' | '\u{85}' | '\u{2028}' | '\u{2029}')
  line[at]
}

fn Compiler.define_change(edit self, name: Str, pairs: [Str]) {
  // No pair is dropped.
  claim if succeeds {
    @changes.get(name) is some(kept) and kept.pairs.size == pairs.size
  }

  if name.has('/') {
    fail @error("the stem change {name} can't have a / in its name")
  }

  if @changes.has(name) { fail @error("the stem change {name} is already defined") }
  if pairs.is_empty() { fail @error("a stem change needs at least one FROM>TO") }

  var change = StemChange { name, pairs: [] }
  for pair in pairs {
    (before, rest) = pair.cut('>')
    after = rest else fail @error("expected FROM>TO, and found {pair}")
    if before.is_empty() or after.is_empty() { fail @error("{pair} needs letters on both sides") }

    from = spelling.key_of(@letters(before))
    if change.pairs.any(other => other.from == from) { fail @error("{before} is changed twice") }
    change.pairs.push(Pair { from, to: @letters(after) })
  }

  @book.add_change(change)
  @changes[name] = Frozen.of(change)
}

fn Compiler.define_class(edit self, name: Str, nominative: Str, cells: [Str]) {
  if @classes.has(name) { fail @error("the class {name} is already defined") }
  if cells.size != columns.size {
    fail @error("a class needs six endings, from genitive to vocative, and has {cells.size}")
  }

  @classes[name] = Class {
    name,
    nominative: spelling.key_of(@ending(nominative)),
    endings: List.filled_by(columns.size, at => @class_ending(columns[at], cells[at])),
  }
}

// Reads a cell such as "-у" or "-ові/-у/-і+soften".
fn Compiler.class_ending(self, case: Case, cell: Str) -> ClassEnding {
  claim if succeeds { @book.has_changes_of(result.variants) }

  ClassEnding { case, variants: @split_variants(cell).map(text => @class_variant(text)) }
}

fn Compiler.class_variant(self, text: Str) -> Variant {
  claim if succeeds { @book.reversals.has_change_of(result) }

  (ending, rest) = text.cut('+')
  added = @ending(ending)
  name = rest else return Variant { added, change: none }
  change = @changes.get(name) else fail @error("no stem change {name} is defined above")
  Variant { added, change }
}

fn Compiler.split_variants(self, cell: Str) -> List<Str> {
  from cell

  variants = cell.split('/').list()
  if variants.has("") { fail @error("{cell} has an empty variant") }
  if variants.size > max_variants { fail @error("{cell} has more than {max_variants} variants") }
  if variants.size > 1 and variants.has("_") { fail @error("{cell} can't have _ as a variant") }
  variants
}

fn Compiler.add_endings(edit self, scope: Scope, endings: [Str], body: [Str]) {
  claim if succeeds {
    @book.gained(old @book, id => {
      @is_in(id, :ending, scope) and has_any_pattern(id, endings) and gives_case(body, id.role.case)
    })
  }

  claim if succeeds and endings.size > 1 {
    every id: RuleId {
      not (id.matches_every_word() and has_any_pattern(id, endings))
    }
  }

  // Among others it's most likely a slip, which would settle every name that no rule fits.
  if endings.size > 1 and endings.has("-") {
    fail @error("the ending - matches every word, so it needs a line of its own")
  }

  [name] = body else fail @error("expected one class after the colon")
  class = @class(name)
  for ending in endings {
    @add_to_class(scope, :ending, spelling.key_of(@ending(ending)), class)
  }
}

fn Compiler.add_exceptions(edit self, scope: Scope, names: [Str], body: [Str]) {
  claim if succeeds {
    @book.gained(old @book, id => {
      @is_in(id, :exception, scope)
        and has_any_pattern(id, names)
        and gives_case(body, id.role.case)
    })
  }

  if body is [class_name] {
    class = @class(class_name)
    for name in names {
      key = spelling.key_of(@whole_name(name))
      if spelling.words_of(key).last() == class.nominative[..] {
        fail @error("{class_name} would leave {name} with no stem")
      }

      @add_to_class(scope, :exception, key, class)
    }
  } else if names is [name] and body.size == columns.size {
    @add_forms(scope, name, body)
  } else {
    fail @error("an exception needs either a class, or one name and its six forms")
  }
}

// A form of "_" leaves that case to the other rules.
fn Compiler.add_forms(edit self, scope: Scope, name: Str, forms: [Str]) {
  require forms.size == columns.size

  claim if succeeds {
    @book.gained(old @book, id => {
      @is_in(id, :exception, scope) and has_pattern(id, name) and gives_case(forms, id.role.case)
    })
  }

  if forms.all(form => form == "_") { fail @error("the exception for {name} gives no form") }

  key = spelling.key_of(@whole_name(name))
  for at, form in forms {
    invariant @book.gained(old @book, id => {
      @is_in(id, :exception, scope)
        and has_pattern(id, name)
        and gives_case(forms, id.role.case)
        and Int(id.role.case) <= at
    })

    if form == "_" { continue }
    @add(scope, columns[at], Rule {
      kind: :exception,
      pattern: copy key,
      line: @line,
      class: none,
      removed: copy key,
      variants: @split_variants(form).map(text => @spelled_variant(name, text)),
    })
  }
}

fn Compiler.spelled_variant(self, name: Str, form: Str) -> Variant {
  if form.count("-") != name.count("-") {
    fail @error("{form} needs as many hyphens as {name} has")
  }

  Variant { change: none, added: @whole_name(form) }
}

fn Compiler.add_to_class(edit self, scope: Scope, kind: Kind, pattern: [Char], class: Class) {
  proved require every ending in class.endings { @book.has_changes_of(ending.variants) }

  claim if succeeds {
    @book.gained(old @book, id => {
      @is_in(id, kind, scope) and id.pattern == pattern and id.role.case != :nominative
    })
  }

  if not pattern.ends_with(class.nominative) {
    nominative = spelling.text_of(class.nominative)
    fail @error("{spelling.text_of(pattern)} doesn't end in -{nominative}, as {class.name} needs")
  }

  for at, ending in class.endings {
    invariant @book.gained(old @book, id => {
      @is_in(id, kind, scope) and id.pattern == pattern and 1 <= Int(id.role.case) <= at
    })

    @add(scope, ending.case, Rule {
      kind,
      pattern: copy pattern,
      line: @line,
      class: class.name,
      removed: copy class.nominative,
      variants: ending.variants,
    })
  }
}

fn Compiler.add(edit self, scope: Scope, case: Case, rule: Rule) {
  proved require @book.has_changes_of(rule.variants)

  claim @book.gained(
    old @book,
    id => id.is_of(rule) and scope.covers(id.role) and id.role.case == case,
  )

  for part in scope.parts {
    for gender in scope.genders { @book.add(Role { part, gender, case }, rule) }
  }
}

fn Compiler.class(self, name: Str) -> Class {
  @classes.get(name) else fail @error("no class {name} is defined above")
}

fn Compiler.scope(self, parts: Str, genders: Str) -> Scope {
  claim if succeeds {
    every part: Part { result.parts.has(part) == parts.parts(',').has(part.name) }
  }

  claim if succeeds {
    every gender: Gender {
      result.genders.has(gender) == genders.parts(',').has(gender.name)
    }
  }

  var scope = Scope { parts: [], genders: [] }
  for word in parts.split(',') {
    part = Part.from_name(word) else fail @error("\"{word}\" isn't surname, given or patronymic")
    scope.parts.push_unique(part)
  }

  for word in genders.split(',') {
    gender = Gender.from_name(word) else fail @error("\"{word}\" isn't masculine or feminine")
    scope.genders.push_unique(gender)
  }

  scope
}

// Reads an ending such as "-ою". A hyphen alone is the empty ending.
fn Compiler.ending(self, text: Str) -> List<Char> {
  @letters(text.strip_prefix("-") else fail @error("the ending {text} needs a hyphen before it"))
}

// Reads a piece of a single word, in lower case.
fn Compiler.letters(self, text: Str) -> List<Char> {
  if text.has('-') { fail @error("{text} can't have a hyphen in it") }
  @ukrainian(text)
}

// Reads a name or one of its forms, in lower case.
fn Compiler.whole_name(self, text: Str) -> List<Char> {
  name = @ukrainian(text)
  if spelling.words_of(name).any(word => not word.any(each => spelling.is_ukrainian_letter(each))) {
    fail @error("each word of {text} needs a letter")
  }

  name
}

fn Compiler.ukrainian(self, text: Str) -> List<Char> {
  letters = text.char_list()
  if flaws.stray_character(letters) is some(stray) {
    fail @error("{flaws.describe(stray)} in {text} isn't a Ukrainian letter")
  }

  spelling.lower(letters)
}
