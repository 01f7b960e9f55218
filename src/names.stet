// Numbers the names of one kind of thing, and looks them up however they're typed.
import unicode
import ./draft { Mistake, Name }

pub type Names { kind: Text, pub readonly list: List<Name>, numbers: Map<Text, Size> }

// `kind` is a noun for messages, such as "team".
pub fn Names.new(kind: Str, take list: List<Name>) -> Names {
  var numbers = Map<Text, Size>()
  for number, name in list {
    key = key_of(name.text)
    if numbers.get(key) is some(earlier) {
      message = "line {list[earlier].line} already has a {kind} named \"{name.text}\""
      fail Mistake { line: name.line, message }
    }

    numbers[key] = number
  }

  Names { kind, list, numbers }
}

// `line` is the line that uses the name.
pub fn Names.number_of(self, text: Str, line: Int) -> Size {
  if @numbers.get(key_of(text)) is some(number) { return number }
  fail Mistake { line, message: "there's no {@kind} named \"{text}\"" }
}

pub spec fn Names.refers_to(self, text: Str, number: Int) -> Bool {
  @numbers.get(key_of(text)) is some(found) and found == number
}

pub fn Names.name_of(self, number: Size) -> Str { @list[number].text }

// Leaves out what depends on how a name was typed, since taking one coach or field for two would
// hide their clashes. A space only counts between digits, where it tells "U1 12" from "U11 2".
fn key_of(name: Str) -> Text {
  var visible = ""
  for c in name.chars {
    if not unicode.is_default_ignorable(c) { visible.push_char(c) }
  }

  var key = ""
  for word in unicode.words(visible) {
    if key.bytes.last() is some('0'..='9') and word.get(0) is some('0'..='9') { key.add(" ") }
    key.add(word)
  }

  var plain = ""
  for c in unicode.name_key(key).chars { plain.push_char(plain_form(c)) }
  plain
}

// Phones and word processors replace quotes and hyphens as they're typed, and keyboards differ.
fn plain_form(c: Char) -> Char {
  if is_quote(c) { '\'' } else if is_dash(c) { '-' } else { c }
}

fn is_quote(c: Char) -> Bool {
  match c {
    // Quotation marks, and then their East Asian and ornamental forms.
    '\'' | '"' | '«' | '»' | '‹' | '›' | '\u{2018}'..='\u{201f}' | '\u{2e42}' => true
    '\u{300c}'..='\u{300f}' | '\u{301d}'..='\u{301f}' | '\u{fe41}'..='\u{fe44}' => true
    '\u{ff02}' | '\u{ff07}' | '\u{ff62}' | '\u{ff63}' => true
    '\u{275b}'..='\u{2760}' | '\u{276e}' | '\u{276f}' | '\u{1f676}'..='\u{1f678}' => true

    // Primes, and the apostrophes of other alphabets.
    '\u{2032}'..='\u{2037}' | '\u{2057}' | '\u{2b9}'..='\u{2bf}' | '\u{2ee}' => true
    '\u{55a}' | '\u{5f3}' | '\u{5f4}' | '\u{7f4}' | '\u{7f5}' | '\u{a78c}' => true

    // Accents by themselves, which are typed as apostrophes.
    '`' | '\u{b4}' | '\u{2ca}' | '\u{2cb}' | '\u{ff40}' => true
    '\u{384}' | '\u{1fbd}' | '\u{1fbf}' | '\u{1ffe}' => true
    else => false
  }
}

// Unicode's category leaves out the minus signs and a few rare dashes.
fn is_dash(c: Char) -> Bool {
  unicode.category(c) is :dash_punctuation
    or c is '\u{2212}' | '\u{2d7}' | '\u{2052}' | '\u{207b}' | '\u{208b}' | '\u{2796}'
    or c is '\u{2043}' | '\u{2053}' | '\u{2e43}'
}

test "a name is found whatever its case, and keeps its spelling" {
  teams = Names("team", [Name { line: 1, text: "Lions" }, Name { line: 1, text: "Águilas" }])
  expect teams.number_of("a\u{301}GUILAS", 2) == 1 and teams.name_of(1) == "Águilas"
  expect teams.number_of("Loins", 2) fails Mistake { message: `there's no team named "Loins"`, .. }
}

test "a name can't be given twice" {
  twice = [Name { line: 1, text: "Ann" }, Name { line: 2, text: "ann" }]
  expect Names("coach", twice) fails Mistake {
    message: `line 1 already has a coach named "ann"`,
    ..,
  }
}
