// Numbers the names of one kind of thing, and looks them up whatever their case.
import unicode
import ./draft { Mistake, Name }

pub type Names { kind: Text, pub readonly list: List<Name>, numbers: Map<Text, Size> }

// `kind` is a noun for messages, such as "team".
pub fn Names.new(kind: Str, take list: List<Name>) -> Names {
  var numbers = Map<Text, Size>()
  for number, name in list {
    key = unicode.name_key(name.text)
    if numbers.get(key) is some(earlier) {
      message = "line {list[earlier].line} already has a {kind} named \"{name.text}\""
      fail Mistake { line: name.line, message }
    }

    numbers[key] = number
  }

  Names { kind, list, numbers }
}

// `line` is the line that uses the name.
pub fn Names.number_of(self, text: Str, line: Int) -> Size {
  if @numbers.get(unicode.name_key(text)) is some(number) { return number }
  fail Mistake { line, message: "there's no {@kind} named \"{text}\"" }
}

pub fn Names.name_of(self, number: Size) -> Str { @list[number].text }

test "a name is found whatever its case, and keeps its spelling" {
  teams = Names("team", [Name { line: 1, text: "Lions" }, Name { line: 1, text: "Águilas" }])
  expect teams.number_of("a\u{301}GUILAS", 2) == 1 and teams.name_of(1) == "Águilas"
  expect teams.number_of("Loins", 2) fails Mistake { message: `there's no team named "Loins"`, .. }
}

test "a name can't be given twice" {
  twice = [Name { line: 1, text: "Ann" }, Name { line: 2, text: "ann" }]
  expect Names("coach", twice) fails Mistake {
    message: `line 1 already has a coach named "ann"`,
    ..,
  }
}
