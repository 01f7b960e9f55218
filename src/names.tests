// Unicode names these as quotation marks, apostrophes or primes, but doesn't give them the property
// Quotation_Mark.
const named_quotes = "\u{2b9}\u{2ba}\u{2bc}\u{2ee}\u{55a}\u{7f4}\u{7f5}′\u{2033}‴\u{2035}\u{2036}‷⁗❛❜\u{275d}\u{275e}❟❠❮❯"
  + "\u{1f676}\u{1f677}\u{1f678}"

// These are typed in place of an apostrophe: accents by themselves, the ʻokina and its like, the
// saltillo, and Hebrew's geresh and gershayim.
const typed_quotes = "`´\u{ff40}\u{2ca}\u{2cb}\u{384}\u{1fbd}\u{1fbf}\u{1ffe}"
  + "\u{2bb}\u{2bd}\u{2be}\u{2bf}\u{a78b}\u{a78c}\u{5f3}\u{5f4}"

// Unicode names these as a dash, a hyphen or a minus, but doesn't give them the property Dash.
const named_dashes = "\u{2d7}\u{2043}\u{2052}\u{2796}\u{2e43}"

fn chars_with(property: Str, others: Str) -> Set<Char> {
  ranges = unicode.property_ranges(property) else panic("Unicode has that property")
  var chars = Set.of(others.char_list())
  for range in ranges.chunks(2) {
    for code in range[0]..=range[1] {
      if Char.of(u32(code)) is some(c) { chars.add(c) }
    }
  }

  chars
}

test "every quote matches every quote, every dash every dash, and nothing else matches either" {
  set_time_limit(120s)
  quotes = chars_with("Quotation_Mark", named_quotes + typed_quotes)
  dashes = chars_with("Dash", named_dashes)
  coaches = Names("coach", ["A'B", "A-B"].map(text => Name { line: 1, text }))
  for c in chars_with("Assigned", "") {
    // A few characters are just other codes for one of those.
    usual = unicode.nfc("{c}").char_list()[0]
    expected = if quotes.has(usual) { "A'B" } else if dashes.has(usual) { "A-B" } else { "nobody" }
    found = coaches.name_of(coaches.number_of("A{c}B", 2)) catch _ { "nobody" }
    expect (c, found) == (c, expected)
  }
}
