fn every_char() -> List<Char> {
  List.filled_by(0x110000, code => Char.of(u32(code))).filter_map(it => it)
}

// Controls, line breaks, what overrides or isolates direction, and Stet's stand-ins for bad bytes.
fn is_forbidden(char: Char) -> Bool {
  Int(char) is 0..=0x1F | 0x7F..=0x9F | 0x2028..=0x202E | 0x2066..=0x2069 | 0x10FE80..=0x10FEFF
}

test "a phrase may have any character that isn't forbidden" {
  wrong = every_char().filter(char => is_phrase("a{char}b", 10) == is_forbidden(char))
  expect wrong.map(char => Int(char).hex(4)) == []
}

// Unicode's white space, the direction marks, and five characters that have no width.
fn is_invisible(char: Char) -> Bool {
  code = Int(char)
  code is 0x9..=0xD | 0x20 | 0x85 | 0xA0 | 0x1680 | 0x2000..=0x200A | 0x2028 | 0x2029 | 0x202F
    or code is 0x205F | 0x3000
    or code is 0x200E | 0x200F | 0x61C
    or code is 0x200B..=0x200D | 0x2060 | 0xFEFF
}

test "a text is visible just if it has a character that README.md doesn't list" {
  wrong = every_char().filter(char => {
    is_visible("{char}") == is_invisible(char)
      or is_visible("\u{A0}\u{200F}{char}\u{200B}") == is_invisible(char)
  })

  expect wrong.map(char => Int(char).hex(4)) == []
}
