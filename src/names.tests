fn every_char() -> List<Char> {
  List.filled_by(0x110000, code => Char.of(u32(code))).filter_map(it => it)
}

// Controls, line breaks, what overrides or isolates direction, and Stet's stand-ins for bad bytes.
fn is_forbidden(char: Char) -> Bool {
  Int(char) is 0..=0x1F | 0x7F..=0x9F | 0x2028..=0x202E | 0x2066..=0x2069 | 0x10FE80..=0x10FEFF
}

test "a phrase may have any character that isn't forbidden" {
  wrong = every_char().filter(char => is_phrase("a{char}b", 10) == is_forbidden(char))
  expect wrong.map(char => Int(char).hex(4)) == []
}
