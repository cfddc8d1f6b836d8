import unicode

test "the invisible characters are Unicode's other space separators, and six more" {
  others: [u32; 6] = [0xad, 0x200b, 0x200c, 0x200d, 0x2060, 0xfeff]
  for code in u32(0)..=0x10_ffff {
    char = Char.of(code) else continue
    is_other_space = unicode.category(char) == :space_separator and char != ' '
    expect is_invisible(char) == (is_other_space or others.has(code))
  }
}

test "only the invisible characters are spelled out" {
  expect spell_out_invisible("Süd\u{202f}2 \u{2010}\u{2061}轨🛗\u{feff}")
    == "Süd<U+202F>2 \u{2010}\u{2061}轨🛗<U+FEFF>"
}
