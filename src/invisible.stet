// Characters that look like a plain space, or like nothing at all.

pub fn is_invisible(char: Char) -> Bool {
  match char {
    // Unicode's space separators, apart from the plain space.
    '\u{a0}' | '\u{1680}' | '\u{2000}'..='\u{200a}' | '\u{202f}' | '\u{205f}' | '\u{3000}' => true

    // The soft hyphen, and the spaces and joiners that have no width.
    '\u{ad}' | '\u{200b}'..='\u{200d}' | '\u{2060}' | '\u{feff}' => true
    else => false
  }
}

// Writes each invisible character in the form <U+00A0>, and leaves the rest as they are.
pub fn spell_out_invisible(text: Str) -> Text {
  claim every char in result.chars { not is_invisible(char) }

  var shown = ""
  for char in text.chars {
    if is_invisible(char) {
      shown.add("<U+{Int(char).hex(4).upper_ascii()}>")
    } else {
      shown.push_char(char)
    }
  }

  shown
}
