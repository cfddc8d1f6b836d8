// Characters that look like a plain space, or like nothing at all.

pub fn is_invisible(char: Char) -> Bool {
  match char {
    // Unicode's space separators, apart from the plain space.
    '\u{a0}' | '\u{1680}' | '\u{2000}'..='\u{200a}' | '\u{202f}' | '\u{205f}' | '\u{3000}' => true

    // The soft hyphen, and the spaces and joiners that have no width.
    '\u{ad}' | '\u{200b}'..='\u{200d}' | '\u{2060}' | '\u{feff}' => true
    else => false
  }
}
