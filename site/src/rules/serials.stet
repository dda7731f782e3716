// The serials by which parts are known.

// A serial goes in addresses and on labels, so it has only plain characters.
pub fn is_serial(text: Str) -> Bool {
  1 <= text.size <= 32 and text.bytes.all(c => c is 'A'..='Z' | '0'..='9' | '-' | '_')
}

// Returns a typed serial as the register spells it, so that "s-1" and "S-1 " are the same part.
pub fn tidy_serial(typed: Str) -> Text { typed.trim().upper_ascii() }

expect is_serial("A") and is_serial("AZ_09-".repeat(5) + "XX")
expect ["", "a", "A B", "A/B", "É", "X".repeat(33)].all(text => not is_serial(text))
