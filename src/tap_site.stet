// What identifies a tap: the code on its plate, and where it stands.

// Six places is about 10 cm.
pub type Degrees = Decimal(6)

pub data Site { code: Text, latitude: Degrees, longitude: Degrees }

const max_code_size = 32

// Returns the one spelling of a code that workers type in several, such as "kv-017" and "KV ०१७".
// Returns none if it can't be a code.
pub fn normalize_code(typed: Str) -> Text? {
  var code = ""
  for character in typed.chars {
    match character {
      'A'..='Z' | 'a'..='z' | '0'..='9' => code.push_char(character)
      '०'..='९' => code.add_int(Int(character) - 0x966)  // That's the Devanagari zero.
      ' ' | '-' => {}
      else => return none
    }
  }

  if 1 <= code.size <= max_code_size { code.upper_ascii() } else { none }
}

expect normalize_code("kv-017") == "KV017"
expect normalize_code(" KV ०१९ ") == "KV019"
expect normalize_code(" - ") is none
expect normalize_code("KV017?") is none
expect normalize_code("7".repeat(32)) is not none and normalize_code("7".repeat(33)) is none
