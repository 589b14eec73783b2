// What identifies a tap: the code on its plate, and where it stands.
import sql { Row }

// Six places is about 10 cm.
pub type Degrees = Decimal(6)

// These are a box around Nepal. They catch swapped coordinates, and the 0, 0 of a GPS with no fix.
pub type Latitude = Degrees where 26.3 <= it <= 30.5
pub type Longitude = Degrees where 80.0 <= it <= 88.3

pub data Site is Row { code: Text, latitude: Latitude, longitude: Longitude }

// Two phones' readings at one tap can be this far apart in a steep valley.
const tolerance_mm = 100_000

// Whether the sites are within about 100 m. Across Nepal, a millionth of a degree is 111 mm from
// north to south, and within 3% of 98 mm from east to west.
pub fn is_near(a: Site, b: Site) -> Bool {
  claim if a.latitude == b.latitude and a.longitude == b.longitude { result }
  claim if result {
    -0.0011 < a.latitude - b.latitude < 0.0011 and -0.0011 < a.longitude - b.longitude < 0.0011
  }

  north = (a.latitude.units - b.latitude.units) * 111
  east = (a.longitude.units - b.longitude.units) * 98
  north * north + east * east <= tolerance_mm * tolerance_mm
}

test "sites are near up to about 100 m apart, in any direction" {
  here = Site { code: "A", latitude: 28.0, longitude: 84.0 }
  expect is_near(here, Site { ..here, latitude: 28.0009 })
  expect not is_near(here, Site { ..here, latitude: 27.99909 })
  expect is_near(here, Site { ..here, longitude: 83.999 })
  expect not is_near(here, Site { ..here, longitude: 84.00103 })
  expect not is_near(here, Site { ..here, latitude: 28.0007, longitude: 84.0008 })
}

const max_code_size = 32

// Returns the one spelling of a code that workers type in several, such as "kv-017" and "KV ०१७".
// A break between two digits is kept as one hyphen, since W1-12 and W11-2 are two taps. Returns
// none if it can't be a code.
pub fn normalize_code(typed: Str) -> Text? {
  var code = "", follows_break = false
  for character in typed.chars {
    match character {
      'A'..='Z' | 'a'..='z' => code.push_char(character)
      '0'..='9' | '०'..='९' => {
        if follows_break and code.bytes.last() is some('0'..='9') { code.push('-') }
        code.add_int(Int(character) - Int(if character.is_digit() { '0' } else { '०' }))
      }
      ' ' | '-' => {}
      else => return none
    }

    follows_break = character is ' ' | '-'
  }

  code = code.upper_ascii()
  if 1 <= code.bytes.count(byte => byte != '-') <= max_code_size { code } else { none }
}

expect normalize_code("kv-017") == "KV017"
expect normalize_code(" KV ०१९ ") == "KV019"
expect normalize_code("w 1 - १२-") == "W1-12"
expect normalize_code("K01") == "K01"
expect normalize_code(" - ") is none
expect normalize_code("KV017?") is none
expect normalize_code("7".repeat(32)) is not none and normalize_code("7".repeat(33)) is none
expect normalize_code("7-".repeat(32)) is not none and normalize_code("7-".repeat(33)) is none
