// The codes that students join a class with, such as K7QM-2X9D.

// This leaves out 0, O, 1, I and L, which are easy to confuse on a whiteboard.
const alphabet = "23456789ABCDEFGHJKMNPQRSTUVWXYZ"

pub fn random() -> Text {
  var code = ""
  for position in 0..8 {
    if position == 4 { code.push('-') }
    code.push(alphabet[Random.below(alphabet.size)])
  }

  code
}

// What a code is looked up by. Only its letters and digits matter, and not their case.
pub fn lookup_key(code: Str) -> Text {
  code.bytes.filter(byte => byte.is_letter() or byte.is_digit()).utf8_lossy().upper_ascii()
}

expect lookup_key(" k7qm 2x9d\n") == lookup_key("K7QM-2X9D")
