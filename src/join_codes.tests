import unicode

type Choice = Int where 0 <= it < alphabet.size

// One character of a code, as it's typed, and whatever follows it.
data Keystroke { choice: Choice, is_lower: Bool, then: Char }

// The claim on `classes.join` takes `lookup_key` on trust. So this checks that it drops all that
// isn't part of a code, and nothing that is.
test "a code is looked up by its own characters, whatever is between them" (keys: List<Keystroke>) {
  var code = "", typed = ""
  for key in keys {
    character = alphabet[key.choice]
    code.push(character)
    typed.push(if key.is_lower { character.lower_ascii() } else { character })
    if not (unicode.is_letter(key.then) or unicode.is_digit(key.then)) { typed.push_char(key.then) }
  }

  expect lookup_key(typed) == code
}
