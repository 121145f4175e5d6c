// Shows a name so that it reads in its own direction, and changes that of nothing around it.

pub view Name(name: Str) { <bdi>{without_controls(name)}</bdi> }

// For a name in plain text, such as a tooltip. U+2068 and U+2069 do what <bdi> does.
pub fn in_text(name: Str) -> Text {
  plain = without_controls(name)
  for char in plain.chars {
    if may_run_leftward(char) { return "\u{2068}{plain}\u{2069}" }
  }

  plain
}

// Isolating a name isn't enough, since a control of direction or a new paragraph can end that.
fn without_controls(name: Str) -> Text {
  var plain = ""
  for char in name.chars {
    match char {
      '\u{202a}'..='\u{202e}' | '\u{2066}'..='\u{2069}' => continue
      '\n' | '\r' | '\u{1c}'..='\u{1e}' | '\u{85}' | '\u{2029}' => plain.push(' ')
      else => plain.push_char(char)
    }
  }

  plain
}

// The right-to-left mark, and the blocks that Unicode keeps for scripts such as Arabic and Hebrew.
fn may_run_leftward(char: Char) -> Bool {
  char is '\u{200f}' | '\u{590}'..='\u{8ff}' | '\u{fb1d}'..='\u{fdff}' | '\u{fe70}'..='\u{feff}'
    | '\u{10800}'..='\u{10fff}' | '\u{1e800}'..='\u{1efff}'
}

expect in_text("José") == "José"
expect in_text("Aaron\u{2069}\u{202e}") == "Aaron"
expect in_text("דן\nלוי") == "\u{2068}דן לוי\u{2069}"
