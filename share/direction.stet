// Keeps what a member wrote from changing how the words beside it read. Put each name, title and
// operation through this wherever it shares a line with anything else.

// Returns the text as one piece that has its own direction. It's for showing, and not for saving.
pub fn isolated(text: Str) -> Text {
  var shown = "", has_right_to_left = false
  for c in text.chars {
    if sets_direction(c) { continue }
    shown.push_char(if ends_paragraph(c) { ' ' } else { c })
    if is_right_to_left(c) { has_right_to_left = true }
  }

  // A browser gives what's between these two the direction of its first letter.
  if has_right_to_left { "\u{2068}{shown}\u{2069}" } else { shown }
}

pub fn isolated_list(texts: [Text]) -> Text { texts.map(text => isolated(text)).join(", ") }

// Either of these kinds could end the isolation early, which is also why a <bdi> wouldn't do.
fn sets_direction(c: Char) -> Bool { c is '\u{202a}'..='\u{202e}' | '\u{2066}'..='\u{2069}' }

fn ends_paragraph(c: Char) -> Bool {
  c is '\n' | '\r' | '\u{1c}'..='\u{1e}' | '\u{85}' | '\u{2028}' | '\u{2029}'
}

// The ranges that Unicode keeps for right-to-left scripts, and its right-to-left mark.
fn is_right_to_left(c: Char) -> Bool {
  c is '\u{590}'..='\u{8ff}' | '\u{200f}' | '\u{fb1d}'..='\u{fdff}' | '\u{fe70}'..='\u{feff}'
    or c is '\u{10800}'..='\u{10fff}' | '\u{1e800}'..='\u{1efff}'
}

expect isolated("Máya’s 2 jigs") == "Máya’s 2 jigs"
expect isolated("Ed\u{2069}\nMoss\u{202e}") == "Ed Moss"
expect isolated_list(["שרה", "Sam"]) == "\u{2068}שרה\u{2069}, Sam"
