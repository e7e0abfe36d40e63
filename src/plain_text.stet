// What the sample's files and the boxes' file have in common as text.
//
// Either may begin with up to two byte-order marks.

const byte_order_mark = "\u{feff}"

// This drops one mark, and `lines` drops the second.
pub fn text_lines(text: Str) -> List<Str> { text.trim_prefix(byte_order_mark).lines() }

// These lines may not be UTF-8, and they keep any carriage return at their end.
pub fn byte_lines(contents: [u8]) -> List<[u8]> {
  without_mark(without_mark(contents)).split('\n').list()
}

fn without_mark(contents: [u8]) -> [u8] { contents.strip_prefix(byte_order_mark) else contents }

// Whether an editor or a terminal may show the rest of a line as several, though this program reads
// it as one. A ballot that seemed to have its own line there would be lost in a comment.
pub fn runs_on(rest: Str) -> Bool {
  for char in rest.trim_end().chars {
    is_control = char is '\u{0}'..='\u{1f}' | '\u{7f}'..='\u{9f}'
    if (is_control and char != '\t') or char is '\u{2028}' | '\u{2029}' { return true }
  }

  false
}
