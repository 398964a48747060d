// Splits a file into lines, and a line into words.
import ./ascii
import ./mistakes { Problem }
import ./syntax

// Drops any byte-order mark. The CR of a CR LF stays on its line, where it counts as a space.
pub fn split(file: [u8]) -> ByteParts {
  claim result.remaining() == syntax.lines(file)

  (file.strip_prefix("\u{feff}") else file).split('\n')
}

// Returns a line's words, up to any comment. Fails unless it's one line of UTF-8 text. It's inline
// because it runs for every line.
pub inline fn read_words(line: [u8]) -> List<Str> {
  claim if succeeds { syntax.is_one_line(line) and result == syntax.words(line) }

  text = line.utf8() else fail Problem.not_utf8
  if has_line_break(text) { fail Problem.stray_line_break }
  words_before_comment(text)
}

// An editor may start a new line at any of these, so what follows one mustn't pass for the rest of
// a comment. A device could be lost that way.
fn has_line_break(line: Str) -> Bool {
  claim result == not syntax.is_one_line(line)

  text = line.trim()
  if ascii.is_printable(text) { return false }
  for char in text.chars {
    if char is '\r' | '\u{b}' | '\u{c}' | '\u{85}' | '\u{2028}' | '\u{2029}' { return true }
  }

  false
}

// A comment starts with a word that begins with #, so that "pdu#2" is a whole name and not "pdu".
fn words_before_comment(line: Str) -> List<Str> {
  claim result == syntax.words(line)

  var words = line.words().list()
  if words.find_where(word => word.starts_with("#")) is some(comment) { words.truncate(comment) }
  words
}
