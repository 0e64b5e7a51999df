// Checks a line's characters, and splits it into words.
part of parser

// Returns the words before any comment. The comment needn't be UTF-8.
//
// A line can fail several of these checks, and the user sees only the first. So their order is part
// of the program's behavior. A lone CR, for one, is also a control character.
fn words_in(line: [u8]) -> List<Str> {
  before_comment = line.cut('#').0.utf8() else fail Mistake.not_utf8
  if has_odd_line_break(line) { fail Mistake.odd_line_break }
  words = before_comment.words().list()
  if words.any(has_control_character) { fail Mistake.control_character }
  if is_damaged(line) { fail Mistake.damaged }
  check_hash(line)
  words
}

// An editor may begin a new line at any of these, so a comment would hide what looks like an event.
const odd_line_breaks: List<Text> = ["\r", "\u{b}", "\u{c}", "\u{85}", "\u{2028}", "\u{2029}"]

fn has_odd_line_break(line: [u8]) -> Bool {
  inside = line.trim()
  odd_line_breaks.any(each => inside.contains(each))
}

// Names and labels are printed again, and mustn't be able to redraw the verdict.
fn has_control_character(word: Str) -> Bool { word.chars.any(c => c.is_unsafe_to_print()) }

// A power cut can leave a run of either, and in a comment that would hide the lines it replaced.
fn is_damaged(line: [u8]) -> Bool { line.has(0) or line.has(255) }

const blanks = ascii_set(" \t")

// A `#` that touches a word may be part of it, as in `axis #1`. Taking it for a comment would often
// leave a valid line that says something else.
fn check_hash(line: [u8]) {
  at = line.find('#') else return
  if line.skip(0, blanks) == at { return }

  is_last = line.skip(at + 1, "\r") == line.size
  if not blanks.has(line[at - 1]) or not (is_last or blanks.has(line[at + 1])) {
    fail Mistake.misplaced_hash
  }
}

// Whether a line's first `#` neither begins it nor stands alone, and so may not be meant as a
// comment.
spec fn has_misplaced_hash(line: [u8]) -> Bool {
  at = line.find('#') else return false
  begins_line = every before in 0..at { line[before] is ' ' | '\t' }
  ends_line = every after in at + 1..line.size { line[after] == '\r' }
  not begins_line and not (line[at - 1] is ' ' | '\t' and (ends_line or line[at + 1] is ' ' | '\t'))
}
