// Reads the text of a remarks file, without looking at any submission.
import ./position { byte_order_mark_text }

pub type Line = skipped | malformed | remark(file: Str, place: Place, words: Str)
pub type Place = whole_file | line(Int) | exact(line: Int, column: Int)

// A line ends with LF, with CR LF or with a CR by itself, as it does in a submission.
pub fn split_lines(text: Str) -> List<Str> {
  var lines = List<Str>()
  for before_lf in text.split('\n') {
    for line in before_lf.trim_suffix("\r").split('\r') { lines.push(line) }
  }

  lines
}

pub fn read_line(line: Str) -> Line {
  spec written = past_marks(line.bytes).trim()

  // A line is skipped just if it's blank or starts with #.
  claim (result is :skipped) == (written.get(0) is none | some('#'))

  // The file's name is what the line starts with, and the words are all that follows the location.
  claim if result is :remark(name, _, words) {
    written.starts_with(name.bytes) and are_words_of(written, words.bytes)
  }

  entry = without_leading_marks(line).trim()
  if entry.is_empty() or entry.starts_with("#") { return :skipped }
  (location, some(remark)) = entry.cut_text(": ") else return :malformed

  (file, place) = parse_location(location)
  :remark(file, place, remark.trim())
}

// Files that are joined together can have byte-order marks on any line.
fn without_leading_marks(line: Str) -> Str {
  claim result.bytes == past_marks(line.bytes)

  var rest = line
  while rest.strip_prefix(byte_order_mark_text) is some(shorter) {
    invariant past_marks(rest.bytes) == past_marks(line.bytes)

    rest = shorter
  }

  rest
}

// Byte-order marks at the start of a line aren't part of it.
spec fn past_marks(line: [u8]) -> [u8] {
  decreases line.size

  if line.starts_with([0xef, 0xbb, 0xbf]) { past_marks(line[3..]) } else { line }
}

// These are all the words after the first colon and space, with only the blanks around them
// dropped.
spec fn are_words_of(entry: [u8], words: [u8]) -> Bool {
  any at in 0..entry.size - 1 {
    ends_location(entry, at)
      and (every earlier in 0..at { not ends_location(entry, earlier) })
      and words == entry[at + 2..].trim()
  }
}

spec fn ends_location(entry: [u8], at: Int) -> Bool {
  entry.get(at) == ':' and entry.get(at + 1) == ' '
}

fn parse_location(location: Str) -> (Str, Place) {
  (before_last, last) = cut_number(location) else return (location, :whole_file)
  (file, line) = cut_number(before_last) else return (before_last, :line(last))
  (file, :exact(line, last))
}

fn cut_number(text: Str) -> (Str, Int)? {
  (before, digits) = text.cut_last(':')
  (before, try (try digits).parse_digits(10))
}
