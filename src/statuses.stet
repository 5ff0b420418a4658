// Finds the status of a request in a line.
import unicode

const version_bytes = ascii_set("0123456789.")
const filler = ascii_set(" \"")

// Returns the first three digits from 100 to 599 that are marked as a status.
pub fn find(line: Str) -> Str? {
  // Looking for these words is quicker than looking at each number.
  start = match (first_after("status", line), first_after("HTTP/", line)) {
    (some(keyed), some(requested)) => min(keyed, requested)
    (keyed, requested) => try (keyed else requested)
  }

  line[start..start + 3]
}

// Returns where the first status is whose marker has this word.
fn first_after(word: Str, line: Str) -> Size? {
  var from = 0
  while line[from..].find_bytes(word) is some(distance) {
    at = from + distance
    from = at + word.size
    start = line.bytes.skip(marker_end(line, at) else continue, filler)
    if starts_with_status(line.bytes[start..]) { return start }
  }

  none
}

// Returns where a marker ends, if the word at `at` is part of one.
fn marker_end(line: Str, at: Size) -> Size? {
  if line[at..].starts_with("status=") { return at + "status=".size }
  if line[..at].ends_with(`"`) and line[at..].starts_with(`status":`) {
    return at + `status":`.size
  }

  if not line[at..].starts_with("HTTP/") { return none }

  version = at + "HTTP/".size
  quote = line.bytes.skip(version, version_bytes)
  if quote > version and line.get(quote) == '"' { quote + 1 } else { none }
}

fn starts_with_status(text: [u8]) -> Bool {
  if text is not ['1'..='5', '0'..='9', '0'..='9', ..] { return false }
  (next, _) = text.decode_char(3) else return true
  not unicode.is_letter(next) and not unicode.is_digit(next)
}
