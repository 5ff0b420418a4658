// Finds the status of a request in a line.
import unicode

const digits = ascii_set("0123456789")
const version_bytes = ascii_set("0123456789.")
const filler = ascii_set(" \"")

// Returns the first three digits from 100 to 599 that are marked as a status.
pub fn find(line: Str) -> Str? {
  var end = 0
  while line[end..].find_in(digits) is some(distance) {
    start = end + distance
    end = line.bytes.skip(start, digits)
    if end - start == 3
        and line[start] is '1'..='5'
        and ends_with_marker(line[..start])
        and not starts_with_letter_or_digit(line[end..]) {
      return line[start..end]
    }
  }

  none
}

fn ends_with_marker(text: Str) -> Bool {
  marker = text.trim_end_chars(filler)
  if marker.ends_with("status=") or marker.ends_with(`"status":`) { return true }

  // The quote that ends a request has been trimmed with the filler.
  if text.get(marker.size) != '"' { return false }
  protocol = marker.trim_end_chars(version_bytes)
  protocol.size < marker.size and protocol.ends_with("HTTP/")
}

fn starts_with_letter_or_digit(text: Str) -> Bool {
  text.bytes.decode_char(0) is some((first, _))
    and (unicode.is_letter(first) or unicode.is_digit(first))
}
