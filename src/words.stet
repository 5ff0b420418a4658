// Splits a line into words, and masks the numbers and identifiers in them.
part upgrades/words

import unicode

// What stands for a number or an identifier.
pub const mask = "<#>"

// Words after these are left out, so that a dump at the end of a line doesn't decide its shape.
const max_words = 200

const spaces = ascii_set_where(c => c <= ' ')
const letters = ascii_set_where(c => c is 'a'..='z' | 'A'..='Z')

const name_bytes = ascii_set_where(c => {
  c is 'a'..='z' | 'A'..='Z' | '0'..='9' | '_' | '-' | '+' | '.' | ':' | '@'
})

const part_bytes = ascii_set_where(c => {
  c is 'a'..='z' | 'A'..='Z' | '0'..='9' | '_' | '-' | '+' | '@'
})

const hex_letters = ascii_set("abcdefABCDEF")
const hex_bytes = ascii_set("0123456789abcdefABCDEF-:")
const color_bytes = ascii_set("0123456789;")

// Returns a line's text without the escape sequences that color it on a terminal.
pub fn plain_text(line: [u8]) -> Text {
  claim if not line.has(0x1b) and line.utf8() is some(text) { result == text }

  if not line.has(0x1b) { return line.utf8_lossy() }

  var plain = List<u8>(), at = 0
  while at < line.size {
    if line[at] == 0x1b and line.get(at + 1) == '[' {
      end = line.skip(at + 2, color_bytes)
      if line.get(end) == 'm' {
        at = end + 1
        continue
      }
    }

    plain.push(line[at])
    at += 1
  }

  plain.utf8_lossy()
}

pub fn split(line: Str) -> List<Text> {
  found = split_keeping_hex(line)
  if has_hex_letters(line) { found.map(word => mask_hex_letters(word)) } else { found }
}

// The words have every mask but those that `mask_hex_letters` adds.
fn split_keeping_hex(line: Str) -> List<Text> {
  var found = List<Text>(), at = line.bytes.skip(0, spaces)
  while at < line.size and found.size < max_words {
    var end = at + 1
    while end < line.size and not is_word_break(line.bytes, end) { end += 1 }
    found.push(masked(line[at..end]))
    at = line.bytes.skip(end, spaces)
  }

  found
}

// JSON and key=value logs have few spaces, so their keys and values are words too.
fn is_word_break(line: [u8], at: Size) -> Bool {
  require 0 < at < line.size

  if spaces.has(line[at]) { return true }
  match line[at - 1] {
    '=' => line[at] != '='
    ',' => not (at >= 2 and line[at - 2].is_digit() and line[at].is_digit())
    ':' => at >= 2 and line[at - 2] == '"'
    else => false
  }
}

fn masked(word: Str) -> Text {
  var out = "", at = 0
  while word[at..].find_in(name_bytes) is some(distance) {
    start = at + distance
    end = word.bytes.skip(start, name_bytes)
    out.add(word[at..start])
    add_name(edit out, word[start..end])
    at = end
  }

  out.add(word[at..])
  out
}

// Adds a run such as db-1.example.com:5432, with a mask for each part that has a digit.
fn add_name(edit out: Text, run: Str) {
  var size = run.size
  while size > 0 and run[size - 1] is '.' | ':' { size -= 1 }
  name = run[..size]
  if is_identifier(name) {
    out.add("{mask}{run[size..]}")
    return
  }

  var start = 0, follows_mask = false
  for end in 0..=size {
    if end < size and name[end] is not '.' | ':' { continue }

    part = name[start..end]
    has_digit = part.bytes.any(byte => byte.is_digit())
    if not (has_digit and follows_mask) {
      if start > 0 { out.add(name[start - 1..start]) }
      out.add(if has_digit { mask } else { part })
    }

    (start, follows_mask) = (end + 1, has_digit)
  }

  out.add(run[size..])
}

// An email address, or a hash, UUID or hardware address, some of whose parts may have no digit.
fn is_identifier(name: Str) -> Bool {
  is_email = name.find('@') is some(at) and at > 0
  is_hex = name.size >= 8 and name.bytes.skip(0, hex_bytes) == name.size
  is_email or (is_hex and name.find_in(letters) is not none)
}

// Masks what's left of a word's identifiers, as in job-bdaefafe, just as if they had a digit.
pub fn mask_hex_letters(word: Str) -> Text {
  var out = "", at = 0
  while find_hex_letters(word, at) is some(found) {
    var start = found
    while start > at and part_bytes.has(word[start - 1]) { start -= 1 }
    out.add(word[at..start])
    at = word.bytes.skip(found, part_bytes)

    // Neighboring parts share one mask.
    if out.ends_with("{mask}.") or out.ends_with("{mask}:") { _ = out.pop() } else { out.add(mask) }
    if word.get(at) is some('.' | ':') and word[at + 1..].starts_with(mask) { at += 1 + mask.size }
  }

  out + word[at..]
}

fn has_hex_letters(text: Str) -> Bool { find_hex_letters(text, 0) is not none }

const min_hex_letters = 8

// Finds the next hex letters in a row that are enough for an identifier, and not part of a word.
fn find_hex_letters(text: Str, from: Size) -> Size? {
  var start = from
  while start + min_hex_letters <= text.size {
    // Most text can be passed over without looking at every byte.
    if not hex_letters.has(text[start + min_hex_letters - 1]) {
      start += min_hex_letters
      continue
    }

    end = text.bytes.skip(start, hex_letters)
    if end - start >= min_hex_letters and not has_letter_beside(text, start, end) { return start }
    start = end + 1
  }

  none
}

fn has_letter_beside(text: Str, start: Size, end: Size) -> Bool {
  neighbors = [text[..start].last_bytes(4).char_list().last(), text.bytes.decode_char(end)?.0]
  neighbors.any(neighbor => neighbor is some(char) and unicode.is_letter(char))
}

// Whether a word says anything, as opposed to being only masks and punctuation.
pub fn has_meaning(word: Str) -> Bool { word.bytes.any(byte => byte.is_letter() or byte >= 0x80) }

const alarms: Set<Text> = Set.of([
  "alert", "cannot", "crit", "critical", "denied", "emerg", "err", "error", "exception", "fail",
  "failed", "failure", "fatal", "killed", "not", "panic", "refused", "severe", "timeout", "unable",
  "warn", "warning",
])

// Whether a word says that something went wrong.
pub fn is_alarm(word: Str) -> Bool {
  var at = 0
  while word[at..].find_in(letters) is some(distance) {
    start = at + distance
    at = word.bytes.skip(start, letters)
    run = word[start..at]
    if run.ends_with("Error") or run.ends_with("Exception") or alarms.has(run.lower_ascii()) {
      return true
    }
  }

  false
}
