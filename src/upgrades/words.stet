// How words were split by older releases, whose templates may still be in a state.
part of words

// Returns the words as a release that didn't mask job-bdaefafe had them, if those may be different.
pub fn legacy_split(line: Str) -> List<Text>? {
  if has_hex_letters(line) { split_keeping_hex(line) } else { none }
}
