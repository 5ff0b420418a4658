// What values need only if an older release saved them.
part of values

// If the line with this number was the first with its status, that isn't to be reported.
pub fn Values.learn_legacy_status(edit self, line: Line, number: Int) {
  claim identical(@blanks, old @blanks)
  claim every own: List<Line> {
    if (old self).is_true_of(own) { @is_true_of(own) }
  }

  status = line.status else return
  edit value = @statuses.get(status) else return
  if value.novelty?.number == number { value.novelty = none }
}

// Gives an older release's words the masks that they lack. Those that this makes the same become
// one value, which is only news if the first of them was.
pub fn Values.upgrade_words(edit self) {
  for _, edit blank in @blanks {
    var masked: Counts = Map()
    for word, value in blank.words else continue {
      masked.get_or_insert(mask_hex_letters(word), Value { ..value, count: 0 }).count += value.count
    }

    blank.words = masked
  }
}
