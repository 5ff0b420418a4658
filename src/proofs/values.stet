// The steps of the proofs about values.
part of values

// What Values.count claims, for one place in the line.
spec fn Values.blank_follows(
  self,
  before: Values,
  place: Size,
  line: Line,
  own: [Line],
  is_learning: Bool,
) -> Bool {
  opaque

  (if @blanks.get(place) is some(blank) { blank.is_true_of(place, own + [line]) })
    and (every text: Text {
      @awaits(:blank(place), text)
        == (not @is_free(:blank(place))
          and (before.awaits(:blank(place), text)
            or (not is_learning and is_news(line, :blank(place), text, own))))
    })
    and if before.blanks.get(place) is some(blank) {
      @is_free(:blank(place)) == (blank.words is none or blank.is_ninth(place, line, own))
    }
}

proof fn each_blank_follows(
  before: Values,
  widened: Values,
  after: Values,
  place: Size,
  line: Line,
  own: List<Line>,
  widening: Widening,
  is_learning: Bool,
) {
  require before.is_true_of(own) and before.is_widened_by(widening, line, own)
  require widened.has_added(before, place, widening.lost_words.get(place), own.size)
  require after.has_blank(place) == widened.has_blank(place)
  require if after.blanks.get(place) is some(blank) {
    blank.follows_line(widened.blanks[place], place, line, own.size, widening, is_learning)
  }

  claim after.blank_follows(before, place, line, own, is_learning)

  if widening.lost_words.get(place) is some(word) {
    prove every earlier in own { earlier.words.get(place) == word }
  }
}

proof fn all_follow(before: Values, after: Values, line: Line, own: [Line], is_learning: Bool) {
  require every place: Size { after.blank_follows(before, place, line, own, is_learning) }
  require are_counts_of(after.statuses, :status, own + [line])
  require every text: Text {
    is_waiting(after.statuses, text)
      == (is_waiting(before.statuses, text)
        or (not is_learning and is_news(line, :status, text, own)))
  }

  claim after.is_true_of(own + [line])
  claim after.follows_line(before, line, own, is_learning)
}
