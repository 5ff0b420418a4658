// Finds the few forms that a line could fit or widen, among very many.
//
// Each form is listed under some of its words, its anchors. There are enough of those that a line
// with none of them neither fits it nor is similar to it. They're the words with the shortest
// lists, so one that most forms have, such as "INFO", doesn't get a long one.
part of shapes

// A word and its place in a line.
type Anchor = (Size, Text)

// Forms are numbered from 0, oldest first.
type Forms {
  all: List<Form> = [],
  by_anchor: Map<Anchor, List<Size>> = Map(),
  // The forms that have no word to be listed under, as an empty line's has none.
  wordless: List<Size> = [],
}
  // allow(slow-guard): it goes through a few lists for each form, as finding its first line did
  claim every number, form in @all {
    @wordless.has(number) or any at, slot in form.pattern {
      slot is some(word) and @by_anchor.get((at, word)) is some(listed) and listed.has(number)
    }
  }

pub Forms is Bytes

fn Forms.of(all: [Form]) -> Forms {
  claim result.all == all

  var forms = Forms {}
  for form in all { forms.add(form) }
  forms
}

fn Forms.add(edit self, take form: Form) {
  claim @all == old @all + [form]

  anchors = @anchors_for(form.pattern)
  if anchors.is_empty() { @wordless.push(@all.size) }
  for anchor in take anchors { @by_anchor.get_or_insert(anchor, []).push(@all.size) }
  @all.push(form)
}

fn Forms.anchors_for(self, pattern: Pattern) -> List<Anchor> {
  claim every (at, word) in result { at < pattern.size and pattern[at] == word }

  var choices = List<Anchor>()
  for at, slot in pattern {
    if slot is some(word) { choices.push((at, word)) }
  }

  choices.sort_by(anchor => @by_anchor.get(anchor)?.size else 0)

  // This is the most similar line that has none of the anchors so far.
  var stranger = pattern.map(slot => copy slot else "")
  for taken, (at, word) in choices {
    stranger[at] = "not {word}"
    if not is_similar(pattern, stranger) { return choices[..taken + 1] }
  }

  choices
}

// Returns the numbers of all the forms that the line fits or is similar to, among some others. They
// are in no order, and may be repeated.
fn Forms.candidates(self, line: [Text]) -> List<Size> {
  claim every number, form in @all {
    if fits(form.pattern, line) { result.has(number) }
  }

  var found = copy @wordless
  for at, word in line {
    invariant every done in 0..at {
      if @by_anchor.get((done, line[done])) is some(listed) {
        every number in listed { found.has(number) }
      }
    }

    if @by_anchor.get((at, word)) is some(listed) { found.extend(listed) }

    // If the log has only a few different words, the lists are no help.
    if found.size > @all.size { return List.filled_by(@all.size, number => number) }
  }

  found
}

// Most outlines have no more forms than this, and it's quicker to try them than to look them up.
const few_forms = 16

fn Forms.oldest_fit(self, line: [Text]) -> TemplateId? {
  claim result == oldest_fit(@all, line)

  if oldest_fit(@all.first_items(few_forms), line) is some(template) { return template }
  @all[try @oldest_listed_fit(line)].template
}

// Returns the number of the oldest form that the line fits.
fn Forms.oldest_listed_fit(self, line: [Text]) -> Size? {
  @candidates(line).filter(number => fits(@all[number].pattern, line)).min()
}
