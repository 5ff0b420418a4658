// Groups similar lines into templates with blanks.
//
// A template that's widened may come to cover lines that another template has been counting. If
// those lines moved, one template would seem to stop and the other to flood. So each form that a
// template has had is kept, in order of age, and a line belongs to the oldest form that it fits.
part shapes_index, upgrades/shapes

import bytes { Bytes }
import ./words

// A line's words, with none for each blank.
type Pattern = List<Text?>

// Templates are numbered from 0, in the order that they appeared.
pub type TemplateId = Size

data Form { pattern: Pattern, template: TemplateId }

// The blanks that a line has added to its template, if any.
pub data Widening {
  // The word that was in each one's place.
  lost_words: Map<Size, Text> = Map(),
  // Whether it's because many templates differ in just that word.
  is_one_of_many: Bool = false,
}

pub data Placement { template: TemplateId, widening: Widening = Widening {} }

// It's saved, as upgrades/shapes.stet says.
pub type Shapes {
  // The widest form of each template.
  patterns: List<Pattern> = [],
  // The forms for each outline.
  forms: Map<Text, Forms> = Map(),
}
  claim every _, forms in @forms {
    every form in forms.all { form.template < @patterns.size }
  }

pub fn Shapes.new() -> Shapes {
  claim result.fits_its_lines() and result.size() == 0

  Shapes {}
}

pub fn Shapes.size(self) -> Size { @patterns.size }

pub fn Shapes.template_of(self, line: [Text]) -> TemplateId? {
  oldest_fit((try @forms.get(outline(line))).all, line)
}

// Returns the line's template, after widening one or adding one if the line fits none.
pub fn Shapes.place(edit self, line: [Text]) -> Placement {
  claim @template_of(line) == result.template and result.template < @size()

  // No line that had a template loses it or moves to another.
  claim every other: List<Text> {
    if (old self).template_of(other) is some(before) { @template_of(other) == before }
  }

  // A template is only added for this line, and only if it had none.
  claim @size() == (old self).size()
    or (@size() == (old self).size() + 1 and result.template == (old self).size())
  claim if (old self).template_of(line) is some(known) {
    result.template == known and @size() == (old self).size()
  }

  claim @is_widened_as(result, old self, line)

  edit forms = @forms.get_or_insert(outline(line), Forms {})
  if forms.oldest_fit(line) is some(known) { return Placement { template: known } }

  if forms.to_widen(@patterns, line) is some((template, is_one_of_many)) {
    lost_words = misfits(@patterns[template], line)
    @patterns[template] = widened(@patterns[template], line)
    forms.add(Form { pattern: @patterns[template], template })
    return Placement { template, widening: Widening { lost_words, is_one_of_many } }
  }

  template = @patterns.size
  @patterns.push(line.map(word => some(copy word)))
  forms.add(Form { pattern: @patterns[template], template })
  Placement { template }
}

// It has just the new blanks that the placement says. They're wherever the line differs from its
// template's others, and there was no blank yet.
pub spec fn Shapes.is_widened_as(self, placed: Placement, before: Shapes, line: [Text]) -> Bool {
  opaque

  lost_words = placed.widening.lost_words
  (every template: Size {
    every at: Size {
      @has_blank(template, at)
        == (before.has_blank(template, at) or (template == placed.template and lost_words.has(at)))
    }
  })
    and (if placed.template == before.size() { lost_words.is_empty() })
    and if before.fits_its_lines() {
      @fits_its_lines() and every other: List<Text> {
        if before.template_of(other) == placed.template {
          other.size == line.size and every at: Size {
            lost_words.get(at)
              == if before.has_blank(placed.template, at) {
                none
              } else {
                lost_word(other, line, at)
              }
          }
        }
      }
    }
}

// Each template's widest form fits all the lines that its older ones do.
pub spec fn Shapes.fits_its_lines(self) -> Bool {
  opaque

  every _, forms in @forms {
    every form in forms.all { covers(@patterns[form.template], form.pattern) }
  }
}

spec fn covers(wide: Pattern, narrow: Pattern) -> Bool {
  wide.size == narrow.size and every at, slot in wide { slot is none or slot == narrow[at] }
}

pub spec fn Shapes.has_blank(self, template: Size, at: Size) -> Bool {
  template < @patterns.size and at < @patterns[template].size and @patterns[template][at] is none
}

pub spec fn lost_word(earlier: [Text], line: [Text], at: Size) -> Text? {
  if earlier.get(at) == line.get(at) { none } else { earlier.get(at) }
}

pub fn Shapes.text(self, template: TemplateId) -> Text {
  var text = ""
  for slot in @patterns[template] {
    if not text.is_empty() and not text.ends_with("=") { text.push(' ') }
    text.add(slot else "<*>")
  }

  text
}

// Returns the places of the template's blanks, from the left.
pub fn Shapes.blanks(self, template: TemplateId) -> List<Size> {
  var places = List<Size>()
  for at, slot in @patterns[template] {
    if slot is none { places.push(at) }
  }

  places
}

pub fn Shapes.is_alarming(self, template: TemplateId) -> Bool {
  @patterns[template].any(slot => slot is some(word) and words.is_alarm(word))
}

// What all of a template's lines share: their number of words, and their alarm words. So a blank
// never hides a word such as "failed".
fn outline(line: [Text]) -> Text {
  var key = "{line.size}"
  for at, word in line {
    if words.is_alarm(word) { key.add(" {at} {word}") }
  }

  key
}

fn fits(pattern: Pattern, line: [Text]) -> Bool {
  pattern.size == line.size and every at in 0..line.size { accepts(pattern[at], line[at]) }
}

fn accepts(slot: Text?, word: Str) -> Bool { slot is none or slot == word }

fn oldest_fit(forms: [Form], line: [Text]) -> TemplateId? {
  forms.first_where(form => fits(form.pattern, line))?.template
}

fn widened(pattern: Pattern, line: [Text]) -> Pattern {
  require pattern.size == line.size

  List.filled_by(line.size, at => if accepts(pattern[at], line[at]) { pattern[at] } else { none })
}

// Returns the pattern's words that the line doesn't have, by their places.
fn misfits(pattern: Pattern, line: [Text]) -> Map<Size, Text> {
  claim every at: Size {
    result.get(at)
      == if at < pattern.size and pattern[at] != line.get(at) { pattern[at] } else { none }
  }

  var found = Map<Size, Text>()
  for at, slot in pattern {
    if slot is some(word) and word != line[at] { found[at] = word }
  }

  found
}

// Returns the template, and whether the line only joins it by being one of many.
fn Forms.to_widen(self, patterns: [Pattern], line: [Text]) -> (TemplateId, Bool)? {
  var similar = @candidates(line).filter(number => is_similar(@all[number].pattern, line))
  similar.sort()
  similar.dedup()

  // The others have been widened since.
  widest =
    similar.map(number => @all[number]).filter(form => form.pattern == patterns[form.template])
  if closest(widest, line) is some(template) { return (template, false) }
  (try one_of_many(widest, line), true)
}

// Whether the line could widen this pattern. The index relies on there being no other way, and on a
// line never becoming similar by differing in more words.
fn is_similar(pattern: Pattern, line: [Text]) -> Bool {
  blanks_to_join(pattern, line) is not none or only_difference(pattern, line) is not none
}

// Returns the oldest of the templates that would have the fewest blanks with this line, if any is
// similar enough.
fn closest(forms: [Form], line: [Text]) -> TemplateId? {
  forms
    .filter_map(form => blanks_to_join(form.pattern, line).map(blanks => (blanks, form.template)))
    .min()?.1
}

// A line may join a template if more than two words are left for each blank. Two blanks in a row
// are more likely a different phrase than two values, so they aren't allowed.
fn blanks_to_join(pattern: Pattern, line: [Text]) -> Int? {
  if pattern.size != line.size { return none }

  var blanks = 0, kept = 0, follows_blank = false
  for at, word in line {
    is_blank = pattern[at] != word
    if is_blank and follows_blank { return none }
    if is_blank { blanks += 1 } else if words.has_meaning(word) { kept += 1 }
    follows_blank = is_blank
  }

  if kept > 2 * blanks { blanks } else { none }
}

// A short line has too few words to tell a name from a different message. But once this many
// templates differ from it in just the same word, that word is taken for a name.
const many_values = 8

fn one_of_many(forms: [Form], line: [Text]) -> TemplateId? {
  var values = List.filled(line.size, 0)
  for form in forms {
    at = only_difference(form.pattern, line) else continue
    values[at] += 1
    if values[at] == many_values { return form.template }
  }

  none
}

// Returns where the line doesn't fit, if that's one place and a blank there would leave two words.
fn only_difference(pattern: Pattern, line: [Text]) -> Size? {
  var difference: Size? = none, kept = 0
  for at, word in line {
    if not accepts(try pattern.get(at), word) {
      if difference is not none { return none }
      difference = at
    } else if pattern[at] is not none and words.has_meaning(word) {
      kept += 1
    }
  }

  if kept >= 2 { difference } else { none }
}
