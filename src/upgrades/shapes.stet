// What shapes need only if an older release saved them.
part of shapes

pub Shapes is Bytes {
  version = 2

  fn upgrade(take old: ShapesV1) -> Shapes {
    var forms = Map<Text, Forms>()
    for key, all in old.forms { forms[key] = Forms.of(all) }
    Shapes { patterns: old.patterns, forms }
  }
}

// Shapes as older releases saved them, with no index.
type ShapesV1 { patterns: List<Pattern> = [], forms: Map<Text, List<Form>> = Map() }
  claim every _, forms in @forms {
    every form in forms { form.template < @patterns.size }
  }

pub ShapesV1 is Bytes

// How many forms each outline had before an upgrade.
pub type FormCounts = Map<Text, Size>

pub fn Shapes.form_counts(self) -> FormCounts {
  var counts: FormCounts = Map()
  for key, forms in @forms { counts[key] = forms.all.size }
  counts
}

// Returns the template that the line had when there were just these forms.
pub fn Shapes.legacy_template(self, counts: FormCounts, line: [Text]) -> TemplateId? {
  claim if result is some(template) { template < @size() and not counts.is_empty() }

  key = outline(line)
  count = try counts.get(key)
  forms = try @forms.get(key)
  oldest = try forms.oldest_listed_fit(line)
  if oldest < count { forms.all[oldest].template } else { none }
}

// Gives an older release's templates the masks that they lack. Returns those that this makes no
// different from another, which get no new form, so that no line moves to them.
pub fn Shapes.upgrade_patterns(edit self) -> List<TemplateId> {
  claim @size() == (old self).size()

  var duplicates = List<TemplateId>()
  for template in 0..@patterns.size {
    pattern = @patterns[template].map(slot => slot.map(word => words.mask_hex_letters(word)))
    if pattern == @patterns[template] { continue }

    @patterns[template] = pattern
    line = pattern.map(slot => copy slot else "")  // Only a blank fits an empty word.
    edit forms = @forms.get_or_insert(outline(line), Forms {})
    if forms.oldest_fit(line) is none {
      forms.add(Form { pattern, template })
    } else {
      duplicates.push(template)
    }
  }

  duplicates
}
