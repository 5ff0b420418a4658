import random

// The templates that these lines make, which have a ; between them.
fn templates(lines: Str) -> Text {
  var shapes = Shapes.new()
  for line in lines.split(';') { _ = shapes.place(words.split(line)) }
  List.filled_by(shapes.size(), template => shapes.text(template)).join(";")
}

test templates {
  "took 1ms;took 25ms"                   => "took <#>"
  "user ann logged in;user bo logged in" => "user <*> logged in"
  "sent mail to=ann;sent mail to=bo"     => "sent mail to=<*>"
  "the cache filled;the cache emptied"   => "the cache filled;the cache emptied"
  "1 2 3 - started;1 2 3 - stopped"      => "<#> <#> <#> - started;<#> <#> <#> - stopped"
  "a b c d;a b c d e"                    => "a b c d;a b c d e"
  "a b c d e f g h;a b c d e f x y"      => "a b c d e f g h;a b c d e f x y"
  ";;"                                   => ""
}

test "a word that takes many values becomes a blank, even in a short line" {
  names = "a b c d e f g h i j k".words().list()
  expect templates(names.map(name => "now installing {name}").join(";"))
    == names[..7].map(name => "now installing {name};").join("") + "now installing <*>"
  expect templates(names.map(name => "INFO {name}").join(";")).count(";") == 10
}

test "a blank doesn't hide a failure" {
  expect templates("the job was done;the job was skipped;the job was killed")
    == "the job was <*>;the job was killed"
}

test "a line stays with its template when an older one grows to cover it" {
  var shapes = Shapes.new()
  expect shapes.place(words.split("a b c d e f g h i j")).template == 0
  expect shapes.place(words.split("a b c d e f L h i j")).template == 0
  expect shapes.place(words.split("X Y c d e f g h i j")).template == 1

  line = words.split("a Y c d e f g h i j")
  expect shapes.place(line).template == 1
  expect shapes.place(words.split("a Z c d e f M h i j")).template == 0
  expect fits(shapes.patterns[0], line)
  expect shapes.place(line).template == 1
}

type Word = red | green | error
type Line = [Word; 4]

test "every line keeps the template that it was first given" (lines: List<Line>) {
  texts = lines.map(line => words.split(line.map(word => word.name).join(" and so ")))
  var shapes = Shapes.new(), given = List<TemplateId>()
  for line in texts {
    given.push(shapes.place(line).template)
    for at, template in given {
      expect shapes.template_of(texts[at]) == template
      expect fits(shapes.patterns[template], texts[at])
    }
  }
}

// A plain model, which compares a line with every form that any template has had.
type Model { patterns: List<Pattern> = [], forms: List<(Text, Form)> = [] }

fn Model.place(edit self, line: [Text]) -> Placement {
  alike = @forms.filter(((key, _)) => key == outline(line)).map(((_, form)) => form)
  if alike.first_where(form => fits(form.pattern, line)) is some(form) {
    return Placement { template: form.template }
  }

  current = alike.filter(form => form.pattern == @patterns[form.template])
  joins = current.filter_map(form => {
    blanks_to_join(form.pattern, line).map(blanks => (blanks, form.template))
  })

  var template = joins.min()?.1
  for at, form in current {
    if template is none
        and only_difference(form.pattern, line) is some(place)
        and current[..at].count(other => only_difference(other.pattern, line) == place) == 7 {
      template = form.template
    }
  }

  if template is none { @patterns.push(line.map(word => some(copy word))) }
  chosen = template else (@patterns.size - 1)
  var lost_words = Map<Size, Text>()
  for at, word in line {
    if @patterns[chosen][at] is some(before) and before != word { lost_words[at] = before }
  }

  is_one_of_many = template is not none and joins.is_empty()
  @patterns[chosen] = widened(@patterns[chosen], line)
  @forms.push((outline(line), Form { pattern: @patterns[chosen], template: chosen }))
  Placement { template: chosen, widening: Widening { lost_words, is_one_of_many } }
}

// What a place in a line can hold.
table Slot | values: Int | prefix: Str {
  fixed    | 1           | "same"
  mask     | 1           | ""
  symbol   | 3           | ""
  pair     | 2           | "pair"
  few      | 4           | "few"
  many     | 12          | "many"
  free     | 1000        | "free"
}

type Slots = List<Slot> where it.size <= 12

test "every line gets the template that the plain model gives it" (slots: Slots, seed: u32) {
  var shapes = Shapes.new(), model = Model {}, rng = random.new(seed), seen = List<List<Text>>()
  for _ in 0..120 {
    fresh = slots.map(slot => "{slot.prefix}{rng.below(slot.values)}")

    // Half of the lines are an earlier one with a few changes.
    earlier = if rng.below(2) == 0 { rng.choice(seen) } else { none }
    line = List.filled_by(slots.size, at => {
      if earlier is some(other) and rng.below(4) > 0 { other[at] } else { fresh[at] }
    })

    expect shapes.place(line) == model.place(line)
    seen.push(line)
  }

  expect shapes.patterns == model.patterns
}
