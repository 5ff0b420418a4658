// What the follower knows about each template.
import bytes { Bytes }
import ./lines { Line }
import ./shapes { Shapes }

data Record {
  count: Size = 0,
  // The last line that was counted.
  example: Text = "",
}

pub type Tally {
  pub readonly lines: Size = 0,
  shapes: Shapes = Shapes.new(),
  // There's one for each template, in the same order.
  records: List<Record> = [],
}
  claim @records.size == @shapes.size()
  claim @lines == @records.sum(record => record.count)

pub Tally is Bytes

pub fn Tally.new() -> Tally { Tally {} }

spec fn Tally.count_of(self, template: Size) -> Int { @records.get(template)?.count else 0 }

pub fn Tally.count(edit self, line: Line) {
  // The line counts once, toward its own template and no other.
  claim @lines == old @lines + 1
  claim every template: Size {
    @count_of(template)
      == (old self).count_of(template) + Int(@shapes.template_of(line.words) == template)
  }

  template = @shapes.place(line.words)
  if template == @records.size { @records.push(Record {}) }
  @records[template].count += 1
  @records[template].example = line.example
  @lines += 1
}

// Lists every template with its number, its count and its last line.
pub fn Tally.listing(self) -> Text {
  var text =
    "{@lines.with_noun("line", "lines")}, {@records.size.with_noun("template", "templates")}\n"
  for template, record in @records {
    text.add("#{template + 1} x{record.count} {lines.printable(@shapes.text(template))}\n")
    text.add("    {lines.printable(record.example)}\n")
  }

  text
}
