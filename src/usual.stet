// The most that's usual for a measurement, such as lines in a minute.
//
// Whatever happens in the learning period is usual. After that a value has to come up on two days
// with a day between them, so that one incident doesn't hide the next, even if it spans midnight.
import bytes { Bytes }

// This is enough to see a weekly peak twice. Days with no measurement don't count.
const remembered_days = 15

data Day { number: Int, highest: Size = 0, highest_learned: Size = 0 }

pub type Usual { pub readonly level: Size = 0, days: List<Day> = [] }

pub Usual is Bytes

pub fn Usual.new() -> Usual { Usual {} }

pub fn Usual.record(edit self, at: Moment, value: Size, is_learning: Bool) {
  number = at.seconds().floor_div(86_400)
  if @days.last()?.number != number {
    @days.push(Day { number })
    if @days.size > remembered_days { _ = @days.remove(0) }
  } else if value <= @days[@days.size - 1].highest and not is_learning {
    return
  }

  edit today = @days[@days.size - 1]
  today.highest = max(today.highest, value)
  if is_learning { today.highest_learned = max(today.highest_learned, value) }
  @level = level_of(@days)
}

fn level_of(days: [Day]) -> Size {
  var level: Size = 0
  for day in days {
    level = max(level, day.highest_learned)
    for later in days {
      if later.number > day.number + 1 { level = max(level, min(day.highest, later.highest)) }
    }
  }

  level
}
