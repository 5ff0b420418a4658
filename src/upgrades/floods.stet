// What a rate needs only if an older release saved it.
part of floods

pub Rate is Bytes {
  version = 2

  fn upgrade(take old: RateV1) -> Rate {
    latest = Minute { start: old.minute, lines: old.lines, is_learning: old.is_learning }
    spell = Spell {
      first: old.first_flood_minute,
      last: old.last_flood_minute,
      reported_lines: old.reported_lines,
    }

    Rate {
      recent: if old.lines > 0 { [latest] } else { [] },
      usual: old.usual,
      spell: if spell.last > Moment.epoch() { spell } else { none },
      unreported: old.unreported,
    }
  }
}

// A Rate as older releases saved it, with only the latest minute.
data RateV1 {
  minute: Moment = Moment.epoch(),
  lines: Size = 0,
  is_learning: Bool = true,
  usual: Usual = Usual.new(),
  first_flood_minute: Moment = Moment.epoch(),
  last_flood_minute: Moment = Moment.epoch(),
  reported_lines: Size = 0,
  unreported: Flood? = none,
}

pub RateV1 is Bytes
