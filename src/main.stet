// unseen follow LOG --state FOLDER [--once]
// unseen templates --state FOLDER
// unseen values --state FOLDER
// unseen drop --state FOLDER NUMBER...
import cli
import error
import io
import sockets
import system
import zone
import ./findings { Rules }
import ./follower { Follower }
import ./log_files
import ./position
import ./store
import ./tally { Tally }

// The logs are only read and synced. Nothing else is done to any file, except by the store.
claim never uses files except [
  files.read,
  io.File.sync,
  store.lock,
  store.lock_if_present,
  store.save,
  store.save_digest,
]

// So the claims on these functions cover every line, every save and every digest.
claim never uses position.Position.advance except [log_files.LogFiles.read]
claim never uses store.save except [follower.Follower.save, drop]
claim never uses tally.Tally.take_findings except [follower.Follower.report]
claim never uses follower.Follower.report except [follower.Follower.round]
claim never uses store.save_digest except [follower.Follower.send_outbox]
claim never uses io.write_stdout except [follower.Follower.send_outbox]

// Learns the usual shapes of a log's lines, and reports what's new, flooding or gone quiet.
type Command =
  | follow(log: cli.File, Follow)  // read a log, and write digests
  | templates(Saved)               // list every template, with its count and its last line
  | values(Saved)                  // list the words in each template's blanks, and its statuses
  | drop(numbers: Numbers, Saved)  // stop listing these templates, and calling them quiet

data Follow {
  state: cli.File,         // where to keep the counts, the reading position and the digests
  learn: Period = 24h,     // report nothing for this long after the first line
  flood: Positive = 60,    // the fewest lines of one shape in a minute that can be a flood
  quiet: Period = 10m,     // the shortest silence to report
  interval: Period = 10m,  // the time between digests
  once: Bool,              // read what's there, write a digest if there's anything to say, and exit
}

data Saved {
  state: cli.File,  // the follower's folder
}

type Positive = Int where it > 0
type Numbers = List<Number> where it.size > 0
type Period = Duration where it >= 0s, "can't be negative"

// It's kept as text, since one that's too large for an Int is still a number.
type Number = Text where is_whole_from_one(it), "has to be a whole number from 1 up"

fn is_whole_from_one(text: Str) -> Bool {
  text.bytes.all(byte => byte.is_digit()) and text.bytes.any(byte => byte != '0')
}

Command is cli.Cli

Follow is cli.Cli {
  state as "--state FOLDER"
  learn as "--learn DURATION"
  flood as "--flood LINES"
  quiet as "--quiet DURATION"
  interval as "--every DURATION"
}

Saved is cli.Cli { state as "--state FOLDER" }

// How long the last save may take after a signal.
const stop_grace = 10s

fn follow(log: Path, folder: Path, options: Follow) {
  rules = Rules {
    learning_period: options.learn,
    min_flood_lines: options.flood,
    min_silence: options.quiet,
  }

  local_zone = zone.local(system.time_zone())
  _lock = store.lock(folder)
  var running = Follower.open(log, folder, local_zone, rules)
  (_, received) = sockets.until_signal([:int, :term, :hup], stop_grace, () => {
    if options.once { running.run_once() } else { running.run(options.interval) }
  })

  if received is some(signal) { Signals.exit_with_signal(signal) }
}

fn nothing_saved(folder: Path) -> error.Error {
  error.other("nothing has been saved in {folder.display()}")
}

fn print_listing(folder: Path, listing: fn(Tally) -> Text) {
  state = store.load(folder) else fail nothing_saved(folder)
  io.with_stdout(add => add(listing(state.tally)))
}

fn drop(folder: Path, numbers: [Number]) {
  // It saves once, with the lock, and only if every number was listed. Just those templates are
  // dropped, and nothing else changes.
  claim store.save.calls.size <= 1
  claim if succeeds { store.save returned _ }
  claim before store.load(_) { store.lock_if_present returned some(_) }
  claim before store.save(_, saved) {
    last store.load returned some(loaded)
      and identical(saved, store.State { ..loaded, tally: saved.tally })
      and saved.tally.is_same_but_for_drops(loaded.tally)
      and are_listed(loaded.tally, numbers)
      and every template: Size {
        saved.tally.is_listed(template)
          == (loaded.tally.is_listed(template) and not is_named(template, numbers))
      }
  }

  _lock = store.lock_if_present(folder) else fail nothing_saved(folder)
  var state = store.load(folder) else fail nothing_saved(folder)
  templates = listed_templates(state.tally, numbers)
  state.tally.drop(templates)
  store.save(folder, state)
  io.with_stdout(add => add("dropped {templates.size.with_noun("template", "templates")}\n"))
}

// Fails at the first number that isn't listed.
fn listed_templates(counts: Tally, numbers: [Number]) -> Set<Size> {
  claim succeeds == are_listed(counts, numbers)
  claim if succeeds {
    every template: Size { result.has(template) == is_named(template, numbers) }
  }

  var templates = Set<Size>()
  for number in numbers {
    if number.parse_digits(10) is some(value)
        and Size.of(value - 1) is some(template)
        and counts.is_listed(template) {
      templates.add(template)
    } else {
      fail error.other("no template #{number}")
    }
  }

  templates
}

spec fn are_listed(counts: Tally, numbers: [Number]) -> Bool {
  every number in numbers {
    number.parse_digits(10) is some(value)
      and Size.of(value - 1) is some(template)
      and counts.is_listed(template)
  }
}

// Templates are printed with numbers from 1.
spec fn is_named(template: Size, numbers: [Number]) -> Bool {
  any number in numbers { number.parse_digits(10) == template + 1 }
}

fn main() -> u8 {
  command = cli.read<Command>("unseen") catch e { return cli.report(e) }
  {
    match command {
      :follow(log, options) => follow(log.path(), options.state.path(), options)
      :templates(options) => print_listing(options.state.path(), counts => counts.listing())
      :values(options) => print_listing(options.state.path(), counts => counts.value_listing())
      :drop(numbers, options) => drop(options.state.path(), numbers)
    }
  } catch e {
    return io.report(1, "unseen: {e}")
  }

  0
}
