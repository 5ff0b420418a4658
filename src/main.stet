// unseen follow LOG --state FOLDER [--once]
// unseen templates --state FOLDER
// unseen values --state FOLDER
import cli
import error
import io
import sockets
import system
import zone
import ./findings { Rules }
import ./follower { Follower }
import ./log_files
import ./position
import ./store
import ./tally { Tally }

// The logs are only read and synced. Nothing else is done to any file, except by the store.
claim never uses files except [files.read, io.File.sync, store.lock, store.save, store.save_digest]

// So the claims on these functions cover every line, every save and every digest.
claim never uses position.Position.advance except [log_files.LogFiles.read]
claim never uses store.save except [follower.Follower.save]
claim never uses tally.Tally.take_findings except [follower.Follower.report]
claim never uses follower.Follower.report except [follower.Follower.round]
claim never uses store.save_digest except [follower.Follower.send_outbox]
claim never uses io.write_stdout except [follower.Follower.send_outbox]

// Learns the usual shapes of a log's lines, and reports what's new, flooding or gone quiet.
type Command =
  | follow(log: cli.File, Follow)  // read a log, and write digests
  | templates(Listing)             // list every template, with its count and its last line
  | values(Listing)                // list the words in each template's blanks, and its statuses

data Follow {
  state: cli.File,         // where to keep the counts, the reading position and the digests
  learn: Period = 24h,     // report nothing for this long after the first line
  flood: Positive = 60,    // the fewest lines of one shape in a minute that can be a flood
  quiet: Period = 10m,     // the shortest silence to report
  interval: Period = 10m,  // the time between digests
  once: Bool,              // read what's there, write a digest if there's anything to say, and exit
}

data Listing {
  state: cli.File,  // the follower's folder
}

type Positive = Int where it > 0
type Period = Duration where it >= 0s, "can't be negative"

Command is cli.Cli

Follow is cli.Cli {
  state as "--state FOLDER"
  learn as "--learn DURATION"
  flood as "--flood LINES"
  quiet as "--quiet DURATION"
  interval as "--every DURATION"
}

Listing is cli.Cli { state as "--state FOLDER" }

// How long the last save may take after a signal.
const stop_grace = 10s

fn follow(log: Path, folder: Path, options: Follow) {
  rules = Rules {
    learning_period: options.learn,
    min_flood_lines: options.flood,
    min_silence: options.quiet,
  }

  local_zone = zone.local(system.time_zone())
  _lock = store.lock(folder)
  var running = Follower.open(log, folder, local_zone, rules)
  (_, received) = sockets.until_signal([:int, :term, :hup], stop_grace, () => {
    if options.once { running.run_once() } else { running.run(options.interval) }
  })

  if received is some(signal) { Signals.exit_with_signal(signal) }
}

fn print_listing(folder: Path, listing: fn(Tally) -> Text) {
  state = store.load(folder) else fail error.other("nothing has been saved in {folder.display()}")
  io.with_stdout(add => add(listing(state.tally)))
}

fn main() -> u8 {
  command = cli.read<Command>("unseen") catch e { return cli.report(e) }
  {
    match command {
      :follow(log, options) => follow(log.path(), options.state.path(), options)
      :templates(options) => print_listing(options.state.path(), counts => counts.listing())
      :values(options) => print_listing(options.state.path(), counts => counts.value_listing())
    }
  } catch e {
    return io.report(1, "unseen: {e}")
  }

  0
}
