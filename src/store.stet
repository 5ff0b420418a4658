// The state folder. The counts and the reading position are one file, which is replaced whole, so
// no crash can leave one ahead of the other.
part upgrades/store

import bytes { Bytes }
import crc
import error
import io
import ./digest { Digest }
import ./log_files { Current }
import ./log_source { Bookmark }
import ./tally { Tally }

pub data State {
  tally: Tally = Tally.new(),
  bookmarks: List<Bookmark> = [],
  current: Current = Current {},
  // These two are only there to tell an old state, which has the defaults. See upgrades/store.stet.
  dated_since: Moment? = none,
  masks_hex_letters: Bool = false,
  digests_made: Size = 0,
  // A digest stays here until it has been written and printed.
  outbox: Digest? = none,
}

pub State is Bytes { is_saved = true }

// It needs no upgrade.
pub fn State.new() -> State {
  State { dated_since: Moment.epoch(), masks_hex_letters: true }
}

// Creates the folder if it's missing, and keeps other followers out until the lock is dropped.
pub fn lock(folder: Path) -> io.Lock {
  io.make_private_folders(folder)
  lock_existing(folder)
}

fn lock_existing(folder: Path) -> io.Lock {
  io.lock("{folder}/", 0s) catch io.Error { reason: :busy, .. } {
    fail error.other("another follower is using {folder.display()}")
  }
}

// Like `lock`, but returns none if there's no folder.
pub fn lock_if_present(folder: Path) -> io.Lock? {
  lock_existing(folder) catch io.Error { reason: :missing, .. } { return none }
}

// Returns none if nothing has been saved yet.
pub fn load(folder: Path) -> State? {
  saved = io.read("{folder}/state") catch io.Error { reason: :missing, .. } { return none }
  var state = decode(saved) else fail error.other("the state in {folder.display()} is damaged")
  state.upgrade(folder)
  state
}

pub fn save(folder: Path, state: State) {
  // It's written whole and durably, or this fails.
  claim before io.save(_, saved, durable) {
    durable and last encode(given) returned encoded and identical(given, state) and encoded == saved
  }

  claim io.save.calls.size <= 1
  claim if succeeds { io.save returned _ }

  io.save("{folder}/state", encode(state))
}

pub fn save_digest(folder: Path, name: Str, text: Str) {
  claim before io.save(_, saved, durable) { durable and saved == text.bytes }
  claim if succeeds { io.save returned _ }

  io.make_folders("{folder}/digests")
  io.save("{folder}/digests/{name}", text)
}

fn encode(state: State) -> List<u8> {
  // A restart goes on from just the state that was saved.
  claim decode(result) == state

  body = bytes.encode(state)
  concat([crc.crc32(0, body).le_bytes(), body])
}

fn decode(saved: [u8]) -> State? {
  checksum = try saved.le32(0)
  if checksum != crc.crc32(0, saved[4..]) { return none }
  bytes.try_decode<State>(saved[4..])
}
