// Brings a state that an older release saved up to date, as it's loaded.
//
// This folder has the code that's only there for such a state. What it adds to the everyday path
// has "legacy" in its name, and changes no answer for a state that this release began.
part of store

fn State.upgrade(edit self, folder: Path) {
  // Dated files have been read as rotated files since this time. It has to be noted now, since any
  // save changes the file's time.
  @dated_since = @dated_since else saved_at(folder)
  if not replace(edit @masks_hex_letters, true) { @tally.upgrade_masks() }
}

fn saved_at(folder: Path) -> Moment { io.open("{folder}/state").stat().modified.moment() }
