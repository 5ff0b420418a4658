// Waits for the kernel to say that the log has changed. That's only a hint to look, so an event
// that's lost, as on NFS or through a link to another folder, costs a few seconds and no lines.
import system
import tasks
import unix
import ./rotated_names

const poll_interval = 5s

// A busy log is read in batches, and not once for each write.
const rest = 200ms

pub type LogWatch { watcher: unix.Watcher?, name: List<u8> }

// It watches the folder, since a watch on the file would follow that file when it's rotated.
pub fn LogWatch.start(folder: Path, name: Str) -> LogWatch {
  watcher = watch(folder) catch reason {
    Log.line("unseen: can't watch {folder.display()}, so it will be polled: {reason}")
    none
  }

  LogWatch { watcher, name: system.raw_name_bytes(name) }
}

fn watch(folder: Path) -> unix.Watcher? {
  watcher = match Watch.open() {
    :ok(opened) => opened
    :failed(reason) => fail reason
  }

  if Watch.add(watcher, folder) is :failed(reason) { fail reason }
  watcher
}

fn LogWatch.may_be_log(self, name: [u8]) -> Bool {
  name.is_empty() or name.starts_with(@name) or rotated_names.is_dated_name(name, @name)
}

// Returns when it's time to look at the log again, or the task is canceled.
pub fn LogWatch.wait(self) {
  tasks.limit_waits(poll_interval, () => {
    _ = tasks.sleep(rest)
    while @watcher is some(watcher) and Watch.read(watcher) is :ok(changes) {
      if changes.any(change => @may_be_log(change.name)) { return }
    }

    _ = tasks.sleep(forever)
  })
}
