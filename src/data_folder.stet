// The store holds its files open, so if they're swapped for copies, it saves where a restart won't
// look. It takes up to 10 ms to notice that, so the broker looks for itself before each change that
// it's asked for.
import error
import io

pub shared port DataFolder = WatchedFolder { fail_if_swapped }

pub type WatchedFolder {
  path: Path,
  opened: Journal,  // where the store's journal was when it was opened

  // Looking takes a file descriptor, and a crowd of new connections can hold all the others.
  spare: io.Folder?,
}

// The files are a device and an inode each. A relative path still leads to the same ones after the
// working folder has been swapped, and then only `real_path` differs.
data Journal { real_path: Text, files: List<(Int, Int)?> }

// Call this as soon as the store has been opened there.
pub fn WatchedFolder.new(path: Path) -> WatchedFolder {
  WatchedFolder { path, opened: journal_in(path), spare: io.Folder.open_to_read(path) }
}

// Fails unless a restart would read what the store saves now.
fn WatchedFolder.fail_if_swapped(edit self) fails error.Error {
  @spare = none
  found = journal_in(@path) catch e { fail e.error() }
  @spare = io.Folder.open_to_read(@path) catch e { fail e.error() }
  if found != @opened {
    fail error.new(503, "the data folder has been moved or replaced")
  }
}

// These names are the store's own, so check them after each upgrade of the toolchain. If they
// change, nothing here fails: it just stops noticing swapped files.
fn journal_in(folder: Path) -> Journal {
  files = [io.stat("{folder}/state.0"), io.stat("{folder}/state.1")]
  Journal {
    real_path: io.real_path(folder),
    files: files.map(file => file.map(stat => (stat.device, stat.inode))),
  }
}
