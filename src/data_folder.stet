// The store holds its files open, so if they're swapped for copies, it saves where a restart won't
// look. It takes up to 10 ms to notice that, so the broker looks for itself before each change that
// it's asked for.
import error
import io

// Where the store's journal was when it was opened.
pub type DataFolder { path: Path, opened: Journal }

// The files are a device and an inode each. A relative path still leads to the same ones after the
// working folder has been swapped, and then only `real_path` differs.
data Journal { real_path: Text, files: List<(Int, Int)?> }

// Call this as soon as the store has been opened there.
pub fn DataFolder.new(path: Path) -> DataFolder { DataFolder { path, opened: journal_in(path) } }

// Fails unless a restart would read what the store saves now.
pub fn DataFolder.check(self) {
  found = journal_in(@path) catch e { fail e.error() }
  if found != @opened {
    fail error.new(503, "the data folder has been moved or replaced")
  }
}

fn journal_in(folder: Path) -> Journal {
  files = [io.stat("{folder}/state.0"), io.stat("{folder}/state.1")]
  Journal {
    real_path: io.real_path(folder),
    files: files.map(file => file.map(stat => (stat.device, stat.inode))),
  }
}
