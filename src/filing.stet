// The folder that holds one run's papers.
import io
import ./documents { Document }
import ./kitchen { Mistake }

// Only one run at a time can have a folder, and it was empty when this one took it.
pub unique type Folder { path: Path, _lock: io.Lock }

pub fn Folder.reserve(path: Path) -> Folder {
  {
    io.make_folders(path)
    lock = io.lock("{path}/", wait: 0s)
    if not io.list_names(path).is_empty() { fail io.error(path, :not_empty) }
    Folder { path, _lock: lock }
  } catch e {
    fail Mistake { message: "--out needs a new or empty folder of its own: {e}" }
  }
}

// A file is saved whole or not at all, and never replaces another.
pub fn Folder.save(self, document: Document) {
  io.save_new("{@path}/{document.file_name}", document.text)
}
