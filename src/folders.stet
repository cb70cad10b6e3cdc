// Saves a booklet in a folder of its own, so that two booklets never mix.
import io

// Fails unless the folder is empty or missing.
pub fn check_is_free(folder: Path) {
  names = io.list_names(folder) catch io.Error { reason: :missing, .. } { return }
  if not names.is_empty() { fail io.error(folder, :not_empty) }
}

pub fn save_pages(folder: Path, pages: [Text]) {
  check_is_free(folder)
  io.make_folders(folder)

  // If two runs both found the folder free, just one can save the first page, and the other stops.
  for at, page in pages {
    io.save_new("{folder}/page-{(at + 1).zero_pad(2)}.svg", page)
  }
}
