// Says where a ruling guide may be saved, and saves it there.
import file_details
import io
import ./design_file { max_wait }
import ./guide

pub data NotAGuide {}

NotAGuide is Shown {
  fn text(self) -> LogLine { "its file holds something that isn't a ruling guide" }
}

// Whether a save to one path would take the other's place, even if there's no file there now.
pub fn is_same_place(first: Path, second: Path) -> Bool {
  claim if succeeds and not result {
    any io.is_same_file(one, other) returned false { one == first and other == second }
  }

  if io.is_same_file(first, second) { return true }

  // A save follows a link to a missing file, and `is_within` doesn't.
  (one, other) = (file_details.resolve_link(first), file_details.resolve_link(second))
  io.is_within(one, other) and io.is_within(other, one)
}

pub fn save(path: Path, text: Str) {
  claim never uses files except [io.update]
  claim before io.update(updated, _, _, _) { updated == path }

  io.update(path, wait: max_wait, f: found => {
    // Nothing is destroyed but an older guide.
    claim succeeds == match found {
      none => true
      some(contents) => contents.is_empty() or contents.starts_with("Ruling guide for the ")
    }

    claim if succeeds { result == text.bytes }

    if found is some(contents)
        and not (contents.is_empty() or contents.starts_with(guide.opening)) {
      fail NotAGuide {}
    }

    copy text.bytes
  })
}
