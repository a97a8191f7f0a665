// Keeps a design in a JSON file.
import io
import json
import ./design { Design }

// Another editor's save takes milliseconds, and the screen is frozen while this one waits for it.
pub const max_wait = 1s

pub type DesignFile {
  // The design that was last read or saved.
  pub readonly saved: Design,
  // What the file may hold without anyone else having changed it. A save that fails may still have
  // replaced the file, so there can be two.
  own_versions: List<List<u8>>,
  has_failed: Bool = false,
}

pub data ChangedElsewhere {}

ChangedElsewhere is Shown {
  fn text(self) -> LogLine { "another program has changed the file" }
}

// Returns none if there's no such file.
pub fn load(path: Path) -> DesignFile? {
  // A file that can't be read is never taken for a missing one, which a save would replace.
  claim if succeeds and result is none { io.read failed io.Error { reason: :missing, .. } }

  // Nor is it taken for a design.
  claim if succeeds and result is some(file) {
    any io.read(from, _) returned contents {
      from == path and json.decode_saved<Design>(contents) == file.saved
    }
  }

  contents = io.read(path) catch io.Error { reason: :missing, .. } { return none }
  DesignFile { saved: json.decode_saved<Design>(contents), own_versions: [contents] }
}

// Whether the file can be read, and has just this design.
pub fn holds(path: Path, card: Design) -> Bool {
  claim if result {
    any load(from) returned found { from == path and found?.saved == card }
  }

  // Reading a pipe could wait forever.
  (io.stat(path)?.kind is some(:file) and load(path)?.saved == card) catch _ { false }
}

pub fn DesignFile.blank() -> DesignFile { DesignFile { saved: Design {}, own_versions: [] } }

pub fn DesignFile.needs_saving(self, card: Design) -> Bool { card != @saved or @has_failed }

pub fn DesignFile.save(edit self, path: Path, card: Design) {
  // `io.update` replaces the whole file or none of it.
  claim never uses files except [io.update]
  claim if succeeds { io.update returned _ and not @needs_saving(card) }
  claim if fails { @needs_saving(card) }

  contents = to_json(card).into_bytes()
  @has_failed = true
  io.update(path, wait: max_wait, f: found => {
    if found is some(version) and not @own_versions.any(own => own == version) {
      fail ChangedElsewhere {}
    }

    @own_versions.retain(own => found == own[..])
    @own_versions.push(contents)
    contents
  })

  (@saved, @own_versions, @has_failed) = (card, [contents], false)
}

pub fn to_json(card: Design) -> Text { json.pretty(json.encode(card)) + "\n" }
