// The user's file on disk.
import io
import ./claim_file { Loaded }
import ./draft { Draft }

// A file that doesn't exist yet is an empty draft.
pub fn load(path: Path) -> Loaded {
  text = io.read_text(path) catch io.Error { reason: :missing, .. } {
    return Loaded { contents: Draft {}, was_renumbered: false }
  }

  claim_file.read(text)
}
