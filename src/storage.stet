// The user's files on disk.
import io
import ./claim_file
import ./draft { Draft }

// `text` is what the file held when it was last read or written, or none if it didn't exist.
// `saved` is the draft that it stands for, or none if its numbers aren't that draft's or the file
// may have changed.
pub type Document { pub readonly path: Path, text: Frozen<Text>?, saved: Frozen<Draft>? }

pub data ChangedOnDisk {}

// Only a bug can make a draft that the file can't hold. The last good save is then left alone.
pub data WouldNotOpen {}

pub fn read(path: Path) -> Draft { claim_file.read(io.read_text(path)).contents }

// A file that doesn't exist yet is an empty draft.
pub fn open(path: Path) -> (Document, Frozen<Draft>) {
  text = io.read_text(path) catch io.Error { reason: :missing, .. } {
    empty = Frozen.of(Draft {})
    return (Document { path, text: none, saved: empty }, empty)
  }

  loaded = claim_file.read(text)
  contents = Frozen.of(loaded.contents)
  saved = if loaded.was_renumbered { none } else { contents }
  (Document { path, text: Frozen.of(text), saved }, contents)
}

pub fn Document.holds(self, contents: Frozen<Draft>) -> Bool {
  claim result == (@saved is some(kept) and kept.value == contents.value)

  @saved == contents
}

// Whether a file holds just the text that was `left` in it. Each is none if there's no file.
fn is_as_left(found: [u8]?, left: Frozen<Text>?) -> Bool {
  match (found, left) {
    (some(bytes), some(text)) => bytes == text.value.bytes
    (none, none) => true
    else => false
  }
}

// Replacing a file loses nothing if it's gone, or is as it was left.
fn can_replace(found: [u8]?, left: Frozen<Text>?) -> Bool {
  found is none or is_as_left(found, left)
}

// Notices if the file is no longer as it was last read or written. One that can't be read isn't.
pub fn Document.look_again(edit self) {
  is_unchanged = is_as_left(io.read_text(@path).bytes, @text) catch e {
    e.reason is :missing and is_as_left(none, @text)
  }

  if not is_unchanged { @saved = none }
}

// Replaces the file all at once. Unless `overwrites` is true, it fails if someone else has changed
// it.
pub fn Document.save(edit self, contents: Frozen<Draft>, overwrites: Bool) {
  claim never uses files except [io.update]
  claim io.update.calls.size <= 1
  claim before io.update(path, _, _, _) {
    identical(path, old @path)
      and last opens_as(_, checked) returned true
      and checked == contents.value
  }

  // It only counts as saved once it's in the file.
  claim if succeeds { io.update returned _ and @saved == contents } else { @saved is none }
  claim if succeeds { @text is some(text) and opens_as(text.value, contents.value) }
  claim if fails { @text == old @text }

  // A save that fails may still have replaced the file, or have found that something else has.
  @saved = none
  text = claim_file.write(contents.value)
  if not opens_as(text, contents.value) { fail WouldNotOpen {} }

  io.update(@path, found => {
    claim if succeeds { result == text.bytes }
    claim succeeds
      == (overwrites or found is none or (@text is some(seen) and found == seen.value.bytes))

    if not (overwrites or can_replace(found, @text)) { fail ChangedOnDisk {} }
    copy text.bytes
  })

  @text = Frozen.of(text)
  @saved = contents
}

// Whether a file with this text would open as these contents, with no renumbering.
fn opens_as(text: Str, contents: Draft) -> Bool {
  claim result
    == (claim_file.read(text) returns loaded
      and loaded.contents == contents
      and not loaded.was_renumbered)

  loaded = claim_file.read(text) catch _ { return false }
  loaded.contents == contents and not loaded.was_renumbered
}

pub const chart_path: Path = "claim-chart.csv"

// The spreadsheet in the working folder. `text` is what this run last wrote there.
pub type ChartFile { text: Frozen<Text>? = none }

pub fn ChartFile.new() -> ChartFile { ChartFile {} }

// The chart's name leads to the user's file of claims.
pub data HoldsTheClaims {}

// Replaces the file all at once. The user adds remarks to it, so unless `overwrites` is true, this
// fails if it holds anything but this chart or the last one.
pub fn ChartFile.write(edit self, text: Str, claims: Document, overwrites: Bool) {
  claim never uses files except [files.read, io.update]
  claim io.update.calls.size <= 1
  claim before io.update(target, _, _, _) {
    identical(target, chart_path)
      and io.is_same_file(target, claims.path) returned false
      and io.is_within(target, claims.path) returned false
  }

  claim if succeeds {
    io.update returned _ and @text is some(kept) and kept.value == text
  }

  claim if fails { @text == old @text }

  // The second test is for claims that haven't been saved yet.
  if io.is_same_file(chart_path, claims.path) or io.is_within(chart_path, claims.path) {
    fail HoldsTheClaims {}
  }

  io.update(chart_path, found => {
    claim if succeeds { result == text.bytes }
    claim succeeds
      == (overwrites
        or found is none
        or found == text.bytes
        or (@text is some(kept) and found == kept.value.bytes))

    if not (overwrites or found == text.bytes or can_replace(found, @text)) {
      fail ChangedOnDisk {}
    }

    copy text.bytes
  })

  @text = Frozen.of(copy text)
}

// Keeps work that the user had no chance to save, in a file of its own, and returns that file.
pub fn rescue(text: Str) -> Path {
  // It can't replace a file.
  claim never uses files except [io.make_private_folders, io.save_new]
  claim if succeeds {
    last io.save_new(path, bytes, _) returned _ and identical(path, result) and bytes == text.bytes
  }

  io.make_private_folders("recovered-claims")
  var number = 1
  loop {
    path: Path = "recovered-claims/{number}.txt"
    io.save_new(path, text) catch io.Error { reason: :exists, .. } {
      number += 1
      continue
    }

    return path
  }
}
