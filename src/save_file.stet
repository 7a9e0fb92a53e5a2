// The file that a season is kept in. The play is safe exactly when `SaveFile.save` has returned for
// it, and a file that isn't the game's own is never replaced.
import file_changes { Snapshot }
import io
import json
import ./app { App, Save }

pub type SaveFile { path: Path, known: Known }

// What the game knows that it has read or written. Anything else in the file isn't its own.
type Known =
  | nothing
  | saved(contents: List<u8>, play: Save)
  // A write can fail after it has replaced the file, so the file may then have either of these.
  | in_doubt(before: List<u8>?, attempt: List<u8>)

type Refusal = in_use | unreadable(path: Path, reason: LogLine) | changed_elsewhere

Refusal is Shown {
  fn text(self) -> LogLine {
    match self {
      :in_use => "this season is already being played in another terminal"
      :unreadable(path, reason) =>
        "{path.display()} isn't a saved season, and was left alone: {reason}"
      :changed_elsewhere => "something else changed the save file. Move it away to save."
    }
  }
}

// Makes the folder, and keeps other copies of the game out of it until the lock is dropped.
pub fn lock_folder(folder: Path) -> io.Lock {
  io.make_folders(folder)
  io.lock("{folder}/", 0s) catch io.Error { reason: :busy, .. } { fail Refusal.in_use }
}

// Returns the folder's file, and the game that's in it if there is one. It fails for a file that
// can't be understood, so that a new season never replaces that.
pub fn load(folder: Path) -> (SaveFile, App?) {
  path: Path = "{folder}/season.json"
  contents = io.read(path) catch io.Error { reason: :missing, .. } {
    return (SaveFile { path, known: :nothing }, none)
  }

  resumed = App.resume(json.decode_saved<Save>(contents)) catch e {
    reason: LogLine = match e {
      json.Error(problem) => "{problem}"
      app.NoSuchTrip(_) => "it has a trip after the last one"
    }

    fail Refusal.unreadable(path, reason)
  }

  (SaveFile { path, known: :saved(contents, resumed.save()) }, resumed)
}

// Makes sure that the file has this play, or fails. It can be tried again after any failure.
pub fn SaveFile.save(edit self, play: Save) {
  claim never uses files except [io.stat, file_changes.snapshot, Snapshot.replace_if_unchanged]

  // It replaces only a file that's missing, or was just found to be the game's own.
  claim before Snapshot.replace_if_unchanged(replaced, _, _, _) {
    last file_changes.snapshot returned seen
      and seen.bytes == replaced.bytes
      and (seen.bytes is none or (old self).known.remembers(seen.bytes))
  }

  // It works only by writing the play, or by finding the bytes that are known to have it.
  claim if succeeds {
    (last Snapshot.replace_if_unchanged(_, _, written, _) returned _
        and written == json.encode(play).bytes
        and @known is :saved(contents, _)
        and contents == written)
      or (last file_changes.snapshot returned seen
        and (old self).known is :saved(earlier, earlier_play)
        and seen.bytes == earlier
        and earlier_play == play)
  }

  found = look_at(@path)
  if found.bytes is some(held) {
    if not @known.is_own(held) { fail Refusal.changed_elsewhere }
    if @last_saved(play) { return }
  }

  @replace(found, play)
}

// Returns whether this is the play that the game last read or wrote. It doesn't look at the file.
pub fn SaveFile.last_saved(self, play: Save) -> Bool {
  @known is :saved(_, latest) and latest == play
}

fn look_at(path: Path) -> Snapshot {
  // A pipe in its place would never finish being read.
  if io.stat(path) is some(details) and details.kind is not :file { fail Refusal.changed_elsewhere }
  file_changes.snapshot(path)
}

fn SaveFile.replace(edit self, found: Snapshot, play: Save) {
  contents = json.encode(play).into_bytes()
  @known = :in_doubt(before: found.bytes else @known.last_seen(), attempt: contents)
  found.replace_if_unchanged(@path, contents) catch io.Error { reason: :changed, .. } {
    fail Refusal.changed_elsewhere
  }

  @known = :saved(contents, play)
}

fn Known.is_own(self, held: [u8]) -> Bool {
  @last_seen() == held or (self is :in_doubt(_, attempt) and attempt == held)
}

// Returns the newest contents of its own that the file is known to have had.
fn Known.last_seen(self) -> [u8]? {
  match self {
    :nothing => none
    :saved(contents, _) => contents
    :in_doubt(before, _) => before
  }
}

// What `is_own` has to work out, kept apart from it for the claims.
spec fn Known.remembers(self, bytes: List<u8>?) -> Bool {
  match self {
    :nothing => false
    :saved(contents, _) => bytes == contents
    :in_doubt(before, attempt) => bytes == before or bytes == attempt
  }
}
