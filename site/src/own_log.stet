// The last log that the reader opened, which the browser keeps for all its tabs.
import codec
import json { Json }
import sha256
import ./opened/logs { log_of }
import ./opened/rows { Fault, read_sheet }
import ./rules/runs { Log }

// An address knows a log by the fingerprint of its file's text, so it never has to hold the runs.
pub data OwnLog { name: Text, fingerprint: Text, log: Log }

fn read_log(name: Str, text: Str) -> OwnLog fails Fault {
  OwnLog { name, fingerprint: codec.hex(sha256.sha256(text)[..8]), log: log_of(read_sheet(text)) }
}

// The file itself is what's saved, so a kept log is read by just the same rules as a new one.
data SavedFile { name: Text, text: Text }

SavedFile is Json { is_saved = true }

pub const storage_key = "opened-log"

fn saved_log() -> OwnLog? {
  file = try json.try_decode<SavedFile>(try Storage.get(:local, storage_key))

  // Only an edit by hand can spoil it, and then an address asks for the file again.
  read_log(file.name, file.text) catch _ { none }
}

pub var kept: OwnLog? = saved_log()

// This is true if the browser wouldn't save the log, which then lasts only until a reload.
pub var is_unsaved = false

// A file that's refused changes nothing.
pub fn open(name: Str, text: Str) {
  @kept = read_log(name, text)
  @is_unsaved = not Storage.set(:local, storage_key, json.encode(SavedFile { name, text }))

  // Or a reload would bring back the log before this one.
  if @is_unsaved { _ = Storage.set(:local, storage_key, none) }
}

pub fn forget() {
  _ = Storage.set(:local, storage_key, none)
  read_again()
}

pub fn read_again() { (@kept, @is_unsaved) = (saved_log(), false) }
