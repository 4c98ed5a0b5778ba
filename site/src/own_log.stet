// The last log that the reader opened.
import codec
import sha256
import ./opened/logs { log_of }
import ./opened/rows { Fault, read_sheet }
import ./rules/runs { Log }

// An address knows a log by the fingerprint of its file's text, so it never has to hold the runs.
pub data OwnLog { name: Text, fingerprint: Text, log: Log }

fn read_log(name: Str, text: Str) -> OwnLog fails Fault {
  OwnLog { name, fingerprint: codec.hex(sha256.sha256(text)[..8]), log: log_of(read_sheet(text)) }
}

pub var kept: OwnLog? = none

// A file that's refused changes nothing.
pub fn open(name: Str, text: Str) { @kept = read_log(name, text) }
