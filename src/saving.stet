// Writes the musician's output, whole or not at all, and never over an input.

import file_details
import io
import sockets
import tasks
import ./inputs { bad_input }

// Fails if writing to `out` would replace an input, or add to the tones.
pub fn protect(performance: Path, tones: Path, out: Path) {
  claim if succeeds { io.is_same_file(out, performance) returned false }
  claim if succeeds {
    (any io.stat(path) returned found { path == out and found?.kind == :pipe })
      or any file_details.resolve_link(link) returned target {
        link == out and io.is_within(target, tones) returned false
      }
  }

  if io.is_same_file(out, performance) {
    fail bad_input(out, "the output can't be the performance")
  }

  // A pipe keeps nothing, and one such as >(command) is in no folder that could be compared.
  if io.stat(out)?.kind == :pipe { return }

  // A save follows a link even if it leads to nothing yet, which `is_within` alone wouldn't see.
  if io.is_within(file_details.resolve_link(out), tones) {
    fail bad_input(out, "the output can't be in the folder of tones")
  }
}

pub fn save_bytes(out: Path, contents: [u8]) { save(out, add => add(contents)) }

// If a signal such as Ctrl-C arrives, the unfinished file is removed before the program ends.
pub fn save(out: Path, fill: fn(fn([u8]) fails io.Error) fails io.Error) {
  // A stream has nothing to remove, and a write that's stuck on one would hold up the signal.
  if io.stat(out) is some(found) and found.kind != :file { return io.save_or_print(out, fill) }

  (_, received) = sockets.until_signal([:int, :term, :hup], 5s, () => {
    io.save_or_print(out, add => fill(piece => {
      // This is where a signal is noticed.
      if not tasks.yield_now() { fail io.error(out, :canceled) }
      add(piece)
    }))
  })

  if received is some(signal) { Signals.exit_with_signal(signal) }
}

// Where a report is printed.
pub type Stream = stdout | stderr

pub fn Stream.print(self, report: Str) {
  match self {
    :stdout => io.write_stdout(report)
    :stderr => io.print_error(report.trim_end())
  }
}

// A report mustn't end up in the output. Ask before saving, which puts a new file in the old one's
// place.
pub fn stream_for_report(out: Path?) -> Stream {
  if out is some(path) and is_stdout(path) { :stderr } else { :stdout }
}

// Whether standard output goes to this file or pipe. Sharing a terminal or /dev/null does no harm.
fn is_stdout(out: Path) -> Bool {
  io.is_same_file(out, "/dev/stdout") and io.stat(out)?.kind != :char_device
}
