// The file of `--routes`, which is one run's alone while it's open. This locks it and writes it,
// contents.stet says which of its rows count, and rows.stet has the format of one.
import error
import io
import ./contents { Contents }
import ./rows { RouteRow }

// The system drops the lock in `log` however the run ends. `is_mid_line` says that the last line
// has no ending, as when it was cut off. `tidied` is what the file should hold in the end, if it
// has rows that have to go.
pub type RoutesFile {
  path: Path,
  log: io.Appender,
  is_mid_line: Bool,
  tidied: List<u8>?,
  pub readonly contents: Contents,
}

// Changes nothing unless the file is missing or empty.
pub fn RoutesFile.open(path: Path, max_age: Duration) -> RoutesFile {
  var log = lock(path)
  if log.size == 0 {
    // A power cut can't leave part of a save, which would count as another header.
    io.save(path, "{rows.header}\n")
    log = lock(path)
  }

  bytes = log.file.read_all()
  lines = bytes.split('\n').list()
  if not rows.is_header(lines[0]) { fail error.bad_request("its header isn't {rows.header}") }

  // The time is read after the lock is taken, so no other run's rows are in the future.
  found = contents.read(lines, Clock.now(), max_age)
  is_mid_line = not bytes.ends_with("\n")
  RoutesFile { path, log, is_mid_line, tidied: found.tidied(lines), contents: found }
}

fn lock(path: Path) -> io.Appender {
  io.open_appender(path, wait: 0s) catch io.Error { reason: :busy, .. } {
    fail error.bad_request("it's in use by another run")
  }
}

// The rows are on the disk when this returns, even after Ctrl-C.
pub fn RoutesFile.add(edit self, bought: [RouteRow]) {
  claim if succeeds { io.Appender.add returned _ and @log.synced_size == @log.size }

  lines = bought.map(row => row.line()).join("")
  as_cleanup(() => {
    @log.add(if @is_mid_line { "\n{lines}" } else { lines })
    @log.sync()
  })

  @is_mid_line = false
  if edit @tidied is some(tidied) { tidied.extend(lines) }
}

// Removes the rows that don't count. That has to come last, since it puts a new file in the place
// of the one that's locked.
pub fn RoutesFile.close(take self) {
  tidied = @tidied else return

  // This fails if someone has replaced the file or added to it, so we don't save over their rows.
  @log.sync()
  io.save(@path, tidied)
}
