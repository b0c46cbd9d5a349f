// The file of `--routes`, which is one run's alone while it's open.
import error
import io
import ./rows { Row }
import ./sheet { Sheet }

// The system drops the lock in `log` however the run ends. `is_mid_line` says that the last line
// has no ending, as when it was cut off. `tidied` is what the file should hold in the end, if it
// has rows that have to go.
pub type RouteFile {
  path: Path,
  log: io.Appender,
  is_mid_line: Bool,
  tidied: List<u8>?,
  pub readonly sheet: Sheet,
}

// Changes nothing unless the file is missing or empty.
pub fn RouteFile.open(path: Path, max_age: Duration) -> RouteFile {
  var log = lock(path)
  if log.size == 0 {
    // A power cut can't leave part of a save, which would count as another header.
    io.save(path, "{rows.header}\n")
    log = lock(path)
  }

  contents = log.file.read_all()
  lines = contents.split('\n').list()
  if not rows.is_header(lines[0]) { fail error.bad_request("its header isn't {rows.header}") }

  // The time is read after the lock is taken, so no other run's rows are in the future.
  found = sheet.read(lines, Clock.now(), max_age)
  is_mid_line = not contents.ends_with("\n")
  RouteFile { path, log, is_mid_line, tidied: found.tidied(lines), sheet: found }
}

fn lock(path: Path) -> io.Appender {
  io.open_appender(path, wait: 0s) catch io.Error { reason: :busy, .. } {
    fail error.bad_request("it's in use by another run")
  }
}

// The rows are on the disk when this returns, even after Ctrl-C.
pub fn RouteFile.add(edit self, bought: [Row]) {
  claim if succeeds { io.Appender.add returned _ and @log.synced_size == @log.size }

  lines = bought.map(row => row.line()).join("")
  as_cleanup(() => {
    @log.add(if @is_mid_line { "\n{lines}" } else { lines })
    @log.sync()
  })

  @is_mid_line = false
  if edit @tidied is some(tidied) { tidied.extend(lines) }
}

// Removes the rows that don't count. That has to come last, since it puts a new file in the place
// of the one that's locked.
pub fn RouteFile.close(take self) {
  tidied = @tidied else return

  // This fails if someone has replaced the file or added to it, so we don't save over their rows.
  @log.sync()
  io.save(@path, tidied)
}
