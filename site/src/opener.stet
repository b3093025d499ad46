// The state of opening a search log: the file that's being read, and the last that was refused.
import worker
import ./dashboard { LogFile }
import ./rules/log_file { Reading, Refusal, most_bytes, read_log }

// The name of the file that was chosen last.
pub var chosen = ""
pub var refusal: Refusal? = none

// Whatever was asked for last wins, be it another file or invented searches.
pub action open(file: File) {
  restart if running

  @chosen = Files.name(file)
  @refusal = none
  match take await read_file(file) {
    :opened(log, counts) => dashboard.set_file(LogFile { name: @chosen, log, counts })
    :refused(reason) => @refusal = reason
  }
}

pub fn invent_instead() {
  open.stop()
  @refusal = none
  dashboard.invent_again()
}

fn read_file(file: File) -> Reading {
  if Files.size(file) > most_bytes { return :refused(:too_large) }
  text = await Files.read_text(file) else return :refused(:not_text)

  // A large log takes seconds, so it's only read on the page's own thread if there's no worker.
  await worker.run(() => read_log(text)) else read_log(text)
}
