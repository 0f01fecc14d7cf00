// Prints a message without waiting, so that a full pipe or Ctrl-S holds nothing up.
import exec
import net
import unix { Stderr }
import ./processes

// `unsaid` is what has yet to be written.
pub type Notice { unsaid: List<u8>, stream: net.ConnId? }

pub fn Notice.new(message: Str) -> Notice {
  stream = if Exec.standard_stream(:error) is :ok(id) { some(id) } else { none }
  Notice { unsaid: concat([message, "\n"]), stream }
}

// Under `stty tostop`, the terminal stops a program that writes to it from the background.
fn would_be_stopped(stream: net.ConnId) -> Bool {
  Exec.modes(stream) is :ok(modes) and modes.has(:tostop) and processes.is_in_background()
}

// Writes as much as there's room for. Some files, such as /dev/null, only take a plain write.
pub fn Notice.try_to_print(edit self) {
  stream = @stream else {
    @finish()
    return @unsaid.clear()
  }

  if @unsaid.is_empty() or would_be_stopped(stream) { return }
  match Net.write_some(stream, @unsaid) {
    :sent(count) => @unsaid.remove_range(0, count)
    :closed | :secured => @unsaid.clear()
  }
}

// Writes the rest, however long that takes. A failure can't be reported anywhere.
pub fn Notice.finish(self) {
  if not @unsaid.is_empty() { _ = Stderr.write(@unsaid) }
}
