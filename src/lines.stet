// The *line* between a wrapper and its keeper: a pair of sockets, where each message is one byte.
//
// A signal that's sent to their process group reaches both. So the keeper ignores its own, and the
// wrapper sends down the line those that the job should get.
import error
import exec
import net
import sockets { Sockets }
import system
import unix { SignalKind }

// What a keeper tells its wrapper.
pub table Report | byte: u8 {
  question       | 0    // The wrapper answers once it has sent the signals that it has had.
  time_is_up     | 255  // The keeper is beginning to end the job.
  job_is_over    | 254  // The job has no process, whether it has ended or couldn't be started.
}

// Any other byte from the wrapper is a signal's number.
const answer_byte: u8 = 0

// What each end may read.
pub type FromKeeper = report(Report) | keeper_gone
pub type FromWrapper = signal(SignalKind) | answer | wrapper_gone

pub type WrapperEnd { socket: net.Conn }
pub type KeeperEnd { socket: net.Conn }

// Returns the wrapper's end of a new line, and the socket for the keeper to inherit.
pub fn open() -> (WrapperEnd, net.Conn) {
  :ok(socket, far_end) = Sockets.pair() else fail error.other("can't make a line to the keeper")
  (WrapperEnd { socket }, far_end)
}

pub fn inherit(descriptor: Int) -> KeeperEnd {
  :ok(socket) = Exec.inherited(system.any_setting("{descriptor}"))
    else fail error.other("the keeper has no line to its wrapper")
  KeeperEnd { socket }
}

// Returns false if the other side has gone, which the next read shows too.
fn send(socket: net.Conn, byte: u8) -> Bool { Net.write(socket, [byte]) is :sent }

pub fn WrapperEnd.send_signal(self, signal: SignalKind) { _ = send(@socket, u8(signal.number)) }
pub fn WrapperEnd.answer(self) { _ = send(@socket, answer_byte) }

// Returns none if the wait is canceled.
pub fn WrapperEnd.receive(self) -> FromKeeper? {
  var bytes = List<u8>()
  if Net.read(@socket, edit bytes, 1) is :closed | :malformed { return :keeper_gone }
  :report(try Report.all.first_where(report => bytes.has(report.byte)))
}

// Returns false if the wrapper has gone.
pub fn KeeperEnd.tell(self, report: Report) -> Bool { send(@socket, report.byte) }

// Returns none if the wait is canceled.
pub fn KeeperEnd.receive(self) -> FromWrapper? {
  var bytes = List<u8>()
  if Net.read(@socket, edit bytes, 1) is :closed | :malformed { return :wrapper_gone }
  byte = try bytes.first()
  if byte == answer_byte { return :answer }
  :signal(SignalKind.of_number(Int(byte)) else panic("the wrapper only sends signals"))
}

// Returns the signals that the wrapper has had until now, or none if it has gone.
pub fn KeeperEnd.catch_up(self) -> List<SignalKind>? {
  _ = @tell(:question)
  var signals = List<SignalKind>()
  loop {
    match try @receive() {
      :signal(signal) => signals.push(signal)
      :answer => return signals
      :wrapper_gone => return none
    }
  }
}
