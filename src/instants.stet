// The time that waiting jobs go by. They compare times through the pool's files, so this is the
// machine's monotonic clock as a number of microseconds. A MonotonicTime can't be put in a file.
import json { Json }

// It counts from when the machine started.
pub type Instant = distinct Int

pub Instant is Json

pub fn now() -> Instant { Instant(Clock.monotonic_micros()) }

pub fn Instant.plus(self, length: Duration) -> Instant { self + Instant(length.micros()) }
pub fn Instant.since(self, earlier: Instant) -> Duration { 1us * Int(self - earlier) }

pub const encoded_size = 8

pub fn Instant.encode(self) -> [u8; 8] { u64(self).le_bytes() }

// Returns none if there's no instant at this place in `bytes`.
pub fn decode(bytes: [u8], at: Int) -> Instant? { Instant(try Int.of(try bytes.le64(at))) }

test "an instant is its microseconds, in JSON and in bytes, as earlier versions wrote it" {
  instant = Instant(1).plus(257us)
  expect json.encode(instant) == "258" and instant.since(Instant(1)) == 257us
  expect instant.encode() == [2, 1, 0, 0, 0, 0, 0, 0] and decode(instant.encode(), 0) == instant
}
