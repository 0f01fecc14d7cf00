// Arranges the descriptors that a job or its keeper inherits.
import exec
import io
import net
import system
import ./pool { HeldSlot }

// Whether one of `passed` is a copy of `file`, and so has its lock.
spec fn has_copy(passed: [net.Conn], file: io.File) -> Bool {
  any Exec.from_file(handle, _) returned :ok(lock) {
    identical(handle, file.handle) and any each in passed { each.id() == lock.id() }
  }
}

// Adds the descriptors that this program inherited, from the next number up to the first gap. The
// keeper's `line` counts as a gap, since it's no business of the job's.
pub fn add_inherited(edit passed: List<net.Conn>, line: Int? = none) {
  loop {
    number = 3 + passed.size
    if number == line { return }
    :ok(inherited) = Exec.inherited(system.any_setting("{number}")) else return
    passed.push(inherited)
  }
}

// The job's descriptors from 3 up. Copies of the tokens fill the gaps between those that this
// program inherited, so that `3> log` and make's jobserver still reach the job.
pub fn for_job(slots: [HeldSlot], line: Int? = none) -> List<net.Conn> {
  claim if succeeds {
    every slot in slots { has_copy(result, slot.token) }
  }

  var passed = List<net.Conn>()
  for slot in slots {
    add_inherited(edit passed, line)
    match Exec.from_file(slot.token.handle, 0) {
      :ok(lock) => passed.push(lock)
      :failed(reason) => fail slot.token.error(reason)
    }
  }

  passed
}

// A child with these options has this program's streams and process group.
pub fn options_with(passed: [net.Conn]) -> exec.Start {
  exec.Start {
    input: :inherit,
    output: :inherit,
    error: :inherit,
    group: :inherit,
    passes_inherited_fds: true,
    extra_fds: passed.map(each => each.id()),
  }
}

pub spec fn passes_tokens(options: exec.Start, slots: [HeldSlot]) -> Bool {
  every slot in slots {
    any Exec.from_file(handle, _) returned :ok(lock) {
      identical(handle, slot.token.handle) and options.extra_fds.has(lock.id())
    }
  }
}
