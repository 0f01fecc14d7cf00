import unix { FakeProcess }

test "a process is waited for just if it may not be killed"
    with Process, ProcessControl = FakeProcess.new() {
  status = parse("7 (sudo) S{" 1".repeat(49)}") else panic("the line has every field")
  is_denied = each(false, true)
  ProcessControl.signal_exact.answer_next(if is_denied { :failed(:denied) } else { :done })
  status.kill_or_outlast()
  expect ProcessControl.wait_for_exit.calls.is_empty() == not is_denied
}
