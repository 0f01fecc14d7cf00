import exec { FakeExec, Orphan }

test "a job isn't over while a process that ended during the listing may have left others"
    with Exec = FakeExec.new() {
  left = adopt()
  Exec.orphans.push(Orphan { pid: 7 })
  Exec.held_first = true  // So it's still unreaped at the listing.
  expect left.are_running()

  Exec.held_first = false
  expect not left.are_running()
}
