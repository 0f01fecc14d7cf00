// Helpers for the *scenes*: the tests that run the real main on a simulated machine. Those are in
// main.tests and the files named *_scenes.tests.
import exec { Script }
import io
import server/scenarios { CommandResult, HostProcess, run_command, start_command, wait }
import ./main

with scenarios

pub const team_licenses = `
  {"allowances": [
    {"name": "heat", "features": ["thermal"], "count": 2, "interactive": 1},
    {"name": "pack", "features": ["thermal", "aging"], "count": 1, "sharing": "engineer"},
    {"name": "grid", "features": ["mesh"], "count": 1}
  ]}
  `

pub const idle_status = """
  ALLOWANCE  FEATURES       IN USE  SET ASIDE  SHARING
  heat       thermal        0 of 2  1          off
  pack       thermal aging  0 of 1  0          engineer
  grid       mesh           0 of 1  0          off

  """

pub const one_heat = `{"name": "heat", "features": ["thermal"], "count": 1}`

// Runs a scene with `team_licenses`, and the programs `quick` and `minute`.
pub fn with_pool(scene: fn()) {
  scenarios.run(
    main.main,
    autostart: false,
    settings: ["SEATS_POOL=pool"],
    files: [("pool/licenses.json", team_licenses)],
    () => {
      Exec.register("quick", Script {})
      Exec.register("minute", Script { steps: [:sleep(1m)] })
      scene()
    },
  )
}

// Runs a scene in which `queue_job` works.
pub fn with_queue(allowances: [Str], scene: fn()) {
  with_pool(() => {
    Exec.register("second", Script { steps: [:sleep(1s)] })
    purchase(allowances)
    scene()
  })
}

pub fn purchase(allowances: [Str]) {
  scenarios.write_file("pool/licenses.json", `{"allowances": [` + allowances.join(",") + "]}")
}

// Starts a job, and gives it a second to get its slots.
pub fn start_job(arguments: Str) -> HostProcess {
  process = start_command("run {arguments}")
  wait(1s)
  process
}

// Starts a job that takes a second, and that `starts` will show by this name.
pub fn queue_job(name: Str, flags: Str) -> HostProcess { start_job("{flags} second {name}") }

pub fn starts() -> Text {
  Exec.calls.filter(call => call[0] == "second").map(call => call[1]).join(" ")
}

pub fn try_now(arguments: Str) -> CommandResult { run_command("run {arguments} -w 0s quick") }

pub fn gave_up(obstacle: Str) -> CommandResult {
  CommandResult { exit_code: 124, stderr: "seats: gave up waiting for {obstacle}\n" }
}

pub fn while_pool_is_locked<R>(work: fn() -> R) -> R {
  scenarios.main_host().run_function(() => {
    _lock = io.lock("pool/")
    work()
  })
}

// The lock keeps the stop from landing during a look.
pub fn suspend(waiter: HostProcess) { while_pool_is_locked(() => waiter.signal(:stop)) }
