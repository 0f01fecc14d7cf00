// Scenes about the command line, running one job, and `status`.
import exec { Script }
import unix { SignalKind }
import server/scenarios { CommandResult, run_command, wait }
import ./scenes { gave_up, idle_status, purchase, start_job, team_licenses, try_now, with_pool }

with scenarios

test "the pool has to be named" {
  scenarios.run(main, autostart: false, () => {
    expect run_command("status") == CommandResult {
      exit_code: 125,
      stderr: "seats: name the pool's folder with --pool or SEATS_POOL\n",
    }
  })
}

test "--pool comes before SEATS_POOL" {
  with_pool(() => {
    scenarios.write_file("other/licenses.json", team_licenses)
    _ = start_job("-e ann -n mesh minute")
    expect run_command("--pool other status") == CommandResult { stdout: idle_status }
  })
}

test "a mistake in licenses.json is reported with its place" {
  with_pool(() => {
    scenarios.write_file("pool/licenses.json", team_licenses.replace("interactive", "interactiv"))
    place = `"pool/licenses.json": "allowances[0]": line 2`
    expect run_command("status") == CommandResult {
      exit_code: 125,
      stderr: "seats: {place}: interactiv isn't allowed here. Did you mean interactive?\n",
    }
  })
}

test "a limit of 0 makes the pool bad" {
  with_pool(() => {
    purchase([`{"name": "heat", "features": ["thermal"], "count": 2, "per_engineer": 0}`])
    refused = try_now("-e ann -n thermal")
    expect refused.exit_code == 125 and refused.stderr.contains("per_engineer")
  })
}

test "a job has to name its engineer, and each need once" {
  with_pool(() => {
    too_many = List.filled_by(64, n => "-n f{n}").join(" ")
    for arguments in ["-n mesh", "-e ann", "-e ann -n mesh -n mesh", "-e ann {too_many}"] {
      expect run_command("run {arguments} quick").exit_code == 2
    }
  })
}

test "a job may have 16 needs, and no more" {
  with_pool(() => {
    features = List.filled_by(17, n => "f{n}")
    allowance = `{"name": "all", "count": 1, "features": ["` + features.join(`", "`) + `"]}`
    scenarios.write_file("pool/licenses.json", `{"allowances": [` + allowance + "]}")
    expect run_command("run -e ann -n {features[..16].join(" -n ")} quick") == CommandResult {}

    refused = run_command("run -e ann -n {features.join(" -n ")} quick")
    expect refused.exit_code == 2 and refused.stdout == ""
    expect refused.stderr.contains("a job can need at most 16 features")
  })
}

test "a job gets its arguments, and its exit code comes back" {
  with_pool(() => {
    Exec.register("solve", Script { code: 7 })
    expect run_command("run -e ann -n mesh solve -n 3 --help") == CommandResult { exit_code: 7 }
    expect Exec.calls.last() == ["solve", "-n", "3", "--help"]
    expect run_command("status").stdout == idle_status
  })
}

test "a signal reaches the job, and its slots come back" {
  with_pool(() => {
    signal: SignalKind = each(:term, :int, :kill)
    process = start_job("-e ann -n mesh minute")
    process.signal(signal)
    expect process.wait_for_exit(1s) == 128 + signal.number
    expect run_command("status").stdout == idle_status
  })
}

test "a job that's refused, or whose program is missing, leaves no slot taken and no wait" {
  with_pool(() => {
    purchase([
      `{"name": "heat", "features": ["thermal"], "count": 1, "interactive": 1}`,
      `{"name": "chem", "features": ["aging"], "count": 1}`,
    ])

    (need, cause) = each(("termal", "not purchased"), ("thermal", "only for interactive work"))
    expect run_command("run -e ann -n {need} quick") == CommandResult {
      exit_code: 125,
      stderr: "seats: this job can never get {need} ({cause})\n",
    }

    Exec.only_scripts = true
    expect run_command("run -e ann -n aging ./missing").exit_code == 127
    expect try_now("-e bob -n aging") == CommandResult {}
    expect run_command("report") == CommandResult { stdout: "No job has had to wait.\n" }
  })
}

test "status lists the allowances" {
  with_pool(() => {
    expect run_command("status") == CommandResult { stdout: idle_status }
  })
}

test "status shows the limits once there are any" {
  with_pool(() => {
    purchase([
      `{"name": "heat", "features": ["thermal"], "count": 2, "per_engineer": 1}`,
      `{"name": "pack", "features": ["thermal", "aging"], "count": 2, "sharing": "study", `
        + `"per_engineer": 1}`,
      `{"name": "grid", "features": ["mesh"], "count": 1}`,
    ])

    for flags in ["-n thermal", "-s hot -n thermal", "-s hot -n aging"] {
      _ = start_job("-e ann {flags} minute")
    }

    expect run_command("status").stdout == """
      ALLOWANCE  FEATURES       IN USE  SET ASIDE  SHARING  PER ENGINEER
      heat       thermal        1 of 2  0          off      1
      pack       thermal aging  1 of 2  0          study    1
      grid       mesh           0 of 1  0          off      -

      SLOT    HELD BY
      heat.1  ann
      pack.1  ann (hot)

      """
    expect try_now("-e ann -s cold -n aging") == gave_up("aging (at the engineer's limit)")
    expect try_now("-e bob -n aging") == CommandResult {}
  })
}

test "status says what a slot from before an edit counts for" {
  with_pool(() => {
    for _ in 0..2 { _ = start_job("-e ann -n aging minute") }
    _ = start_job("-e bob -n mesh minute")
    edited = team_licenses.replace("engineer", "off").replace("mesh", "flow")
    scenarios.write_file("pool/licenses.json", edited)
    expect run_command("status").stdout.lines().last_items(2)
      == ["pack.1  ann, as 2 copies of thermal aging", "grid.1  bob, as 1 copy of mesh"]
  })
}

test "status shows a waiting job until it's killed" {
  with_pool(() => {
    _ = start_job("-e ann -n mesh minute")
    waiter = start_job("-e bob -n aging -n mesh quick")
    wait(9s)
    expect run_command("status").stdout.lines().last_items(2)
      == ["WAITING  KIND   SO FAR   SHORT OF", "bob      batch  0:00:10  mesh (all in use)"]
    waiter.signal(:kill)
    expect not run_command("status").stdout.contains("bob")
  })
}
