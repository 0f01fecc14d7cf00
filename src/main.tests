// These tests run the real main on a simulated machine.
import server/scenarios { CommandResult, run_command }

const team_licenses = `
  {"allowances": [
    {"name": "heat", "features": ["thermal"], "count": 2, "interactive": 1},
    {"name": "pack", "features": ["thermal", "aging"], "count": 1, "sharing": "engineer"},
    {"name": "grid", "features": ["mesh"], "count": 1}
  ]}
  `

fn with_pool(scene: fn()) {
  scenarios.run(
    main,
    autostart: false,
    settings: ["SEATS_POOL=pool"],
    files: [("pool/licenses.json", team_licenses)],
    scene,
  )
}

const idle_status = """
  ALLOWANCE  FEATURES       IN USE  SET ASIDE  SHARING
  heat       thermal        0 of 2  1          off
  pack       thermal aging  0 of 1  0          engineer
  grid       mesh           0 of 1  0          off

  """

test "status lists the allowances" with scenarios {
  with_pool(() => {
    expect run_command("status") == CommandResult { stdout: idle_status }
  })
}

test "a mistake in licenses.json is reported with its place" with scenarios {
  with_pool(() => {
    scenarios.write_file("pool/licenses.json", team_licenses.replace("interactive", "interactiv"))
    place = `"pool/licenses.json": "allowances[0]": line 2`
    expect run_command("status") == CommandResult {
      exit_code: 125,
      stderr: "seats: {place}: interactiv isn't allowed here. Did you mean interactive?\n",
    }
  })
}

test "the pool has to be named" with scenarios {
  scenarios.run(main, autostart: false, () => {
    expect run_command("status") == CommandResult {
      exit_code: 125,
      stderr: "seats: name the pool's folder with --pool or SEATS_POOL\n",
    }
  })
}
