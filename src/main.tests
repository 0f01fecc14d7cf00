// These tests run the real main on a simulated machine.
import server/scenarios { CommandResult, run_command }

const team_licenses = `
  {"allowances": [
    {"name": "heat", "features": ["thermal"], "count": 2, "interactive": 1},
    {"name": "pack", "features": ["thermal", "aging"], "count": 1, "sharing": "engineer"},
    {"name": "grid", "features": ["mesh"], "count": 1}
  ]}
  `

fn with_pool(scene: fn()) {
  scenarios.run(
    main,
    autostart: false,
    settings: ["SEATS_POOL=pool"],
    files: [("pool/licenses.json", team_licenses)],
    scene,
  )
}

test "status lists the allowances" with scenarios {
  with_pool(() => {
    expect run_command("status").stdout.contains("pack       thermal aging  1")
  })
}

test "the pool has to be named" with scenarios {
  scenarios.run(main, autostart: false, () => {
    expect run_command("status") == CommandResult {
      exit_code: 125,
      stderr: "seats: name the pool's folder with --pool or SEATS_POOL\n",
    }
  })
}
