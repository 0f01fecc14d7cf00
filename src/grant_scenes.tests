// Scenes about which slots a job gets: covers, sharing, places set aside and limits.
import exec { Script }
import server/scenarios { CommandResult, run_command, start_command, wait }
import ./scenes { gave_up, one_heat, purchase, start_job, try_now, with_pool, with_queue }

with scenarios

// The rows of the table of taken slots.
fn taken_slots() -> List<Text> {
  rows = run_command("status").stdout.cut_text("HELD BY\n").1 else ""
  rows.cut_text("\n\n").0.lines().map(row => Text(row))
}

test "running jobs hold the least wasteful slots" {
  with_pool(() => {
    _ = start_job("-e ann -s cold -n thermal -n aging minute")
    _ = start_job("-e ann -n thermal minute")
    _ = start_job("-e bob -n thermal minute")
    _ = start_job("-e cat -i -n thermal minute")
    expect run_command("status").stdout == """
      ALLOWANCE  FEATURES       IN USE  SET ASIDE  SHARING
      heat       thermal        2 of 2  1          off
      pack       thermal aging  1 of 1  0          engineer
      grid       mesh           0 of 1  0          off

      SLOT    HELD BY
      heat.1  cat
      heat.2  bob
      pack.1  ann (cold)

      """
  })
}

test "a job takes the bundle that fits, then single features, and last a bundle that's too large" {
  with_pool(() => {
    purchase([
      `{"name": "trio", "features": ["thermal", "aging", "mesh"], "count": 1}`,
      one_heat,
      `{"name": "chem", "features": ["aging"], "count": 1}`,
      `{"name": "pair", "features": ["thermal", "aging"], "count": 1}`,
    ])

    _ = start_job("-e ann -n thermal -n aging minute")
    _ = start_job("-e bob -n thermal -n aging -w 0s minute")
    _ = start_job("-e cat -n thermal -w 0s minute")
    expect taken_slots() == ["trio.1  cat", "heat.1  bob", "chem.1  bob", "pair.1  ann"]
  })
}

test "whatever the order and the disk's faults, the last slot goes to at most one job" {
  with_pool(() => {
    Exec.register("day", Script { steps: [:sleep(24h)] })
    rivals = simulate(() => {
      started =
        ["ann", "bob", "cat"].map(name => start_command("run -e {name} -n aging -n mesh -w 0s day"))
      wait(10m)
      started
    })

    expect rivals.count(rival => rival.exit_code() is none) <= 1

    // Nothing that they left behind keeps the slots from the next job.
    for rival in rivals {
      if rival.exit_code() is none { rival.signal(:kill) }
    }

    expect run_command("run -e dan -n aging -n mesh -w 0s quick") == CommandResult {}
  })
}

test "a slot that's shared by study is only for its engineer's runs in that study" {
  with_pool(() => {
    purchase([`{"name": "chem", "features": ["aging"], "count": 1, "sharing": "study"}`])
    _ = start_job("-e ann -s cold -n aging minute")
    owners = ["ann -s cold", "ann -s hot", "ann", "bob -s cold"]
    expect owners.map(owner => try_now("-e {owner} -n aging").exit_code) == [0, 124, 124, 124]
    expect taken_slots() == ["chem.1  ann (cold)"]
  })
}

test "neither an end to sharing nor a rename frees a copy that's in use" {
  with_pool(() => {
    chem = `{"name": "chem", "features": ["aging"], "count": 2`
    purchase([chem + `, "sharing": "engineer"}`])
    for _ in 0..2 { _ = start_job("-e ann -n aging minute") }
    purchase([chem + "}"])
    expect taken_slots() == ["chem.1  ann, as 2 copies of aging"]
    expect try_now("-e bob -n aging").exit_code == 124

    purchase([chem.replace("chem", "chem2") + "}"])
    refused = try_now("-e bob -n aging")
    expect refused.exit_code == 125 and refused.stderr.contains("chem is still in use")
  })
}

test "the first slot is the one that's set aside" {
  with_pool(() => {
    purchase([`{"name": "heat", "features": ["thermal"], "count": 2, "interactive": 1}`])
    _ = start_job("-e ann -n thermal minute")
    expect try_now("-e bob -n thermal") == gave_up("thermal (set aside for interactive work)")
    _ = start_job("-e bob -n thermal -i -w 0s minute")
    expect taken_slots() == ["heat.1  bob", "heat.2  ann"]
  })
}

test "a batch job gives up beside a free interactive place" {
  with_pool(() => {
    for _ in 0..2 { _ = start_job("-e ann -n thermal minute") }
    obstacle = "waiting for thermal (set aside for interactive work)"
    expect run_command("run -e bob -n thermal -w 5s quick")
      == CommandResult { exit_code: 124, stderr: "seats: {obstacle}\nseats: gave up {obstacle}\n" }
    expect run_command("run -e bob -n thermal -w 0s -i quick") == CommandResult {}
  })
}

test "an engineer waits at a limit, and the report says so" {
  with_pool(() => {
    purchase([
      `{"name": "heat", "features": ["thermal"], "count": 3, "interactive": 1, "per_engineer": 1}`,
    ])
    _ = start_job("-e ann -n thermal minute")
    obstacle = "waiting for thermal (at the engineer's limit)"
    expect run_command("run -e ann -n thermal -w 1s quick")
      == CommandResult { exit_code: 124, stderr: "seats: {obstacle}\nseats: gave up {obstacle}\n" }
    expect run_command("report").stdout.lines()[1..]
      == ["thermal  at the engineer's limit  0:00:01  0:00:01  1     0:00:01"]

    expect try_now("-e bob -n thermal") == CommandResult {}
    expect try_now("-e ann -i -n thermal") == CommandResult {}
    _ = start_job("-e ann -i -n thermal minute")
    expect try_now("-e ann -i -n thermal") == gave_up("thermal (at the engineer's limit)")
    expect run_command("run -e ann -n thermal quick").exit_code == 0
  })
}

test "a new limit stops no job, and its engineer can still join their slots" {
  with_pool(() => {
    heat = `{"name": "heat", "features": ["thermal"], "count": 4, "sharing": "study"`
    purchase([heat + "}"])
    running = ["a", "b"].map(study => start_job("-e ann -s {study} -n thermal minute"))
    purchase([heat + `, "per_engineer": 1}`])
    expect try_now("-e ann -s b -n thermal") == CommandResult {}
    expect try_now("-e ann -s c -n thermal") == gave_up("thermal (at the engineer's limit)")
    expect try_now("-e bob -n thermal") == CommandResult {}
    expect running.all(job => job.exit_code() is none)
  })
}

test "README.md's limits leave room for a job with several needs" {
  limit = each(`, "per_engineer": 2`, "")
  allowances: List<Text> = [
    `{"name": "heat", "features": ["thermal"], "count": 5` + limit + "}",
    `{"name": "chem", "features": ["aging"], "count": 5` + limit + "}",
  ]

  with_queue(allowances.map(each => each[..]), () => {
    for flags in ["-e ann -n thermal", "-e bob -n thermal", "-e ann -n aging", "-e bob -n aging"] {
      for _ in 0..3 { _ = start_job("{flags} minute") }
    }

    expect try_now("-e cat -n thermal -n aging").exit_code == if limit == "" { 124 } else { 0 }
  })
}
