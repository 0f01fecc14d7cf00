// Scenes about one job's wait, and what it outlasts or is refused for.
import server/scenarios { CommandResult, run_command, wait }
import ./scenes { idle_status, start_job, team_licenses, while_pool_is_locked, with_pool }

with scenarios

test "a waiting job holds nothing, and starts once it can have everything" {
  with_pool(() => {
    _ = start_job("-e ann -n mesh minute")
    waiter = start_job("-e bob -n aging -n mesh quick")
    expect run_command("run -e cat -n aging -w 0s quick") == CommandResult {}
    wait(55s)
    expect waiter.exit_code() is none
    expect waiter.wait_for_exit(4s) == 0
    expect waiter.stderr() == "seats: waiting for mesh (all in use)\n"
  })
}

test "a job that has waited keeps each of its slots until it ends" {
  with_pool(() => {
    _ = start_job("-e ann -n mesh minute")
    job = start_job("-e bob -s cold -i -n thermal -n mesh minute")  // It runs from 60 s to 120 s.
    wait(59s)
    for _ in 0..2 {
      expect run_command("status").stdout.lines().last_items(3)
        == ["SLOT    HELD BY", "heat.1  bob (cold)", "grid.1  bob (cold)"]
      expect job.exit_code() is none
      wait(58s)
    }

    expect job.exit_code() == 0 and run_command("status").stdout == idle_status
  })
}

test "a job that could never start is refused at once" {
  with_pool(() => {
    expect run_command("run -e ann -n mesh -n termal quick") == CommandResult {
      exit_code: 125,
      stderr: "seats: this job can never get termal (not purchased)\n",
    }
  })
}

test "a waiting job is refused once an edit leaves it no slot, and not before" {
  with_pool(() => {
    grid = `["mesh"], "count": 1`
    (last_edit, cause) = each(
      (`["mesh"], "count": 0`, "not purchased"),
      (`["other"], "count": 1`, "not purchased"),
      (grid + `, "interactive": 1`, "only for interactive work"),
    )
    _ = start_job("-e ann -n mesh minute")
    waiter = start_job("-e bob -n mesh quick")
    scenarios.write_file(
      "pool/licenses.json",
      team_licenses.replace(grid, `["mesh"], "count": 2, "interactive": 1`),
    )
    expect waiter.wait_for_exit(1s) is none
    scenarios.write_file("pool/licenses.json", team_licenses.replace(grid, last_edit))
    expect waiter.wait_for_exit(1s) == 125
    expect waiter.stderr().lines().last() == "seats: this job can never get mesh ({cause})"
  })
}

test "a waiting job outlasts a bad edit, and uses a new purchase" {
  with_pool(() => {
    _ = start_job("-e ann -n mesh minute")
    waiter = start_job("-e bob -n mesh quick")
    scenarios.remove_file("pool/licenses.json")
    wait(1s)
    scenarios.write_file("pool/licenses.json", "oops")
    wait(1s)
    expect waiter.exit_code() is none
    scenarios.write_file("pool/licenses.json", team_licenses.replace(`"count": 1`, `"count": 2`))
    expect waiter.wait_for_exit(1s) == 0
  })
}

test "a waiting job outlasts a licenses.json that it may not read" {
  with_pool(() => {
    _ = start_job("-e ann -n mesh minute")
    waiter = start_job("-e bob -n mesh quick")
    scenarios.main_host().edit_disk(disk => disk.denied.push("pool/licenses.json"))
    expect run_command("run -e cat -n aging quick").exit_code == 125
    expect waiter.wait_for_exit(2m) is none
    scenarios.main_host().edit_disk(disk => disk.denied.clear())
    expect waiter.wait_for_exit(1s) == 0
  })
}

test "a new job waits out a pool that stays locked" {
  with_pool(() => {
    job = while_pool_is_locked(() => {
      started = start_job("-e ann -n mesh quick")
      expect started.wait_for_exit(1m) is none
      started
    })

    expect job.wait_for_exit(5s) == 0
  })
}

test "a waiting job says so once the pool has been locked for 15 s, and goes on waiting" {
  with_pool(() => {
    _ = start_job("-e ann -n mesh minute")
    waiter = start_job("-e bob -n mesh quick")
    while_pool_is_locked(() => {
      wait(14s)
      expect not waiter.stderr().contains("the pool")
      wait(1m)
      expect waiter.stderr().count("waiting for the pool") == 1
    })

    expect waiter.wait_for_exit(1s) == 0
  })
}

test "a waiting job outlasts a full disk, and holds nothing meanwhile" {
  with_pool(() => {
    expect run_command("run -e ann -n aging quick") == CommandResult {}
    _ = start_job("-e ann -n mesh minute")
    waiter = start_job("-e bob -n aging -n mesh quick")
    scenarios.set_disk_fault(:full)
    expect waiter.wait_for_exit(2m) is none
    expect run_command("status").stdout.starts_with(idle_status + "\nWAITING")
    scenarios.set_disk_fault(:ok)
    expect waiter.wait_for_exit(1s) == 0
  })
}

test "a job still runs if its wait can't be recorded" {
  with_pool(() => {
    scenarios.write_file("pool/waiting", "not a folder")
    _ = start_job("-e ann -n mesh minute")
    outcome = run_command("run -e bob -n mesh quick")
    expect outcome.exit_code == 0 and outcome.stderr.count("can't record this wait") == 1
  })
}

test "the pool still works if a power cut gave a folder its draft's name back" {
  with_pool(() => {
    if each(false, true) { expect run_command("status").exit_code == 0 }  // That makes the folders.
    scenarios.write_file("pool/.draft/pack.1", "")
    expect run_command("run -e ann -n aging quick") == CommandResult {}
    expect run_command("report") == CommandResult { stdout: "No job has had to wait.\n" }
  })
}
