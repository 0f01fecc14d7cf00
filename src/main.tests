// These tests run the real main on a simulated machine.
import exec { Script }
import io
import sim
import server/scenarios { CommandResult, HostProcess, run_command, start_command, wait }
import ./scenes {
  team_licenses, idle_status, one_heat, with_pool, with_queue, purchase, start_job, queue_job,
  starts, try_now, gave_up, suspend, while_pool_is_locked,
}
import ./waits

with scenarios

test "status lists the allowances" {
  with_pool(() => {
    expect run_command("status") == CommandResult { stdout: idle_status }
  })
}

test "a mistake in licenses.json is reported with its place" {
  with_pool(() => {
    scenarios.write_file("pool/licenses.json", team_licenses.replace("interactive", "interactiv"))
    place = `"pool/licenses.json": "allowances[0]": line 2`
    expect run_command("status") == CommandResult {
      exit_code: 125,
      stderr: "seats: {place}: interactiv isn't allowed here. Did you mean interactive?\n",
    }
  })
}

test "the pool has to be named" {
  scenarios.run(main, autostart: false, () => {
    expect run_command("status") == CommandResult {
      exit_code: 125,
      stderr: "seats: name the pool's folder with --pool or SEATS_POOL\n",
    }
  })
}

test "--pool comes before SEATS_POOL" {
  with_pool(() => {
    scenarios.write_file("other/licenses.json", team_licenses)
    _ = start_job("-e ann -n mesh minute")
    expect run_command("--pool other status") == CommandResult { stdout: idle_status }
  })
}

test "a job gets its arguments, and its exit code comes back" {
  with_pool(() => {
    Exec.register("solve", Script { code: 7 })
    expect run_command("run -e ann -n mesh solve -n 3 --help") == CommandResult { exit_code: 7 }
    expect Exec.calls.last() == ["solve", "-n", "3", "--help"]
    expect run_command("status").stdout == idle_status
  })
}

test "running jobs hold the least wasteful slots" {
  with_pool(() => {
    _ = start_job("-e ann -s cold -n thermal -n aging minute")
    _ = start_job("-e ann -n thermal minute")
    _ = start_job("-e bob -n thermal minute")
    _ = start_job("-e cat -i -n thermal minute")
    expect run_command("status").stdout == """
      ALLOWANCE  FEATURES       IN USE  SET ASIDE  SHARING
      heat       thermal        2 of 2  1          off
      pack       thermal aging  1 of 1  0          engineer
      grid       mesh           0 of 1  0          off

      SLOT    HELD BY
      heat.1  cat
      heat.2  bob
      pack.1  ann (cold)

      """
  })
}

test "a job that has waited keeps each of its slots until it ends" {
  with_pool(() => {
    _ = start_job("-e ann -n mesh minute")
    job = start_job("-e bob -s cold -i -n thermal -n mesh minute")  // It runs from 60 s to 120 s.
    wait(59s)
    for _ in 0..2 {
      expect run_command("status").stdout.lines().last_items(3)
        == ["SLOT    HELD BY", "heat.1  bob (cold)", "grid.1  bob (cold)"]
      expect job.exit_code() is none
      wait(58s)
    }

    expect job.exit_code() == 0 and run_command("status").stdout == idle_status
  })
}

test "a signal reaches the job, and its slots come back" {
  with_pool(() => {
    signal: SignalKind = each(:term, :int, :kill)
    process = start_job("-e ann -n mesh minute")
    process.signal(signal)
    expect process.wait_for_exit(1s) == 128 + signal.number
    expect run_command("status").stdout == idle_status
  })
}

const out_of_time = "seats: this job has reached its --max-run\n"

test "a job is sent TERM within 1 s of its --max-run, and its slots come back" {
  with_pool(() => {
    job = start_command("run -e ann -n mesh {each("-t", "-i --max-run")} 10s minute")
    expect job.wait_for_exit(9.99s) is none and Exec.signals.is_empty() and job.stderr() == ""
    expect job.wait_for_exit(1s) == 123 and job.stderr() == out_of_time
    expect Exec.signals.first() == :term
    expect run_command("status").stdout == idle_status
  })
}

test "a job that ignores TERM keeps its slots for 3 s more, and is then killed" {
  with_pool(() => {
    Exec.register("hang", Script { steps: [:sleep(24h)], ignores_signals: true })
    job = start_command("run -e ann -n mesh -t 10m hang")
    expect job.wait_for_exit(10m + 2.99s) is none and job.stderr() == out_of_time
    expect run_command("status").stdout.contains("grid.1")
    expect job.wait_for_exit(1s) == 123 and job.stderr() == out_of_time
    expect Exec.signals.count(signal => signal == :term) == 1
  })
}

test "a job that ends in time keeps its code, however long it waited" {
  sim.set_max_delay(0ms)
  with_pool(() => {
    Exec.register("solve", Script { steps: [:sleep(1.95s)], code: 7 })
    _ = start_job("-e ann -n mesh minute")
    expect run_command("run -e bob -n mesh -t 2s solve")
      == CommandResult { exit_code: 7, stderr: "seats: waiting for mesh (all in use)\n" }
    expect start_command("run -e bob -n mesh -t 2h solve").wait_for_exit(1.96s) == 7
  })
}

test "a job's time stands still while its wrapper is stopped" {
  with_pool(() => {
    job = start_job("-e ann -n mesh -t 10s minute")
    pause = each(500ms, 30s)
    job.signal(:stop)
    wait(pause)
    job.signal(:cont)
    expect job.wait_for_exit(8.99s) is none
    expect job.wait_for_exit(1s) == 123
  })
}

test "--max-run has to be a time above zero" {
  with_pool(() => {
    refused =
      run_command("run -e ann -n mesh --max-run={each("0s", "0ms", "-1s", "5", "soon")} quick")
    expect refused.exit_code == 2 and refused.stderr.contains("max-run") and Exec.calls.is_empty()
    expect run_command("run --help").stdout.contains("-t, --max-run TIME")
  })
}

test "a job has to name its engineer, and each need once" {
  with_pool(() => {
    too_many = List.filled_by(64, n => "-n f{n}").join(" ")
    for arguments in ["-n mesh", "-e ann", "-e ann -n mesh -n mesh", "-e ann {too_many}"] {
      expect run_command("run {arguments} quick").exit_code == 2
    }
  })
}

test "a job may have 16 needs, and no more" {
  with_pool(() => {
    features = List.filled_by(17, n => "f{n}")
    allowance = `{"name": "all", "count": 1, "features": ["` + features.join(`", "`) + `"]}`
    scenarios.write_file("pool/licenses.json", `{"allowances": [` + allowance + "]}")
    expect run_command("run -e ann -n {features[..16].join(" -n ")} quick") == CommandResult {}

    refused = run_command("run -e ann -n {features.join(" -n ")} quick")
    expect refused.exit_code == 2 and refused.stdout == ""
    expect refused.stderr.contains("a job can need at most 16 features")
  })
}

test "a waiting job holds nothing, and starts once it can have everything" {
  with_pool(() => {
    _ = start_job("-e ann -n mesh minute")
    waiter = start_job("-e bob -n aging -n mesh quick")
    expect run_command("run -e cat -n aging -w 0s quick") == CommandResult {}
    wait(55s)
    expect waiter.exit_code() is none
    expect waiter.wait_for_exit(4s) == 0
    expect waiter.stderr() == "seats: waiting for mesh (all in use)\n"
  })
}

test "a batch job gives up beside a free interactive place" {
  with_pool(() => {
    for _ in 0..2 { _ = start_job("-e ann -n thermal minute") }
    obstacle = "waiting for thermal (set aside for interactive work)"
    expect run_command("run -e bob -n thermal -w 5s quick")
      == CommandResult { exit_code: 124, stderr: "seats: {obstacle}\nseats: gave up {obstacle}\n" }
    expect run_command("run -e bob -n thermal -w 0s -i quick") == CommandResult {}
  })
}

test "a job that could never start is refused at once" {
  with_pool(() => {
    expect run_command("run -e ann -n mesh -n termal quick") == CommandResult {
      exit_code: 125,
      stderr: "seats: this job can never get termal (not purchased)\n",
    }
  })
}

test "a waiting job is refused once an edit leaves it no slot, and not before" {
  with_pool(() => {
    grid = `["mesh"], "count": 1`
    (last_edit, cause) = each(
      (`["mesh"], "count": 0`, "not purchased"),
      (`["other"], "count": 1`, "not purchased"),
      (grid + `, "interactive": 1`, "only for interactive work"),
    )
    _ = start_job("-e ann -n mesh minute")
    waiter = start_job("-e bob -n mesh quick")
    scenarios.write_file(
      "pool/licenses.json",
      team_licenses.replace(grid, `["mesh"], "count": 2, "interactive": 1`),
    )
    expect waiter.wait_for_exit(1s) is none
    scenarios.write_file("pool/licenses.json", team_licenses.replace(grid, last_edit))
    expect waiter.wait_for_exit(1s) == 125
    expect waiter.stderr().lines().last() == "seats: this job can never get mesh ({cause})"
  })
}

test "a waiting job outlasts a bad edit, and uses a new purchase" {
  with_pool(() => {
    _ = start_job("-e ann -n mesh minute")
    waiter = start_job("-e bob -n mesh quick")
    scenarios.remove_file("pool/licenses.json")
    wait(1s)
    scenarios.write_file("pool/licenses.json", "oops")
    wait(1s)
    expect waiter.exit_code() is none
    scenarios.write_file("pool/licenses.json", team_licenses.replace(`"count": 1`, `"count": 2`))
    expect waiter.wait_for_exit(1s) == 0
  })
}

test "a waiting job outlasts a licenses.json that it may not read" {
  with_pool(() => {
    _ = start_job("-e ann -n mesh minute")
    waiter = start_job("-e bob -n mesh quick")
    scenarios.main_host().edit_disk(disk => disk.denied.push("pool/licenses.json"))
    expect run_command("run -e cat -n aging quick").exit_code == 125
    expect waiter.wait_for_exit(2m) is none
    scenarios.main_host().edit_disk(disk => disk.denied.clear())
    expect waiter.wait_for_exit(1s) == 0
  })
}

test "a new job waits out a pool that stays locked" {
  with_pool(() => {
    job = while_pool_is_locked(() => {
      started = start_job("-e ann -n mesh quick")
      expect started.wait_for_exit(1m) is none
      started
    })

    expect job.wait_for_exit(5s) == 0
  })
}

test "a waiting job says so once the pool has been locked for 15 s, and goes on waiting" {
  with_pool(() => {
    _ = start_job("-e ann -n mesh minute")
    waiter = start_job("-e bob -n mesh quick")
    while_pool_is_locked(() => {
      wait(14s)
      expect not waiter.stderr().contains("the pool")
      wait(1m)
      expect waiter.stderr().count("waiting for the pool") == 1
    })

    expect waiter.wait_for_exit(1s) == 0
  })
}

test "a waiting job outlasts a full disk, and holds nothing meanwhile" {
  with_pool(() => {
    expect run_command("run -e ann -n aging quick") == CommandResult {}
    _ = start_job("-e ann -n mesh minute")
    waiter = start_job("-e bob -n aging -n mesh quick")
    scenarios.set_disk_fault(:full)
    expect waiter.wait_for_exit(2m) is none
    expect run_command("status").stdout.starts_with(idle_status + "\nWAITING")
    scenarios.set_disk_fault(:ok)
    expect waiter.wait_for_exit(1s) == 0
  })
}

test "status says what a slot from before an edit counts for" {
  with_pool(() => {
    for _ in 0..2 { _ = start_job("-e ann -n aging minute") }
    _ = start_job("-e bob -n mesh minute")
    edited = team_licenses.replace("engineer", "off").replace("mesh", "flow")
    scenarios.write_file("pool/licenses.json", edited)
    expect run_command("status").stdout.lines().last_items(2)
      == ["pack.1  ann, as 2 copies of thermal aging", "grid.1  bob, as 1 copy of mesh"]
  })
}

test "status shows a waiting job until it's killed" {
  with_pool(() => {
    _ = start_job("-e ann -n mesh minute")
    waiter = start_job("-e bob -n aging -n mesh quick")
    wait(9s)
    expect run_command("status").stdout.lines().last_items(2)
      == ["WAITING  KIND   SO FAR   SHORT OF", "bob      batch  0:00:10  mesh (all in use)"]
    waiter.signal(:kill)
    expect not run_command("status").stdout.contains("bob")
  })
}

test "a job still runs if its wait can't be recorded" {
  with_pool(() => {
    scenarios.write_file("pool/waiting", "not a folder")
    _ = start_job("-e ann -n mesh minute")
    outcome = run_command("run -e bob -n mesh quick")
    expect outcome.exit_code == 0 and outcome.stderr.count("can't record this wait") == 1
  })
}

test "the report ranks shortages, however each wait ended" {
  with_pool(() => {
    expect run_command("report") == CommandResult { stdout: "No job has had to wait.\n" }
    _ = start_job("-e ann -n mesh minute")  // It ends at 60 s.
    bundle = start_job("-e ann -n aging minute")
    served = start_job("-e bob -n aging -n mesh quick")  // It waits from 2 s.
    killed = start_job("-e cat -n mesh quick")           // It waits from 3 s.
    wait(3s)
    killed.signal(:kill)
    expect run_command("run -e dan -n aging -w 5s quick").exit_code == 124
    bundle.signal(:term)  // That's at 12 s.
    expect served.wait_for_exit(1m) == 0
    expect run_command("report") == CommandResult {
      stdout: """
        FEATURE  CAUSE       WAITED   ALONE    JOBS  LONGEST
        mesh     all in use  0:01:02  0:00:52  2     0:00:58
        aging    all in use  0:00:15  0:00:05  2     0:00:10

        """,
    }

    expect run_command("report --since 2999-01-01").stdout == "No job has had to wait.\n"
  })
}

test "--since counts the waits that began on or after its day" {
  with_pool(() => {
    // The clock starts just after 09:00 UTC on 2027-03-01.
    scenarios.move_clock(14h + 59m + 30s)
    _ = start_job("-e ann -n mesh -n aging minute")
    expect run_command("run -e bob -n mesh -w 40s quick").exit_code == 124  // It spans midnight.
    expect run_command("run -e bob -n aging -w 5s quick").exit_code == 124

    headings = "FEATURE  CAUSE       WAITED   ALONE    JOBS  LONGEST\n"
    first_day = "mesh     all in use  0:00:40  0:00:40  1     0:00:40\n"
    second_day = "aging    all in use  0:00:05  0:00:05  1     0:00:05\n"
    for day in ["0001-01-01", "2027-02-28", "2027-03-01"] {
      expect run_command("report --since {day}").stdout == headings + first_day + second_day
    }

    expect run_command("report --since 2027-03-02").stdout == headings + second_day
    expect run_command("report --since 2027-03-03").stdout == "No job has had to wait.\n"
    expect run_command("report --since 2027-02-29").exit_code == 2
  })
}

test "--since begins exactly at midnight UTC" {
  with_pool(() => {
    (began, is_counted) = each(("01T23:59:59.999", false), ("02T00:00:00", true))
    record = `{"id": "1", "began": "2027-03-`
      + began
      + `Z", `
      + `"request": {"owner": {"engineer": "ann"}, "mode": "batch", "needs": ["mesh"]}, `
      + `"stretches": [{"shortages": [{"feature": "mesh", "cause": "in_use"}], "length": 1000}]}`
    scenarios.write_file("pool/waits.jsonl", "{record}\n")
    expect run_command("report --since 2027-03-02").stdout.contains("mesh") == is_counted
  })
}

test "the report counts a wait in progress, but not the time that it was suspended" {
  with_pool(() => {
    _ = start_job("-e ann -n mesh minute")
    waiter = start_job("-e bob -n mesh quick")
    waiter.signal(:stop)
    wait(40s)
    waiter.signal(:cont)
    wait(2s)
    expect run_command("report").stdout.contains("mesh     all in use  0:00:03")
  })
}

test "the report blames nothing for a refusal, or for the time when the pool was bad" {
  with_pool(() => {
    expect run_command("run -e cat -n termal quick").exit_code == 125
    _ = start_job("-e ann -n mesh minute")
    waiter = start_job("-e bob -n mesh quick")  // It waits from 1 s to 60 s.
    scenarios.write_file("pool/licenses.json", "oops")
    wait(19.9s)
    scenarios.write_file("pool/licenses.json", team_licenses)
    expect waiter.wait_for_exit(1m) == 0
    expect run_command("report").stdout.lines()[1..]
      == ["mesh     all in use  0:00:39  0:00:39  1     0:00:39"]
  })
}

test "finished waits move to the log, and status lists the rest oldest first" {
  with_pool(() => {
    _ = start_job("-e ann -n mesh minute")
    expect run_command("run -e bob -n mesh -w 1s quick").exit_code == 124
    names = ["fay", "cat", "gus", "eve", "dan"]
    for name in names { _ = start_job("-e {name} -n mesh quick") }
    expect scenarios.read_file("pool/waits.jsonl")?.lines().size == 1
    expect run_command("status").stdout.lines().last_items(5).map(row => row.cut(' ').0) == names
  })
}

test "a torn record is reported, and spoils no other" {
  with_pool(() => {
    scenarios.write_file("pool/waits.jsonl", `{"id":"ab`)
    _ = start_job("-e ann -n mesh minute")
    for _ in 0..2 {
      expect run_command("run -e bob -n mesh -w 2s quick").exit_code == 124
    }

    report = run_command("report")
    expect report.stderr == "seats: left out 1 damaged record\n"
    expect report.stdout.contains("0:00:04  0:00:04  2")
  })
}

test "the pool still works if a power cut gave a folder its draft's name back" {
  with_pool(() => {
    if each(false, true) { expect run_command("status").exit_code == 0 }  // That makes the folders.
    scenarios.write_file("pool/.draft/pack.1", "")
    expect run_command("run -e ann -n aging quick") == CommandResult {}
    expect run_command("report") == CommandResult { stdout: "No job has had to wait.\n" }
  })
}

test "an engineer waits at a limit, and the report says so" {
  with_pool(() => {
    purchase([
      `{"name": "heat", "features": ["thermal"], "count": 3, "interactive": 1, "per_engineer": 1}`,
    ])
    _ = start_job("-e ann -n thermal minute")
    obstacle = "waiting for thermal (at the engineer's limit)"
    expect run_command("run -e ann -n thermal -w 1s quick")
      == CommandResult { exit_code: 124, stderr: "seats: {obstacle}\nseats: gave up {obstacle}\n" }
    expect run_command("report").stdout.lines()[1..]
      == ["thermal  at the engineer's limit  0:00:01  0:00:01  1     0:00:01"]

    expect try_now("-e bob -n thermal") == CommandResult {}
    expect try_now("-e ann -i -n thermal") == CommandResult {}
    _ = start_job("-e ann -i -n thermal minute")
    expect try_now("-e ann -i -n thermal") == gave_up("thermal (at the engineer's limit)")
    expect run_command("run -e ann -n thermal quick").exit_code == 0
  })
}

test "a new limit stops no job, and its engineer can still join their slots" {
  with_pool(() => {
    heat = `{"name": "heat", "features": ["thermal"], "count": 4, "sharing": "study"`
    purchase([heat + "}"])
    running = ["a", "b"].map(study => start_job("-e ann -s {study} -n thermal minute"))
    purchase([heat + `, "per_engineer": 1}`])
    expect try_now("-e ann -s b -n thermal") == CommandResult {}
    expect try_now("-e ann -s c -n thermal") == gave_up("thermal (at the engineer's limit)")
    expect try_now("-e bob -n thermal") == CommandResult {}
    expect running.all(job => job.exit_code() is none)
  })
}

test "status shows the limits once there are any" {
  with_pool(() => {
    purchase([
      `{"name": "heat", "features": ["thermal"], "count": 2, "per_engineer": 1}`,
      `{"name": "pack", "features": ["thermal", "aging"], "count": 2, "sharing": "study", `
        + `"per_engineer": 1}`,
      `{"name": "grid", "features": ["mesh"], "count": 1}`,
    ])

    for flags in ["-n thermal", "-s hot -n thermal", "-s hot -n aging"] {
      _ = start_job("-e ann {flags} minute")
    }

    expect run_command("status").stdout == """
      ALLOWANCE  FEATURES       IN USE  SET ASIDE  SHARING  PER ENGINEER
      heat       thermal        1 of 2  0          off      1
      pack       thermal aging  1 of 2  0          study    1
      grid       mesh           0 of 1  0          off      -

      SLOT    HELD BY
      heat.1  ann
      pack.1  ann (hot)

      """
    expect try_now("-e ann -s cold -n aging") == gave_up("aging (at the engineer's limit)")
    expect try_now("-e bob -n aging") == CommandResult {}
  })
}

test "a limit of 0 makes the pool bad" {
  with_pool(() => {
    purchase([`{"name": "heat", "features": ["thermal"], "count": 2, "per_engineer": 0}`])
    refused = try_now("-e ann -n thermal")
    expect refused.exit_code == 125 and refused.stderr.contains("per_engineer")
  })
}

test "whatever the order and the disk's faults, the last slot goes to at most one job" {
  with_pool(() => {
    Exec.register("day", Script { steps: [:sleep(24h)] })
    rivals = simulate(() => {
      started =
        ["ann", "bob", "cat"].map(name => start_command("run -e {name} -n aging -n mesh -w 0s day"))
      wait(10m)
      started
    })

    expect rivals.count(rival => rival.exit_code() is none) <= 1

    // Nothing that they left behind keeps the slots from the next job.
    for rival in rivals {
      if rival.exit_code() is none { rival.signal(:kill) }
    }

    expect run_command("run -e dan -n aging -n mesh -w 0s quick") == CommandResult {}
  })
}

test "engineers take turns, and each one's jobs start as they arrived" {
  with_queue([one_heat], () => {
    _ = start_job("-e zed -n thermal minute")
    for name in ["ann1", "ann2", "ann3", "bob1", "bob2", "cat1"] {
      _ = queue_job(name, "-e {name[..3]} -n thermal")
    }

    wait(1m)
    wait(10s)
    expect starts() == "ann1 bob1 cat1 ann2 bob2 ann3"
  })
}

test "a job with no cover holds up nobody, and a loop of runs can't jump the line" {
  with_queue([one_heat, `{"name": "chem", "features": ["aging"], "count": 1}`], () => {
    _ = start_job("-e zed -n aging minute")
    _ = queue_job("dan", "-e dan -n thermal -n aging")
    first = start_job("-e ann -n thermal -w 0s minute")
    for name in ["bob", "cat"] { _ = queue_job(name, "-e {name} -n thermal") }
    first.signal(:kill)
    expect run_command("run -e ann -n thermal second ann").exit_code == 0
    wait(1m)
    expect starts() == "bob cat ann dan"
  })
}

test "a killed or suspended waiter is passed over within 2 s, and has its place once resumed" {
  with_queue([one_heat], () => {
    holder = start_job("-e zed -n thermal minute")
    waiters = ["ann", "bob", "cat", "dan"].map(name => queue_job(name, "-e {name} -n thermal"))
    suspend(waiters[0])
    waiters[1].signal(:kill)
    holder.signal(:kill)
    wait(2s)
    expect starts() == "cat"
    waiters[0].signal(:cont)
    wait(5s)
    expect starts() == "cat ann dan"
  })
}

// Frees the holder's slots and edits the pool, and runs a new job before the waiter can look.
fn arrive_first(
  holder: HostProcess,
  waiter: HostProcess,
  allowances: [Str],
  flags: Str,
) -> CommandResult {
  suspend(waiter)
  purchase(allowances)
  holder.signal(:kill)
  newcomer = start_command("run {flags} -w 0s second new")
  wait(300ms)
  waiter.signal(:cont)
  exit_code = newcomer.wait_for_exit(5s) else panic("a job that won't wait has ended")
  CommandResult { exit_code, stderr: newcomer.stderr() }
}

test "a new job that won't wait gets what's left after those ahead, or is short of their slots" {
  with_queue([one_heat], () => {
    holder = start_job("-e zed -n thermal minute")
    waiter = queue_job("ann", "-e ann -n thermal")
    (count, flags, outcome, order) = each(
      (1, "", gave_up("thermal (all in use)"), "ann"),
      (2, "", CommandResult {}, "ann new"),
      (1, "-i", CommandResult {}, "new ann"),
    )

    heat = one_heat.replace("1", "{count}")
    expect arrive_first(holder, waiter, [heat], "-e bob -n thermal {flags}") == outcome
    wait(5s)
    expect starts() == order
  })
}

test "a job that could never start is refused even when it's behind another" {
  with_queue([one_heat], () => {
    holder = start_job("-e zed -n thermal minute")
    waiter = queue_job("ann", "-e ann -n thermal")
    expect arrive_first(holder, waiter, [one_heat], "-e bob -n thermal -n mesh").stderr
      == "seats: this job can never get mesh (not purchased)\n"
  })
}

test "the order outlasts a bad edit, a locked pool and the loss of the queue's file" {
  with_queue([one_heat], () => {
    holder = start_job("-e zed -n thermal minute")
    for name in ["ann", "bob", "cat", "dan"] { _ = queue_job(name, "-e {name} -n thermal") }
    match each("bad", "locked", "lost") {
      "bad" => {
        scenarios.write_file("pool/licenses.json", "oops")
        if each(false, true) { scenarios.remove_file("pool/licenses.json") }
        holder.signal(:kill)
        wait(20s)
        purchase([one_heat])
      }
      "locked" => while_pool_is_locked(() => {
        holder.signal(:kill)
        wait(20s)
      })
      else => scenarios.write_file("pool/queue/order.json", "")
    }

    wait(70s)
    expect starts() == "ann bob cat dan"
  })
}

test "jobs that are killed while they have no cover don't pile up in the queue" {
  with_queue([one_heat], () => {
    _ = start_job("-e zed -n thermal minute")
    for _ in 0..20 { start_job("-e ann -n thermal quick").signal(:kill) }
    expect scenarios.read_file("pool/queue/order.json")?.count("arrived") == 1
  })
}

// The first two columns of the table of waiting jobs.
fn waiting_jobs() -> List<Text> {
  rows = run_command("status").stdout.cut_text("SHORT OF\n").1 else ""
  rows.lines().map(row => row.words().list()[..2].join(" "))
}

test "status lists the waiting jobs in the order that they then start" {
  two_aging = `{"name": "chem", "features": ["aging"], "count": 2}`
  with_queue([one_heat.replace("1", "2"), two_aging], () => {
    for flags in ["-e ann -n thermal", "-e bob -n aging", "-e bob -n aging"] {
      _ = start_job("{flags} minute")
    }

    holder = start_job("-e zed -n thermal minute")
    _ = queue_job("ann", "-e ann -n thermal")
    _ = queue_job("ann-i", "-e ann -n thermal -i")
    _ = queue_job("bob", "-e bob -n thermal")
    _ = queue_job("cat-i", "-e cat -n thermal -i")
    expect waiting_jobs() == ["cat interactive", "ann interactive", "bob batch", "ann batch"]
    holder.signal(:kill)
    wait(10s)
    expect starts() == "cat-i ann-i bob ann"
  })
}

test "a waiter of an earlier version is listed, and blocks nobody" {
  with_queue([one_heat], () => {
    holder = start_job("-e zed -n thermal minute")
    scenarios.write_file(
      "pool/waiting/0123",
      `{"id": "0123", "began": "2027-03-01T08:00:00Z", `
        + `"request": {"owner": {"engineer": "old"}, "mode": "batch", "needs": ["thermal"]}, `
        + `"stretches": [{"shortages": [{"feature": "thermal", "cause": "in_use"}], "length": 9}]}`,
    )

    scenarios.main_host().run_function(() => {
      _ticket = io.lock("pool/waiting/0123")
      _ = queue_job("ann", "-e ann -n thermal")
      expect waiting_jobs() == ["old batch", "ann batch"]
      holder.signal(:kill)
      wait(500ms)
      expect starts() == "ann"
    })
  })
}

test "a waiter that's resumed while the pool is locked has its place before it has looked" {
  with_queue([one_heat], () => {
    holder = start_job("-e zed -n thermal minute")
    waiter = queue_job("ann", "-e ann -n thermal")
    suspend(waiter)
    holder.signal(:kill)
    wait(2s)
    second_holder = start_job("-e zed -n thermal -w 0s minute")
    expect second_holder.exit_code() is none
    while_pool_is_locked(() => {
      waiter.signal(:cont)
      second_holder.signal(:kill)
      wait(2s)
    })

    expect try_now("-e bob -n thermal") == gave_up("thermal (all in use)")
    wait(1s)
    expect starts() == "ann"
  })
}

test "a waiter whose time runs out behind another gets what's left, or gives up" {
  with_queue([one_heat], () => {
    (count, exit_code, order) = each((1, 124, "ann"), (2, 0, "ann bob"))
    holder = start_job("-e zed -n thermal minute")
    ann = queue_job("ann", "-e ann -n thermal")
    bob = queue_job("bob", "-e bob -n thermal -w 1.5s")
    suspend(ann)
    purchase([one_heat.replace("1", "{count}")])
    holder.signal(:kill)
    wait(800ms)
    ann.signal(:cont)
    expect bob.wait_for_exit(5s) == exit_code
    wait(1s)
    expect starts() == order
  })
}

test "README.md's limits leave room for a job with several needs" {
  limit = each(`, "per_engineer": 2`, "")
  allowances: List<Text> = [
    `{"name": "heat", "features": ["thermal"], "count": 5` + limit + "}",
    `{"name": "chem", "features": ["aging"], "count": 5` + limit + "}",
  ]

  with_queue(allowances.map(each => each[..]), () => {
    for flags in ["-e ann -n thermal", "-e bob -n thermal", "-e ann -n aging", "-e bob -n aging"] {
      for _ in 0..3 { _ = start_job("{flags} minute") }
    }

    expect try_now("-e cat -n thermal -n aging").exit_code == if limit == "" { 124 } else { 0 }
  })
}

fn recorded_waits() -> List<waits.Wait> {
  scenarios.main_host().run_function(() => {
    var found = List<waits.Wait>()
    expect wait_log.history(pool.take_turn("pool")).each_wait(each => found.push(each)) == 0
    found
  })
}

fn time_short_of(feature: Str, record: waits.Wait) -> Duration {
  record.time_when(shortages => shortages.any(shortage => shortage.feature == feature))
}

const shared_aging = `{"name": "chem", "features": ["aging"], "count": 1, "sharing": "engineer"}`

test "whatever keeps a job from looking, its blame leaves a feature within 1 s of its being free" {
  set_time_limit(120s)

  // On a slow disk, nobody can say when each job had its first look, or how long its turn took.
  is_disk_slow = each(false, true)
  if not is_disk_slow { sim.set_max_delay(0ms) }
  with_queue([one_heat, shared_aging], () => {
    (crowd, hindrance) = each((1, "locked"), (1, "suspended"), (12, "locked"), (40, "none"))
    holder = start_job("-e bob -n aging minute")
    began = Clock.monotonic()
    sweep = List.filled_by(crowd, n => start_command("run -e ann -n aging -n thermal second {n}"))
    wait(3s)
    if hindrance == "suspended" { suspend(sweep[0]) }
    shortage = while_pool_is_locked(() => {
      holder.signal(:kill)
      length = Clock.monotonic() - began
      if hindrance != "none" { wait(8s) }
      length
    })

    if hindrance == "suspended" { sweep[0].signal(:cont) }
    wait(1s)
    expect not run_command("status").stdout.contains("aging (all in use)")
    for job in sweep { expect job.wait_for_exit(2m) == 0 }

    // Each job then waited for thermal while those before it ran.
    records = recorded_waits().sorted_by(record => time_short_of("thermal", record))
    expect records.size == crowd
    for earlier, record in records {
      expect time_short_of("aging", record) <= shortage + 1s
      if is_disk_slow { continue }
      expect time_short_of("aging", record) >= shortage - 1s
      expect 1s * (earlier - 1) <= time_short_of("thermal", record) <= 1.3s * earlier + 1s
    }
  })
}

// The rows of the table of taken slots.
fn taken_slots() -> List<Text> {
  rows = run_command("status").stdout.cut_text("HELD BY\n").1 else ""
  rows.cut_text("\n\n").0.lines().map(row => Text(row))
}

test "a job takes the bundle that fits, then single features, and last a bundle that's too large" {
  with_pool(() => {
    purchase([
      `{"name": "trio", "features": ["thermal", "aging", "mesh"], "count": 1}`,
      one_heat,
      `{"name": "chem", "features": ["aging"], "count": 1}`,
      `{"name": "pair", "features": ["thermal", "aging"], "count": 1}`,
    ])

    _ = start_job("-e ann -n thermal -n aging minute")
    _ = start_job("-e bob -n thermal -n aging -w 0s minute")
    _ = start_job("-e cat -n thermal -w 0s minute")
    expect taken_slots() == ["trio.1  cat", "heat.1  bob", "chem.1  bob", "pair.1  ann"]
  })
}

test "the first slot is the one that's set aside" {
  with_pool(() => {
    purchase([`{"name": "heat", "features": ["thermal"], "count": 2, "interactive": 1}`])
    _ = start_job("-e ann -n thermal minute")
    expect try_now("-e bob -n thermal") == gave_up("thermal (set aside for interactive work)")
    _ = start_job("-e bob -n thermal -i -w 0s minute")
    expect taken_slots() == ["heat.1  bob", "heat.2  ann"]
  })
}

test "a slot that's shared by study is only for its engineer's runs in that study" {
  with_pool(() => {
    purchase([`{"name": "chem", "features": ["aging"], "count": 1, "sharing": "study"}`])
    _ = start_job("-e ann -s cold -n aging minute")
    owners = ["ann -s cold", "ann -s hot", "ann", "bob -s cold"]
    expect owners.map(owner => try_now("-e {owner} -n aging").exit_code) == [0, 124, 124, 124]
    expect taken_slots() == ["chem.1  ann (cold)"]
  })
}

test "neither an end to sharing nor a rename frees a copy that's in use" {
  with_pool(() => {
    chem = `{"name": "chem", "features": ["aging"], "count": 2`
    purchase([chem + `, "sharing": "engineer"}`])
    for _ in 0..2 { _ = start_job("-e ann -n aging minute") }
    purchase([chem + "}"])
    expect taken_slots() == ["chem.1  ann, as 2 copies of aging"]
    expect try_now("-e bob -n aging").exit_code == 124

    purchase([chem.replace("chem", "chem2") + "}"])
    refused = try_now("-e bob -n aging")
    expect refused.exit_code == 125 and refused.stderr.contains("chem is still in use")
  })
}

test "a job that's refused, or whose program is missing, leaves no slot taken and no wait" {
  with_pool(() => {
    purchase([
      `{"name": "heat", "features": ["thermal"], "count": 1, "interactive": 1}`,
      `{"name": "chem", "features": ["aging"], "count": 1}`,
    ])

    (need, cause) = each(("termal", "not purchased"), ("thermal", "only for interactive work"))
    expect run_command("run -e ann -n {need} quick") == CommandResult {
      exit_code: 125,
      stderr: "seats: this job can never get {need} ({cause})\n",
    }

    Exec.only_scripts = true
    expect run_command("run -e ann -n aging ./missing").exit_code == 127
    expect try_now("-e bob -n aging") == CommandResult {}
    expect run_command("report") == CommandResult { stdout: "No job has had to wait.\n" }
  })
}

// A line of the log, for a batch job of Ann's.
fn logged_wait(id: Str, began: Str, needs: Str, stretches: [Text]) -> Text {
  request = `{"owner": {"engineer": "ann"}, "mode": "batch", "needs": ` + needs + "}"
  "\{\"id\": \"{id}\", \"began\": \"{began}\", \"request\": {request}, "
    + "\"stretches\": [{stretches.join(", ")}]}\n"
}

fn stretch(features: [Str], cause: Str, length: Duration) -> Text {
  shortages = features.map(feature => "\{\"feature\": \"{feature}\", \"cause\": \"{cause}\"}")
  "\{\"shortages\": [{shortages.join(", ")}], \"length\": {length.ms()}}"
}

test "the report adds up a saved log around a damaged record, from any day" {
  with_pool(() => {
    log: List<Text> = [
      logged_wait("01", "2027-01-01T23:59:59Z", `["mesh"]`, [stretch(["mesh"], "in_use", 1h)]),
      logged_wait("02", "2027-01-02T00:00:00Z", `["aging", "mesh"]`, [
        stretch(["aging", "mesh"], "in_use", 1m),
        stretch(["aging"], "in_use", 30s),
      ]),
      `{"id": "0` + "\n",
      logged_wait("03", "2027-01-03T09:00:00Z", `["thermal"]`, [
        stretch(["thermal"], "set_aside", 2h),
      ]),
    ]

    scenarios.write_file("pool/waits.jsonl", log.join(""))
    expect run_command("report") == CommandResult {
      stdout: """
        FEATURE  CAUSE                           WAITED   ALONE    JOBS  LONGEST
        thermal  set aside for interactive work  2:00:00  2:00:00  1     2:00:00
        mesh     all in use                      1:01:00  1:00:00  2     1:00:00
        aging    all in use                      0:01:30  0:00:30  1     0:01:30

        """,
      stderr: "seats: left out 1 damaged record\n",
    }

    expect run_command("report --since 2027-01-02").stdout == """
      FEATURE  CAUSE                           WAITED   ALONE    JOBS  LONGEST
      thermal  set aside for interactive work  2:00:00  2:00:00  1     2:00:00
      aging    all in use                      0:01:30  0:00:30  1     0:01:30
      mesh     all in use                      0:01:00  0:00:00  1     0:01:00

      """
  })
}
