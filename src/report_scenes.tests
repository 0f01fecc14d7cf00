// Scenes about the record of waits, and the report.
import sim
import server/scenarios { CommandResult, run_command, start_command, wait }
import ./pool
import ./scenes {
  one_heat, start_job, suspend, team_licenses, while_pool_is_locked, with_pool, with_queue,
}
import ./wait_log
import ./waits

with scenarios

const shared_aging = `{"name": "chem", "features": ["aging"], "count": 1, "sharing": "engineer"}`

// A line of the log, for a batch job of Ann's.
fn logged_wait(id: Str, began: Str, needs: Str, stretches: [Text]) -> Text {
  request = `{"owner": {"engineer": "ann"}, "mode": "batch", "needs": ` + needs + "}"
  "\{\"id\": \"{id}\", \"began\": \"{began}\", \"request\": {request}, "
    + "\"stretches\": [{stretches.join(", ")}]}\n"
}

fn stretch(features: [Str], cause: Str, length: Duration) -> Text {
  shortages = features.map(feature => "\{\"feature\": \"{feature}\", \"cause\": \"{cause}\"}")
  "\{\"shortages\": [{shortages.join(", ")}], \"length\": {length.ms()}}"
}

fn recorded_waits() -> List<waits.Wait> {
  scenarios.main_host().run_function(() => {
    var found = List<waits.Wait>()
    expect wait_log.history(pool.take_turn("pool")).each_wait(each => found.push(each)) == 0
    found
  })
}

fn time_short_of(feature: Str, record: waits.Wait) -> Duration {
  record.time_when(shortages => shortages.any(shortage => shortage.feature == feature))
}

test "the report ranks shortages, however each wait ended" {
  with_pool(() => {
    expect run_command("report") == CommandResult { stdout: "No job has had to wait.\n" }
    _ = start_job("-e ann -n mesh minute")  // It ends at 60 s.
    bundle = start_job("-e ann -n aging minute")
    served = start_job("-e bob -n aging -n mesh quick")  // It waits from 2 s.
    killed = start_job("-e cat -n mesh quick")           // It waits from 3 s.
    wait(3s)
    killed.signal(:kill)
    expect run_command("run -e dan -n aging -w 5s quick").exit_code == 124
    bundle.signal(:term)  // That's at 12 s.
    expect served.wait_for_exit(1m) == 0
    expect run_command("report") == CommandResult {
      stdout: """
        FEATURE  CAUSE       WAITED   ALONE    JOBS  LONGEST
        mesh     all in use  0:01:02  0:00:52  2     0:00:58
        aging    all in use  0:00:15  0:00:05  2     0:00:10

        """,
    }

    expect run_command("report --since 2999-01-01").stdout == "No job has had to wait.\n"
  })
}

test "the report adds up a saved log around a damaged record, from any day" {
  with_pool(() => {
    log: List<Text> = [
      logged_wait("01", "2027-01-01T23:59:59Z", `["mesh"]`, [stretch(["mesh"], "in_use", 1h)]),
      logged_wait("02", "2027-01-02T00:00:00Z", `["aging", "mesh"]`, [
        stretch(["aging", "mesh"], "in_use", 1m),
        stretch(["aging"], "in_use", 30s),
      ]),
      `{"id": "0` + "\n",
      logged_wait("03", "2027-01-03T09:00:00Z", `["thermal"]`, [
        stretch(["thermal"], "set_aside", 2h),
      ]),
    ]

    scenarios.write_file("pool/waits.jsonl", log.join(""))
    expect run_command("report") == CommandResult {
      stdout: """
        FEATURE  CAUSE                           WAITED   ALONE    JOBS  LONGEST
        thermal  set aside for interactive work  2:00:00  2:00:00  1     2:00:00
        mesh     all in use                      1:01:00  1:00:00  2     1:00:00
        aging    all in use                      0:01:30  0:00:30  1     0:01:30

        """,
      stderr: "seats: left out 1 damaged record\n",
    }

    expect run_command("report --since 2027-01-02").stdout == """
      FEATURE  CAUSE                           WAITED   ALONE    JOBS  LONGEST
      thermal  set aside for interactive work  2:00:00  2:00:00  1     2:00:00
      aging    all in use                      0:01:30  0:00:30  1     0:01:30
      mesh     all in use                      0:01:00  0:00:00  1     0:01:00

      """
  })
}

test "--since counts the waits that began on or after its day" {
  with_pool(() => {
    // The clock starts just after 09:00 UTC on 2027-03-01.
    scenarios.move_clock(14h + 59m + 30s)
    _ = start_job("-e ann -n mesh -n aging minute")
    expect run_command("run -e bob -n mesh -w 40s quick").exit_code == 124  // It spans midnight.
    expect run_command("run -e bob -n aging -w 5s quick").exit_code == 124

    headings = "FEATURE  CAUSE       WAITED   ALONE    JOBS  LONGEST\n"
    first_day = "mesh     all in use  0:00:40  0:00:40  1     0:00:40\n"
    second_day = "aging    all in use  0:00:05  0:00:05  1     0:00:05\n"
    for day in ["0001-01-01", "2027-02-28", "2027-03-01"] {
      expect run_command("report --since {day}").stdout == headings + first_day + second_day
    }

    expect run_command("report --since 2027-03-02").stdout == headings + second_day
    expect run_command("report --since 2027-03-03").stdout == "No job has had to wait.\n"
    expect run_command("report --since 2027-02-29").exit_code == 2
  })
}

test "--since begins exactly at midnight UTC" {
  with_pool(() => {
    (began, is_counted) = each(("01T23:59:59.999", false), ("02T00:00:00", true))
    record = `{"id": "1", "began": "2027-03-`
      + began
      + `Z", `
      + `"request": {"owner": {"engineer": "ann"}, "mode": "batch", "needs": ["mesh"]}, `
      + `"stretches": [{"shortages": [{"feature": "mesh", "cause": "in_use"}], "length": 1000}]}`
    scenarios.write_file("pool/waits.jsonl", "{record}\n")
    expect run_command("report --since 2027-03-02").stdout.contains("mesh") == is_counted
  })
}

test "the report counts a wait in progress, but not the time that it was suspended" {
  with_pool(() => {
    _ = start_job("-e ann -n mesh minute")
    waiter = start_job("-e bob -n mesh quick")
    waiter.signal(:stop)
    wait(40s)
    waiter.signal(:cont)
    wait(2s)
    expect run_command("report").stdout.contains("mesh     all in use  0:00:03")
  })
}

test "the report blames nothing for a refusal, or for the time when the pool was bad" {
  with_pool(() => {
    expect run_command("run -e cat -n termal quick").exit_code == 125
    _ = start_job("-e ann -n mesh minute")
    waiter = start_job("-e bob -n mesh quick")  // It waits from 1 s to 60 s.
    scenarios.write_file("pool/licenses.json", "oops")
    wait(19.9s)
    scenarios.write_file("pool/licenses.json", team_licenses)
    expect waiter.wait_for_exit(1m) == 0
    expect run_command("report").stdout.lines()[1..]
      == ["mesh     all in use  0:00:39  0:00:39  1     0:00:39"]
  })
}

test "whatever keeps a job from looking, its blame leaves a feature within 1 s of its being free" {
  set_time_limit(120s)

  // On a slow disk, nobody can say when each job had its first look, or how long its turn took.
  is_disk_slow = each(false, true)
  if not is_disk_slow { sim.set_max_delay(0ms) }
  with_queue([one_heat, shared_aging], () => {
    (crowd, hindrance) = each((1, "locked"), (1, "suspended"), (12, "locked"), (40, "none"))
    holder = start_job("-e bob -n aging minute")
    began = Clock.monotonic()
    sweep = List.filled_by(crowd, n => start_command("run -e ann -n aging -n thermal second {n}"))
    wait(3s)
    if hindrance == "suspended" { suspend(sweep[0]) }
    shortage = while_pool_is_locked(() => {
      holder.signal(:kill)
      length = Clock.monotonic() - began
      if hindrance != "none" { wait(8s) }
      length
    })

    if hindrance == "suspended" { sweep[0].signal(:cont) }
    wait(1s)
    expect not run_command("status").stdout.contains("aging (all in use)")
    for job in sweep { expect job.wait_for_exit(2m) == 0 }

    // Each job then waited for thermal while those before it ran.
    records = recorded_waits().sorted_by(record => time_short_of("thermal", record))
    expect records.size == crowd
    for earlier, record in records {
      expect time_short_of("aging", record) <= shortage + 1s
      if is_disk_slow { continue }
      expect time_short_of("aging", record) >= shortage - 1s
      expect 1s * (earlier - 1) <= time_short_of("thermal", record) <= 1.3s * earlier + 1s
    }
  })
}

test "finished waits move to the log, and status lists the rest oldest first" {
  with_pool(() => {
    _ = start_job("-e ann -n mesh minute")
    expect run_command("run -e bob -n mesh -w 1s quick").exit_code == 124
    names = ["fay", "cat", "gus", "eve", "dan"]
    for name in names { _ = start_job("-e {name} -n mesh quick") }
    expect scenarios.read_file("pool/waits.jsonl")?.lines().size == 1
    expect run_command("status").stdout.lines().last_items(5).map(row => row.cut(' ').0) == names
  })
}

test "a torn record is reported, and spoils no other" {
  with_pool(() => {
    scenarios.write_file("pool/waits.jsonl", `{"id":"ab`)
    _ = start_job("-e ann -n mesh minute")
    for _ in 0..2 {
      expect run_command("run -e bob -n mesh -w 2s quick").exit_code == 124
    }

    report = run_command("report")
    expect report.stderr == "seats: left out 1 damaged record\n"
    expect report.stdout.contains("0:00:04  0:00:04  2")
  })
}
