// Scenes about --max-run.
import exec { Script }
import sim
import server/scenarios { CommandResult, run_command, start_command, wait }
import ./scenes { idle_status, start_job, with_pool }

with scenarios

const out_of_time = "seats: this job has reached its --max-run\n"

test "--max-run has to be a time above zero" {
  with_pool(() => {
    refused =
      run_command("run -e ann -n mesh --max-run={each("0s", "0ms", "-1s", "5", "soon")} quick")
    expect refused.exit_code == 2 and refused.stderr.contains("max-run") and Exec.calls.is_empty()
    expect run_command("run --help").stdout.contains("-t, --max-run TIME")
  })
}

test "a job is sent TERM within 1 s of its --max-run, and its slots come back" {
  with_pool(() => {
    job = start_command("run -e ann -n mesh {each("-t", "-i --max-run")} 10s minute")
    expect job.wait_for_exit(9.99s) is none and Exec.signals.is_empty() and job.stderr() == ""
    expect job.wait_for_exit(1s) == 123 and job.stderr() == out_of_time
    expect Exec.signals.first() == :term
    expect run_command("status").stdout == idle_status
  })
}

test "a job that ignores TERM keeps its slots for 3 s more, and is then killed" {
  with_pool(() => {
    Exec.register("hang", Script { steps: [:sleep(24h)], ignores_signals: true })
    job = start_command("run -e ann -n mesh -t 10m hang")
    expect job.wait_for_exit(10m + 2.99s) is none and job.stderr() == out_of_time
    expect run_command("status").stdout.contains("grid.1")
    expect job.wait_for_exit(1s) == 123 and job.stderr() == out_of_time
    expect Exec.signals.count(signal => signal == :term) == 1
  })
}

test "a job that ends in time keeps its code, however long it waited" {
  sim.set_max_delay(0ms)
  with_pool(() => {
    Exec.register("solve", Script { steps: [:sleep(1.95s)], code: 7 })
    _ = start_job("-e ann -n mesh minute")
    expect run_command("run -e bob -n mesh -t 2s solve")
      == CommandResult { exit_code: 7, stderr: "seats: waiting for mesh (all in use)\n" }
    expect start_command("run -e bob -n mesh -t 2h solve").wait_for_exit(1.96s) == 7
  })
}

test "a job's time stands still while its wrapper is stopped" {
  with_pool(() => {
    job = start_job("-e ann -n mesh -t 10s minute")
    pause = each(500ms, 30s)
    job.signal(:stop)
    wait(pause)
    job.signal(:cont)
    expect job.wait_for_exit(8.99s) is none
    expect job.wait_for_exit(1s) == 123
  })
}
