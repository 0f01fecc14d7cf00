// Scenes about the order in which waiting jobs start.
import io
import server/scenarios { CommandResult, HostProcess, run_command, start_command, wait }
import ./scenes {
  gave_up, one_heat, purchase, queue_job, start_job, starts, suspend, try_now, while_pool_is_locked,
  with_queue,
}

with scenarios

// The first two columns of the table of waiting jobs.
fn waiting_jobs() -> List<Text> {
  rows = run_command("status").stdout.cut_text("SHORT OF\n").1 else ""
  rows.lines().map(row => row.words().list()[..2].join(" "))
}

// Frees the holder's slots and edits the pool, and runs a new job before the waiter can look.
fn arrive_first(
  holder: HostProcess,
  waiter: HostProcess,
  allowances: [Str],
  flags: Str,
) -> CommandResult {
  suspend(waiter)
  purchase(allowances)
  holder.signal(:kill)
  newcomer = start_command("run {flags} -w 0s second new")
  wait(300ms)
  waiter.signal(:cont)
  exit_code = newcomer.wait_for_exit(5s) else panic("a job that won't wait has ended")
  CommandResult { exit_code, stderr: newcomer.stderr() }
}

test "engineers take turns, and each one's jobs start as they arrived" {
  with_queue([one_heat], () => {
    _ = start_job("-e zed -n thermal minute")
    for name in ["ann1", "ann2", "ann3", "bob1", "bob2", "cat1"] {
      _ = queue_job(name, "-e {name[..3]} -n thermal")
    }

    wait(1m)
    wait(10s)
    expect starts() == "ann1 bob1 cat1 ann2 bob2 ann3"
  })
}

test "a job with no cover holds up nobody, and a loop of runs can't jump the line" {
  with_queue([one_heat, `{"name": "chem", "features": ["aging"], "count": 1}`], () => {
    _ = start_job("-e zed -n aging minute")
    _ = queue_job("dan", "-e dan -n thermal -n aging")
    first = start_job("-e ann -n thermal -w 0s minute")
    for name in ["bob", "cat"] { _ = queue_job(name, "-e {name} -n thermal") }
    first.signal(:kill)
    expect run_command("run -e ann -n thermal second ann").exit_code == 0
    wait(1m)
    expect starts() == "bob cat ann dan"
  })
}

test "status lists the waiting jobs in the order that they then start" {
  two_aging = `{"name": "chem", "features": ["aging"], "count": 2}`
  with_queue([one_heat.replace("1", "2"), two_aging], () => {
    for flags in ["-e ann -n thermal", "-e bob -n aging", "-e bob -n aging"] {
      _ = start_job("{flags} minute")
    }

    holder = start_job("-e zed -n thermal minute")
    _ = queue_job("ann", "-e ann -n thermal")
    _ = queue_job("ann-i", "-e ann -n thermal -i")
    _ = queue_job("bob", "-e bob -n thermal")
    _ = queue_job("cat-i", "-e cat -n thermal -i")
    expect waiting_jobs() == ["cat interactive", "ann interactive", "bob batch", "ann batch"]
    holder.signal(:kill)
    wait(10s)
    expect starts() == "cat-i ann-i bob ann"
  })
}

test "a new job that won't wait gets what's left after those ahead, or is short of their slots" {
  with_queue([one_heat], () => {
    holder = start_job("-e zed -n thermal minute")
    waiter = queue_job("ann", "-e ann -n thermal")
    (count, flags, outcome, order) = each(
      (1, "", gave_up("thermal (all in use)"), "ann"),
      (2, "", CommandResult {}, "ann new"),
      (1, "-i", CommandResult {}, "new ann"),
    )

    heat = one_heat.replace("1", "{count}")
    expect arrive_first(holder, waiter, [heat], "-e bob -n thermal {flags}") == outcome
    wait(5s)
    expect starts() == order
  })
}

test "a waiter whose time runs out behind another gets what's left, or gives up" {
  with_queue([one_heat], () => {
    (count, exit_code, order) = each((1, 124, "ann"), (2, 0, "ann bob"))
    holder = start_job("-e zed -n thermal minute")
    ann = queue_job("ann", "-e ann -n thermal")
    bob = queue_job("bob", "-e bob -n thermal -w 1.5s")
    suspend(ann)
    purchase([one_heat.replace("1", "{count}")])
    holder.signal(:kill)
    wait(800ms)
    ann.signal(:cont)
    expect bob.wait_for_exit(5s) == exit_code
    wait(1s)
    expect starts() == order
  })
}

test "a job that could never start is refused even when it's behind another" {
  with_queue([one_heat], () => {
    holder = start_job("-e zed -n thermal minute")
    waiter = queue_job("ann", "-e ann -n thermal")
    expect arrive_first(holder, waiter, [one_heat], "-e bob -n thermal -n mesh").stderr
      == "seats: this job can never get mesh (not purchased)\n"
  })
}

test "a killed or suspended waiter is passed over within 2 s, and has its place once resumed" {
  with_queue([one_heat], () => {
    holder = start_job("-e zed -n thermal minute")
    waiters = ["ann", "bob", "cat", "dan"].map(name => queue_job(name, "-e {name} -n thermal"))
    suspend(waiters[0])
    waiters[1].signal(:kill)
    holder.signal(:kill)
    wait(2s)
    expect starts() == "cat"
    waiters[0].signal(:cont)
    wait(5s)
    expect starts() == "cat ann dan"
  })
}

test "a waiter that's resumed while the pool is locked has its place before it has looked" {
  with_queue([one_heat], () => {
    holder = start_job("-e zed -n thermal minute")
    waiter = queue_job("ann", "-e ann -n thermal")
    suspend(waiter)
    holder.signal(:kill)
    wait(2s)
    second_holder = start_job("-e zed -n thermal -w 0s minute")
    expect second_holder.exit_code() is none
    while_pool_is_locked(() => {
      waiter.signal(:cont)
      second_holder.signal(:kill)
      wait(2s)
    })

    expect try_now("-e bob -n thermal") == gave_up("thermal (all in use)")
    wait(1s)
    expect starts() == "ann"
  })
}

test "jobs that are killed while they have no cover don't pile up in the queue" {
  with_queue([one_heat], () => {
    _ = start_job("-e zed -n thermal minute")
    for _ in 0..20 { start_job("-e ann -n thermal quick").signal(:kill) }
    expect scenarios.read_file("pool/queue/order.json")?.count("arrived") == 1
  })
}

test "the order outlasts a bad edit, a locked pool and the loss of the queue's file" {
  with_queue([one_heat], () => {
    holder = start_job("-e zed -n thermal minute")
    for name in ["ann", "bob", "cat", "dan"] { _ = queue_job(name, "-e {name} -n thermal") }
    match each("bad", "locked", "lost") {
      "bad" => {
        scenarios.write_file("pool/licenses.json", "oops")
        if each(false, true) { scenarios.remove_file("pool/licenses.json") }
        holder.signal(:kill)
        wait(20s)
        purchase([one_heat])
      }
      "locked" => while_pool_is_locked(() => {
        holder.signal(:kill)
        wait(20s)
      })
      else => scenarios.write_file("pool/queue/order.json", "")
    }

    wait(70s)
    expect starts() == "ann bob cat dan"
  })
}

test "a waiter of an earlier version is listed, and blocks nobody" {
  with_queue([one_heat], () => {
    holder = start_job("-e zed -n thermal minute")
    scenarios.write_file(
      "pool/waiting/0123",
      `{"id": "0123", "began": "2027-03-01T08:00:00Z", `
        + `"request": {"owner": {"engineer": "old"}, "mode": "batch", "needs": ["thermal"]}, `
        + `"stretches": [{"shortages": [{"feature": "thermal", "cause": "in_use"}], "length": 9}]}`,
    )

    scenarios.main_host().run_function(() => {
      _ticket = io.lock("pool/waiting/0123")
      _ = queue_job("ann", "-e ann -n thermal")
      expect waiting_jobs() == ["old batch", "ann batch"]
      holder.signal(:kill)
      wait(500ms)
      expect starts() == "ann"
    })
  })
}
