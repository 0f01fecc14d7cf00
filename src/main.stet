// The command line of `seats`. README.md describes its commands.
import cli
import error
import exec
import io
import settings
import sockets
import system
import time
import unix { SignalKind }
import ./admission
import ./covers
import ./families
import ./jobs { Job }
import ./keeper
import ./keeper_orders { Orders }
import ./licenses { Features }
import ./lineups
import ./pool
import ./reports
import ./slots { Label, Owner, Request }
import ./tables
import ./timers
import ./wait_log
import ./wrapper

// Nothing is started until an attempt has got its slots, and they're only taken there. A keeper
// shares its wrapper's.
claim before exec.start(_, _) {
  (any pool.Turn.attempt(_, _, _) returned attempt { attempt is :held(_) })
    or pool.hold_again returned _
}

claim never uses pool.hold_again except [keeper.keep]
claim never uses pool.Turn.attempt except [admission.try_to_start]
claim never uses pool.Turn.write_entry except [pool.Turn.attempt]
claim never uses pool.Turn.make_token except [pool.Turn.attempt]
claim never uses pool.lock_slot except [pool.Turn.attempt, pool.hold_again]

// A decision is made on the slots that were found taken in the same turn.
claim before pool.Turn.attempt(_, stocks, _) {
  last pool.Turn.stocks(_) returned found and identical(found, stocks)
}

// The pool's lock is only taken where it's sure to be given back soon.
claim never uses pool.take_turn except [admission.with_turn]

// A job runs under the very hold that was granted to the request on its command line, and
// with the time limit that's there.
claim before wrapper.run(_, hold, _, _, max_run) {
  (any pool.Turn.attempt(_, _, _) returned :held(granted) { identical(hold, granted) })
    and any cli.read<Options>(_, _, _, _, _) returned options {
      options.action is :run(_, _, asked)
        and is_request_of(hold.request, asked)
        and max_run == asked.max_run
    }
}

// There's no other way to start a job, and a lock is only ever released by closing its file.
claim never uses exec.start except [wrapper.run, keeper.keep]
claim never uses exec.replace except [keeper_orders.restart]
claim never uses io.File.unlock

// A job is only ended for its time where that's checked.
claim never uses families.Family.signal except [timers.Timer.enforce]
claim never uses families.Family.kill_tree except [timers.Timer.enforce, wrapper.evict]

spec fn is_request_of(request: Request, asked: RunOptions) -> Bool {
  request.owner.engineer == asked.engineer
    and request.owner.study == asked.study
    and request.needs == asked.needs
    and (request.mode == :interactive) == asked.interactive
}

// Shares a team's software licenses between its jobs.
data Options {
  pool: cli.File?,  // the folder that has licenses.json, if SEATS_POOL doesn't name it
  action: Action,
}

type Action =
  | run(program: Text, arguments: cli.Rest, RunOptions)  // run a job once it has its licenses
  | status  // show what's in use, and who is waiting
  | report(ReportOptions)  // show which shortages caused the most waiting
  | keep(program: Text, arguments: cli.Rest, Orders)  // only for seats itself to start

type RunTime = Duration where it > 0s, "must be more than zero"

data RunOptions {
  engineer: Label,      // whose job this is
  needs: Features,      // a feature that the job needs; repeat it for each
  study: Label?,        // what the job is part of, for licenses that are shared within a study
  interactive: Bool,    // a person is at work, so the job may use the places set aside
  max_wait: Duration?,  // give up after this long, such as 0s or 2h
  max_run: RunTime?,    // end the job once it has run for this long, such as 90s or 2h
} where needs.size <= covers.max_needs, "a job can need at most 16 features"

data ReportOptions {
  since: time.Date?,  // only count waits that began on or after this day (UTC)
}

Options is cli.Cli { pool as "--pool FOLDER", action as "COMMAND" }

RunOptions is cli.Cli {
  engineer as "-e --engineer NAME"
  needs as "-n --need FEATURE"
  study as "-s --study NAME"
  interactive as "-i --interactive"
  max_wait as "-w --max-wait TIME"
  max_run as "-t --max-run TIME"
}

const out_of_time_code: u8 = 123

// These follow timeout(1), so that they're unlikely to be mistaken for a job's own exit code.
const gave_up_code: u8 = 124
const failure_code: u8 = 125
const not_runnable_code: u8 = 126
const not_found_code: u8 = 127

fn exit_code_of(ending: jobs.Ending) -> u8 {
  match ending {
    :exited(code) => u8(code)
    :killed(number) => {
      // A shell leaves its loop at Ctrl-C only if its command dies of that signal.
      if number == SignalKind.int.number { Signals.exit_with_signal(:int) }
      u8(128 + number)
    }
    :wanted_terminal => not_runnable_code
    :out_of_time(unfinished) => {
      if unfinished is some(notice) { notice.finish() }
      out_of_time_code
    }
  }
}

fn run_job(folder: Path, job: Job, options: RunOptions) -> u8 {
  request = Request {
    owner: Owner { engineer: options.engineer, study: options.study },
    mode: if options.interactive { :interactive } else { :batch },
    needs: options.needs,
  }

  hold = admission.acquire(folder, request, options.max_wait else forever)
  ending = wrapper.run(job, hold, wrapper.has_terminal(), folder, options.max_run)
  drop(hold)  // There may be a message left to print, which could take any time.
  exit_code_of(ending)
}

fn show_status(folder: Path) {
  (stocks, waiting) = admission.with_turn(folder, :person, turn => {
    found = turn.stocks()
    (found, lineups.in_order(turn, found, wait_log.current(turn)))
  })

  io.write_stdout(tables.status(stocks, waiting))
}

fn show_report(folder: Path, options: ReportOptions) {
  history = admission.with_turn(folder, :person, wait_log.history)
  var report = reports.Report(options.since?.start_of_day())
  damaged = history.each_wait(wait => report.add(wait))
  if damaged > 0 {
    io.print_error("seats: left out {damaged.with_noun("damaged record", "damaged records")}")
  }

  io.write_stdout(tables.report(report.ranking()))
}

fn perform(options: Options) -> u8 {
  named = options.pool?.path() else settings.path("SEATS_POOL")
  folder = named else fail error.other("name the pool's folder with --pool or SEATS_POOL")
  match options.action {
    :run(program, rest, run) =>
      return run_job(folder, Job { program, arguments: rest.texts() }, run)
    :status => show_status(folder)
    :report(report) => show_report(folder, report)
    :keep(program, rest, orders) =>
      return exit_code_of(keeper.keep(folder, Job { program, arguments: rest.texts() }, orders))
  }

  0
}

fn complain(code: u8, message: Str) -> u8 {
  io.report(code, "seats: {system.unquoted_line(message)}")
}

fn main() -> u8 {
  options = cli.read<Options>("seats") catch e { return cli.report(e) }
  perform(options) catch e {
    code = match e {
      jobs.NotStarted(failure) => if failure.reason is some(:missing) {
        not_found_code
      } else {
        not_runnable_code
      }
      admission.Refusal(:gave_up(_)) => gave_up_code
      else => failure_code
    }

    complain(code, "{e}")
  }
}
