// The command line of `seats`. README.md describes its commands.
import cli
import error
import io
import settings
import system
import ./pool
import ./tables

// Shares a team's software licenses between its jobs.
data Options {
  pool: cli.File?,  // the folder that has licenses.json, if SEATS_POOL doesn't name it
  action: Action,
}

type Action =
  | status  // show the allowances

Options is cli.Cli { pool as "--pool FOLDER", action as "COMMAND" }

// As in env(1) and timeout(1), this is unlikely to be mistaken for a job's own exit code.
const failure_code: u8 = 125

fn show_status(folder: Path) {
  stocks = pool.take_turn(folder).stocks()
  io.write_stdout(tables.status(stocks))
}

fn perform(options: Options) -> u8 {
  folder = options.pool?.path()
    else settings.path("SEATS_POOL")
    else fail error.other("name the pool's folder with --pool or SEATS_POOL")
  match options.action {
    :status => show_status(folder)
  }

  0
}

fn main() -> u8 {
  options = cli.read<Options>("seats") catch e { return cli.report(e) }
  perform(options) catch e {
    io.report(failure_code, "seats: {system.unquoted_line("{e}")}")
  }
}
