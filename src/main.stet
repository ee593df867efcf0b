// The command line: reads the files, and prints the results.
import cli
import io
import system
import ./songs { Song }
import ./source { Mistake }

// Turns drum patterns, typed as rows, into a short chart that four limbs can play.
data Options { command: Command }

type Command =
  | hits(song: cli.FileOrDash)  // list every hit as: bar, time, instrument, mark

Options is cli.Cli { command as "COMMAND" }

// The ways that a run can fail. Each holds the message for the user.
type Failure = bad_input(Text) | lost_output(Text)

fn load<T: Owned>(file: cli.FileOrDash, parse: fn([u8]) -> T fails Mistake) -> T {
  parse(io.reader_or_stdin(file.path()).read_all()) catch e {
    fail Failure.bad_input(match e {
      io.Error(problem) => problem.unquoted()
      Mistake(mistake) => "{file}:{mistake.line}: {mistake.message}"
    })
  }
}

fn print_hits(song: Song) {
  hits = song.bars.map(bar => bar.hits())
  io.with_stdout(
    add => for index, bar in song.order {
      for hit in hits[bar] { add("{index + 1} {hit.time} {hit.instrument} {hit.mark}\n") }
    }
  ) catch e {
    fail Failure.lost_output("{e}")
  }
}

fn run(command: Command) {
  match command {
    :hits(file) => print_hits(load(file, songs.read))
  }
}

fn report(exit_code: u8, message: Str) -> u8 {
  io.report(exit_code, "drumgrid: {system.unquoted_line(message)}")
}

fn main() -> u8 {
  options = cli.read<Options>("drumgrid") catch e { return cli.report(e) }
  run(options.command) catch failure {
    return match failure {
      :bad_input(message) => report(2, message)
      :lost_output(message) => report(3, "the output is incomplete: {message}")
    }
  }

  0
}
