// The command line: reads the files, and prints the results.
import cli
import io
import system
import ./charts
import ./kits
import ./songs { Song }
import ./source { Mistake }

// Turns drum patterns, typed as rows, into a short chart that four limbs can play.
data Options { command: Command }

type Command =
  | chart(song: cli.FileOrDash, ChartOptions)  // print the song as a chart, with repeats folded
  | hits(song: cli.FileOrDash)  // list a song's or a chart's hits as: bar, time, instrument, mark

data ChartOptions {
  kit: cli.FileOrDash,  // which limbs reach each instrument, in lines such as "snare: LH RH"
  named: Bool,          // keep the song's own names, play lines and sections
}

ChartOptions is cli.Cli { kit as "-k --kit KIT" }
Options is cli.Cli { command as "COMMAND" }

// The ways that a run can fail. Each holds the message for the user.
type Failure = bad_input(Text) | lost_output(Text)

fn load<T: Owned>(file: cli.FileOrDash, parse: fn([u8]) -> T fails Mistake) -> T {
  parse(io.reader_or_stdin(file.path()).read_all()) catch e {
    fail Failure.bad_input(match e {
      io.Error(problem) => problem.unquoted()
      Mistake(mistake) => "{file}:{mistake.line}: {mistake.message}"
    })
  }
}

fn print(text: Str) {
  io.with_stdout(add => add(text)) catch e { fail Failure.lost_output("{e}") }
}

fn print_hits(song: Song) {
  hits = song.bars.map(bar => bar.hits())
  io.with_stdout(
    add => for index, bar in song.order {
      for hit in hits[bar] { add("{index + 1} {hit.time} {hit.instrument} {hit.mark}\n") }
    }
  ) catch e {
    fail Failure.lost_output("{e}")
  }
}

// Returns whether the song can be played.
fn print_chart(song_file: cli.FileOrDash, options: ChartOptions) -> Bool {
  if song_file.path() is none and options.kit.path() is none {
    fail Failure.bad_input("the song and the kit can't both come from standard input")
  }

  kit = load(options.kit, kits.read)
  style: charts.Style = if options.named { :named } else { :plain }
  chart = load(song_file, input => charts.make(kit, input, style))
  print(chart.text)
  chart.is_playable
}

fn run() -> u8 {
  // The library wouldn't tell us if its help was lost.
  options = cli.read<Options>("drumgrid", prints_help: false) catch e {
    if e.reason is not :help { return cli.report(e) }
    print(e.help.map(line => "{line}\n").join(""))
    return 0
  }

  match options.command {
    :chart(file, chart_options) => if print_chart(file, chart_options) { 0 } else { 1 }
    :hits(file) => {
      print_hits(load(file, songs.read))
      0
    }
  }
}

fn report(exit_code: u8, message: Str) -> u8 {
  io.report(exit_code, "drumgrid: {system.unquoted_line(message)}")
}

fn main() -> u8 {
  run() catch failure {
    match failure {
      :bad_input(message) => report(2, message)
      :lost_output(message) => report(3, "the output is incomplete: {message}")
    }
  }
}
