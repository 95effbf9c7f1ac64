// The command. It's the only module that reads or prints anything.
import cli
import io
import system
import ./exhibits
import ./lines { Line, Splitter }
import ./numbering { Scheme }
import ./numerals
import ./report
import ./script { Draft, Script, ScriptError }
import ./timeline
import ./trial { LimitTooEarly, PeekTooLate, RunTick }

// The Update That Never Died: floods a network under three ways of numbering updates.
type Command =
  | list                                // list the exhibits
  | play(exhibit: Text, Options)        // tell an exhibit's story, and run it
  | show(exhibit: Text)                 // print an exhibit's script, as a start for your own
  | run(file: cli.FileOrDash, Options)  // run a script of your own, or standard input for -

data Options {
  ticks: TickOption?,  // the time limit, 1 to 10,000. By default, at least 200 after the last event
  also: List<Text>,    // add a line to the script, such as "at 50 reboot all"
  watch: Scheme?,      // show every number that every router takes under this scheme
  peek: TickOption?,   // also show each verdict and what's waiting at tick N, 1 to the time limit
}

// The value of --ticks or --peek. A `where` refuses it, since cli would leave the colon out of
// "--ticks: must be" if `read` did.
type TickOption = TypedTick where it.tick is not none, "must be 1 to 10,000"

// What a visitor typed for a tick. It's read like a number in a script, so it may have commas.
type TypedTick { tick: RunTick? }

TypedTick is FromText {
  fn read(text: Str) -> TypedTick? {
    TypedTick { tick: numerals.parse_between(text, 1, trial.max_ticks) }
  }
}

TypedTick is Shown {
  fn text(self) -> Text { @tick.map(tick => "{tick}") else "no tick" }
}

type NoExhibit { name: Text }

Command is cli.Cli

Options is cli.Cli {
  ticks as "-t --ticks N",
  also as "-a --also LINE",
  watch as "-w --watch SCHEME",
  peek as "--peek N"
}

fn answer(command: Command) -> Text {
  match command {
    :list => exhibits.list()
    :play(name, options) => play(name, options)
    :show(name) => exhibit(name)
    :run(file, options) => run(file, options)
  }
}

fn play(name: Str, options: Options) -> Text {
  var draft = Draft()
  typed = lines.of_file(exhibit(name)) + lines.of_arguments(options.also, drops_marks: false)
  draft.add_lines(typed)
  "{listing(typed)}\n{results(draft.finish(), options)}"
}

// Reads a piece at a time, so that a script that's too long is refused without holding all of it.
fn run(file: cli.FileOrDash, options: Options) -> Text {
  var draft = Draft(), splitter = Splitter()
  for piece in io.reader_or_stdin(file.path()) { draft.add_lines(splitter.add(piece)) }

  draft.add_lines(splitter.finish() + lines.of_arguments(options.also, drops_marks: true))
  results(draft.finish(), options)
}

fn exhibit(name: Str) -> Text { exhibits.find(name) else fail NoExhibit { name } }

// Escapes each line as an error message would, so that a comment can't control the terminal.
fn listing(accepted: [Line]) -> Text {
  proved require not accepted.has(:too_long)  // So none is left out.

  var shown = ""
  for line in accepted {
    if line is :whole(text) { shown.add("{system.unquoted_line(text)}\n") }
  }

  shown
}

fn results(parsed: Script, options: Options) -> Text {
  limit = options.ticks?.tick else trial.default_limit(parsed)
  trials = trial.run_all(parsed, limit, options.peek?.tick)
  comparison = report.compare(parsed, trials) + report.peeks(trials)
  watched =
    trials.first_where(each => each.network.rules.scheme == options.watch) else return comparison
  "{timeline.draw(parsed.topology.names, watched.network)}\n{comparison}"
}

fn refuse(message: Str) -> u8 { io.report(2, "floods: {system.unquoted_line(message)}") }

fn main() -> u8 {
  command = cli.read<Command>("floods") catch e { return cli.report(e) }
  output = answer(command) catch e {
    return refuse(match e {
      io.Error(reason) => "{reason}"
      NoExhibit(missing) => "there's no exhibit called {missing.name}. Try floods list"
      ScriptError(:no_network) => "the script needs a network line or a link line"
      ScriptError(:bad_line(number, line, mistake)) =>
        "line {number} ({line.trim()}): {mistake.advice}"
      ScriptError(:long_line(number)) => "line {number}: a line has at most 4,000 bytes"
      LimitTooEarly(early) => "--ticks would cut off the script's event at tick {early.last_event}"
      PeekTooLate(late) => "--peek is past the run's last tick, {late.last_tick}"
    })
  }

  io.with_stdout(add => add(output)) catch e { return io.report(3, "floods: output was lost: {e}") }
  0
}
