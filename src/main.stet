// The stockroom command. This is the only module that reads or prints.
import cli
import io
import system
import ./network { Faults, Percent }
import ./playback
import ./script
import ./workday { Shape }

// Merges scanners' stock counts and movements over a simulated network.
data Options {
  seed: Int = 1,          // the same seed gives the same run
  loss: Percent = 20,     // the percentage of packets that are lost
  repeats: Percent = 10,  // the percentage of packets that are sent twice
  max_delay: u8 = 3,      // the most ticks by which a packet is late
  command: Command,
}

type Command =
  | run(script: cli.File?)  // play a script, from a file or standard input
  | simulate(Shape)         // play a random workday, and show the true stock beside the report
  | generate(Shape)         // print that workday's script

Options is cli.Cli { command as "COMMAND" }

fn output_of(options: Options) -> Text {
  faults = Faults { loss: options.loss, repeats: options.repeats, max_delay: options.max_delay }
  match options.command {
    :run(file) => playback.play(script.parse(read_text(file)), faults, options.seed).text
    :simulate(shape) => {
      day = workday.generate(shape, options.seed)
      playback.play(day.script, faults, options.seed).text + day.truth_text()
    }
    :generate(shape) => workday.generate(shape, options.seed).script.text()
  }
}

type NotText {}

fn read_text(file: cli.File?) -> Text {
  io.reader_or_stdin(file?.path()).read_all().into_text() else fail NotText {}
}

fn main() -> u8 {
  options = cli.read<Options>("stockroom") catch e { return cli.report(e) }
  output = output_of(options) catch e {
    return match e {
      script.Invalid(bad) =>
        io.report(1, "stockroom: line {bad.line_number}: {system.unquoted_line(bad.message)}")
      NotText(_) => io.report(1, "stockroom: the script isn't UTF-8")
      io.Error(reason) => io.report(2, "stockroom: {reason}")
    }
  }

  io.write_stdout(output) catch e { return io.report(3, "stockroom: output was lost: {e}") }

  0
}
