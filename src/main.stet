// merge-forecast SCENARIO [--days N] [--batch-size N] [--seed N]
import cli
import io
import ./report
import ./scenario
import ./strategy { BatchSize }
import ./workload { Days }

// Plays the same invented changes through serial, batched and speculative testing, and compares
// them.
data Options {
  file: cli.FileOrDash,  // a JSON file of arrivals, stages and machines, or - for standard input
  days: Days = 90,  // how many days to simulate
  batch_size: BatchSize = 8,  // the most changes in a batch
  seed: Int = 1,  // another seed invents other changes and flakes
}

Options is cli.Cli { file as "SCENARIO" }

fn forecast(options: Options) -> Text {
  team = scenario.parse(io.reader_or_stdin(options.file.path()).read_all())
  world = team.invent_world(options.days, options.seed)
  rows = scenario.compare(world, team.machines, options.batch_size, team.reruns)
  report.render(world, rows)
}

fn main() -> u8 {
  options = cli.read<Options>("merge-forecast") catch e { return cli.report(e) }
  text = forecast(options) catch e { return io.report(2, "merge-forecast: {e}") }
  io.write_stdout(text) catch e { return io.report(3, "merge-forecast: output was lost: {e}") }

  0
}
