// Sets forecasts side by side, as text.
import unicode
import ./simulation { Forecast, World }
import ./strategy { Strategy }

pub data Row { strategy: Strategy, machines: Int, forecast: Forecast }

type Percent = Int where 1 <= it <= 100

pub fn render(world: World, rows: [Row]) -> Text {
  sections = [
    summary(world),
    titled_table("Time to land", time_headings, rows, time_cells),
    titled_table("Changes", change_headings, rows, change_cells),
    titled_table("Builds and machine hours", machine_headings, rows, machine_cells),
  ]
  sections.join("\n")
}

fn summary(world: World) -> Text {
  changes = world.changes.size.with_noun("change", "changes")
  days = (world.ends / 24h).with_noun("day", "days")
  faulty = world.changes.count(change => change.fault is not none)
  "{changes} in {days}, {faulty.with_commas()} with a real fault\n"
}

const time_headings: List<Text> = ["p50", "p90", "p99", "max", "oldest still waiting"]

fn time_cells(forecast: Forecast) -> List<Text> {
  times = forecast.times_to_land.sorted()
  var cells = [50, 90, 99, 100].map(percent => percentile(times, percent))
  cells.push(forecast.oldest_wait)
  cells.map(time => time.map(duration_text) else "-")
}

const change_headings: List<Text> = ["landed", "rightly rejected", "wrongly rejected", "waiting"]

fn change_cells(forecast: Forecast) -> List<Text> {
  counts = [forecast.landed, forecast.rightly_rejected, forecast.wrongly_rejected, forecast.waiting]
  counts.map(count => count.with_commas())
}

const machine_headings: List<Text> = [
  "builds", "canceled", "hours", "wasted", "= canceled", "+ split", "+ flaked",
]

fn machine_cells(forecast: Forecast) -> List<Text> {
  usage = forecast.usage
  builds = [usage.total_builds(), usage.builds(:canceled)]
  hours = [
    usage.total_hours(),
    usage.wasted_hours(),
    usage.hours(:canceled),
    usage.hours(:split),
    usage.hours(:flaked),
  ]
  builds.map(count => count.with_commas()) + hours.map(amount => "{amount.to_fixed(1)}h")
}

fn titled_table(
  title: Str,
  headings: [Text],
  rows: [Row],
  cells: fn(Forecast) -> List<Text>,
) -> Text {
  var header: List<Text> = ["strategy", "machines"]
  header.extend(headings)
  alignments =
    List<unicode.Align>.filled_by(header.size, at => if at == 0 { :left } else { :right })

  var lines: List<List<Text>> = [header]
  for row in rows {
    labels: List<Text> = [strategy_text(row.strategy), row.machines.with_commas()]
    lines.push(labels + cells(row.forecast))
  }

  "{title}\n{unicode.format_table(lines, alignments)}"
}

fn strategy_text(chosen: Strategy) -> Text {
  match chosen {
    :serial => "serial"
    :batched(size) => "batches of {size}"
    :speculative => "speculative"
  }
}

// The smallest time that at least this percent of the sorted times don't exceed.
fn percentile(times: [Duration], percent: Percent) -> Duration? {
  if times.is_empty() { return none }
  times[(times.size * percent).ceil_div(100) - 1]
}

// Rounds to the nearest second below an hour, and otherwise to the nearest minute.
fn duration_text(duration: Duration) -> Text {
  seconds = (duration + 500ms) / 1s
  if seconds < 3600 { return "{seconds / 60}m{(seconds % 60).zero_pad(2)}s" }

  minutes = (duration + 30s) / 1m
  "{minutes / 60}h{(minutes % 60).zero_pad(2)}m"
}
