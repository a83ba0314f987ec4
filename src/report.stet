// Sets forecasts side by side, as text.
import unicode
import ./pipeline { RerunLimit }
import ./simulation { Forecast, World }
import ./strategy { Strategy }

pub data Row { strategy: Strategy, machines: Int, rerun_limit: RerunLimit = 0, forecast: Forecast }

type Percent = Int where 1 <= it <= 100

pub fn render(world: World, rows: [Row], shows_reruns: Bool = false) -> Text {
  shows_returns = world.resubmit_after is not none
  sections = [
    summary(world),
    titled_table("Time to land", time_headings, rows, shows_reruns, time_cells),
    titled_table(
      "Changes",
      change_headings(shows_returns),
      rows,
      shows_reruns,
      forecast => change_cells(forecast, shows_returns),
    ),
    titled_table(
      "Builds and machine hours",
      machine_headings(shows_reruns),
      rows,
      shows_reruns,
      forecast => machine_cells(forecast, shows_reruns),
    ),
  ]
  sections.join("\n")
}

fn summary(world: World) -> Text {
  changes = world.changes.size.with_noun("change", "changes")
  days = (world.ends / 24h).with_noun("day", "days")
  faulty = world.changes.count(change => change.fault is not none)
  "{changes} in {days}, {faulty.with_commas()} with a real fault\n"
}

const time_headings: List<Text> = ["p50", "p90", "p99", "max", "oldest still waiting"]

fn time_cells(forecast: Forecast) -> List<Text> {
  times = forecast.times_to_land.sorted()
  var cells = [50, 90, 99, 100].map(percent => percentile(times, percent))
  cells.push(forecast.oldest_wait)
  cells.map(time => time.map(duration_text) else "-")
}

fn change_headings(shows_returns: Bool) -> List<Text> {
  var headings: List<Text> = ["landed", "rightly rejected", "wrongly rejected", "waiting"]
  if shows_returns { headings.push("resubmissions") }
  headings
}

fn change_cells(forecast: Forecast, shows_returns: Bool) -> List<Text> {
  var counts: List<Int> = [
    forecast.landed,
    forecast.rightly_rejected,
    forecast.wrongly_rejected,
    forecast.waiting,
  ]
  if shows_returns { counts.push(forecast.resubmissions) }
  counts.map(count => count.with_commas())
}

fn machine_headings(shows_reruns: Bool) -> List<Text> {
  var headings: List<Text> = [
    "builds", "canceled", "hours", "wasted", "= canceled", "+ split", "+ flaked",
  ]
  if shows_reruns { headings.push("rerunning") }
  headings
}

fn machine_cells(forecast: Forecast, shows_reruns: Bool) -> List<Text> {
  usage = forecast.usage
  builds = [usage.total_builds(), usage.builds(:canceled)]
  var hours: List<F64> = [
    usage.total_hours(),
    usage.wasted_hours(),
    usage.hours(:canceled),
    usage.hours(:split),
    usage.hours(:flaked),
  ]
  if shows_reruns { hours.push(usage.rerunning_hours()) }
  builds.map(count => count.with_commas()) + hours.map(amount => "{amount.to_fixed(1)}h")
}

fn titled_table(
  title: Str,
  headings: [Text],
  rows: [Row],
  shows_reruns: Bool,
  cells: fn(Forecast) -> List<Text>,
) -> Text {
  var header: List<Text> = ["strategy", "machines"]
  if shows_reruns { header.push("reruns") }
  header.extend(headings)
  alignments =
    List<unicode.Align>.filled_by(header.size, at => if at == 0 { :left } else { :right })

  var lines: List<List<Text>> = [header]
  for row in rows {
    var labels: List<Text> = [strategy_text(row.strategy), row.machines.with_commas()]
    if shows_reruns { labels.push("{row.rerun_limit}") }
    lines.push(labels + cells(row.forecast))
  }

  "{title}\n{unicode.format_table(lines, alignments)}"
}

fn strategy_text(chosen: Strategy) -> Text {
  match chosen {
    :serial => "serial"
    :batched(size) => "batches of {size}"
    :speculative => "speculative"
  }
}

// The smallest time that at least this percent of the sorted times don't exceed.
fn percentile(times: [Duration], percent: Percent) -> Duration? {
  if times.is_empty() { return none }
  times[(times.size * percent).ceil_div(100) - 1]
}

// Rounds to the nearest second below an hour, and otherwise to the nearest minute.
fn duration_text(duration: Duration) -> Text {
  seconds = (duration + 500ms) / 1s
  if seconds < 3600 { return "{seconds / 60}m{(seconds % 60).zero_pad(2)}s" }

  minutes = (duration + 30s) / 1m
  "{minutes / 60}h{(minutes % 60).zero_pad(2)}m"
}
