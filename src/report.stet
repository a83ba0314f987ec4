// Sets forecasts side by side, as text.
import unicode
import ./pipeline { RerunLimit }
import ./simulation { Forecast, World }
import ./strategy { Strategy }

pub data Row {
  strategy: Strategy,
  machines: Int,
  rerun_limit: RerunLimit? = none,  // none if the scenario leaves out `reruns`
  forecast: Forecast,
}

// A heading, and the cell under it for each row.
type Column { heading: Text, cells: List<Text>, alignment: unicode.Align = :right }

type Percent = Int where 1 <= it <= 100

pub fn render(world: World, rows: [Row]) -> Text {
  labels = label_columns(rows)
  sections = [
    summary(world),
    titled_table("Time to land", labels + time_columns(rows)),
    titled_table("Changes", labels + change_columns(world, rows)),
    titled_table("Builds and machine hours", labels + machine_columns(rows)),
  ]
  sections.join("\n")
}

fn summary(world: World) -> Text {
  changes = world.changes.size.with_noun("change", "changes")
  days = (world.ends / 24h).with_noun("day", "days")
  faulty = world.changes.count(change => change.fault is not none)
  "{changes} in {days}, {faulty.with_commas()} with a real fault\n"
}

fn shows_reruns(rows: [Row]) -> Bool { rows.all(row => row.rerun_limit is not none) }

fn label_columns(rows: [Row]) -> List<Column> {
  strategies = rows.map(row => strategy_text(row.strategy))
  var columns: List<Column> = [
    Column { heading: "strategy", cells: strategies, alignment: :left },
    count_column("machines", rows.map(row => row.machines)),
  ]
  if shows_reruns(rows) {
    columns.push(count_column("reruns", rows.filter_map(row => row.rerun_limit)))
  }

  columns
}

fn time_columns(rows: [Row]) -> List<Column> {
  to_land = rows.map(row => percentiles_of(row.forecast.times_to_land))
  [
    duration_column("p50", to_land.map(times => times.p50)),
    duration_column("p90", to_land.map(times => times.p90)),
    duration_column("p99", to_land.map(times => times.p99)),
    duration_column("max", to_land.map(times => times.max)),
    duration_column("oldest still waiting", rows.map(row => row.forecast.oldest_wait)),
  ]
}

fn change_columns(world: World, rows: [Row]) -> List<Column> {
  var columns: List<Column> = [
    count_column("landed", rows.map(row => row.forecast.landed)),
    count_column("rightly rejected", rows.map(row => row.forecast.rightly_rejected)),
    count_column("wrongly rejected", rows.map(row => row.forecast.wrongly_rejected)),
    count_column("waiting", rows.map(row => row.forecast.waiting)),
  ]
  if world.resubmit_wait is not none {
    columns.push(count_column("resubmissions", rows.map(row => row.forecast.resubmissions)))
  }

  columns
}

fn machine_columns(rows: [Row]) -> List<Column> {
  usages = rows.map(row => row.forecast.usage)
  var columns: List<Column> = [
    count_column("builds", usages.map(usage => usage.total_builds())),
    count_column("canceled", usages.map(usage => usage.builds(:canceled))),
    hours_column("hours", usages.map(usage => usage.total_hours())),
    hours_column("wasted", usages.map(usage => usage.wasted_hours())),
    hours_column("= canceled", usages.map(usage => usage.hours(:canceled))),
    hours_column("+ split", usages.map(usage => usage.hours(:split))),
    hours_column("+ flaked", usages.map(usage => usage.hours(:flaked))),
  ]
  if shows_reruns(rows) {
    columns.push(hours_column("rerunning", usages.map(usage => usage.rerunning_hours())))
  }

  columns
}

fn count_column(heading: Str, counts: [Int]) -> Column {
  Column { heading, cells: counts.map(count => count.with_commas()) }
}

fn duration_column(heading: Str, durations: [Duration?]) -> Column {
  Column { heading, cells: durations.map(duration => duration.map(duration_text) else "-") }
}

fn hours_column(heading: Str, amounts: [F64]) -> Column {
  Column { heading, cells: amounts.map(hours => "{hours.to_fixed(1)}h") }
}

fn titled_table(title: Str, columns: [Column]) -> Text {
  var lines: List<List<Text>> = [columns.map(column => column.heading)]
  for row in 0..columns[0].cells.size { lines.push(columns.map(column => column.cells[row])) }

  "{title}\n{unicode.format_table(lines, columns.map(column => column.alignment))}"
}

fn strategy_text(chosen: Strategy) -> Text {
  match chosen {
    :serial => "serial"
    :batched(size) => "batches of {size}"
    :speculative => "speculative"
  }
}

type Percentiles { p50: Duration?, p90: Duration?, p99: Duration?, max: Duration? }

fn percentiles_of(times: [Duration]) -> Percentiles {
  sorted = times.sorted()
  Percentiles {
    p50: percentile(sorted, 50),
    p90: percentile(sorted, 90),
    p99: percentile(sorted, 99),
    max: percentile(sorted, 100),
  }
}

// The smallest time that at least this percent of the sorted times don't exceed.
fn percentile(times: [Duration], percent: Percent) -> Duration? {
  if times.is_empty() { return none }
  times[(times.size * percent).ceil_div(100) - 1]
}

// Rounds to the nearest second below an hour, and otherwise to the nearest minute.
fn duration_text(duration: Duration) -> Text {
  seconds = (duration + 500ms) / 1s
  if seconds < 3600 { return "{seconds / 60}m{(seconds % 60).zero_pad(2)}s" }

  minutes = (duration + 30s) / 1m
  "{minutes / 60}h{(minutes % 60).zero_pad(2)}m"
}
