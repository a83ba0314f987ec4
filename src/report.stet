// Sets forecasts side by side, as text.
import unicode
import ./simulation { Forecast, World }
import ./strategy { Strategy }

pub data Row { strategy: Strategy, machines: Int, forecast: Forecast }

type Percent = Int where 1 <= it <= 100

pub fn render(world: World, rows: [Row]) -> Text {
  [summary(world), time_table(rows), outcome_table(rows), machine_table(rows)].join("\n")
}

fn summary(world: World) -> Text {
  changes = world.changes.size.with_noun("change", "changes")
  days = (world.ends / 24h).with_noun("day", "days")
  faulty = world.changes.count(change => change.fault is not none)
  "{changes} in {days}, {faulty.with_commas()} with a real fault\n"
}

fn time_table(rows: [Row]) -> Text {
  titled_table(
    "Time to land",
    ["p50", "p90", "p99", "max", "oldest still waiting"],
    rows,
    forecast => {
      times = forecast.times_to_land.sorted()
      [
        percentile(times, 50),
        percentile(times, 90),
        percentile(times, 99),
        times.last(),
        forecast.oldest_wait,
      ].map(time => time.map(duration_text) else "-")
    },
  )
}

fn outcome_table(rows: [Row]) -> Text {
  titled_table(
    "Changes",
    ["landed", "rightly rejected", "wrongly rejected", "waiting"],
    rows,
    forecast => {
      [forecast.landed, forecast.rightly_rejected, forecast.wrongly_rejected, forecast.waiting].map(
        count => count.with_commas()
      )
    },
  )
}

fn machine_table(rows: [Row]) -> Text {
  headings = ["builds", "canceled", "hours", "wasted", "= canceled", "+ split", "+ flaked"]
  titled_table("Builds and machine hours", headings, rows, forecast => {
    usage = forecast.usage
    builds = [usage.total_builds(), usage.builds(:canceled)]
    hours = [
      usage.total_hours(),
      usage.wasted_hours(),
      usage.hours(:canceled),
      usage.hours(:split),
      usage.hours(:flaked),
    ]
    builds.map(count => count.with_commas()) + hours.map(amount => "{amount.to_fixed(1)}h")
  })
}

fn titled_table(
  title: Str,
  headings: [Str],
  rows: [Row],
  cells: fn(Forecast) -> List<Text>,
) -> Text {
  var header: List<Text> = ["strategy", "machines"]
  for heading in headings { header.push(heading) }
  alignments =
    List<unicode.Align>.filled_by(header.size, at => if at == 0 { :left } else { :right })

  var lines: List<List<Text>> = [header]
  for row in rows {
    labels: List<Text> = [strategy_text(row.strategy), row.machines.with_commas()]
    lines.push(labels + cells(row.forecast))
  }

  "{title}\n{unicode.format_table(lines, alignments)}"
}

fn strategy_text(chosen: Strategy) -> Text {
  match chosen {
    :serial => "serial"
    :batched(size) => "batches of {size}"
    :speculative => "speculative"
  }
}

// The smallest time that at least this percent of the sorted times don't exceed.
fn percentile(times: [Duration], percent: Percent) -> Duration? {
  if times.is_empty() { return none }
  times[(times.size * percent).ceil_div(100) - 1]
}

// Rounds to the nearest second below an hour, and otherwise to the nearest minute.
fn duration_text(duration: Duration) -> Text {
  seconds = (duration + 500ms) / 1s
  if seconds < 3600 { return "{seconds / 60}m{(seconds % 60).zero_pad(2)}s" }

  minutes = (duration + 30s) / 1m
  "{minutes / 60}h{(minutes % 60).zero_pad(2)}m"
}
