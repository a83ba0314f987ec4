// Compares the simulation with a slow model, in which each build lists all that it contains, and
// which checks the brief's rules as it goes. The model calls none of the program's functions.
import random
import ./pipeline { RerunLimit, Stage }
import ./returns { ResubmitFrom, ResubmitWait }
import ./simulation { World }
import ./small_worlds { Few, small_world }
import ./strategy { Strategy }
import ./usage { Fate }

type Job {
  group: List<Int>,
  contents: Set<Int>,
  started: Duration,
  ends: Duration,
  passes: Bool,
  reruns: List<(Duration, Duration)> = [],  // when each starts and ends
}

type Model {
  world: World,
  strategy: Strategy,
  machines: Int,
  rerun_limit: Int,
  now: Duration = 0s,
  waiting: List<Int> = [],
  landed: List<Int> = [],
  rejected: List<Int> = [],
  returns: List<(Int, Duration)> = [],  // each change that's due back, and when
  resubmissions: Int = 0,
  groups: List<List<Int>> = [],  // the waiting changes, as they're to be tested
  jobs: List<Job> = [],
  last_changes: List<Int> = [],  // of every job that was ever started
  times_to_land: List<Duration> = [],
  spent: List<(Fate, Duration)> = [],
  rerunning: Duration = 0s,
}

fn Model.play(edit self) {
  loop {
    for id, change in @world.changes {
      if change.arrived == @now { @waiting.push(id) }
    }

    for (id, time) in copy @returns {
      if time == @now { @bring_back(id) }
    }

    @cancel_jobs()
    while @jobs.size > 0 and @jobs[0].ends <= @now { @decide(@jobs.remove(0)) }
    @form_groups()
    @start_jobs()
    if @now == @world.ends { break }

    times = @world.changes.map(change => change.arrived)
      + @jobs.map(job => job.ends)
      + @returns.map(entry => entry.1)
    @now = times.filter(time => @now < time < @world.ends).min() else @world.ends
  }

  while @jobs.pop() is some(job) { @charge(:unsettled, job) }
}

fn Model.bring_back(edit self, id: Int) {
  expect not @waiting.has(id) and not @landed.has(id)
  expect @jobs.all(job => not job.contents.has(id))
  @returns.retain(entry => entry.0 != id)
  @rejected.retain(other => other != id)
  @waiting.push(id)
  @resubmissions += 1
}

fn Model.has_failed(self, job: Job) -> Bool { job.ends <= @now and not job.passes }
fn Model.is_good(self, id: Int) -> Bool { @world.changes[id].fault is none }

fn Model.charge(edit self, fate: Fate, job: Job) {
  @spent.push((fate, min(job.ends, @now) - job.started))
  for (starts, ends) in job.reruns { @rerunning += min(ends, @now) - min(starts, @now) }
}

fn Model.cancel_jobs(edit self) {
  var suspects = Set<Int>()
  for job in replace(edit @jobs, []) {
    if job.contents.has_any(suspects) {
      @charge(:canceled, job)
    } else {
      if @has_failed(job) { suspects.extend(job.group) }
      @jobs.push(job)
    }
  }
}

fn Model.decide(edit self, job: Job) {
  group = @groups.remove(0)
  expect job.contents == Set.of(@landed + group)
  if job.passes {
    @charge(:landed, job)
    @landed.extend(group)
    for id in group { @times_to_land.push(@now - @world.changes[id].arrived) }
  } else if group is [id] {
    expect @jobs.all(other => not other.contents.has(id))
    @charge(if @is_good(id) { :flaked } else { :caught }, job)
    @rejected.push(id)
    @waiting.retain(other => other != id)
    if @is_good(id) and @world.resubmit_wait is some(wait) {
      due = wait.length + if wait.from is :failure { job.ends } else { @now }
      if due <= @now { @bring_back(id) } else { @returns.push((id, due)) }
    }
  } else {
    @charge(:split, job)
    @groups.insert(0, group[group.size / 2..])
    @groups.insert(0, group[..group.size / 2])
  }

  @waiting = @waiting.filter(id => not @landed.has(id) and not @rejected.has(id))
}

fn Model.form_groups(edit self) {
  if @waiting.is_empty() { return }

  match @strategy {
    :serial => @groups = [[@waiting[0]]]
    :batched(size) => if @groups.is_empty() { @groups.push(@waiting.first_items(size)) }
    :speculative => @groups = @waiting.map(id => List.filled(1, id))
  }
}

fn Model.start_jobs(edit self) {
  while @jobs.size < @groups.size and @jobs.count(job => job.ends > @now) < @machines {
    if @jobs.any(job => @has_failed(job) and job.group.size > 1) { return }

    group = @groups[@jobs.size]
    ahead = @jobs.filter(job => not @has_failed(job)).flat_map(job => job.group)
    @jobs.push(@new_job(group, Set.of(@landed + ahead + group)))
    @last_changes.push(group[group.size - 1])
  }
}

// This has to draw its random numbers in the same order as the program does.
fn Model.new_job(self, group: [Int], take contents: Set<Int>) -> Job {
  last = group[group.size - 1]
  var rng = random.stream(@world.changes[last].luck, @last_changes.count(id => id == last))
  var job = Job { group, contents, started: @now, ends: @now, passes: true }
  for position, stage in @world.stages {
    is_broken = job.contents.any(id => @world.changes[id].fault == position)
    most_runs = if stage.can_rerun { 1 + @rerun_limit } else { 1 }
    for number in 1..=most_runs {
      starts = job.ends
      job.ends += time_of_run(stage, rng.float())
      if number > 1 { job.reruns.push((starts, job.ends)) }
      job.passes = not is_broken and not rng.chance(stage.flake_chance)
      if job.passes { break }
    }

    if not job.passes { break }
  }

  job
}

// With no spread, the time comes from the digits of the minutes, and nothing is rounded.
fn time_of_run(stage: Stage, draw: F64) -> Duration {
  if stage.spread_minutes == 0.0 {
    (digits, exponent) = stage.minutes.decimal_digits() else panic("minutes are finite")
    return digits * 10.pow(exponent + 6) * 60us
  }

  minutes = stage.minutes + stage.spread_minutes * (2.0 * draw - 1.0)
  ((minutes * 60e6).round().to_int() else panic("stages are short")) * 1us
}

test "the simulation matches the model" (
  seed: Int,
  pace: Few,
  is_flaky: Bool,
  has_spread: Bool,
  few_machines: Few,
  batch_size: Few,
  any_limit: RerunLimit,
  away: Few,
  decimals: Few,
) {
  var rng = random.new(seed)
  beat = each(1m, (1 + rng.below(10.pow(decimals + 1))) * (1m / 10.pow(decimals)))
  wait_length: Duration? = each(none, away * beat, away * 15 * beat)
  from = each(ResubmitFrom.all)
  plain = small_world(seed, pace, is_flaky, has_spread, beat)
  world = World { ..plain, resubmit_wait: wait_length.map(length => ResubmitWait { length, from }) }
  machines = each(few_machines, world.changes.size)
  rerun_limit = each(0, 1, any_limit)
  for chosen in [Strategy.serial, :batched(batch_size), :speculative] {
    var model = Model { world, strategy: chosen, machines, rerun_limit }
    model.play()

    forecast = simulation.play(world, chosen, machines, rerun_limit)
    expect forecast.times_to_land == model.times_to_land
    expect forecast.landed == model.landed.size and forecast.waiting == model.waiting.size
    expect forecast.wrongly_rejected == model.rejected.count(id => model.is_good(id))
    expect forecast.rightly_rejected == model.rejected.count(id => not model.is_good(id))
    expect forecast.resubmissions == model.resubmissions
    expect forecast.oldest_wait
      == model.waiting.map(id => world.ends - world.changes[id].arrived).max()
    expect forecast.usage.rerunning_hours() == F64(model.rerunning.micros()) / 3600e6
    for fate in Fate.all {
      micros = model.spent.filter(entry => entry.0 == fate).map(entry => entry.1.micros())
      expect forecast.usage.builds(fate) == micros.size
      expect forecast.usage.hours(fate) == F64(micros.sum()) / 3600e6
    }
  }
}
