// Judges a timetable by the two time limits, and says what misses them and by how much.
import ./job { Job, Seconds, is_settled }
import ./timetable { Load, is_sound, passes_check }

// From a layer's first concrete until its last.
pub data Span { start: Int, end: Int }

// The load or layer at `index` goes over its limit by this many seconds.
pub data Overrun { index: Size, seconds: Int }

// A checked timetable. Only a Verdict can be printed.
pub type Verdict {
  pub readonly job: Job,
  pub readonly loads: List<Load>,
  pub readonly spans: List<Span>,  // One for each layer.
  pub readonly stale_loads: List<Overrun>,
  pub readonly cold_layers: List<Overrun>,
}
  claim is_sound(@job, @loads)
  claim @spans.size == @job.layers.size
  claim every layer in 0..@spans.size { is_span_of(@loads, layer, @spans[layer]) }
  claim lists_stale_loads(@stale_loads, @loads, @job.max_age)
  claim lists_cold_layers(@cold_layers, @spans, @job.max_uncovered)
  claim names_each_once(@stale_loads) and names_each_once(@cold_layers)

pub spec fn is_span_of(loads: [Load], layer: Int, span: Span) -> Bool {
  (every load in loads {
    if load.layer == layer {
      span.start <= load.unload_start and load.unload_end <= span.end
    }
  })
    and (any load in loads { load.layer == layer and load.unload_start == span.start })
    and (any load in loads { load.layer == layer and load.unload_end == span.end })
}

// The overruns name each load that's too old, and no other, with the exact amount.
pub spec fn lists_stale_loads(overruns: [Overrun], loads: [Load], limit: Int) -> Bool {
  (every index in 0..loads.size {
    if loads[index].unload_end - loads[index].batch_start > limit {
      any overrun in overruns { overrun.index == index }
    }
  })
    and every overrun in overruns {
      overrun.index < loads.size
        and overrun.seconds > 0
        and overrun.seconds
          == loads[overrun.index].unload_end - loads[overrun.index].batch_start - limit
    }
}

// The same for layers. The top one has nothing to cover it, and so no limit.
pub spec fn lists_cold_layers(overruns: [Overrun], spans: [Span], limit: Int) -> Bool {
  (every index in 0..spans.size - 1 {
    if spans[index + 1].end - spans[index].start > limit {
      any overrun in overruns { overrun.index == index }
    }
  })
    and every overrun in overruns {
      overrun.index + 1 < spans.size
        and overrun.seconds > 0
        and overrun.seconds == spans[overrun.index + 1].end - spans[overrun.index].start - limit
    }
}

// They're in order, so no load or layer is named twice.
pub spec fn names_each_once(overruns: [Overrun]) -> Bool {
  every later in 0..overruns.size {
    every earlier in 0..later { overruns[earlier].index < overruns[later].index }
  }
}

// Every caller has to prove that its loads will pass the check. It still runs, as a last defense
// for a build that wasn't proved.
pub fn Verdict.new(job: Job, take loads: List<Load>) -> Verdict {
  proved require is_sound(job, loads)
  claim never panics
  claim result.job == job and result.loads == old loads

  if not passes_check(job, loads) { panic("the search made an impossible timetable") }
  proof timetable.every_layer_has_a_load(job, loads)
  spans = layer_spans(loads, job.layers.size)
  prove every span in spans { span.start >= 0 and span.end >= 0 }
  stale_loads = overruns(loads.map(load => load.age()), job.max_age)
  cold_layers = overruns(uncovered_times(spans), job.max_uncovered)
  Verdict { job, loads, spans, stale_loads, cold_layers }
}

pub fn Verdict.is_workable(self) -> Bool {
  // No stale concrete goes in, and none goes on top of concrete that has lain for too long.
  claim result == (is_all_fresh(@job, @loads) and has_no_cold_joint(@job, @loads))

  prove every load in @loads {
    load.layer < @spans.size
      and @spans[load.layer].start <= load.unload_start
      and load.unload_end <= @spans[load.layer].end
  }

  @stale_loads.is_empty() and @cold_layers.is_empty()
}

// When the top layer is finished.
pub fn Verdict.finish(self) -> Int { @spans[@spans.size - 1].end }

// The loads that fail and aren't settled.
pub fn Verdict.open_stale_loads(self) -> List<Overrun> {
  claim never panics
  claim every overrun in result {
    @stale_loads.has(overrun) and @loads[overrun.index].status is not :placed
  }

  claim every overrun in @stale_loads {
    result.has(overrun) or @loads[overrun.index].status is :placed
  }

  @stale_loads.filter(overrun => @loads[overrun.index].status is not :placed)
}

// The same for layers.
pub fn Verdict.open_cold_layers(self) -> List<Overrun> {
  claim never panics
  claim every overrun in result {
    @cold_layers.has(overrun) and not is_settled(@job, overrun.index)
  }

  claim every overrun in @cold_layers { result.has(overrun) or is_settled(@job, overrun.index) }

  settled = @job.settled_layers()
  @cold_layers.filter(overrun => not settled.has(overrun.index))
}

// In seconds, among the loads and layers that aren't settled. It's 0 for a workable timetable.
pub fn Verdict.worst_overrun(self) -> Int {
  // It's the least that both limits would have to be raised by for these loads to meet them.
  claim result >= 0 and is_inside(@job, @loads, @job.max_age + result, @job.max_uncovered + result)
  claim result == 0
    or not is_inside(@job, @loads, @job.max_age + result - 1, @job.max_uncovered + result - 1)
  claim if @is_workable() { result == 0 } else { result > 0 or @job.sent.size > 0 }

  prove every load in @loads {
    load.layer < @spans.size
      and @spans[load.layer].start <= load.unload_start
      and load.unload_end <= @spans[load.layer].end
  }

  worst = max(largest(@open_stale_loads()), largest(@open_cold_layers()))
  prove every overrun in @cold_layers {
    overrun.seconds <= worst or is_settled(@job, overrun.index)
  }

  worst
}

// Any failures are settled, so the rest of the timetable is fit to pour from.
pub fn Verdict.can_go_on(self) -> Bool {
  claim result == is_inside(@job, @loads, @job.max_age, @job.max_uncovered)

  @worst_overrun() == 0
}

fn largest(overruns: [Overrun]) -> Int { overruns.map(overrun => overrun.seconds).max() else 0 }

pub spec fn is_all_fresh(job: Job, loads: [Load]) -> Bool {
  every load in loads { load.unload_end <= load.batch_start + job.max_age }
}

pub spec fn has_no_cold_joint(job: Job, loads: [Load]) -> Bool {
  every below in loads {
    every above in loads {
      if above.layer == below.layer + 1 {
        above.unload_end <= below.unload_start + job.max_uncovered
      }
    }
  }
}

// No load gets older than `age`, and no layer lies uncovered for longer than `uncovered`, unless
// it's settled.
pub spec fn is_inside(job: Job, loads: [Load], age: Int, uncovered: Int) -> Bool {
  (every load in loads {
    load.status is :placed or load.unload_end - load.batch_start <= age
  }) and is_covered_in(job, loads, uncovered)
}

pub spec fn is_covered_in(job: Job, loads: [Load], uncovered: Int) -> Bool {
  every below in loads {
    every above in loads {
      if above.layer == below.layer + 1 and not is_settled(job, below.layer) {
        above.unload_end - below.unload_start <= uncovered
      }
    }
  }
}

fn layer_spans(loads: [Load], layer_count: Size) -> List<Span> {
  proved require every load in loads { load.layer < layer_count }
  proved require every layer in 0..layer_count {
    any load in loads { load.layer == layer }
  }

  claim never panics
  claim result.size == layer_count
  claim every layer in 0..layer_count { is_span_of(loads, layer, result[layer]) }

  var spans: List<Span?> = List.filled(layer_count, none)
  for at, load in loads {
    invariant every layer in 0..layer_count {
      match spans[layer] {
        some(span) => is_span_of(loads[..at], layer, span)
        none => every done in loads[..at] { done.layer != layer }
      }
    }

    span = spans[load.layer] else Span { start: load.unload_start, end: load.unload_end }
    spans[load.layer] = Span {
      start: min(span.start, load.unload_start),
      end: max(span.end, load.unload_end),
    }
  }

  spans.map(span => span else panic("every layer has a load"))
}

// For each layer but the top one, the time from its first concrete until the next one is finished.
pub fn uncovered_times(spans: [Span]) -> List<Int> {
  proved require spans.size > 0, every span in spans { span.start >= 0 and span.end >= 0 }
  claim never panics

  List.filled_by(spans.size - 1, layer => spans[layer + 1].end - spans[layer].start)
}

fn overruns(times: [Int], limit: Seconds) -> List<Overrun> {
  claim every index in 0..times.size {
    if times[index] > limit {
      any overrun in result { overrun.index == index }
    }
  }

  claim every overrun in result {
    overrun.index < times.size and 0 < overrun.seconds == times[overrun.index] - limit
  }

  claim names_each_once(result)

  var found = List<Overrun>()
  for index, time in times {
    if time > limit { found.push(Overrun { index, seconds: time - limit }) }
  }

  found
}
