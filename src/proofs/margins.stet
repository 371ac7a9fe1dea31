// Why times that are the best for a restated job, such as one with fewer trucks, are the best for
// the job itself: any rival times for the job have a counterpart for the restated one.
part of margins

// Each of the loads is in the other list too, perhaps in another place or another truck.
pub spec fn is_among(loads: [Load], others: [Load]) -> Bool {
  every load in loads {
    any other in others { load == Load { ..other, truck: load.truck } }
  }
}

pub spec fn has_counterpart(job: Job, loads: [Load], rival: [Load]) -> Bool {
  opaque
  any counterpart: List<Load> {
    is_retiming(job, loads, counterpart) and is_among(counterpart, rival)
  }
}

pub proof fn counterpart_is(job: Job, loads: [Load], rival: [Load], counterpart: List<Load>) {
  require is_retiming(job, loads, counterpart), is_among(counterpart, rival)
  claim has_counterpart(job, loads, rival)
}

spec fn has_same_limits(job: Job, other: Job) -> Bool {
  other.max_age == job.max_age
    and other.max_uncovered == job.max_uncovered
    and other.layers == job.layers
    and every layer: Int { is_settled(other, layer) == is_settled(job, layer) }
}

// No rival for the job does what none can for the restated one.
proof fn rival_carries_over(
  restated: Job,
  found: [Load],
  job: Job,
  rival: [Load],
  age: Int,
  uncovered: Int,
) {
  require has_same_limits(restated, job), has_counterpart(restated, found, rival)
  require is_inside(job, rival, age, uncovered)
  claim any other: List<Load> {
    is_retiming(restated, found, other) and is_inside(restated, other, age, uncovered)
  }
}

pub proof fn stays_well_timed(restated: Job, found: [Load], job: Job, loads: [Load]) {
  require has_same_limits(restated, job), is_among(loads, found), is_among(found, loads)
  require is_well_timed(restated, found)
  require (every load in loads { has_no_delay(job, load) }), waits_only_for_plant(loads)
  require every rival: List<Load> {
    if is_retiming(job, loads, rival) { has_counterpart(restated, found, rival) }
  }

  claim is_well_timed(job, loads)

  prove every rival: List<Load> {
    every margin: Size {
      if is_retiming(job, loads, rival)
          and is_inside(job, rival, job.max_age - margin, job.max_uncovered - margin) {
        is_inside(job, loads, job.max_age - margin, job.max_uncovered - margin)
      }
    }
  } by {
    rival_carries_over(
      restated,
      found,
      job,
      rival,
      job.max_age - margin,
      job.max_uncovered - margin,
    )
  }

  prove every age: Int {
    every uncovered: Int {
      if is_tight_at(restated, found, age, uncovered) { is_tight_at(job, loads, age, uncovered) }
    }
  } by {
    prove every rival: List<Load> {
      if is_retiming(job, loads, rival) {
        not is_inside(job, rival, age - 1, uncovered)
          and (not has_open_layer(job) or not is_inside(job, rival, age, uncovered - 1))
      }
    } by {
      if is_inside(job, rival, age - 1, uncovered) {
        rival_carries_over(restated, found, job, rival, age - 1, uncovered)
      }

      if is_inside(job, rival, age, uncovered - 1) {
        rival_carries_over(restated, found, job, rival, age, uncovered - 1)
      }
    }
  }
}
