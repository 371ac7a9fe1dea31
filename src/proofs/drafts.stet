// Why the changes that the search makes to a draft leave it a draft.
part of drafts

pub proof fn same_loads_same_volumes(a: [Trip], b: [Trip], layer: Int) {
  require has_same_loads(a, b)
  claim volume_for(a, layer) == volume_for(b, layer)

  if a.size > 0 {
    same_loads_same_volumes(a[..a.size - 1], b[..b.size - 1], layer)
  }
}

// How a layer's volume lies on the two sides of a cut.
proof fn split_volume(trips: [Trip], at: Int, layer: Int) {
  require 0 <= at <= trips.size
  claim volume_for(trips, layer) == volume_for(trips[..at], layer) + volume_for(trips[at..], layer)
  claim volume_for(trips[..at], layer) >= 0 and volume_for(trips[at..], layer) >= 0
  claim if every trip in trips[..at] { trip.layer != layer } { volume_for(trips[..at], layer) == 0 }
  claim if every trip in trips[at..] { trip.layer != layer } { volume_for(trips[at..], layer) == 0 }
}

// Two drafts can be joined between layers: `lower` gives the lowest `count`, and `upper` the rest.
pub proof fn joined_at_layer(
  job: Job,
  lower: [Trip],
  upper: [Trip],
  max_age: Int,
  count: Int,
  cut: Int,
  upper_count: Int,
) {
  require is_draft_of_layers(job, lower, max_age, count)
  require is_draft_of_layers(job, upper, max_age, upper_count), count <= upper_count
  require 0 <= cut <= upper.size, every at, trip in upper { (at < cut) == (trip.layer < count) }
  claim is_draft_of_layers(job, lower + upper[cut..], max_age, upper_count)

  prove every layer in 0..upper_count {
    volume_for(lower + upper[cut..], layer) == job.layers[layer]
  } by {
    split_volume(upper, cut, layer)
    split_volume(lower, 0, layer)
    prove volume_for(lower + upper[cut..], layer)
      == volume_for(lower, layer) + volume_for(upper[cut..], layer)
  }
}

// A draft can be cut short between layers.
proof fn cut_at_layer(job: Job, trips: [Trip], max_age: Int, count: Int, cut: Int) {
  require is_draft(job, trips, max_age), 0 <= count <= job.layers.size
  require 0 <= cut <= trips.size, every at, trip in trips { (at < cut) == (trip.layer < count) }
  claim is_draft_of_layers(job, trips[..cut], max_age, count)

  prove every layer in 0..count { volume_for(trips[..cut], layer) == job.layers[layer] } by {
    split_volume(trips, cut, layer)
  }
}

proof fn each_trip_follows(job: Job, trips: [Trip], max_age: Int, at: Int) {
  require is_draft(job, trips, max_age), 0 <= at < trips.size
  claim can_follow(job, trips[..at], trips[at], max_age)

  prove every layer in 0..trips[at].layer {
    volume_for(trips[..at], layer) == job.layers[layer]
  } by {
    split_volume(trips, at, layer)
  }

  split_volume(trips, at + 1, trips[at].layer)
}

// A draft can be cut short anywhere, and go on with any trip that fits.
pub proof fn restarted(job: Job, trips: [Trip], max_age: Int, at: Int, next: Trip) {
  require is_draft(job, trips, max_age), 0 <= at < trips.size
  require is_allowed(job, next, max_age), next.layer == trips[at].layer
  require next.volume <= volume_for(trips[at..], next.layer)
  claim is_start_of_draft(job, trips[..at] + [next], max_age)

  start = trips[..at] + [next]
  split_volume(trips, at, next.layer)
  prove every index in 0..at + 1 { can_follow(job, start[..index], start[index], max_age) } by {
    each_trip_follows(job, trips, max_age, index)
    prove start[..index] == trips[..index]
  }
}

pub proof fn smaller_loads_stay_fresh(job: Job, max_load: Volume, max_age: Int) {
  require least_age(job, max_load) <= max_age
  claim can_stay_fresh_up_to(job, max_load, max_age)

  prove every volume in 1..max_load + 1 { can_stay_fresh(job, volume, max_age) } by {
    prove job.batching_time(volume) <= job.batching_time(max_load)
    prove job.unloading_time(volume) <= job.unloading_time(max_load)
  }
}

// One draft's trips for a layer can stand in for another's.
pub proof fn layer_replaced(
  job: Job,
  trips: [Trip],
  from: Int,
  to: Int,
  other: [Trip],
  other_from: Int,
  other_to: Int,
  max_age: Int,
  layer: Int,
) {
  require is_draft(job, trips, max_age), is_draft(job, other, max_age), 0 <= layer < job.layers.size
  require is_layer_range(trips, layer, from, to), is_layer_range(other, layer, other_from, other_to)
  claim is_draft(job, trips[..from] + other[other_from..other_to] + trips[to..], max_age)

  cut_at_layer(job, trips, max_age, layer, from)
  cut_at_layer(job, other, max_age, layer + 1, other_to)
  joined_at_layer(job, trips[..from], other[..other_to], max_age, layer, other_from, layer + 1)
  joined_at_layer(
    job,
    trips[..from] + other[other_from..other_to],
    trips,
    max_age,
    layer + 1,
    to,
    job.layers.size,
  )
}

// What's left of a layer, from one of its trips on.
pub proof fn range_volume(trips: [Trip], layer: Int, first: Int, end: Int, at: Int) {
  require is_layer_range(trips, layer, first, end), first <= at <= end
  claim volume_for(trips[at..], layer) == trips[at..end].sum(trip => Int(trip.volume))

  split_volume(trips[at..], end - at, layer)
}

// Any timing of a draft keeps every rule but the two time limits.
pub proof fn timing_is_sound(job: Job, trips: [Trip], max_age: Int, loads: [Load]) {
  require is_draft(job, trips, max_age), is_timing_of(job, trips, loads)
  claim is_sound(job, loads)

  prove every layer in 0..job.layers.size { volume_in(loads, layer) == job.layers[layer] } by {
    loads_carry_the_volumes(trips, loads, layer)
  }
}

proof fn loads_carry_the_volumes(trips: [Trip], loads: [Load], layer: Int) {
  require loads.size == trips.size
  require every at, load in loads {
    load.layer == trips[at].layer and load.volume == trips[at].volume
  }

  claim volume_in(loads, layer) == volume_for(trips, layer)

  if trips.size > 0 {
    loads_carry_the_volumes(trips[..trips.size - 1], loads[..loads.size - 1], layer)
  }
}

pub proof fn every_layer_has_a_trip(job: Job, trips: [Trip], max_age: Int) {
  require is_draft(job, trips, max_age)
  claim every layer in 0..job.layers.size {
    any trip in trips { trip.layer == layer }
  }

  prove every layer in 0..job.layers.size {
    any trip in trips { trip.layer == layer }
  } by {
    split_volume(trips, 0, layer)
  }
}
