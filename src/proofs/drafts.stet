// Why the changes that the search makes to a draft leave it a draft.
part of drafts

// Two drafts can be joined between layers: `lower` gives the lowest `count`, and `upper` the rest.
pub proof fn joined_at_layer(
  job: Job,
  lower: [Trip],
  upper: [Trip],
  max_age: Int,
  count: Int,
  cut: Int,
  upper_count: Int,
) {
  require is_draft_of_layers(job, lower, max_age, count)
  require is_draft_of_layers(job, upper, max_age, upper_count), count <= upper_count
  require 0 <= cut <= upper.size, every at, trip in upper { (at < cut) == (trip.layer < count) }
  claim is_draft_of_layers(job, lower + upper[cut..], max_age, upper_count)
}

proof fn each_trip_follows(job: Job, trips: [Trip], max_age: Int, at: Int) {
  require is_draft(job, trips, max_age), 0 <= at < trips.size
  claim can_follow(job, trips[..at], trips[at], max_age)
}

// A draft can be cut short anywhere, and go on with any trip that fits.
pub proof fn restarted(job: Job, trips: [Trip], max_age: Int, at: Int, next: Trip) {
  require is_draft(job, trips, max_age), 0 <= at < trips.size
  require is_allowed(job, next, max_age), next.layer == trips[at].layer
  require next.volume <= volume_for(trips[at..], next.layer)
  claim is_start_of_draft(job, trips[..at] + [next], max_age)

  start = trips[..at] + [next]
  prove every index in 0..at + 1 { can_follow(job, start[..index], start[index], max_age) } by {
    each_trip_follows(job, trips, max_age, index)
  }
}

pub proof fn smaller_loads_stay_fresh(job: Job, max_load: Volume, max_age: Int) {
  require least_age(job, max_load) <= max_age
  claim can_stay_fresh_up_to(job, max_load, max_age)
}

// One draft's trips for a layer can stand in for another's.
pub proof fn layer_replaced(
  job: Job,
  trips: [Trip],
  from: Int,
  to: Int,
  other: [Trip],
  other_from: Int,
  other_to: Int,
  max_age: Int,
  layer: Int,
) {
  require is_draft(job, trips, max_age), is_draft(job, other, max_age), 0 <= layer < job.layers.size
  require is_layer_range(trips, layer, from, to), is_layer_range(other, layer, other_from, other_to)
  claim is_draft(job, trips[..from] + other[other_from..other_to] + trips[to..], max_age)

  joined_at_layer(
    job,
    trips[..from] + other[other_from..other_to],
    trips,
    max_age,
    layer + 1,
    to,
    job.layers.size,
  )
}

// What's left of a layer, from one of its trips on.
pub proof fn range_volume(trips: [Trip], layer: Int, first: Int, end: Int, at: Int) {
  require is_layer_range(trips, layer, first, end), first <= at <= end
  claim volume_for(trips[at..], layer) == trips[at..end].sum(trip => Int(trip.volume))
}

pub proof fn draft_follows_sent(job: Job, sent: [Trip], draft: [Trip], max_age: Int) {
  require is_consistent(job), is_draft(job, draft, max_age), sent.size == job.sent.size
  require every at, trip in sent { is_trip_of(job, job.sent[at], trip) }
  claim is_lineup(job, sent + draft, max_age)

  record.is_sent_from_the_bottom_up(job)
}

// Any timing of a lineup keeps every rule but the two time limits.
pub proof fn timing_is_sound(job: Job, trips: [Trip], max_age: Int, loads: [Load]) {
  require is_lineup(job, trips, max_age), is_timing_of(job, trips, loads)
  claim is_sound(job, loads)
}

pub proof fn every_layer_has_a_trip(job: Job, trips: [Trip], max_age: Int) {
  require is_lineup(job, trips, max_age)
  claim every layer in 0..job.layers.size {
    any trip in trips { trip.layer == layer }
  }
}
