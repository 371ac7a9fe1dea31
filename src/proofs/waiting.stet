// Why loads that were found for a later `now` can be used for the pour itself.
part of waiting

// The loads could be poured as they are, though their times may not be the best for the job.
spec fn can_be_retimed(job: Job, loads: [Load]) -> Bool {
  is_sound(job, loads) and loads.size <= max_loads and keeps_to_useful_points(job, loads)
}

proof fn new_loads_are_a_draft(job: Job, in_turn: Job, loads: [Load], draft: [Trip], max_age: Int) {
  require is_consistent(job), is_sound(job, loads), keeps_to_useful_points(job, loads)
  require in_turn == Job { ..job, sent: in_turn.sent }, in_turn.lacking() == job.lacking()
  require draft == loads[job.sent.size..].map(load => Trip.of(load))
  require every trip in draft { least_age(job, trip.volume) <= max_age }
  claim is_draft(in_turn, draft, max_age)

  // The record brings what was sent, so the new loads bring the rest.
  prove every layer in 0..job.layers.size {
    drafts.volume_for(draft, layer) == job.lacking()[layer]
  } by {
    timetable.record_brings_sent_volume(job, loads, layer)
  }
}
