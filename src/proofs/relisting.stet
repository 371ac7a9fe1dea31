// Why a relisted record is as sound as the dispatcher's, and a timetable for it is one for theirs.
part of relisting

// `order` has each of its own indexes once, and `turns` says where.
spec fn is_inverse(order: [Int], turns: [Int]) -> Bool {
  turns.size == order.size
    and (every turn, index in order { 0 <= index < turns.size and turns[index] == turn })
    and every index, turn in turns { 0 <= turn < order.size and order[turn] == index }
}

spec fn turns_of(order: [Int]) -> List<Int> {
  range_list(0, order.size).map(index => Int(order.find(index) else 0))
}

proof fn each_load_has_one_turn(job: Job, order: [Int]) {
  require is_order(job, order)
  claim is_inverse(order, turns_of(order))
}

// The two jobs differ only in how their records are listed, and both go from the bottom up.
spec fn is_shuffle(job: Job, other: Job, order: [Int], turns: [Int]) -> Bool {
  is_inverse(order, turns)
    and other == Job { ..job, sent: other.sent }
    and job.sent.size == other.sent.size == order.size
    and (every turn, index in order { other.sent[turn] == job.sent[index] })
    and (every index, turn in turns { other.sent[turn] == job.sent[index] })
    and is_by_layer(job.sent)
    and is_by_layer(other.sent)
    and every layer: Int {
      sent_volume(other.sent, layer) == sent_volume(job.sent, layer)
    }
}

spec fn is_by_layer(loads: [Sent]) -> Bool {
  every later in 0..loads.size {
    every earlier in 0..later { loads[earlier].layer <= loads[later].layer }
  }
}

proof fn relisting_is_shuffle(job: Job, order: [Int], other: Job) {
  require is_consistent(job), is_order(job, order), is_relisting(job, order, other)
  claim is_shuffle(job, other, order, turns_of(order))

  record.is_sent_from_the_bottom_up(job)
  prove every layer: Int {
    sent_volume(other.sent, layer) == sent_volume(job.sent, layer)
  } by {
    same_volume(job, order, other, layer)
  }
}

proof fn same_volume(job: Job, order: [Int], other: Job, layer: Int) {
  require is_order(job, order), is_relisting(job, order, other)
  claim sent_volume(other.sent, layer) == sent_volume(job.sent, layer)

  listed = range_list(0, order.size)
  permutation_map(order, listed, index => job.sent.get(index))
  prove order.map(index => job.sent.get(index)) == other.sent.map(sent => some(sent))
  prove listed.map(index => job.sent.get(index)) == job.sent.map(sent => some(sent))
  prove other.sent.map(sent => some(sent)).sum(entry => share(entry, layer))
    == sent_volume(other.sent, layer)
  prove job.sent.map(sent => some(sent)).sum(entry => share(entry, layer))
    == sent_volume(job.sent, layer)
}

spec fn share(entry: Sent?, layer: Int) -> Int {
  if entry is some(sent) and sent.layer == layer { sent.volume } else { 0 }
}

proof fn relisting_keeps_needs(job: Job, order: [Int], other: Job) {
  require is_consistent(job), suits_min_load(job)
  require is_order(job, order), is_relisting(job, order, other)
  claim is_consistent(other) and suits_min_load(other)

  relisting_is_shuffle(job, order, other)
  record.is_sent_from_the_bottom_up(job)
  prove every later in 0..order.size {
    every earlier in 0..later { is_right_beside(other.sent[earlier], other.sent[later]) }
  }

  record.bottom_up_record_is_consistent(other)
}

// A new load keeps its place.
spec fn place(order: [Int], at: Int) -> Int { order.get(at) else at }

// `others` has the loads in that order.
spec fn is_shuffled(loads: [Load], others: [Load], order: [Int]) -> Bool {
  order.size <= others.size == loads.size
    and every at, load in others { loads.get(place(order, at)) == load }
}

proof fn shuffle_is_sound(
  job: Job,
  other: Job,
  order: [Int],
  turns: [Int],
  loads: [Load],
  others: [Load],
) {
  require is_shuffle(job, other, order, turns), is_shuffled(loads, others, order)
  require is_sound(job, loads)
  claim is_sound(other, others)

  prove keeps_record(other, others)
  prove is_one_at_a_time(others)
  prove others[order.size..] == loads[order.size..]
  prove every layer in 0..job.layers.size {
    volume_in(others, layer) == volume_in(loads, layer)
  } by {
    // Each timetable has its record's volume, and then the same new loads.
    timetable.record_brings_sent_volume(job, loads, layer)
    timetable.record_brings_sent_volume(other, others, layer)
  }
}

proof fn rival_has_counterpart(
  job: Job,
  other: Job,
  order: [Int],
  turns: [Int],
  loads: [Load],
  found: [Load],
  rival: [Load],
) {
  require is_shuffle(job, other, order, turns), is_shuffled(loads, found, order)
  require is_retiming(job, loads, rival)
  claim has_counterpart(other, found, rival)

  counterpart = range_list(0, rival.size).map(at => rival.get(place(order, at)) else rival[0])
  shuffle_is_sound(job, other, order, turns, rival, counterpart)
  margins.counterpart_is(other, found, rival, counterpart)
}

proof fn answer_carries_over(job: Job, order: [Int], other: Job, found: [Load], loads: [Load]) {
  require is_consistent(job), is_order(job, order), is_relisting(job, order, other)
  require is_shuffled(loads, found, order), is_sound(other, found), is_well_timed(other, found)
  claim is_sound(job, loads) and is_well_timed(job, loads)

  turns = turns_of(order)
  relisting_is_shuffle(job, order, other)
  prove is_shuffled(found, loads, turns)
  shuffle_is_sound(other, job, turns, order, found, loads)
  prove every rival: List<Load> {
    if is_retiming(job, loads, rival) { has_counterpart(other, found, rival) }
  } by {
    rival_has_counterpart(job, other, order, turns, loads, found, rival)
  }

  prove is_among(loads, found) and is_among(found, loads)
  prove every layer: Int { is_settled(other, layer) == is_settled(job, layer) }
  margins.stays_well_timed(other, found, job, loads)
}
