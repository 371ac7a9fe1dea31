// Why a smaller fleet's record is as sound as the whole one's, and so is a timetable for it.
part of late_trucks

// Each of the trucks is one of the whole fleet's, though it may have been taken out of service.
spec fn are_kept_of(whole: [Truck], trucks: [Truck], kept: [Size]) -> Bool {
  kept.size == trucks.size
    and (every at, index in kept {
      index < whole.size
        and trucks[at].capacity == whole[index].capacity
        and trucks[at].available_from == whole[index].available_from
        and (whole[index].is_in_service or not trucks[at].is_in_service)
    })
    and every later in 0..kept.size {
      every earlier in 0..later { kept[earlier] < kept[later] }
    }
}

spec fn is_part_of(whole: Job, job: Job, kept: [Size]) -> Bool {
  job == Job { ..whole, trucks: job.trucks, sent: job.sent }
    and are_kept_of(whole.trucks, job.trucks, kept)
    and job.sent.size == whole.sent.size
    and every at, sent in job.sent {
      sent.truck < kept.size and whole.sent[at] == Sent { ..sent, truck: kept[sent.truck] }
    }
}

proof fn part_is_consistent(whole: Job, job: Job, kept: [Size]) {
  require is_consistent(whole), is_part_of(whole, job, kept)
  claim is_consistent(job)

  record.is_sent_from_the_bottom_up(whole)
  record.bottom_up_record_is_consistent(job)
}

// `loads` has the others with the whole fleet's numbers.
spec fn is_renumbered(others: [Load], loads: [Load], kept: [Size]) -> Bool {
  loads.size == others.size and every at, load in others {
    load.truck < kept.size and loads[at] == Load { ..load, truck: kept[load.truck] }
  }
}

proof fn renumbering_is_sound(whole: Job, job: Job, kept: [Size], others: [Load], loads: [Load]) {
  require is_part_of(whole, job, kept), is_renumbered(others, loads, kept)
  require every load in others {
    load.status is not :new or job.trucks[load.truck].is_in_service
  }

  claim is_sound(whole, loads) == is_sound(job, others)

  prove is_one_at_a_time(loads) == is_one_at_a_time(others)
}

proof fn rival_has_counterpart(
  whole: Job,
  job: Job,
  kept: [Size],
  found: [Load],
  loads: [Load],
  rival: [Load],
) {
  require is_part_of(whole, job, kept), is_renumbered(found, loads, kept)
  require is_sound(job, found), is_retiming(whole, loads, rival)
  claim has_counterpart(job, found, rival)

  counterpart = range_list(0, rival.size).map(at => Load { ..rival[at], truck: found[at].truck })
  renumbering_is_sound(whole, job, kept, counterpart, rival)
  margins.counterpart_is(job, found, rival, counterpart)
}

proof fn answer_carries_over(whole: Job, job: Job, kept: [Size], found: [Load], loads: [Load]) {
  require is_part_of(whole, job, kept), is_renumbered(found, loads, kept)
  require is_sound(job, found), is_well_timed(job, found)
  claim is_sound(whole, loads) and is_well_timed(whole, loads)

  renumbering_is_sound(whole, job, kept, found, loads)
  prove every rival: List<Load> {
    if is_retiming(whole, loads, rival) { has_counterpart(job, found, rival) }
  } by {
    rival_has_counterpart(whole, job, kept, found, loads, rival)
  }

  margins.stays_well_timed(job, found, whole, loads)
}

spec fn is_moved_later(load: Load, later: Load, seconds: Int) -> Bool {
  (later.layer, later.volume, later.truck) == (load.layer, load.volume, load.truck)
    and (later.point, later.status) == (load.point, load.status)
    and later.batch_start == load.batch_start + seconds
    and later.batch_end == load.batch_end + seconds
    and later.arrival == load.arrival + seconds
    and later.unload_start == load.unload_start + seconds
    and later.unload_end == load.unload_end + seconds
    and later.back == load.back + seconds
}

// With nothing sent, a timetable is as sound and as safe at any later time.
proof fn moving_changes_no_margin(job: Job, found: [Load], loads: [Load], seconds: Int) {
  require job.sent.is_empty(), is_sound(job, found), is_well_timed(job, found), seconds >= 0
  require loads.size == found.size,
    every at, load in found { is_moved_later(load, loads[at], seconds) }
  claim is_sound(job, loads) and is_well_timed(job, loads)

  prove is_sound(job, loads)
  prove every rival: List<Load> {
    is_retiming(job, loads, rival) == is_retiming(job, found, rival)
  }

  prove every age: Int {
    every uncovered: Int {
      is_inside(job, loads, age, uncovered) == is_inside(job, found, age, uncovered)
    }
  }

  prove every age: Int {
    every uncovered: Int {
      if is_tight_at(job, found, age, uncovered) { is_tight_at(job, loads, age, uncovered) }
    }
  }
}
