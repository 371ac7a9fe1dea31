// What a replan must never do to the dispatcher. Only claims use this. It goes by the record and
// the times alone, and not by a load's status or by the rules that the search keeps.
import ./job { Job }
import ./record { is_consistent }
import ./timetable { Load, is_sound }

pub spec fn repeats_record(job: Job, loads: [Load]) -> Bool {
  job.sent.size <= loads.size and every at, sent in job.sent {
    load = loads[at]
    load.truck == sent.truck
      and load.layer == sent.layer
      and load.volume == sent.volume
      and load.batch_start == sent.batch
      and match sent.progress {
        :on_its_way(due) => load.unload_start >= due
        :placed(placed) => load.point == placed.point
          and load.unload_start == placed.unload
          and load.unload_end == placed.empty
      }
  }
}

pub spec fn plans_nothing_past(job: Job, loads: [Load]) -> Bool {
  every at, load in loads {
    (load.batch_start >= job.now or at < job.sent.size)
      and (load.unload_start >= job.now
        or (at < job.sent.size and job.sent[at].progress is :placed(_)))
  }
}

pub spec fn loads_only_ready_trucks(job: Job, loads: [Load]) -> Bool {
  every at in job.sent.size..loads.size {
    load = loads[at]
    load.truck < job.trucks.size
      and job.trucks[load.truck].is_in_service
      and job.trucks[load.truck].available_from <= load.batch_start
      and every earlier in 0..at {
        loads[earlier].truck != load.truck
          or loads[earlier].unload_end + job.to_plant <= load.batch_start
      }
  }
}

// No two loads, recorded or planned, are in one truck or at one point together.
pub spec fn books_nothing_twice(loads: [Load]) -> Bool {
  every later in 0..loads.size {
    every earlier in 0..later {
      a = loads[earlier]
      b = loads[later]
      (a.truck != b.truck or a.unload_end <= b.batch_start or b.unload_end <= a.batch_start)
        and (a.point != b.point or a.unload_end <= b.unload_start or b.unload_end <= a.unload_start)
    }
  }
}

pub proof fn sound_timetable_does_none(job: Job, loads: [Load]) {
  require is_consistent(job), is_sound(job, loads)
  claim repeats_record(job, loads) and plans_nothing_past(job, loads)
  claim loads_only_ready_trucks(job, loads) and books_nothing_twice(loads)
}
