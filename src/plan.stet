// Refuses a pour, or else finds a workable timetable for it, or the one that comes closest.
import ./board { Time }
import ./dispatch { is_huge, max_loads }
import ./harms { books_nothing_twice, loads_only_ready_trucks, plans_nothing_past, repeats_record }
import ./improve
import ./job { Job }
import ./margins { is_well_timed }
import ./record { is_consistent }
import ./refusal { Refusal, first_misfit, is_first_misfit, suits_min_load }
import ./timetable { volume_in }
import ./verdict { Verdict }
import ./waiting { with_best_fleet }

// It reads no clock and draws no random seed, so a job always gets the same answer.
pub fn plan(job: Job, effort: Int = improve.default_effort) -> Verdict uses nothing {
  proved require is_consistent(job)

  // It always answers. The exception is a time that overflows 64 bits.
  claim terminates
  claim never panics except [Time.plus, Time.minus]
  claim if succeeds { result.job == job and is_well_timed(job, result.loads) }
  claim if succeeds { result.loads.size <= max_loads and suits_min_load(job) }

  // A pour is refused only for a reason that's true of it.
  claim if fails Refusal(reason) {
    if reason is :too_many_loads {
      is_huge(job) and suits_min_load(job)
    } else {
      is_first_misfit(job, reason)
    }
  }

  // No new load has too little to mix, and no concrete is added or left out to manage that.
  claim if succeeds {
    (every load in result.loads[job.sent.size..] { load.volume >= job.min_load })
      and every layer, volume in job.layers { volume_in(result.loads, layer) == volume }
  }

  // The record isn't changed, nothing is planned for the past, and no truck or point is given a
  // load that it can't take.
  claim if succeeds {
    repeats_record(job, result.loads)
      and plans_nothing_past(job, result.loads)
      and loads_only_ready_trucks(job, result.loads)
      and books_nothing_twice(result.loads)
  } by {
    if succeeds { harms.sound_timetable_does_none(job, result.loads) }
  }

  if first_misfit(job) is some(misfit) { fail misfit }
  if job.sent.size > max_loads { fail Refusal.too_many_loads }

  with_best_fleet(job, effort)
}
