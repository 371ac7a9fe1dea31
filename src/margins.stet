// What it means for a timetable to stay as far inside both limits as it can. Only claims use this.
part proofs/margins

import ./drafts { has_no_delay }
import ./job { Job, is_settled }
import ./timetable { Load, is_sound, unloads_before }
import ./timing { waits_only_for_plant }
import ./verdict { is_inside }

// No stage of a trip takes longer than the job says, a truck stands in line only where the plant
// has to work ahead, and no other times for the same loads would stay further inside the limits.
pub spec fn is_well_timed(job: Job, loads: [Load]) -> Bool {
  (every load in loads { has_no_delay(job, load) })
    and waits_only_for_plant(loads)
    and has_widest_margin(job, loads)
    and (not is_inside(job, loads, job.max_age, job.max_uncovered) or has_no_free_gain(job, loads))
}

pub spec fn are_all_placed(loads: [Load]) -> Bool {
  every load in loads { load.status is :placed }
}

// Some layer has yet to be covered.
pub spec fn has_open_layer(job: Job) -> Bool {
  any layer in 0..job.layers.size - 1 { not is_settled(job, layer) }
}

// The same loads could be batched and unloaded in the same order at the other's times.
pub spec fn is_retiming(job: Job, loads: [Load], other: [Load]) -> Bool {
  is_sound(job, other) and other.size == loads.size and every at, load in loads {
    other[at].layer == load.layer
      and other[at].volume == load.volume
      and other[at].truck == load.truck
      and other[at].point == load.point
      and every next_at, next in loads {
        if load.status is :on_its_way
            and next.status is :on_its_way
            and unloads_before(load, next) {
          unloads_before(other[at], other[next_at])
        }
      }
  }
}

// If other times would keep some margin from both limits, these keep it too. With a margin of 0,
// that says that loads aren't given up on if any times would make them workable.
pub spec fn has_widest_margin(job: Job, loads: [Load]) -> Bool {
  every other: List<Load> {
    every margin: Size {
      if is_retiming(job, loads, other)
          and is_inside(job, other, job.max_age - margin, job.max_uncovered - margin) {
        is_inside(job, loads, job.max_age - margin, job.max_uncovered - margin)
      }
    }
  }
}

// No other times make the oldest load fresher, or the slowest cover quicker, at no cost to the
// other. If every load is placed, there are no times to choose.
pub spec fn has_no_free_gain(job: Job, loads: [Load]) -> Bool {
  are_all_placed(loads) or any age: Int {
    any uncovered: Int { is_tight_at(job, loads, age, uncovered) }
  }
}

pub spec fn is_tight_at(job: Job, loads: [Load], age: Int, uncovered: Int) -> Bool {
  is_inside(job, loads, age, uncovered) and every other: List<Load> {
    if is_retiming(job, loads, other) {
      not is_inside(job, other, age - 1, uncovered)
        and (not has_open_layer(job) or not is_inside(job, other, age, uncovered - 1))
    }
  }
}
