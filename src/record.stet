// Checks that the dispatcher's record of the sent loads doesn't contradict itself or the job. It's
// taken as fact otherwise, however fast or small its loads were.
import ./bookings { Booking, Bookings, clashes }
import ./job { Job, Sent, sent_volume }

pub table Fault      | message: Str {
  unknown_truck      | "no truck has exactly that name"
  unknown_layer      | "there is no such layer"
  unknown_point      | "there is no such unloading point"
  overfills_truck    | "its volume is more than its truck holds"
  overfills_layer    | "its volume is more than its layer lacks"
  lower_layer_short  | "a lower layer is still short"
  batch_before_start | "its batch is before start"
  batch_after_now    | "its batch is after now"
  due_too_soon       | "its due is before its batch"
  unload_too_soon    | "its unload isn't after its batch"
  empty_too_soon     | "its empty isn't after its unload"
  unload_after_now   | "its unload is after now"
  point_taken        | "its point has another load at the same time"
  truck_taken        | "its truck has another load at the same time"
  below_unfinished   | "it began to unload before the layer below was finished"
}

pub data WrongLoad { index: Size, fault: Fault }

pub spec fn is_consistent(job: Job) -> Bool {
  opaque
  every at in 0..job.sent.size { is_right(job, at) }
}

// The sent load is right by itself, and beside those before it.
pub spec fn is_right(job: Job, at: Int) -> Bool {
  require 0 <= at < job.sent.size

  sent = job.sent[at]
  is_right_alone(job, sent)
    and sent_volume(job.sent[..at], sent.layer) + sent.volume <= job.layers[sent.layer]
    and (every lower in 0..sent.layer { sent_volume(job.sent[..at], lower) == job.layers[lower] })
    and every earlier in 0..at { is_right_beside(job.sent[earlier], sent) }
}

pub spec fn is_right_alone(job: Job, sent: Sent) -> Bool {
  sent.truck < job.trucks.size
    and sent.layer < job.layers.size
    and sent.volume <= job.trucks[sent.truck].capacity
    and 0 <= sent.batch <= job.now
    and match sent.progress {
      :on_its_way(due) => sent.batch <= due
      :placed(placed) => placed.point < job.points
        and sent.batch < placed.unload < placed.empty
        and placed.unload <= job.now
    }
}

pub spec fn is_right_beside(earlier: Sent, later: Sent) -> Bool {
  (earlier.truck != later.truck
      or is_empty_by(earlier, later.batch)
      or is_empty_by(later, earlier.batch))
    and not shares_point(earlier, later)
    and if later.progress is :placed(placed) and earlier.layer < later.layer {
      is_empty_by(earlier, placed.unload)
    } else {
      true
    }
}

spec fn is_empty_by(sent: Sent, time: Int) -> Bool {
  sent.progress is :placed(placed) and placed.empty <= time
}

spec fn shares_point(one: Sent, other: Sent) -> Bool {
  one.progress is :placed(a)
    and other.progress is :placed(b)
    and a.point == b.point
    and a.unload < b.empty
    and b.unload < a.empty
}

pub fn first_wrong_load(job: Job) -> WrongLoad? {
  claim (result is none) == is_consistent(job)
  claim if result is some(wrong) {
    wrong.index < job.sent.size
      and not is_right(job, wrong.index)
      and every earlier in 0..wrong.index { is_right(job, earlier) }
  }

  var trucks = Bookings(), points = Bookings()
  var layer = 0, poured = 0  // The lowest layer that's short, and what it has had.
  var below_end = 0, latest_end = 0
  for index, sent in job.sent {
    // Every load so far is right, so one that's returned is the first that's wrong.
    invariant every earlier in 0..index { is_right(job, earlier) }
    invariant is_filled_to(job, job.sent[..index], layer, poured)
    invariant is_end_below(job.sent[..index], layer, below_end)
    invariant is_end_below(job.sent[..index], layer + 1, latest_end)
    invariant every earlier in 0..index { job.sent[earlier].layer <= layer }
    invariant every held: Booking {
      trucks.has(held) == any earlier in 0..index { truck_booking(job.sent[earlier]) == held }
    }

    invariant every held: Booking {
      points.has(held) == any earlier in 0..index { point_booking(job.sent[earlier]) == held }
    }

    if own_fault(job, sent) is some(fault) { return WrongLoad { index, fault } }
    if sent.layer > layer { return WrongLoad { index, fault: :lower_layer_short } }
    if sent.layer < layer or sent.volume > job.layers[layer] - poured {
      return WrongLoad { index, fault: :overfills_layer }
    }

    prove every earlier in 0..index {
      trucks.has(truck_booking(job.sent[earlier]))
        and if point_booking(job.sent[earlier]) is some(held) { points.has(held) } else { true }
    }

    if point_booking(sent) is some(wanted) and not points.book(wanted) {
      return WrongLoad { index, fault: :point_taken }
    }

    if not trucks.book(truck_booking(sent)) { return WrongLoad { index, fault: :truck_taken } }
    if sent.progress is :placed(placed) and placed.unload < below_end {
      return WrongLoad { index, fault: :below_unfinished }
    }

    // Its bookings were accepted, so it clashes with no earlier load.
    prove every earlier in 0..index { not shares_point(job.sent[earlier], sent) }
    prove every earlier in 0..index {
      not clashes(truck_booking(job.sent[earlier]), truck_booking(sent))
    }

    latest_end = max(latest_end, end_of(sent))
    poured += sent.volume
    if poured == job.layers[layer] {
      layer += 1
      poured = 0
      below_end = latest_end
    }
  }

  none
}

// The layers below `layer` are full, it has had `poured`, and those above have had nothing.
spec fn is_filled_to(job: Job, loads: [Sent], layer: Int, poured: Int) -> Bool {
  0 <= layer <= job.layers.size
    and 0 <= poured
    and (layer == job.layers.size or poured < job.layers[layer])
    and every other, volume in job.layers {
      sent_volume(loads, other)
        == if other < layer { volume } else if other == layer { poured } else { 0 }
    }
}

// The last of the loads below the layer is empty at `end`, which is 0 if there are none.
spec fn is_end_below(loads: [Sent], layer: Int, end: Int) -> Bool {
  (every sent in loads { sent.layer >= layer or end_of(sent) <= end })
    and (end == 0 or any sent in loads { sent.layer < layer and end_of(sent) == end })
}

// A load on its way keeps its truck, and its layer unfinished, past any time in the record.
fn end_of(sent: Sent) -> Int {
  if sent.progress is :placed(placed) { placed.empty } else { Int.max_value() }
}

fn truck_booking(sent: Sent) -> Booking {
  Booking { owner: sent.truck, start: sent.batch, end: end_of(sent) }
}

fn point_booking(sent: Sent) -> Booking? {
  :placed(placed) = sent.progress else return none
  Booking { owner: placed.point, start: placed.unload, end: placed.empty }
}

fn own_fault(job: Job, sent: Sent) -> Fault? {
  claim (result is none) == is_right_alone(job, sent)

  if sent.truck >= job.trucks.size { return :unknown_truck }
  if sent.layer >= job.layers.size { return :unknown_layer }
  if sent.volume > job.trucks[sent.truck].capacity { return :overfills_truck }
  if sent.batch < 0 { return :batch_before_start }
  if sent.batch > job.now { return :batch_after_now }
  if sent.progress is :on_its_way(due) and due < sent.batch { return :due_too_soon }

  :placed(placed) = sent.progress else return none
  if placed.point >= job.points { return :unknown_point }
  if placed.unload <= sent.batch { return :unload_too_soon }
  if placed.empty <= placed.unload { return :empty_too_soon }
  if placed.unload > job.now { return :unload_after_now }
  none
}

// What the search relies on. Unlike `is_consistent`, it's worded for the record as a whole.
pub spec fn is_bottom_up_record(job: Job) -> Bool {
  (every sent in job.sent { is_right_alone(job, sent) })
    and (every layer, volume in job.layers {
      sent_volume(job.sent, layer) + job.lacking()[layer] == volume
    })
    and (every sent in job.sent {
      every lower in 0..sent.layer { job.lacking()[lower] == 0 }
    })
    and every later in 0..job.sent.size {
      every earlier in 0..later {
        job.sent[earlier].layer <= job.sent[later].layer
          and is_right_beside(job.sent[earlier], job.sent[later])
      }
    }
}

pub proof fn bottom_up_record_is_consistent(job: Job) {
  require is_bottom_up_record(job)
  claim is_consistent(job)
}

pub proof fn is_sent_from_the_bottom_up(job: Job) {
  require is_consistent(job)
  claim is_bottom_up_record(job)

  first_loads_fill_in_order(job, job.sent.size)
}

proof fn first_loads_fill_in_order(job: Job, count: Int) {
  require is_consistent(job), 0 <= count <= job.sent.size
  claim every layer, volume in job.layers { 0 <= sent_volume(job.sent[..count], layer) <= volume }
  claim every at in 0..count {
    every lower in 0..job.sent[at].layer {
      lower < job.layers.size and sent_volume(job.sent[..count], lower) == job.layers[lower]
    }
  }

  claim every later in 0..count {
    every earlier in 0..later { job.sent[earlier].layer <= job.sent[later].layer }
  }

  decreases count

  if count > 0 { first_loads_fill_in_order(job, count - 1) }
}
