// Other orders for the loads on their way. The search unloads them as they're listed, so it's given
// the same pour with another listing, and its loads are then put back in the dispatcher's.
part proofs/relisting

import ./drafts { keeps_to_useful_points }
import ./job { Job, Sent, is_settled, sent_volume }
import ./margins { has_counterpart, is_among, is_retiming, is_well_timed }
import ./record { is_consistent, is_right_beside }
import ./refusal { suits_min_load }
import ./timetable { Load, is_one_at_a_time, is_sound, keeps_record, volume_in }
import ./verdict { Verdict }

// It has the index of each sent load once, lowest layer first.
pub spec fn is_order(job: Job, order: [Int]) -> Bool {
  order.size == job.sent.size
    and is_permutation(order, range_list(0, job.sent.size))
    and (every index in order { 0 <= index < job.sent.size })
    and every later in 0..order.size {
      every earlier in 0..later {
        job.sent[order[earlier]].layer <= job.sent[order[later]].layer
      }
    }
}

// Ties stay as listed, or go by the other time. Those last two are what the first two come to if
// the dispatcher has already sorted the list, so sorting it can never do better.
type Priority = oldest | first_to_arrive | oldest_then_arrival | first_to_arrive_then_age

fn rank(job: Job, sent: Sent, priority: Priority) -> (Int, Int, Int) {
  claim result.0 == sent.layer

  :on_its_way(due) = sent.progress else return (sent.layer, 0, 0)
  arrival = max(job.usual_arrival(sent), due)
  match priority {
    :oldest => (sent.layer, sent.batch, 0)
    :first_to_arrive => (sent.layer, arrival, 0)
    :oldest_then_arrival => (sent.layer, sent.batch, arrival)
    :first_to_arrive_then_age => (sent.layer, arrival, sent.batch)
  }
}

// The orders that are worth trying besides the one listed.
pub fn other_orders(job: Job) -> List<List<Int>> {
  claim never panics
  claim every order in result { is_order(job, order) }

  listed = List.filled_by(job.sent.size, index => Int(index))
  var orders = List<List<Int>>(), tried: List<List<Int>> = [on_their_way(job, listed)]
  for priority in Priority.all {
    order = order_by(job, priority)
    turns = on_their_way(job, order)
    if tried.has(turns) { continue }
    tried.push(turns)
    orders.push(order)
  }

  orders
}

fn order_by(job: Job, priority: Priority) -> List<Int> {
  claim never panics
  claim is_order(job, result)

  listed = List.filled_by(job.sent.size, index => Int(index))
  listed.sorted_by(index => rank(job, job.sent[index], priority))
}

// The order in which a timetable unloads the sent loads.
pub fn unloading_order(job: Job, loads: [Load]) -> List<Int> {
  proved require job.sent.size <= loads.size
  claim never panics
  claim is_order(job, result)

  listed = List.filled_by(job.sent.size, index => Int(index))
  listed.sorted_by(index => (job.sent[index].layer, loads[index].unload_start))
}

fn on_their_way(job: Job, order: [Int]) -> List<Int> {
  order.filter(index => job.sent[index].progress is :on_its_way(_))
}

pub spec fn is_relisting(job: Job, order: [Int], other: Job) -> Bool {
  other == Job { ..job, sent: other.sent }
    and other.sent.size == order.size
    and every turn, index in order { job.sent.get(index) == other.sent[turn] }
}

pub fn relisted(job: Job, order: [Int]) -> Job {
  proved require is_consistent(job), suits_min_load(job), is_order(job, order)
  claim never panics
  claim is_relisting(job, order, result) and is_consistent(result) and suits_min_load(result)

  other = Job { ..job, sent: order.map(index => job.sent[index]) }
  proof relisting_keeps_needs(job, order, other)
  other
}

// The timetable that was found for the relisted job, as one for the job itself.
pub fn as_listed(job: Job, order: [Int], found: Verdict) -> Verdict {
  proved require is_consistent(job), is_order(job, order), is_relisting(job, order, found.job)
  proved require is_well_timed(found.job, found.loads)
  claim never panics
  claim result.job == job and result.loads.size == found.loads.size
  claim is_well_timed(job, result.loads)
  claim if keeps_to_useful_points(found.job, found.loads) {
    keeps_to_useful_points(job, result.loads)
  }

  var loads = found.loads
  proof each_load_has_one_turn(job, order)
  for turn, index in order {
    invariant every done in 0..turn { loads[order[done]] == found.loads[done] }
    invariant every at in order.size..loads.size { loads[at] == found.loads[at] }

    loads[index] = found.loads[turn]
  }

  proof answer_carries_over(job, order, found.job, found.loads, loads)
  Verdict(job, loads)
}
