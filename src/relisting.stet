// Other orders for the loads on their way. The search unloads them as they're listed, so it's given
// the same pour with another listing, and its loads are then put back in the dispatcher's.
import ./job { Job, Sent }
import ./margins { is_well_timed }
import ./record { is_consistent }
import ./verdict { Verdict }

// It has the index of each sent load once, lowest layer first.
pub spec fn is_order(job: Job, order: [Int]) -> Bool {
  order.size == job.sent.size
    and is_permutation(order, range_list(0, job.sent.size))
    and (every index in order { 0 <= index < job.sent.size })
    and every later in 0..order.size {
      every earlier in 0..later {
        job.sent[order[earlier]].layer <= job.sent[order[later]].layer
      }
    }
}

// Ties stay as listed, or go by the other time. Those last two are what the first two come to if
// the dispatcher has already sorted the list, so sorting it can never do better.
type Priority = oldest | first_to_arrive | oldest_then_arrival | first_to_arrive_then_age

fn rank(job: Job, sent: Sent, priority: Priority) -> (Int, Int, Int) {
  :on_its_way(due) = sent.progress else return (sent.layer, 0, 0)
  arrival = max(job.usual_arrival(sent), due)
  match priority {
    :oldest => (sent.layer, sent.batch, 0)
    :first_to_arrive => (sent.layer, arrival, 0)
    :oldest_then_arrival => (sent.layer, sent.batch, arrival)
    :first_to_arrive_then_age => (sent.layer, arrival, sent.batch)
  }
}

// The orders that are worth trying besides the one listed.
pub fn other_orders(job: Job) -> List<List<Int>> {
  claim never panics
  claim every order in result { is_order(job, order) }

  listed = List.filled_by(job.sent.size, index => Int(index))
  var orders = List<List<Int>>(), tried: List<List<Int>> = [on_their_way(job, listed)]
  for priority in Priority.all {
    order = listed.sorted_by(index => rank(job, job.sent[index], priority))
    turns = on_their_way(job, order)
    if tried.has(turns) { continue }
    tried.push(turns)
    orders.push(order)
  }

  orders
}

fn on_their_way(job: Job, order: [Int]) -> List<Int> {
  order.filter(index => job.sent[index].progress is :on_its_way(_))
}

pub fn relisted(job: Job, order: [Int]) -> Job {
  Job { ..job, sent: order.map(index => job.sent[index]) }
}

// The timetable that was found for the relisted job, as one for the job itself.
pub fn as_listed(job: Job, order: [Int], found: Verdict) -> Verdict {
  proved require is_consistent(job), is_order(job, order), found.job == relisted(job, order)
  proved require is_well_timed(found)
  claim never panics
  claim result.job == job and result.loads.size == found.loads.size and is_well_timed(result)

  var loads = found.loads
  for turn, index in order { loads[index] = found.loads[turn] }
  Verdict(job, loads)
}
