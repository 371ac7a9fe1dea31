// The random changes that a draft is reworked by. Each keeps every layer's volume.
import random { Rng }
import ./board { Time, Trip }
import ./dispatch { Drafter, Rule, max_loads }
import ./drafts {
  has_no_load_over, has_same_loads, is_allowed, is_in_layer_order, is_layer_range,
  is_start_of_draft,
}
import ./job { Job, Volume }
import ./split { LoadRange }

pub type Change =
  | within(Size)  // One small change to this layer's trips.
  // A fresh draft, by any rule, of a run of layers that includes the one that covers this. The rule
  // that suited the worst layer may not suit them.
  | around(Size)

pub spec fn Change.is_for(self, job: Job) -> Bool {
  match self {
    :within(layer) => layer < job.layers.size
    :around(layer) => layer + 1 < job.layers.size
  }
}

// Returns false if the change that it drew can't be made, and then leaves the trips as they were.
pub fn Change.make(self, drafter: Drafter, edit trips: List<Trip>, edit rng: Rng) -> Bool {
  proved require @is_for(drafter.job()), drafter.accepts(trips)
  claim never panics except [Time.plus, Time.minus]
  claim drafter.allows(trips)
  claim result or trips == old trips

  match self {
    :within(layer) => change_layer(drafter, edit trips, layer, edit rng)
    :around(layer) => {
      (kept, _) = layer_range(trips, rng.between(0, layer + 1))
      last_layer = rng.between(layer + 1, drafter.job().layers.size - 1)
      rules = dispatch.rules(drafter.job())
      redraft(drafter, edit trips, copy trips[..kept], last_layer, rules, edit rng)
    }
  }
}

type LayerChange = move_volume | add_load | change_truck | swap_loads | restart

fn change_layer(drafter: Drafter, edit trips: List<Trip>, layer: Size, edit rng: Rng) -> Bool {
  proved require layer < drafter.job().layers.size, drafter.accepts(trips)
  claim never panics except [Time.plus, Time.minus]
  claim drafter.allows(trips)
  claim result or trips == old trips

  job = drafter.job()
  (first, end) = layer_range(trips, layer)
  if first == end { return false }  // The whole layer has been sent.
  from = rng.between(first, end - 1)
  to = rng.between(first, end - 1)
  truck = rng.below(job.trucks.size)
  truck_room = min(job.trucks[truck].room(), drafter.max_load)
  volume = trips[from].volume

  // Without a floor, the search sends trucks out with a bucketful to gain a second.
  smallest = max(drafter.max_load.ceil_div(10), job.min_load)

  match LayerChange.all[rng.below(LayerChange.all.size)] {
    :move_volume => {
      room = min(job.trucks[trips[to].truck].capacity, drafter.max_load) - trips[to].volume
      if from == to or room == 0 { return false }
      moved = choose_amount(min(room, volume), edit rng)
      if 0 < volume - moved < smallest { return false }
      trips[to].volume += moved
      if moved == volume { _ = trips.remove(from) } else { trips[from].volume -= moved }
    }
    :add_load => {
      most = min(truck_room, volume - smallest)
      if most < smallest { return false }
      moved = rng.between(smallest, most)
      trips[from].volume -= moved
      trips.insert(to + rng.below(2), Trip { ..trips[from], volume: moved, truck })
    }
    :change_truck => {
      is_same_size = job.trucks[truck].capacity == job.trucks[trips[from].truck].capacity
      if is_same_size or volume > truck_room { return false }
      trips[from].truck = truck
    }
    :swap_loads => {
      if from == to { return false }
      trips.swap(from, to)
    }
    // Some gains need many changes at once, so this sends another truck and redrafts from there.
    :restart => {
      if truck_room == 0 { return false }
      left = total_volume(trips[from..end])
      proof drafts.range_volume(trips, layer, first, end, from)
      prove job.min_load <= volume <= left <= job.lacking()[layer]
      range = LoadRange { least: job.min_load, most: drafter.max_load }
      carried = range.largest_load(left, truck_room) else return false
      start = trips[..from] + [Trip { ..trips[from], volume: carried, truck }]
      proof drafts.restarted(job, trips, drafter.max_age, from, start[from])
      last_layer = min(layer + rng.below(3), job.layers.size - 1)
      rules = dispatch.rules(job).filter(rule => rule.priority is :largest)
      return redraft(drafter, edit trips, start, last_layer, rules, edit rng)
    }
  }

  true
}

// One of the rules goes on from `start` until `last_layer` is full, and the layers above keep their
// trips.
fn redraft(
  drafter: Drafter,
  edit trips: List<Trip>,
  start: [Trip],
  last_layer: Size,
  rules: [Rule],
  edit rng: Rng,
) -> Bool {
  proved require last_layer < drafter.job().layers.size, rules.size > 0, drafter.allows(trips)
  proved require is_start_of_draft(drafter.job(), start, drafter.max_age)
  proved require has_no_load_over(start, drafter.max_load)
  claim never panics except [Time.plus, Time.minus]
  claim drafter.allows(trips)
  claim result or trips == old trips

  lower = drafter.complete(start, last_layer, rules[rng.below(rules.size)]) else return false
  (_, rest) = layer_range(trips, last_layer)

  // Each part has whole layers, so together they're a draft.
  proof drafts.joined_at_layer(
    drafter.job(),
    lower,
    trips,
    drafter.max_age,
    last_layer + 1,
    rest,
    drafter.job().layers.size,
  )
  trips = lower + trips[rest..]
  true
}

// Where a layer's trips begin, and where the next layer's do.
pub fn layer_range(trips: [Trip], layer: Size) -> (Size, Size) {
  proved require is_in_layer_order(trips)
  claim is_layer_range(trips, layer, result.0, result.1)

  (
    trips.partition_point(trip => trip.layer < layer),
    trips.partition_point(trip => trip.layer <= layer),
  )
}

fn total_volume(trips: [Trip]) -> Int {
  proved require trips.size <= max_loads
  claim never panics
  claim result == trips.sum(trip => Int(trip.volume))

  trips.sum(trip => Int(trip.volume))
}

// From 1 to `most`: all of it, a large part or a small part.
fn choose_amount(most: Volume, edit rng: Rng) -> Int {
  claim never panics
  claim 1 <= result <= most

  match rng.below(3) {
    0 => most
    1 => rng.between(1, most)
    else => rng.between(1, most.ceil_div(10))
  }
}

// A change upsets the trucks' rotation. This gives each trip the first free point, and the first
// truck back among those of the size that it had.
pub fn reassign(drafter: Drafter, edit trips: [Trip]) {
  proved require drafter.allows(trips)
  claim never panics except [Time.plus, Time.minus]
  claim drafter.allows(trips) and has_same_loads(trips, old trips)

  job = drafter.job()
  var board = drafter.outset.board(drafter.max_age)
  for at, edit trip in trips {
    invariant every later in at..trips.size { board.layer <= trips[later].layer }
    invariant every each in trips { is_allowed(job, each, drafter.max_age) }

    capacity = job.trucks[trip.truck].capacity
    for index, truck in job.trucks {
      is_sooner = (board.back_at(index), index) < (board.back_at(trip.truck), Int(trip.truck))
      if truck.room() == capacity and is_sooner { trip.truck = index }
    }

    trip.point = board.first_free_point()
    _ = board.send(job, trip)
  }
}
