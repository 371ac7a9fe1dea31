// Cuts the layers into loads and gives each a truck and a point, by a dispatcher's rules of thumb.
import ./bisect
import ./board { Board, Trip, least_age, useful_points }
import ./job { Job, Volume }

// Far beyond any real pour. It keeps a slip in the units from using up the machine's memory.
pub const max_loads = 1_000_000

pub type Sizing =
  | full  // Fill each truck, and leave the remainder to the layer's last one.
  | even  // Share each layer out, so that all the points finish it together.

// The largest load that the trucks and the layers allow.
pub fn largest_load(job: Job) -> Volume {
  capacity = job.trucks.map(truck => truck.capacity).max() else panic("a job has a truck")
  min(capacity, job.layers.max() else panic("a job has a layer"))
}

// The largest load that can also meet the age limit, or none if no load can.
pub fn largest_fresh_load(job: Job) -> Volume? {
  stale = bisect.least(1, largest_load(job) + 1, volume => least_age(job, volume) > job.max_age)
  Volume.of(stale - 1)
}

// Returns none if the pour would take more than `max_loads`.
pub fn draft(job: Job, sizing: Sizing, max_load: Volume, max_age: Int) -> List<Trip>? {
  complete(job, [], job.layers.size - 1, sizing, max_load, max_age)
}

// The same, but it goes on from the trips in `start`, and stops once `last_layer` is full.
pub fn complete(
  job: Job,
  start: [Trip],
  last_layer: Size,
  sizing: Sizing,
  max_load: Volume,
  max_age: Int,
) -> List<Trip>? {
  var board = Board(job, max_age), trips = List<Trip>()
  for layer in 0..=last_layer {
    var left: Int = job.layers[layer], sent = 0
    while left > 0 {
      if trips.size == max_loads { return none }
      trip = start.get(trips.size)
        else next_trip(job, board, layer, wanted_volume(job, sizing, left, sent, max_load))
      _ = board.send(job, trip)
      trips.push(trip)
      left -= trip.volume
      sent += 1
    }
  }

  trips
}

// For a layer that has had `sent` loads and still needs `left`.
fn wanted_volume(job: Job, sizing: Sizing, left: Volume, sent: Size, max_load: Volume) -> Volume {
  match sizing {
    :full => min(left, max_load)
    :even => {
      layer_loads = (sent + left.ceil_div(max_load)).round_up(useful_points(job))
      left.ceil_div(layer_loads - sent)
    }
  }
}

fn next_trip(job: Job, board: Board, layer: Size, wanted: Volume) -> Trip {
  truck = choose_truck(job, board, wanted)
  volume = min(wanted, job.trucks[truck].capacity)
  Trip { layer, volume, truck, point: board.first_free_point() }
}

// Of the trucks that are back in time, the one that carries most of what's wanted, and then the
// one that has stood longest. If none is in time, the first one back.
fn choose_truck(job: Job, board: Board, wanted: Volume) -> Size {
  needed_at = board.needs_truck_at(job, wanted)
  var best = 0, best_rank = (Int.max_value(), 0, 0)
  for index, truck in job.trucks {
    back = board.back_at(index)
    rank = (max(back, needed_at), -min(truck.capacity, wanted), back)
    if rank < best_rank {
      best = index
      best_rank = rank
    }
  }

  best
}
