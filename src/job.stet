// The pour that's to be scheduled, in exact whole numbers.

// A volume, in hundredths of the user's unit. The upper bounds here are far beyond any real pour,
// and only keep the arithmetic from overflowing.
pub type Volume = Int where 1 <= it <= 100_000_000

// A volume that may be nothing, such as what a layer still needs.
pub type Remainder = Int where 0 <= it <= 100_000_000

// Hundredths of the user's unit per hour.
pub type Rate = Int where 1 <= it <= 100_000_000
pub type Seconds = Int where 0 <= it <= 60_000_000
pub type PointCount = Int where 1 <= it <= 1_000_000

// Seconds from the job's start, for any time on its first day or up to a million days later.
pub type Instant = Int where -86_400 < it < 86_400 * 1_000_001

// The same, for a time that isn't before the start.
pub type Elapsed = Instant where it >= 0

pub data Truck {
  name: Text,
  capacity: Volume,
  available_from: Elapsed = 0,  // It takes no new load before this.
  is_in_service: Bool = true,
}

// The most that it can take as a new load.
pub fn Truck.room(self) -> Remainder {
  if @is_in_service { @capacity } else { 0 }
}

// A load whose batching has begun, as the dispatcher recorded it. Its truck, layer and point count
// from 0.
pub data Sent { layer: Size, volume: Volume, truck: Size, batch: Instant, progress: Progress }

pub type Progress = on_its_way(due: Instant) | placed(Placing)
pub data Placing { point: Size, unload: Instant, empty: Instant }

pub spec fn sent_volume(loads: [Sent], layer: Int) -> Int {
  loads.sum(sent => if sent.layer == layer { sent.volume } else { 0 })
}

pub type Layers = List<Volume> where it.size > 0
pub type Fleet = List<Truck> where it.size > 0

pub data Job {
  layers: Layers,  // From the bottom up.
  trucks: Fleet,
  batching_rate: Rate,
  unloading_rate: Rate,  // At each point.
  points: PointCount,
  to_site: Seconds,
  to_plant: Seconds,
  max_age: Seconds,
  max_uncovered: Seconds,
  min_load: Volume = 1,  // The least that the plant will batch.
  start: Seconds = 0,    // Since midnight. Every other time is counted from here.
  now: Elapsed = 0,      // No batching or unloading is planned to begin before this.
  sent: List<Sent> = [],
}

pub fn Job.has_truck(self, name: Str) -> Bool { @trucks.any(truck => truck.name == name) }

// Of the trucks in service. It's 0 if there are none.
pub fn Job.largest_capacity(self) -> Remainder {
  claim every truck in @trucks { truck.room() <= result }
  claim any truck in @trucks { truck.room() == result }

  @trucks.map(truck => truck.room()).max() else panic("a job has a truck")
}

// What new loads have to bring to each layer, if anything.
pub fn Job.lacking(self) -> List<Remainder> {
  claim never panics
  claim result.size == @layers.size
  claim every layer, volume in result {
    volume == max(@layers[layer] - sent_volume(@sent, layer), 0)
  }

  var lacking: List<Remainder> = @layers.map(volume => Remainder(volume))
  for sent in @sent {
    if edit lacking.get(sent.layer) is some(volume) { volume = max(volume - sent.volume, 0) }
  }

  lacking
}

// The whole layer above is placed, so nothing that's planned can change when this one is covered.
pub spec fn is_settled(job: Job, layer: Int) -> Bool {
  opaque
  0 <= layer < job.layers.size - 1
    and sent_volume(job.sent, layer + 1) >= job.layers[layer + 1]
    and every sent in job.sent {
      if sent.layer == layer + 1 { sent.progress is :placed(_) }
    }
}

pub fn Job.settled_layers(self) -> Set<Int> {
  claim never panics
  claim every layer in 0..@layers.size { result.has(layer) == is_settled(self, layer) }

  // The search asks for each draft that it times, so a new pour is answered at once.
  var settled = Set<Int>()
  if @sent.is_empty() { return settled }

  var is_placed = @lacking().map(volume => volume == 0)
  for at, sent in @sent {
    invariant every layer, placed in is_placed {
      placed
        == (@lacking()[layer] == 0
          and every done in @sent[..at] { done.layer != layer or done.progress is :placed(_) })
    }

    if sent.progress is :on_its_way(_) and sent.layer < is_placed.size {
      is_placed[sent.layer] = false
    }
  }

  for layer in 0..@layers.size - 1 {
    invariant every other in 0..@layers.size {
      settled.has(other) == (other < layer and is_placed[other + 1])
    }

    if is_placed[layer + 1] { settled.add(layer) }
  }

  settled
}

// No placed load holds the point after this time.
pub spec fn is_vacated(job: Job, point: Int, time: Int) -> Bool {
  every sent in job.sent {
    if sent.progress is :placed(placed) and placed.point == point { placed.empty <= time }
  }
}

// Rounds up to a whole second, so that a timetable never asks for more than the rate allows.
fn seconds_to_move(volume: Volume, rate: Rate) -> Int {
  claim (result - 1) * rate < volume * 3600 <= result * rate

  (volume * 3600).ceil_div(rate)
}

pub fn Job.batching_time(self, volume: Volume) -> Int { seconds_to_move(volume, @batching_rate) }

pub fn Job.unloading_time(self, volume: Volume) -> Int { seconds_to_move(volume, @unloading_rate) }

// When a sent load arrives if it isn't delayed.
pub fn Job.usual_arrival(self, sent: Sent) -> Int {
  sent.batch + @batching_time(sent.volume) + @to_site
}

pub fn Job.has_delayed_load(self) -> Bool {
  @sent.any(sent => sent.progress is :on_its_way(due) and due > @usual_arrival(sent))
}

test seconds_to_move {
  800, 6000      => 480
  800, 3500      => 823
  1, 100_000_000 => 1
}
