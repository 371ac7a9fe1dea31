// Cuts the layers into loads and gives each a truck and a point, by a dispatcher's rules of thumb.
import ./bisect
import ./board { Board, Outset, Time, Trip, least_age, useful_points }
import ./drafts {
  can_follow, can_stay_fresh_up_to, has_no_load_over, is_allowed, is_draft, is_draft_of_layers,
  is_in_layer_order, is_start_of_draft, volume_for,
}
import ./job { Job, PointCount, Remainder, Volume }
import ./refusal { suits_min_load }
import ./split { LoadRange, most_loads }
import ./timing { Limits, Lineup }

// Far beyond any real pour. It keeps a slip in the units from using up the machine's memory.
pub const max_loads = 1_000_000

pub fn max_new_loads(job: Job) -> Int { max_loads - job.sent.size }

pub type Sizing =
  | full  // Fill each truck, and leave the remainder to the layer's last one.
  | even  // Share each layer out, so that all the points finish it together.

// Which truck goes, if several are back in time.
pub type Priority =
  | largest     // The one that carries most of what's wanted, which takes the fewest loads.
  | first_back  // They all take turns, so a slow plant can work ahead into the whole fleet.

// Which trucks have to be able to finish the layer after each load.
pub type Finishers =
  | large  // The largest. That allows the fullest loads, but the layer may have to wait for one.
  | small  // The smallest that could before it, so that none loses its turn.

pub data Rule { sizing: Sizing, priority: Priority, finishers: Finishers = :large }

pub const fullest_rule = Rule { sizing: :full, priority: :largest }

// In order of preference, with the fullest trucks first.
const basic_rules: List<Rule> = [
  fullest_rule,
  Rule { sizing: :full, priority: :first_back },
  Rule { sizing: :even, priority: :largest },
  Rule { sizing: :even, priority: :first_back },
]

// The rules that are worth trying for this job, in order of preference.
pub fn rules(job: Job) -> List<Rule> {
  claim never panics
  claim result.size > 0 and result[0] == fullest_rule

  // Loads of up to this much can split any layer, so the finishers make no difference.
  if job.trucks.all(truck => not truck.is_in_service or truck.capacity >= 2 * job.min_load - 1) {
    return basic_rules
  }

  basic_rules + basic_rules.map(rule => Rule { ..rule, finishers: :small })
}

const wait_percents: List<u16> = [0, 25, 50, 100, 200, 400]

// The outsets with shared points that are worth trying. Each gives the loads on their way other
// points than `usual` and the rest do.
pub fn sharing_outsets(usual: Outset) -> List<Outset> {
  claim never panics except [Time.plus]
  claim every outset in result { outset.job == usual.job }

  job = usual.job
  var outsets = List<Outset>()
  if job.points == 1 or not job.has_delayed_load() { return outsets }

  for wait_percent in wait_percents {
    outset = Outset(job, :sharing(wait_percent))
    if outset.sent == usual.sent or outsets.any(tried => tried.sent == outset.sent) { continue }
    outsets.push(outset)
  }

  outsets
}

// The largest load that the trucks and the layers allow. It's 0 if nothing is lacking.
pub fn largest_load(job: Job) -> Remainder {
  min(job.largest_capacity(), job.lacking().max() else panic("a job has a layer"))
}

// The largest load that a layer can really be given, since it has to leave enough for the others.
// It's none if nothing is lacking.
pub fn fullest_load(job: Job) -> Volume? {
  proved require suits_min_load(job)
  claim match result {
    some(fullest) => fills_trucks(job, fullest_rule, fullest)
    none => every volume in job.lacking() { volume == 0 }
  }

  lacking = job.lacking()
  if lacking.all(volume => volume == 0) { return none }

  range = LoadRange { least: job.min_load, most: job.largest_capacity() }
  prove every volume in lacking { range.can_split(volume) } by {
    split.can_split_is_exact(range, volume)
  }

  loads = lacking.map(volume => {
    if volume == 0 { return 0 }
    Int(range.largest_load(volume, range.most) else panic("it can be split"))
  })

  fullest: Volume = loads.max() else panic("a job has a layer")
  prove every at, volume in lacking {
    LoadRange { ..range, most: fullest }.can_split(volume)
      and (most_full_loads(job, fullest, volume) - 1) * smallest_capacity(job) <= volume
  } by {
    prove loads[at] <= fullest
    if volume > 0 {
      split.capped_at_largest(range, volume, fullest, smallest_capacity(job))
    }
  }

  fullest
}

// The largest load that can meet the age limit, or none if even the smallest can't.
pub fn largest_fresh_load(job: Job) -> Volume? {
  stale = bisect.least(1, largest_load(job) + 1, volume => least_age(job, volume) > job.max_age)
  if stale > job.min_load { stale - 1 } else { none }
}

// Even if each layer ended with a part load, the rest of `max_loads` in the smallest truck wouldn't
// carry what's lacking.
pub spec fn is_huge(job: Job) -> Bool {
  (max_new_loads(job) - job.layers.size) * smallest_capacity(job) < job.lacking().sum()
}

// Of the trucks in service.
spec fn smallest_capacity(job: Job) -> Volume {
  opaque

  claim every truck in job.trucks {
    if truck.is_in_service { result <= truck.capacity }
  }

  job.trucks.filter(truck => truck.is_in_service).map(truck => truck.capacity).min() else 1
}

// Each layer can be split, and takes no more loads than if all but one filled the smallest truck.
pub spec fn fills_trucks(job: Job, rule: Rule, max_load: Volume) -> Bool {
  rule.sizing is :full
    and rule.finishers is :large
    and max_load <= job.largest_capacity()
    and every volume in job.lacking() {
      LoadRange { least: job.min_load, most: max_load }.can_split(volume)
        and (most_full_loads(job, max_load, volume) - 1) * smallest_capacity(job) <= volume
    }
}

spec fn most_full_loads(job: Job, max_load: Volume, volume: Int) -> Int {
  most_loads(volume, job.min_load, min(smallest_capacity(job), max_load))
}

// What the drafts of one search share: their outset, their largest load, and the age that a load
// may reach, which is enough for the largest.
pub type Drafter {
  pub readonly outset: read Outset,
  pub readonly max_load: Volume,
  pub readonly max_age: Int,
}
  claim @outset.job.sent.size <= max_loads
  claim can_stay_fresh_up_to(@outset.job, @max_load, @max_age)

pub fn Drafter.new(outset: Outset, max_load: Volume, max_age: Int) -> Drafter {
  require least_age(outset.job, max_load) <= max_age
  proved require outset.job.sent.size <= max_loads
  claim never panics
  claim result.outset == outset and result.max_load == max_load and result.max_age == max_age

  proof drafts.smaller_loads_stay_fresh(outset.job, max_load, max_age)
  Drafter { outset, max_load, max_age }
}

pub fn Drafter.job(self) -> read Job { @outset.job }

// The trips are a whole draft, with no load that's too large or has to get too old.
pub spec fn Drafter.allows(self, trips: [Trip]) -> Bool {
  is_draft(@job(), trips, @max_age) and has_no_load_over(trips, @max_load)
}

// The same, and there aren't too many of them.
pub spec fn Drafter.accepts(self, trips: [Trip]) -> Bool {
  @allows(trips) and trips.size <= max_new_loads(@job())
}

// The limits have its age, and one for each layer but the top.
pub spec fn Drafter.can_time_to(self, limits: Limits) -> Bool {
  limits.max_age == @max_age and limits.max_uncovered.size == @job().layers.size - 1
}

pub fn Drafter.lineup(self, trips: [Trip]) -> Lineup {
  from self
  proved require is_draft(@job(), trips, @max_age)

  Lineup(@outset, trips, @max_age)
}

// The new loads. Returns none if the pour would take more than `max_loads`, or if what a layer
// lacks can't be split into loads from the job's smallest up to `max_load`.
pub fn Drafter.draft(self, rule: Rule) -> List<Trip>? {
  claim if result is none and fills_trucks(@job(), rule, @max_load) { is_huge(@job()) }
  claim never panics except [Time.plus, Time.minus]
  claim if result is some(trips) { @accepts(trips) }

  @complete([], @job().layers.size - 1, rule)
}

// The same, but it goes on from the trips in `start`, and stops once `last_layer` is full.
pub fn Drafter.complete(self, start: [Trip], last_layer: Size, rule: Rule) -> List<Trip>? {
  proved require last_layer < @job().layers.size
  proved require is_start_of_draft(@job(), start, @max_age), has_no_load_over(start, @max_load)
  claim if result is none and start.is_empty() and fills_trucks(@job(), rule, @max_load) {
    is_huge(@job())
  }

  claim never panics except [Time.plus, Time.minus]
  claim if result is some(trips) { trips.size <= max_new_loads(@job()) }
  claim if result is some(trips) {
    is_draft_of_layers(@job(), trips, @max_age, last_layer + 1)
      and has_no_load_over(trips, @max_load)
  }

  job = @job()
  (max_load, max_age) = (@max_load, @max_age)
  range = LoadRange { least: job.min_load, most: max_load }
  busy_points = min(job.points, job.trucks.count(truck => truck.is_in_service))
  lacking = job.lacking()
  var board = @outset.board(max_age), trips = List<Trip>()
  for layer in 0..last_layer + 1 {
    invariant board.is_for(job)
      and board.max_age == max_age
      and every upper in layer..lacking.size { lacking[upper] == 0 or board.layer <= upper }
    invariant if start.is_empty() and fills_trucks(job, rule, max_load) {
      (trips.size - layer) * smallest_capacity(job) <= lacking[..layer].sum()
    }

    var left: Int = lacking[layer], sent = 0
    while left > 0 {
      invariant board.is_for(job)
        and board.max_age == max_age
        and every upper in layer..lacking.size { lacking[upper] == 0 or board.layer <= upper }
      invariant has_no_load_over(trips, max_load) and trips.size <= max_new_loads(job)
      invariant every done in trips { is_allowed(job, done, max_age) and done.layer <= layer }
      invariant if start.is_empty() and fills_trucks(job, rule, max_load) {
        (trips.size + most_full_loads(job, max_load, left) - layer - 1) * smallest_capacity(job)
          <= lacking[..layer + 1].sum()
      }

      invariant if start.is_empty() and fills_trucks(job, rule, max_load) {
        left >= 0 and range.can_split(left)
      }

      invariant is_in_layer_order(trips) and 0 <= sent <= trips.size
      invariant every below in 0..layer { volume_for(trips, below) == lacking[below] }
      invariant left >= 0 and volume_for(trips, layer) + left == lacking[layer]
      invariant trips.size > start.size or trips == start[..trips.size]

      if trips.size == max_new_loads(job) or busy_points == 0 or not range.can_split(left) {
        return none
      }

      trip = start.get(trips.size) else try next_trip(
        job,
        board,
        rule.priority,
        layer,
        finishing_range(job, rule.finishers, range, left),
        left,
        wanted_volume(job, rule.sizing, left, sent, max_load, busy_points),
      )
      prove if start.is_empty() and fills_trucks(job, rule, max_load) {
        most_full_loads(job, max_load, left - trip.volume) < most_full_loads(job, max_load, left)
      } by {
        room = min(min(left, max_load), job.trucks[trip.truck].capacity)
        split.one_load_fewer(range, left, room, min(smallest_capacity(job), max_load))
      }

      prove can_follow(job, trips, trip, max_age)
      _ = board.send(job, trip)
      trips.push(trip)
      left -= trip.volume
      sent += 1
    }
  }

  trips
}

// For a layer that has had `sent` loads and still needs `left`, if the trucks can keep this many
// points busy.
fn wanted_volume(
  job: Job,
  sizing: Sizing,
  left: Volume,
  sent: Size,
  max_load: Volume,
  points: PointCount,
) -> Volume {
  proved require job.min_load <= left
  claim result <= min(left, max_load)

  match sizing {
    :full => min(left, max_load)
    :even => {
      layer_loads = (sent + left.ceil_div(max_load)).round_up(points)
      shares = min(layer_loads - sent, left / job.min_load)
      min(left.ceil_div(shares), max_load)
    }
  }
}

// Narrows the range to the loads that the finishers can carry.
fn finishing_range(job: Job, finishers: Finishers, range: LoadRange, left: Volume) -> LoadRange {
  proved require range.can_split(left)
  claim never panics
  claim result.can_split(left) and result.least == range.least and result.most <= range.most
  claim finishers is :small or result == range

  if finishers is :large { return range }

  var narrowest = range
  for truck in job.trucks {
    if not truck.is_in_service { continue }
    narrower = LoadRange { ..range, most: truck.capacity }
    if narrower.most < narrowest.most and narrower.can_split(left) { narrowest = narrower }
  }

  narrowest
}

// Carries as much of what's wanted as leaves a remainder that the range can split.
fn next_trip(
  job: Job,
  board: Board,
  priority: Priority,
  layer: Size,
  range: LoadRange,
  left: Volume,
  wanted: Volume,
) -> Trip? {
  proved require board.is_for(job), range.can_split(left)
  claim never panics
  claim if result is some(trip) {
    trip.layer == layer
      and trip.point < useful_points(job)
      and trip.truck < job.trucks.size
      and job.trucks[trip.truck].is_in_service
      and range.largest_load(left, min(wanted, job.trucks[trip.truck].capacity)) == trip.volume
  }

  claim if range.most <= job.largest_capacity() and wanted >= min(left, range.most) {
    result is not none
  }

  useful = LoadRange {
    least: range.smallest_load(left),
    most: try range.largest_load(left, wanted),
  }

  truck = try choose_truck(job, board, priority, useful)
  volume = try range.largest_load(left, min(wanted, job.trucks[truck].capacity))
  Trip { layer, volume, truck, point: board.first_free_point() }
}

// Of the trucks that are back in time, the one with priority, and then the one that has stood
// longest. If none is in time, the first one back. A truck must have room for a useful load.
fn choose_truck(job: Job, board: Board, priority: Priority, useful: LoadRange) -> Size? {
  proved require board.is_for(job)
  claim never panics
  claim match result {
    some(index) => index < job.trucks.size and job.trucks[index].room() >= useful.least
    none => every truck in job.trucks { truck.room() < useful.least }
  }

  needed_at = board.needs_truck_at(job, useful.most)
  var best = try job.trucks.find_where(truck => truck.room() >= useful.least)
  var best_rank = (Int.max_value(), 0, 0)
  for index, truck in job.trucks {
    back = board.back_at(index)
    rank = match priority {
      :largest => (max(back, needed_at), -min(truck.capacity, useful.most), back)
      :first_back => (back, 0, 0)
    }

    if rank < best_rank and truck.room() >= useful.least {
      best = index
      best_rank = rank
    }
  }

  best
}
