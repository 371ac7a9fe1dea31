// The dispatcher's board: when the plant, each truck and each point will next be free, as loads
// are sent out one after another.
import ./drafts { has_no_delay, is_allowed, is_run_of, is_trip_of }
import ./job { Instant, Job, Sent, Volume, is_vacated }
import ./record { is_consistent, is_right_alone }
import ./timetable { Load, is_as_recorded, is_clear_of, is_laid_after }

// A load that has no times yet.
pub data Trip { layer: Size, volume: Volume, truck: Size, point: Size }

pub fn Trip.of(load: Load) -> Trip {
  Trip { layer: load.layer, volume: load.volume, truck: load.truck, point: load.point }
}

// `held_by` is the layer whose delayed start makes this time as late as it is, if there is one.
pub data Time { at: Int = 0, held_by: Size? = none }

pub spec fn Time.is_for(self, job: Job) -> Bool {
  @at >= 0 and if @held_by is some(layer) { layer < job.layers.size } else { true }
}

pub fn Time.plus(self, seconds: Int) -> Time { Time { ..self, at: @at + seconds } }

pub fn Time.minus(self, seconds: Int) -> Time { Time { ..self, at: @at - seconds } }

fn later(a: Time, b: Time) -> Time {
  if b.at > a.at { b } else { a }
}

// By how much some other timing of the same trips starts each layer after its hold.
pub spec data Slack { by_layer: List<Int> }

// The least that this time can be in that other timing, since it's a fixed wait after a hold.
pub spec fn Time.under(self, slack: Slack) -> Int {
  @at + if @held_by is some(layer) { slack.by_layer.get(layer) else 0 } else { 0 }
}

pub type Board {
  pub readonly max_age: Int,
  plant_free: Time,
  truck_free: List<Time>,
  point_free: List<Time>,
  pub readonly layer: Size = 0,
  below_end: Time = Time {},
  pub readonly layer_end: Time = Time {},
}
  claim @point_free.size > 0
  claim @plant_free.at >= 0 and 0 <= @below_end.at <= @layer_end.at

// Points beyond one for each truck could never all be busy.
pub fn useful_points(job: Job) -> Size { min(job.points, job.trucks.size) }

pub spec fn Board.is_for(self, job: Job) -> Bool {
  @truck_free.size == job.trucks.size
    and @point_free.size == useful_points(job)
    and @plant_free.is_for(job)
    and @plant_free.at >= job.now
    and @below_end.is_for(job)
    and @layer_end.is_for(job)
    and (every truck, time in @truck_free {
      time.is_for(job) and time.at >= job.trucks[truck].available_from
    })
    and every point, time in @point_free { time.is_for(job) and is_vacated(job, point, time.at) }
}

// Whatever is sent from now on will keep out of this load's way.
pub spec fn Board.is_past(self, done: Load) -> Bool {
  done.batch_end <= @plant_free.at
    and done.truck < @truck_free.size
    and done.back <= @truck_free[done.truck].at
    and (done.status is :placed
      or (done.point < @point_free.size and done.unload_end <= @point_free[done.point].at))
    and done.unload_end <= @layer_end.at
    and (done.layer == @layer or (done.layer < @layer and done.unload_end <= @below_end.at))
}

// Nothing on the board would hold up this load of another timing.
pub spec fn Board.is_ready_for(self, rival: Load, slack: Slack) -> Bool {
  (rival.status is not :new
      or (@plant_free.under(slack) <= rival.batch_start
        and rival.truck < @truck_free.size
        and @truck_free[rival.truck].under(slack) <= rival.batch_start))
    and (rival.status is :placed
      or (rival.point < @point_free.size
        and @point_free[rival.point].under(slack) <= rival.unload_start))
    and @below_end.under(slack) <= rival.unload_start
    and (rival.layer == @layer
      or (rival.layer > @layer and @layer_end.under(slack) <= rival.unload_start))
}

// Placed loads hold their points from the outset, since they may be listed after one on its way.
pub fn Board.new(job: Job, max_age: Int) -> Board {
  claim never panics
  claim result.is_for(job) and result.max_age == max_age
  claim result.layer == 0 and result.layer_end == Time {}
  claim every slack: Slack {
    every trip: Trip {
      every rival: Load {
        if is_run_of(job, trip, rival)
            and (rival.status is :placed or trip.point < useful_points(job)) {
          result.is_ready_for(rival, slack)
        }
      }
    }
  }

  var point_free = List.filled(useful_points(job), Time {})
  for sent in job.sent {
    if sent.progress is :placed(placed) and placed.point < point_free.size {
      point_free[placed.point] = later(point_free[placed.point], Time { at: placed.empty })
    }
  }

  Board {
    max_age,
    plant_free: Time { at: job.now },
    truck_free: job.trucks.map(truck => Time { at: truck.available_from }),
    point_free,
  }
}

// How a load on its way is given its point. New loads never pass it, so a delayed load holds up its
// point until it comes.
pub type PointRule =
  | first_free
  // It takes the point that's free last, which leaves the others to new loads. For that it may
  // stand in line for this much of its own unloading time, if it stays fresh.
  | sharing(wait_percent: u16)

// What new loads are planned from: a job, and a trip for each of its sent loads.
pub type Outset { pub readonly job: read Job, pub readonly sent: List<Trip> }
  claim is_consistent(@job) and @sent.size == @job.sent.size
  claim every at, trip in @sent { is_trip_of(@job, @job.sent[at], trip) }

pub fn Outset.new(job: Job, rule: PointRule = :first_free) -> Outset {
  proved require is_consistent(job)
  claim never panics except [Time.plus]
  claim result.job == job

  proof record.is_sent_from_the_bottom_up(job)
  var board = Board(job, job.max_age), trips = List<Trip>()
  for at, sent in job.sent {
    point = match sent.progress {
      :placed(placed) => placed.point
      :on_its_way(due) => board.point_for(job, sent, due, rule)
    }

    trip = Trip { layer: sent.layer, volume: sent.volume, truck: sent.truck, point }
    _ = board.receive(job, at, trip)
    trips.push(trip)
  }

  Outset { job, sent: trips }
}

// The same, with the sent loads' points already chosen.
pub fn Outset.with_trips(job: Job, take sent: List<Trip>) -> Outset {
  proved require is_consistent(job), sent.size == job.sent.size
  proved require every at, trip in sent { is_trip_of(job, job.sent[at], trip) }
  claim never panics
  claim result.job == job and result.sent == old sent

  Outset { job, sent }
}

// The board once the sent loads are on it.
pub fn Outset.board(self, max_age: Int) -> Board {
  claim never panics except [Time.plus]
  claim result.is_for(@job) and result.max_age == max_age
  claim every layer, volume in @job.lacking() { volume == 0 or result.layer <= layer }

  proof record.is_sent_from_the_bottom_up(@job)
  var board = Board(@job, max_age)
  for at, trip in @sent { _ = board.receive(@job, at, trip) }

  board
}

// The age of a load that doesn't wait in line at all.
pub fn least_age(job: Job, volume: Volume) -> Int {
  job.batching_time(volume) + job.to_site + job.unloading_time(volume)
}

pub fn Board.back_at(self, truck: Size) -> Int { @truck_free[truck].at }

pub fn Board.first_free_point(self) -> Size {
  claim never panics

  @point_free.find_min_by(free => free.at) else panic("a job has a point")
}

fn Board.point_for(self, job: Job, sent: Sent, due: Instant, rule: PointRule) -> Size {
  claim never panics
  claim result < @point_free.size

  var best = @first_free_point()
  :sharing(wait_percent) = rule else return best
  unloading = job.unloading_time(sent.volume)
  ready = max(max(job.usual_arrival(sent), due), job.now)
  fresh_until = max(ready, sent.batch + job.max_age - unloading)
  latest = min(ready + unloading * wait_percent / 100, fresh_until)
  for point, free in @point_free {
    if @point_free[best].at < free.at <= latest { best = point }
  }

  best
}

// The latest that a truck can be back to batch this volume without leaving the site idle.
pub fn Board.needs_truck_at(self, job: Job, volume: Volume) -> Int {
  site_ready = max(@point_free[@first_free_point()].at, @below_end.at)
  max(@plant_free.at, site_ready - job.to_site - job.batching_time(volume))
}

// Sends the trip out as early as it can go, but not to unload before `hold`. Trips have to come in
// the order of their layers.
pub fn Board.send(edit self, job: Job, trip: Trip, hold: Int = 0) -> Load {
  require least_age(job, trip.volume) <= @max_age
  proved require @is_for(job), is_allowed(job, trip, @max_age), trip.layer >= @layer
  claim never panics except [Time.plus, Time.minus]
  claim @is_for(job) and @max_age == old @max_age and @layer == trip.layer
  claim is_run_of(job, trip, result) and has_no_delay(job, result) and result.status is :new
  claim result.unload_start >= hold and result.unload_end - result.batch_start <= @max_age
  claim @layer_end.at == max(old @layer_end.at, result.unload_end)
  claim @layer_end.is_for(job) and @is_past(result)
  claim every done: Load {
    if (old self).is_past(done) {
      @is_past(done) and is_clear_of(done, result) and is_laid_after(done, result)
    }
  }

  // No other timing can do better: if the board was ready for its run of this trip, it's still
  // ready for the loads that come after that.
  claim every slack: Slack {
    every rival: Load {
      if (old self).is_ready_for(rival, slack)
          and is_run_of(job, trip, rival)
          and rival.status is :new
          and rival.unload_end - rival.batch_start <= @max_age
          and Time { at: hold, held_by: trip.layer }.under(slack) <= rival.unload_start {
        (@layer_end.under(slack) <= rival.unload_end
            or (@layer_end == old @layer_end and trip.layer == old @layer))
          and every next: Load {
            if (old self).is_ready_for(next, slack)
                and is_clear_of(rival, next)
                and is_laid_after(rival, next) {
              @is_ready_for(next, slack)
            }
          }
      }
    }
  }

  if trip.layer != @layer {
    @layer = trip.layer
    @below_end = @layer_end
  }

  batching = job.batching_time(trip.volume)
  unloading = job.unloading_time(trip.volume)
  could_batch = later(@plant_free, @truck_free[trip.truck])
  site_ready = later(@point_free[trip.point], @below_end)
  could_unload = later(could_batch.plus(batching + job.to_site), site_ready)
  unload_start = later(could_unload, Time { at: hold, held_by: trip.layer })
  unload_end = unload_start.plus(unloading)

  // A load that would go stale in line is batched later instead.
  batch_start = later(could_batch, unload_end.minus(@max_age))

  @plant_free = batch_start.plus(batching)
  @truck_free[trip.truck] = unload_end.plus(job.to_plant)
  @point_free[trip.point] = unload_end
  @layer_end = later(@layer_end, unload_end)

  Load {
    layer: trip.layer,
    volume: trip.volume,
    truck: trip.truck,
    point: trip.point,
    batch_start: batch_start.at,
    batch_end: @plant_free.at,
    arrival: @plant_free.plus(job.to_site).at,
    unload_start: unload_start.at,
    unload_end: unload_end.at,
    back: @truck_free[trip.truck].at,
  }
}

// Like `send`, for the trip of the job's sent load at `index`. A placed load keeps its times. One
// on its way unloads as early as it can, but not before `hold`, however old that makes it.
pub fn Board.receive(edit self, job: Job, index: Size, trip: Trip, hold: Int = 0) -> Load {
  proved require @is_for(job), index < job.sent.size, trip.layer >= @layer
  proved require is_right_alone(job, job.sent[index]), is_trip_of(job, job.sent[index], trip)
  claim never panics except [Time.plus]
  claim @is_for(job) and @max_age == old @max_age and @layer == trip.layer
  claim is_run_of(job, trip, result) and has_no_delay(job, result)
  claim is_as_recorded(job, index, result)
  claim result.status is :placed or result.unload_start >= hold
  claim @layer_end.at == max(old @layer_end.at, result.unload_end)
  claim @layer_end.is_for(job) and @is_past(result)
  claim every done: Load {
    if (old self).is_past(done) {
      @is_past(done)
        and is_clear_of(done, result)
        and (result.status is :placed or is_laid_after(done, result))
    }
  }

  claim every slack: Slack {
    every rival: Load {
      if (old self).is_ready_for(rival, slack)
          and is_run_of(job, trip, rival)
          and is_as_recorded(job, index, rival)
          and Time { at: hold, held_by: trip.layer }.under(slack) <= rival.unload_start {
        (slack.by_layer.size > 0 or result.unload_end <= rival.unload_end)
          and (@layer_end.under(slack) <= rival.unload_end
            or (@layer_end == old @layer_end and trip.layer == old @layer))
          and every next: Load {
            if (old self).is_ready_for(next, slack)
                and is_clear_of(rival, next)
                and is_laid_after(rival, next) {
              @is_ready_for(next, slack)
            }
          }
      }
    }
  }

  if trip.layer != @layer {
    @layer = trip.layer
    @below_end = @layer_end
  }

  sent = job.sent[index]
  var batch_end = Int(sent.batch), arrival = 0, unload_start = Time {}, unload_end = Time {}
  match sent.progress {
    :placed(placed) => {
      arrival = placed.unload
      unload_start.at = placed.unload
      unload_end.at = placed.empty
    }
    :on_its_way(due) => {
      batch_end += job.batching_time(trip.volume)
      arrival = max(batch_end + job.to_site, due)
      site_ready = later(@point_free[trip.point], @below_end)
      could_unload = later(Time { at: max(arrival, job.now) }, site_ready)
      unload_start = later(could_unload, Time { at: hold, held_by: trip.layer })
      unload_end = unload_start.plus(job.unloading_time(trip.volume))
      @point_free[trip.point] = unload_end
    }
  }

  back = unload_end.plus(job.to_plant)
  @plant_free = later(@plant_free, Time { at: batch_end })
  @truck_free[trip.truck] = later(@truck_free[trip.truck], back)
  @layer_end = later(@layer_end, unload_end)

  Load {
    layer: trip.layer,
    volume: trip.volume,
    truck: trip.truck,
    point: trip.point,
    status: if sent.progress is :placed(_) { :placed } else { :on_its_way },
    batch_start: sent.batch,
    batch_end,
    arrival,
    unload_start: unload_start.at,
    unload_end: unload_end.at,
    back: back.at,
  }
}
