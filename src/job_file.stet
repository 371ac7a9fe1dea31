// Reads the JSON file that describes a pour. Every number's range is checked here.
import json { Json }
import time
import unicode
import ./job { Elapsed, Instant, Job, Placing, PointCount, Progress, Seconds, Sent, Truck }
import ./record { Fault, first_wrong_load, is_consistent }

type Amount = Decimal(2) where 0 < it <= 1_000_000, "must be above 0, and at most 1000000"
type Minutes = Decimal(1) where 0 <= it <= 1_000_000, "must be from 0 to 1000000"
type Name = Text where not legible(it).is_empty(), "can't be blank"
type ClockTime = time.TimeOfDay where it.ms == 0, "must be a whole second"
type LayerEntries = List<Amount> where it.size > 0, "needs at least one layer"
type TruckEntries = List<TruckEntry> where it.size > 0, "needs at least one truck"

type Days = Int where 0 <= it <= 1_000_000

// A time of day, some days after the one on which the pour starts.
data PourTime { clock: ClockTime, days: Days }

PourTime is Shown {
  fn text(self) -> Text { "{@clock}+{@days}d" }
}

PourTime is FromText {
  misfit = "must be a time, such as 09:30, 09:30:15 or 09:30+1d"

  fn read(text: Str) -> PourTime? {
    (time_of_day, suffix) = text.cut('+')
    clock = try ClockTime.of(try time.TimeOfDay.parse(time_of_day))
    later = suffix else return PourTime { clock, days: 0 }
    digits = try later.strip_suffix("d")
    PourTime { clock, days: try Days.of(try digits.parse_digits(10)) }
  }
}

fn PourTime.since(self, start: ClockTime) -> Instant {
  @days * 86_400 + since_midnight(@clock) - since_midnight(start)
}

fn since_midnight(clock: ClockTime) -> Seconds { clock.ms_since_midnight() / 1000 }

data TruckEntry {
  name: Name,
  capacity: Amount,
  available_from: PourTime? = none,
  out_of_service: Bool = false,
}

data SentEntry {
  truck: Text,
  layer: Int,
  volume: Amount,
  batch: PourTime,
  due: PourTime? = none,
  unload: PourTime? = none,
  empty: PourTime? = none,
  point: Int? = none,
}

SentEntry is Json

data JobFile {
  start: ClockTime? = none,
  layers: LayerEntries,
  trucks: TruckEntries,
  batching_per_hour: Amount,
  unloading_per_hour: Amount,
  unloading_points: PointCount = 1,
  minutes_to_site: Minutes,
  minutes_to_plant: Minutes,
  max_load_age_minutes: Minutes,
  max_uncovered_minutes: Minutes,
  min_load: Amount = 0.01,
  now: PourTime? = none,
  sent: List<json.RawJson>? = none,  // These are read one by one, to name the first that's wrong.
}

JobFile is Json

pub data InvalidJob { message: Text }

// A tenth of a minute is six seconds.
fn seconds(minutes: Minutes) -> Seconds { minutes.units * 6 }

// Leaves out the characters that a table shows as nothing, or as U+FFFD, and puts one plain space
// between the words that are left.
fn legible(name: Str) -> Text {
  var text = ""
  for c in name.chars {
    if unicode.is_default_ignorable(c) or c.is_unsafe_to_print() or c == '\u{fffd}' { continue }
    text.push_char(c)
  }

  unicode.words(text).join(" ")
}

pub fn parse(source: [u8]) -> Job {
  claim if succeeds { is_consistent(result) }

  file = decode_file(source) catch e { fail InvalidJob { message: "{e}" } }

  // A driver who saw their name on two overlapping loads couldn't tell which was theirs.
  var names = Set<Text>()
  for truck in file.trucks {
    if not names.add(unicode.name_key(legible(truck.name))) {
      fail InvalidJob { message: "two trucks are named \"{truck.name}\"" }
    }
  }

  start = file.start else time.TimeOfDay.from_ms_since_midnight(0)
  now = Elapsed.of(file.now?.since(start) else 0)
    else fail InvalidJob { message: `"now": is before start` }

  if file.now is none and file.sent is not none {
    fail InvalidJob { message: `"now": is needed when sent is given` }
  }

  var job = Job {
    layers: file.layers.map(volume => volume.units),
    trucks: List.filled_by(file.trucks.size, at => read_truck(file.trucks[at], at, start)),
    batching_rate: file.batching_per_hour.units,
    unloading_rate: file.unloading_per_hour.units,
    points: file.unloading_points,
    to_site: seconds(file.minutes_to_site),
    to_plant: seconds(file.minutes_to_plant),
    max_age: seconds(file.max_load_age_minutes),
    max_uncovered: seconds(file.max_uncovered_minutes),
    min_load: file.min_load.units,
    start: since_midnight(start),
    now,
  }

  read_record(edit job, file.sent else [], start)
  job
}

fn decode_file(source: [u8]) -> JobFile {
  json.decode_strict<JobFile>(source) catch e {
    // The library checks the sent loads for doubled fields last, and doesn't say where it found
    // one. That load will be refused by name when it's read.
    if e.cause is not :duplicate_name or not e.path.is_empty() { fail e }
    json.decode<JobFile>(source)
  }
}

fn read_truck(entry: TruckEntry, index: Int, start: ClockTime) -> Truck {
  // An earlier time is likely to be a forgotten +1d, so it isn't taken as one that has passed.
  available_from = Elapsed.of(entry.available_from?.since(start) else 0) else fail InvalidJob {
    message: "\"trucks[{index}].available_from\": is before start, for truck \"{entry.name}\"",
  }

  Truck {
    name: entry.name,
    capacity: entry.capacity.units,
    available_from,
    is_in_service: not entry.out_of_service,
  }
}

fn read_record(edit job: Job, entries: [json.RawJson], start: ClockTime) {
  claim if succeeds { is_consistent(job) }

  var trucks = Map<Text, Size>(), unreadable: InvalidJob? = none
  for index, truck in job.trucks { trucks[truck.name] = index }
  for index, entry in entries {
    sent = read_sent(entry, trucks, start) catch e {
      unreadable = wrong_load(index, e.message)
      break
    }

    job.sent.push(sent)
  }

  if first_wrong_load(job) is some(wrong) { fail wrong_load(wrong.index, wrong.fault.message) }
  if unreadable is some(invalid) { fail invalid }
}

fn wrong_load(index: Int, reason: Str) -> InvalidJob {
  InvalidJob { message: "\"sent[{index}]\": {reason}" }
}

fn read_sent(source: json.RawJson, trucks: Map<Text, Size>, start: ClockTime) -> Sent {
  entry = decode_entry(source.text())
  Sent {
    truck: trucks.get(entry.truck) else fail InvalidJob { message: Fault.unknown_truck.message },
    layer: from_zero(entry.layer, :unknown_layer),
    volume: entry.volume.units,
    batch: entry.batch.since(start),
    progress: read_progress(entry, start),
  }
}

fn decode_entry(text: Str) -> SentEntry {
  json.decode_strict<SentEntry>(text) catch e {
    // The library's message for an unknown field has a line number, which would count from the
    // entry and not from the top of the file.
    is_unknown_field = "{e.reason}".contains("isn't allowed here")
    fail InvalidJob {
      message: if is_unknown_field {
        "\"{e.path}\": isn't allowed here"
      } else {
        e.public_message()
      },
    }
  }
}

fn read_progress(entry: SentEntry, start: ClockTime) -> Progress {
  match (entry.unload, entry.empty) {
    (some(unload), some(empty)) => {
      if entry.due is not none { fail InvalidJob { message: "a placed load can't have due" } }
      point = from_zero(entry.point else 1, :unknown_point)
      :placed(Placing { point, unload: unload.since(start), empty: empty.since(start) })
    }
    (none, none) => {
      if entry.point is not none {
        fail InvalidJob { message: "a load on its way can't have a point" }
      }

      // With no due, all that's known is that it can't arrive before it was batched.
      :on_its_way((entry.due else entry.batch).since(start))
    }
    else => fail InvalidJob { message: "a placed load needs both unload and empty" }
  }
}

// The file counts layers and points from 1.
fn from_zero(number: Int, fault: Fault) -> Size {
  if not (1 <= number <= Size.largest()) { fail InvalidJob { message: fault.message } }
  number - 1
}
