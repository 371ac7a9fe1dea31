// Reads the JSON file that describes a pour. Every number's range is checked here.
import json { Json }
import time
import unicode
import ./job { Instant, Job, Now, PointCount, Seconds, Truck }

type Amount = Decimal(2) where 0 < it <= 1_000_000, "must be above 0, and at most 1000000"
type Minutes = Decimal(1) where 0 <= it <= 1_000_000, "must be from 0 to 1000000"
type Name = Text where not legible(it).is_empty(), "can't be blank"
type ClockTime = time.TimeOfDay where it.ms == 0, "must be a whole second"
type LayerEntries = List<Amount> where it.size > 0, "needs at least one layer"
type TruckEntries = List<TruckEntry> where it.size > 0, "needs at least one truck"

type Days = Int where 0 <= it <= 1_000_000

// A time of day, some days after the one on which the pour starts.
data PourTime { clock: ClockTime, days: Days }

PourTime is Shown {
  fn text(self) -> Text { "{@clock}+{@days}d" }
}

PourTime is FromText {
  misfit = "must be a time, such as 09:30, 09:30:15 or 09:30+1d"

  fn read(text: Str) -> PourTime? {
    (time_of_day, suffix) = text.cut('+')
    clock = try ClockTime.of(try time.TimeOfDay.parse(time_of_day))
    later = suffix else return PourTime { clock, days: 0 }
    digits = try later.strip_suffix("d")
    PourTime { clock, days: try Days.of(try digits.parse_digits(10)) }
  }
}

fn PourTime.since(self, start: ClockTime) -> Instant {
  @days * 86_400 + since_midnight(@clock) - since_midnight(start)
}

fn since_midnight(clock: ClockTime) -> Seconds { clock.ms_since_midnight() / 1000 }

data TruckEntry {
  name: Name,
  capacity: Amount,
  available_from: PourTime? = none,
  out_of_service: Bool = false,
}

data JobFile {
  start: ClockTime? = none,
  layers: LayerEntries,
  trucks: TruckEntries,
  batching_per_hour: Amount,
  unloading_per_hour: Amount,
  unloading_points: PointCount = 1,
  minutes_to_site: Minutes,
  minutes_to_plant: Minutes,
  max_load_age_minutes: Minutes,
  max_uncovered_minutes: Minutes,
  min_load: Amount = 0.01,
  now: PourTime? = none,
}

JobFile is Json

pub data InvalidJob { message: Text }

// A tenth of a minute is six seconds.
fn seconds(minutes: Minutes) -> Seconds { minutes.units * 6 }

// Leaves out the characters that a table shows as nothing, or as U+FFFD, and puts one plain space
// between the words that are left.
fn legible(name: Str) -> Text {
  var text = ""
  for c in name.chars {
    if unicode.is_default_ignorable(c) or c.is_unsafe_to_print() or c == '\u{fffd}' { continue }
    text.push_char(c)
  }

  unicode.words(text).join(" ")
}

pub fn parse(source: [u8]) -> Job {
  file = json.decode_strict<JobFile>(source) catch e { fail InvalidJob { message: "{e}" } }

  // A driver who saw their name on two overlapping loads couldn't tell which was theirs.
  var names = Set<Text>()
  for truck in file.trucks {
    if not names.add(unicode.name_key(legible(truck.name))) {
      fail InvalidJob { message: "two trucks are named \"{truck.name}\"" }
    }
  }

  start = file.start else time.TimeOfDay.from_ms_since_midnight(0)
  now = Now.of(file.now?.since(start) else 0)
    else fail InvalidJob { message: `"now": is before start` }

  Job {
    layers: file.layers.map(volume => volume.units),
    trucks: file.trucks.map(truck => Truck {
      name: truck.name,
      capacity: truck.capacity.units,
      available_from: truck.available_from?.since(start) else 0,
      is_in_service: not truck.out_of_service,
    }),
    batching_rate: file.batching_per_hour.units,
    unloading_rate: file.unloading_per_hour.units,
    points: file.unloading_points,
    to_site: seconds(file.minutes_to_site),
    to_plant: seconds(file.minutes_to_plant),
    max_age: seconds(file.max_load_age_minutes),
    max_uncovered: seconds(file.max_uncovered_minutes),
    min_load: file.min_load.units,
    start: since_midnight(start),
    now,
  }
}
