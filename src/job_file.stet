// Reads the JSON file that describes a pour. Every number's range is checked here.
import json { Json }
import time
import unicode
import ./job { Job, PointCount, Seconds, Truck }

type Amount = Decimal(2) where 0 < it <= 1_000_000, "must be above 0, and at most 1000000"
type Minutes = Decimal(1) where 0 <= it <= 1_000_000, "must be from 0 to 1000000"
type Name = Text where not legible(it).is_empty(), "can't be blank"
type ClockTime = time.TimeOfDay where it.ms == 0, "must be a whole second"
type LayerEntries = List<Amount> where it.size > 0, "needs at least one layer"
type TruckEntries = List<TruckEntry> where it.size > 0, "needs at least one truck"

data TruckEntry { name: Name, capacity: Amount }

data JobFile {
  start: ClockTime? = none,
  layers: LayerEntries,
  trucks: TruckEntries,
  batching_per_hour: Amount,
  unloading_per_hour: Amount,
  unloading_points: PointCount = 1,
  minutes_to_site: Minutes,
  minutes_to_plant: Minutes,
  max_load_age_minutes: Minutes,
  max_uncovered_minutes: Minutes,
  min_load: Amount = 0.01,
}

JobFile is Json

pub data InvalidJob { message: Text }

// A tenth of a minute is six seconds.
fn seconds(minutes: Minutes) -> Seconds { minutes.units * 6 }

// Leaves out the characters that a table shows as nothing, or as U+FFFD, and puts one plain space
// between the words that are left.
fn legible(name: Str) -> Text {
  var text = ""
  for c in name.chars {
    if unicode.is_default_ignorable(c) or c.is_unsafe_to_print() or c == '\u{fffd}' { continue }
    text.push_char(c)
  }

  unicode.words(text).join(" ")
}

pub fn parse(source: [u8]) -> Job {
  file = json.decode_strict<JobFile>(source) catch e { fail InvalidJob { message: "{e}" } }

  // A driver who saw their name on two overlapping loads couldn't tell which was theirs.
  var names = Set<Text>()
  for truck in file.trucks {
    if not names.add(unicode.name_key(legible(truck.name))) {
      fail InvalidJob { message: "two trucks are named \"{truck.name}\"" }
    }
  }

  Job {
    layers: file.layers.map(volume => volume.units),
    trucks: file.trucks.map(truck => Truck { name: truck.name, capacity: truck.capacity.units }),
    batching_rate: file.batching_per_hour.units,
    unloading_rate: file.unloading_per_hour.units,
    points: file.unloading_points,
    to_site: seconds(file.minutes_to_site),
    to_plant: seconds(file.minutes_to_plant),
    max_age: seconds(file.max_load_age_minutes),
    max_uncovered: seconds(file.max_uncovered_minutes),
    min_load: file.min_load.units,
    start: if file.start is some(start) { start.ms_since_midnight() / 1000 } else { 0 },
  }
}
