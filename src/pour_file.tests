// A pour as a dispatcher would write it, for the tests that run the command. It's declared apart
// from src/job_file.stet, so that a field that's misnamed there can't be misnamed here too.
import format
import json { Json }

pub type Amount = Decimal(2)
pub type Minutes = Decimal(1)

// The defaults are what most of the tests share. A field that's none is left out of the file.
pub data PourFile {
  layers: List<Amount>,
  trucks: List<TruckEntry>,
  batching_per_hour: Amount = 60,
  unloading_per_hour: Amount = 40,
  unloading_points: Int? = none,
  minutes_to_site: Minutes = 20,
  minutes_to_plant: Minutes = 15,
  max_load_age_minutes: Minutes = 90,
  max_uncovered_minutes: Minutes = 120,
  min_load: Amount? = none,
  start: Text? = "06:00",
  now: Text? = none,
  sent: List<SentEntry>? = none,
}

// A none is written as null if its field has another default, so `start` is written separately.
PourFile is Json { skip start }
data Written is Json { start: Text?, rest: format.Flat<PourFile> }

pub fn PourFile.text(self) -> Text {
  json.encode(Written { start: @start, rest: format.Flat { value: self } })
}

pub fn PourFile.with_truck(self, truck: TruckEntry) -> PourFile {
  PourFile { ..self, trucks: @trucks + [truck] }
}

pub data TruckEntry {
  name: Text,
  capacity: Amount,
  available_from: Text? = none,
  out_of_service: Bool? = none,
}

pub fn truck(name: Str, capacity: Amount = 8, available_from: Str? = none) -> TruckEntry {
  TruckEntry { name, capacity, available_from }
}

pub fn broken_truck(name: Str) -> TruckEntry { TruckEntry { ..truck(name), out_of_service: true } }

// Trucks T0, T1 and so on, which are available from these times.
pub fn trucks_from(times: [Str], capacity: Amount = 8) -> List<TruckEntry> {
  List.filled_by(times.size, at => truck("T{at}", capacity, times[at]))
}

pub data SentEntry {
  truck: Text,
  layer: Int,
  volume: Amount,
  batch: Text,
  due: Text? = none,
  unload: Text? = none,
  empty: Text? = none,
  point: Int? = none,
}

pub fn on_its_way(
  name: Str,
  layer: Int,
  volume: Amount,
  batch: Str,
  due: Str? = none,
) -> SentEntry {
  SentEntry { truck: name, layer, volume, batch, due }
}

pub fn placed(
  name: Str,
  layer: Int,
  volume: Amount,
  batch: Str,
  unload: Str,
  empty: Str,
  point: Int? = none,
) -> SentEntry {
  SentEntry { truck: name, layer, volume, batch, unload, empty, point }
}

test "a field that's none is left out" {
  text = PourFile { layers: [8], trucks: [truck("T1")], start: none }.text()
  expect not text.contains("start") and not text.contains("null")
}
