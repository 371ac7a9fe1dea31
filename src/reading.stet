// How a dispatcher or a driver reads the printed tables. Only claims use this, and it shares no
// code with the report that it judges.
import ./job { Job }
import ./timetable { Load }
import ./verdict { Span }

pub spec fn shows_load(row: [Text], job: Job, index: Int, load: Load) -> Bool {
  row.size == 12
    and reads_as_number(row[0], index + 1)
    and reads_as_number(row[1], load.layer + 1)
    and load.truck < job.trucks.size
    and row[2] == job.trucks[load.truck].name
    and reads_as_amount(row[3], load.volume)
    and reads_as_clock(row[4], job.start + load.batch_start)
    and (if load.status is :new {
      reads_as_clock(row[5], job.start + load.batch_end)
        and reads_as_clock(row[6], job.start + load.arrival)
    } else {
      row[5] == "-" and row[6] == "-"
    })
    and reads_as_number(row[7], load.point + 1)
    and reads_as_clock(row[8], job.start + load.unload_start)
    and reads_as_clock(row[9], job.start + load.unload_end)
    and reads_as_clock(row[10], job.start + load.back)
    and reads_as_duration(row[11], load.unload_end - load.batch_start)
}

// The named truck has the load, and the record doesn't have it as placed.
pub spec fn is_coming(job: Job, loads: [Load], index: Int, truck: Str) -> Bool {
  0 <= index < loads.size
    and loads[index].truck < job.trucks.size
    and job.trucks[loads[index].truck].name == truck
    and (index >= job.sent.size or job.sent[index].progress is :on_its_way(_))
}

// A sheet's row has the cells of the timetable's, but for Truck and Age, and then the last moment
// at which the load is fresh.
pub spec fn agrees_with(row: [Text], full_row: [Text], job: Job, load: Load) -> Bool {
  row.size == 11
    and full_row.size == 12
    and (every column in 0..2 { row[column] == full_row[column] })
    and (every column in 2..10 { row[column] == full_row[column + 1] })
    and reads_as_clock(row[10], job.start + load.batch_start + job.max_age)
}

pub spec fn shows_layer(row: [Text], job: Job, spans: [Span], layer: Int) -> Bool {
  row.size == 5
    and 0 <= layer < spans.size == job.layers.size
    and reads_as_number(row[0], layer + 1)
    and reads_as_amount(row[1], job.layers[layer])
    and reads_as_clock(row[2], job.start + spans[layer].start)
    and reads_as_clock(row[3], job.start + spans[layer].end)
    and if layer + 1 < spans.size {
      reads_as_duration(row[4], spans[layer + 1].end - spans[layer].start)
    } else {
      row[4] == "(top layer)"
    }
}

pub spec fn reads_as_number(text: [u8], number: Int) -> Bool { parsed_int(text) == some(number) }

// Such as 18.50.
pub spec fn reads_as_amount(text: [u8], hundredths: Int) -> Bool {
  opaque
  point = text.size - 3
  point > 0
    and text[point] == '.'
    and text[..point].parse_digits(10) is some(whole)
    and text[point + 1..].parse_digits(10) is some(fraction)
    and whole * 100 + fraction == hundredths
}

// Such as 82m or 82m45s.
pub spec fn reads_as_duration(text: [u8], seconds: Int) -> Bool {
  opaque
  if text.size < 2 { return false }
  last = text.size - 1
  if text[last] == 'm' {
    return text[..last].parse_digits(10) is some(minutes) and minutes * 60 == seconds
  }

  last > 3
    and text[last - 3] == 'm'
    and text[last] == 's'
    and text[..last - 3].parse_digits(10) is some(minutes)
    and text[last - 2..last].parse_digits(10) is some(second)
    and second < 60
    and minutes * 60 + second == seconds
}

// Such as 06:28:00, or 06:28:00+2d for two days later.
pub spec fn reads_as_clock(text: [u8], since_midnight: Int) -> Bool {
  opaque
  text.size >= 8
    and text[2] == ':'
    and text[5] == ':'
    and text[..2].parse_digits(10) is some(hour)
    and text[3..5].parse_digits(10) is some(minute)
    and text[6..8].parse_digits(10) is some(second)
    and days_later(text[8..]) is some(days)
    and hour < 24
    and minute < 60
    and second < 60
    and ((days * 24 + hour) * 60 + minute) * 60 + second == since_midnight
}

spec fn days_later(suffix: [u8]) -> Int? {
  if suffix.size == 0 { return 0 }
  if suffix.size < 3 or suffix[0] != '+' or suffix[suffix.size - 1] != 'd' { return none }
  suffix[1..suffix.size - 1].parse_digits(10)
}
