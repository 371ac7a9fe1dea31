const footing: Str = embed "../examples/footing.json"

// What's wrong with the example once `from` has been replaced by `to`.
fn complaint(from: Str, to: Str) -> Text {
  _ = parse(footing.replace(from, to)) catch e { return e.message }
  "accepted"
}

test "reads every setting into hundredths and seconds" {
  expect parse(footing) == Job {
    layers: [2400, 2400, 1850],
    trucks: [
      Truck { name: "T1", capacity: 800 },
      Truck { name: "T2", capacity: 800 },
      Truck { name: "T3", capacity: 800 },
      Truck { name: "T4", capacity: 600 },
    ],
    batching_rate: 6000,
    unloading_rate: 4000,
    points: 1,
    to_site: 1200,
    to_plant: 900,
    max_age: 5400,
    max_uncovered: 7200,
    start: 21_600,
  }
}

test "the start and the number of points may be left out" {
  job = parse(footing.replace(`"start": "06:00",`, "").replace(`"unloading_points": 1,`, ""))
  expect job.start == 0 and job.points == 1
}

test "the smallest load is read like any other volume" {
  with_min_load = `"min_load": LOAD, "start"`
  expect parse(footing).min_load == 1
  expect parse(footing.replace(`"start"`, with_min_load.replace("LOAD", "4.01"))).min_load == 401
  expect complaint(`"start"`, with_min_load.replace("LOAD", each("0", "-1", "1000000.01")))
    == `"min_load": must be above 0, and at most 1000000`
  expect complaint(`"start"`, with_min_load.replace("LOAD", "4.005"))
    == `"min_load": must have at most 2 digits after the point`
}

test complaint {
  "18.5", "0"                           => `"layers[2]": must be above 0, and at most 1000000`
  "18.5", "18.505"                      => `"layers[2]": must have at most 2 digits after the point`
  "18.5", "1e30"                        => `"layers[2]": is out of range`
  "[24, 24, 18.5]", "[]"                => `"layers": needs at least one layer`
  `"T4"`, `"t1 "`                       => `two trucks are named "t1 "`
  `"T4"`, `" "`                         => `"trucks[3].name": can't be blank`
  `site": 20`, `site": -1`              => `"minutes_to_site": must be from 0 to 1000000`
  `points": 1`, `points": 0`            => `"unloading_points": must be 1 to 1000000`
  "unloading_points", "unloading_point" => `line 12: unloading_point isn't allowed here. Did you mean unloading_points?`
  `"batching_per_hour": 60,`, ""        => `"batching_per_hour": is needed`
  "06:00", "25:00"                      => `"start": must be a time of day, such as 09:30`
}

test "a character that can't be seen doesn't make a name" {
  expect complaint("T4", `T1\u200e`).starts_with("two trucks are named")
  expect complaint("T4", `T1\u200b`).starts_with("two trucks are named")
  expect complaint("T4", `\u200b`) == `"trucks[3].name": can't be blank`
}

test "a no-break space doesn't make a name" {
  source = footing.replace("T1", "Truck 1").replace("T4", `Truck\u00a01`)
  expect parse(source) fails InvalidJob { message: "two trucks are named \"Truck\u{a0}1\"" }
}

// What a reader sees of a name in a table.
fn as_seen(name: Text) -> List<Char> {
  unicode.format_table([[name]], []).char_list().filter(c => unicode.char_width(c) > 0)
}

// As JSON: nothing, controls, direction marks, invisible characters, and what a control prints as.
const oddities: List<Text> = [
  "",
  `\t`,
  `\u0000`,
  `\u001b`,
  `\u2028`,
  `\u200e`,
  `\u061c`,
  `\u202e`,
  `\u200b`,
  `\u2060`,
  `\ufe0f`,
  `\ufeff`,
  `\ufffd`,
]

test "trucks are accepted only if a reader can tell their names apart" {
  first = oddities[each(0..oddities.size)]
  second = oddities[each(0..oddities.size)]
  number = each(1, 9)
  source = footing.replace("T1", "T{first}1").replace("T4", "T{second}{number}")
  job = parse(source) catch _ {
    expect number == 1
    return
  }

  expect as_seen(job.trucks[0].name) != as_seen(job.trucks[3].name)
}

// Every kind of space that Unicode has.
fn spaces() -> List<Char> {
  var found = List<Char>()
  for code in 0..=0xffff {
    if Char.of(u32(code)) is some(c) and c.is_space() and not c.is_unsafe_to_print() {
      found.push(c)
    }
  }

  found
}

test "names are told apart by their words, whatever spaces are between them" {
  all = spaces()
  for first in all {
    for second in all {
      for gap in ["{second}", "{first}{second}"] {
        source = footing.replace("T1", "Truck{first}1")
        expect parse(source.replace("T4", "Truck{gap}1")) fails InvalidJob {
          message: "two trucks are named \"Truck{gap}1\"",
        }

        expect parse(source.replace("T4", "Truck{gap}4")).trucks[3].name == "Truck{gap}4"
      }
    }
  }
}

// The example with some more fields.
fn with_fields(fields: Str) -> Text { footing.replace(`"start"`, "{fields}, \"start\"") }

test "later times are counted from the start" {
  expect parse(with_fields(`"now": "06:00"`)).now == 0
  expect parse(with_fields(`"now": "07:00+0d"`)).now == 3600
  expect parse(with_fields(`"now": "07:00:05"`)).now == 3605
  expect parse(with_fields(`"now": "05:00+2d"`)).now == 47 * 3600

  job = parse(footing.replace(`"T4"`, `"T4", "available_from": "05:59+1d"`))
  expect job.trucks.map(truck => truck.available_from) == [0, 0, 0, 86_340]
}

test "no truck is available before the start, even if it's out of service" {
  truck = each(`"T4"`, `"T4", "out_of_service": true`)
  expect complaint(`"T4"`, truck + `, "available_from": "06:00"`) == "accepted"
  expect complaint(`"T4"`, truck + `, "available_from": "05:59:59"`)
    == `"trucks[3].available_from": is before start, for truck "T4"`
}

test "now can't be before the start" {
  expect parse(with_fields(`"now": "05:59:59"`)) fails InvalidJob {
    message: `"now": is before start`,
  }
}

test "a time that's written in another way is refused" {
  written =
    each("", "24:00", "07:00:00.5", "07:00+", "07:00+d", "07:00+1", "07:00+-1d", "07:00+1000001d")
  expect parse(with_fields("\"now\": \"{written}\"")) fails InvalidJob {
    message: `"now": must be a time, such as 09:30, 09:30:15 or 09:30+1d`,
  }
}

test "a truck is in service unless the file says otherwise" {
  source = footing
    .replace(`"T3"`, `"T3", "out_of_service": false`)
    .replace(`"T4"`, `"T4", "out_of_service": true`)
  expect parse(source).trucks.map(truck => truck.is_in_service) == [true, true, true, false]
}

fn with_sent(loads: [Str]) -> Text {
  with_fields(`"now": "07:00", "sent": [LOADS]`.replace("LOADS", loads.join(", ")))
}

const sent_load: Str = `{"truck": "T2", "layer": 1, "volume": 7.5, "batch": "06:01"}`

test "reads the sent loads" {
  on_its_way = sent_load.replace("}", `, "due": "06:00+1d"}`)
  placed = sent_load.replace(`"T2"`, `"T3", "unload": "06:02", "empty": "06:03"`)
  first = Sent { layer: 0, volume: 750, truck: 1, batch: 60, progress: :on_its_way(86_400) }
  expect parse(with_sent([on_its_way, placed])).sent == [
    first,
    Sent { ..first, truck: 2, progress: :placed(Placing { point: 0, unload: 120, empty: 180 }) },
  ]
}

// What's wrong with the sent load once `from` has been replaced by `to`.
fn sent_complaint(from: Str, to: Str) -> Text {
  _ = parse(with_sent([sent_load.replace(from, to)])) catch e {
    return e.message.strip_prefix(`"sent[0]": `) else "unnamed"
  }

  "accepted"
}

test sent_complaint {
  "T2", "t2"                  => "no truck has exactly that name"
  ": 1,", ": 0,"              => "there is no such layer"
  ": 1,", ": 4,"              => "there is no such layer"
  "7.5", "8.01"               => "its volume is more than its truck holds"
  "7.5", "0"                  => `"volume": must be above 0, and at most 1000000`
  "06:01", "05:59"            => "its batch is before start"
  "}", `, "due": "06:00:59"}` => "its due is before its batch"
  "}", `, "due": "06:01"}`    => "accepted"
  `"layer": 1,`, ""           => `"layer": is needed`
  "}", `, "dew": "06:30"}`    => `"dew": isn't allowed here`
  "}", `, "unload": "06:30"}` => "a placed load needs both unload and empty"
  "}", `, "empty": "06:30"}`  => "a placed load needs both unload and empty"
  "}", `, "point": 1}`        => "a load on its way can't have a point"
}

test "a placed load has a known point, and isn't due" {
  placed = `, "unload": "06:30", "empty": "06:40", `
  expect sent_complaint("}", placed + `"point": 1}`) == "accepted"
  expect sent_complaint("}", placed + `"due": "06:30"}`) == "a placed load can't have due"
  expect sent_complaint("}", placed + each(`"point": 0}`, `"point": 2}`))
    == "there is no such unloading point"
}

test "now is named first, and then the first sent load that's wrong in any way" {
  expect parse(with_fields(each(`"sent": []`, `"sent": [{}]`))) fails InvalidJob {
    message: `"now": is needed when sent is given`,
  }

  expect parse(with_sent([sent_load, sent_load, `{}`])) fails InvalidJob {
    message: `"sent[1]": its truck has another load at the same time`,
  }

  expect parse(with_sent([sent_load.replace("}", `, "due": "06:00"}`), `{}`])) fails InvalidJob {
    message: `"sent[0]": its due is before its batch`,
  }

  expect parse(with_sent([sent_load, "7", sent_load])) fails InvalidJob {
    message: `"sent[1]": must be an object`,
  }
}

test "the first truck that's available too soon is named after now, and before any sent load" {
  early = footing.replace(`"capacity": 8`, `"capacity": 8, "available_from": "01:00"`)
  cases: List<(Str, Text)> = [
    (`"now": "05:00"`, `"now": is before start`),
    (`"sent": []`, `"now": is needed when sent is given`),
    (`"now": "07:00", "sent": [{}]`, `"trucks[0].available_from": is before start, for truck "T1"`),
  ]

  for (fields, message) in cases {
    expect parse(early.replace(`"start"`, "{fields}, \"start\"")) fails InvalidJob { message }
  }
}

test "a field that's given twice in a sent load is named with its load" {
  expect sent_complaint("}", `, "layer": 2}`) == `"layer": appears twice`
}

test "a layer or a point has to be written without a point" {
  placed = `, "unload": "06:30", "empty": "06:40", "point": NUMBER}`
  expect sent_complaint(": 1,", ": 1.0,") == `"layer": must be a whole number, without a point`
  expect sent_complaint("}", placed.replace("NUMBER", each("1.0", "2.0")))
    == `"point": must be a whole number, without a point`
}

const placed_fields: List<(Text, Text)> = [
  ("truck", `"T2"`),
  ("layer", "1"),
  ("volume", "7.5"),
  ("batch", `"06:01"`),
  ("unload", `"06:30"`),
  ("empty", `"06:40"`),
  ("point", "1"),
]

// As JSON. Some suit a field, and some would suit a less strict reader.
const odd_values: List<Text> = [
  "1",
  "1.0",
  "-0.0",
  "1.5",
  "1e0",
  "1e30",
  "null",
  "true",
  `"1"`,
  `"06:30"`,
  `"\ud800"`,
  "[]",
  `{"a": 1, "a": 2}`,
]

test "a sent load that can't be read is named, with what's true of its first wrong field" {
  var fields = copy placed_fields
  at = each(0..fields.size)
  known = fields[at].0
  value = odd_values[each(0..odd_values.size)]

  // The odd value is the field's own, or a second one, or comes under a misspelled name.
  mistake = each("value", "doubled", "misspelled")
  name = if mistake == "misspelled" { known + "s" } else { known }
  if mistake == "doubled" { fields.push((name, value)) } else { fields[at] = (name, value) }

  entry = "\{\n" + fields.map(((key, written)) => "\"{key}\": {written}").join(",\n") + "}"
  _ = parse(with_sent([sent_load.replace("T2", "T1"), entry])) catch e {
    reason = e.message.strip_prefix(`"sent[1]": `) else panic("no load is named in: {e.message}")
    if mistake == "doubled" { expect reason == "\"{name}\": appears twice" }

    // Only a field that a load can't have is one to remove.
    expect reason.contains("allowed") == (mistake == "misspelled")
    if mistake == "misspelled" { expect reason == "\"{name}\": isn't allowed here" }
    return
  }

  expect mistake == "value"
}
