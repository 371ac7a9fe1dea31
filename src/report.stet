// Words a verdict for the dispatcher or a driver. Loads, layers and points count from 1 here.
import printf
import unicode { Align }
import ./board { least_age }
import ./dispatch
import ./job { Job }
import ./reading {
  agrees_with, is_coming, reads_as_amount, reads_as_clock, reads_as_duration, shows_layer,
  shows_load,
}
import ./refusal { Refusal }
import ./timetable { Load, is_possible }
import ./verdict { Overrun, Verdict, is_inside, uncovered_times }

const load_alignments: List<Align> = [:right, :right, :left, :right, :left, :left, :left, :right]
const layer_alignments: List<Align> = [:right, :right]
const sheet_alignments: List<Align> = [:right, :right, :right, :left, :left, :left, :right]

pub fn render(verdict: Verdict) -> Text {
  claim terminates
  claim never panics except [clock]  // Adding the start to a time could overflow it.
  claim result.starts_with("Workable: ") == verdict.is_workable()
  claim result.starts_with("No workable schedule was found.") == not verdict.is_workable()

  // Nothing comes between the parts that have claims below and what's printed.
  claim result
    == (if verdict.is_workable() { success(verdict) } else { failure(verdict) }).bytes
      + "\n"
      + unicode.format_table(load_rows(verdict), load_alignments).bytes
      + "\n"
      + unicode.format_table(layer_rows(verdict), layer_alignments).bytes

  heading = if verdict.is_workable() { success(verdict) } else { failure(verdict) }
  load_table = unicode.format_table(load_rows(verdict), load_alignments)
  layer_table = unicode.format_table(layer_rows(verdict), layer_alignments)
  text = "{heading}\n{load_table}\n{layer_table}"
  prove text[0] == if verdict.is_workable() { 'W' } else { 'N' }  // This speeds the proof up.
  text
}

fn success(verdict: Verdict) -> Text {
  claim result.starts_with("Workable: ")

  job = verdict.job
  count = verdict.loads.size.with_noun("load", "loads")
  end = clock(job, verdict.finish())
  oldest = verdict.loads.map(load => load.age()).max() else panic("a pour has a load")

  var text = "Workable: {count}, and the pour is finished at {end}.\n"
  text.add("The oldest load is {duration(oldest)} old (limit {duration(job.max_age)}).\n")
  if uncovered_times(verdict.spans).max() is some(longest) {
    limit = duration(job.max_uncovered)
    text.add("The slowest layer is covered in {duration(longest)} (limit {limit}).\n")
  }

  text + size_note(job)
}

const failure_line = "No workable schedule was found. In the closest one:\n"
const warning = "\nThat schedule follows. DO NOT POUR FROM IT.\n"
const go_ahead = "\nThose failures can't be undone. The rest of this schedule meets both limits.\n"

pub fn failure(verdict: Verdict) -> Text {
  // Each load and layer that fails gets a line, and no other does.
  claim result
    == failure_line.bytes
      + verdict.stale_loads.flat_map(overrun => stale_load(verdict, overrun).bytes)
      + verdict.cold_layers.flat_map(overrun => cold_layer(verdict.job, overrun).bytes)
      + size_note(verdict.job).bytes
      + advice(verdict).bytes

  var text: Text = failure_line
  for overrun in verdict.stale_loads { text.add(stale_load(verdict, overrun)) }
  for overrun in verdict.cold_layers { text.add(cold_layer(verdict.job, overrun)) }

  // This speeds the proof up.
  prove text
    == failure_line.bytes
      + verdict.stale_loads.flat_map(overrun => stale_load(verdict, overrun).bytes)
      + verdict.cold_layers.flat_map(overrun => cold_layer(verdict.job, overrun).bytes)
  text + size_note(verdict.job) + advice(verdict)
}

// Whether to pour from a schedule that fails.
fn advice(verdict: Verdict) -> Text {
  spec job = verdict.job
  spec is_rest_inside = is_inside(job, verdict.loads, job.max_age, job.max_uncovered)
  claim result == if is_rest_inside { go_ahead } else { warning }

  if verdict.can_go_on() { go_ahead } else { warning }
}

fn stale_load(verdict: Verdict, overrun: Overrun) -> Text {
  claim result.starts_with("  Load {overrun.index + 1} (")
  claim result.contains(" fails by {duration(overrun.seconds)}:")

  load = verdict.loads[overrun.index]
  truck = printf.replace_control_chars(verdict.job.trucks[load.truck].name)
  "  Load {overrun.index + 1} (truck {truck}, layer {load.layer + 1})"
    + " fails by {duration(overrun.seconds)}: it is {duration(load.age())} old when discharged"
    + " (limit {duration(verdict.job.max_age)}).\n"
}

fn cold_layer(job: Job, overrun: Overrun) -> Text {
  claim result.starts_with("  Layer {overrun.index + 1} fails by {duration(overrun.seconds)}:")

  "  Layer {overrun.index + 1} fails by {duration(overrun.seconds)}: it takes"
    + " {duration(job.max_uncovered + overrun.seconds)} to be covered by layer {overrun.index + 2}"
    + " (limit {duration(job.max_uncovered)}).\n"
}

// Says so if the age limit keeps the trucks from going full.
fn size_note(job: Job) -> Text {
  claim if (every volume in job.lacking() { volume == 0 }) { result.is_empty() }

  largest = dispatch.largest_load(job)
  if largest == 0 { return "" }

  match dispatch.largest_fresh_load(job) {
    none => {
      age = duration(least_age(job, job.min_load))
      "No load can meet the age limit: even the smallest takes {age}.\n"
    }
    some(volume) if volume < largest =>
      "The age limit only allows loads of up to {amount(volume)}.\n"
    else => ""
  }
}

// Why the job has no timetable. This names a layer by its place in the file, counting from 0.
pub fn reason(job: Job, refused: Refusal) -> Text {
  min_load = "min_load ({amount(job.min_load)})"
  match refused {
    :no_truck => "concrete is lacking, but every truck is out_of_service"
    :small_truck(at) => {
      truck = job.trucks[at]
      "{min_load} is more than truck \"{truck.name}\" holds ({amount(truck.capacity)})"
    }
    :unsplittable_layer(at) => {
      lacking = job.lacking()[at]
      volume = if lacking < job.layers[at] {
        "the {amount(lacking)} that it lacks"
      } else {
        amount(lacking)
      }

      "\"layers[{at}]\": {volume} can't be split into loads from {min_load}"
        + " up to the largest truck's capacity ({amount(job.largest_capacity())})"
    }
    :too_many_loads =>
      "this pour would take over {dispatch.max_loads.with_commas()} loads, so check its volumes"
  }
}

// The headings, and then a row for each load.
fn load_rows(verdict: Verdict) -> List<List<Text>> {
  claim result.size == verdict.loads.size + 1
  claim every index, load in verdict.loads {
    result[index + 1] == load_row(verdict.job, index, load)
  }

  claim every index, load in verdict.loads {
    shows_load(result[index + 1], verdict.job, index, load)
  }

  headings = "Load Layer Truck Volume Batch Leave Arrive Point Unload Empty Return Age"
  var rows: List<List<Text>> = [headings.words().map(word => "{word}")]
  for index, load in verdict.loads { rows.push(load_row(verdict.job, index, load)) }
  rows
}

fn load_row(job: Job, index: Size, load: Load) -> List<Text> {
  claim if is_possible(job, load) { shows_load(result, job, index, load) }

  [
    "{index + 1}",
    "{load.layer + 1}",
    job.trucks[load.truck].name,
    amount(load.volume),
    clock(job, load.batch_start),
    if load.status is :new { clock(job, load.batch_end) } else { "-" },
    if load.status is :new { clock(job, load.arrival) } else { "-" },
    "{load.point + 1}",
    clock(job, load.unload_start),
    clock(job, load.unload_end),
    clock(job, load.back),
    duration(load.age()),
  ]
}

// The headings, and then a row for each layer.
fn layer_rows(verdict: Verdict) -> List<List<Text>> {
  claim result.size == verdict.spans.size + 1
  claim every layer in 0..verdict.spans.size {
    shows_layer(result[layer + 1], verdict.job, verdict.spans, layer)
  }

  job = verdict.job
  uncovered = uncovered_times(verdict.spans)
  var rows: List<List<Text>> = [["Layer", "Volume", "Start", "Finish", "Covered in"]]
  for layer, span in verdict.spans {
    rows.push([
      "{layer + 1}",
      amount(job.layers[layer]),
      clock(job, span.start),
      clock(job, span.end),
      if uncovered.get(layer) is some(time) { duration(time) } else { "(top layer)" },
    ])
  }

  rows
}

// What the driver of the truck with this exact name has still to do.
pub fn sheet(verdict: Verdict, truck: Str) -> Text {
  claim terminates
  claim never panics except [clock, last_fresh_time]  // Each adds to a time, which could overflow.

  // It's the count and the rows, and nothing else.
  claim {
    loads = coming_loads(verdict, truck).size
    title = "Truck {printf.replace_control_chars(truck)}: ".bytes
    result
      == if loads == 0 {
        title + "no loads.\n"
      } else {
        title
          + loads.with_noun("load", "loads").bytes
          + ".\n\n"
          + unicode.format_table(sheet_rows(verdict, truck), sheet_alignments).bytes
      }
  }

  name = printf.replace_control_chars(truck)
  rows = sheet_rows(verdict, truck)
  if rows.size == 1 { return "Truck {name}: no loads.\n" }

  count = (rows.size - 1).with_noun("load", "loads")
  "Truck {name}: {count}.\n\n{unicode.format_table(rows, sheet_alignments)}"
}

// The headings, and then a row for each of the truck's coming loads.
fn sheet_rows(verdict: Verdict, truck: Str) -> List<List<Text>> {
  claim result.size == coming_loads(verdict, truck).size + 1
  claim every at, index in coming_loads(verdict, truck) {
    agrees_with(result[at + 1], load_rows(verdict)[index + 1], verdict.job, verdict.loads[index])
  }

  var rows: List<List<Text>> = [
    [
      "Load", "Layer", "Volume", "Batch", "Leave", "Arrive", "Point", "Unload", "Empty", "Return",
      "Empty by",
    ],
  ]

  for index in coming_loads(verdict, truck) {
    rows.push(sheet_row(verdict.job, index, verdict.loads[index]))
  }

  rows
}

// The indexes of the truck's loads that are on their way or new.
fn coming_loads(verdict: Verdict, truck: Str) -> List<Size> {
  // No driver misses a load, or is sent for another's or for one that's been placed.
  claim every index in 0..verdict.loads.size {
    if is_coming(verdict.job, verdict.loads, index, truck) { result.has(index) }
  }

  claim every index in result { is_coming(verdict.job, verdict.loads, index, truck) }
  claim every later in 0..result.size {
    every earlier in 0..later { result[earlier] < result[later] }
  }

  var indexes = List<Size>()
  for index, load in verdict.loads {
    if load.status is not :placed and verdict.job.trucks[load.truck].name == truck {
      indexes.push(index)
    }
  }

  indexes
}

// The timetable's row without its Truck, and with "Empty by" in place of its Age.
fn sheet_row(job: Job, index: Size, load: Load) -> List<Text> {
  proved require is_possible(job, load)
  claim never panics except [clock, last_fresh_time]
  claim agrees_with(result, load_row(job, index, load), job, load)

  var row = load_row(job, index, load)
  row[11] = clock(job, last_fresh_time(job, load))
  _ = row.remove(2)
  row
}

fn last_fresh_time(job: Job, load: Load) -> Int { load.batch_start + job.max_age }

fn amount(hundredths: Int) -> Text {
  claim if hundredths >= 0 { reads_as_amount(result, hundredths) }

  "{hundredths / 100}.{(hundredths % 100).zero_pad(2)}"
}

// In minutes, as the limits are given.
fn duration(seconds: Int) -> Text {
  claim if seconds >= 0 { reads_as_duration(result, seconds) }

  if seconds % 60 == 0 { "{seconds / 60}m" } else { "{seconds / 60}m{(seconds % 60).zero_pad(2)}s" }
}

fn clock(job: Job, since_start: Int) -> Text {
  claim if since_start >= 0 { reads_as_clock(result, job.start + since_start) }

  seconds = job.start + since_start
  days = seconds / 86_400
  hour = (seconds / 3600 % 24).zero_pad(2)
  minute = (seconds / 60 % 60).zero_pad(2)
  second = (seconds % 60).zero_pad(2)
  proof number_reads_back(max(days, 0), 0)
  proof two_digits(max(seconds, 0) / 3600 % 24)
  proof two_digits(max(seconds, 0) / 60 % 60)
  proof two_digits(max(seconds, 0) % 60)
  if days > 0 { "{hour}:{minute}:{second}+{days}d" } else { "{hour}:{minute}:{second}" }
}

proof fn two_digits(n: Int) {
  require 0 <= n < 100
  claim zero_padded(n, 2).size == 2 and zero_padded(n, 2).parse_digits(10) == some(n)
}
