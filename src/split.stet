// How a volume can be split into loads that are neither too small nor too large.
//
// n loads can carry anything from n times the least to n times the most. There can be gaps between
// those ranges: loads of 5 to 6 can carry 10 to 12, or 15 to 18, but not 13.
import ./job { Remainder, Volume }

pub data LoadRange { least: Volume, most: Volume }

pub spec fn is_split_of(loads: [Int], volume: Int, least: Int, most: Int) -> Bool {
  loads.sum() == volume and every load in loads { least <= load <= most }
}

pub spec fn has_split(volume: Int, least: Int, most: Int) -> Bool {
  opaque
  any loads: List<Int> { is_split_of(loads, volume, least, most) }
}

// The fewest loads that could carry the volume each get enough.
pub fn LoadRange.can_split(self, volume: Remainder) -> Bool {
  volume.ceil_div(@most) * @least <= volume
}

// The smallest load in any split of the volume.
pub fn LoadRange.smallest_load(self, volume: Volume) -> Volume {
  proved require @can_split(volume)
  claim @least <= result <= min(volume, @most)

  other_loads = volume / @least - 1
  max(@least, volume - other_loads * @most)
}

// The largest load of up to `room` that isn't too small, and leaves a remainder that can be split.
pub fn LoadRange.largest_load(self, volume: Volume, room: Volume) -> Volume? {
  require @least <= @most
  claim if result is some(load) {
    @least <= load <= min(volume, room) and @can_split(volume - load)
  }

  // A truck that holds the smallest load always gets one.
  claim if @can_split(volume) and room >= @smallest_load(volume) { result is not none }

  remainder = max(volume - room, 0)
  load = volume - max(remainder, remainder.ceil_div(@most) * @least)
  if load >= @least { load } else { none }
}

// `can_split` is true exactly when some list of loads would do.
pub proof fn can_split_is_exact(range: LoadRange, volume: Remainder) {
  claim range.can_split(volume) == has_split(volume, range.least, range.most)

  prove every loads: List<Int> {
    if is_split_of(loads, volume, range.least, range.most) { range.can_split(volume) }
  } by {
    prove loads.size * range.least <= volume <= loads.size * range.most
  }

  if range.can_split(volume) {
    loads = shared_out(volume, volume.ceil_div(range.most), range.least, range.most)
    prove is_split_of(loads, volume, range.least, range.most)
  }
}

spec fn shared_out(volume: Int, count: Int, least: Int, most: Int) -> List<Int> {
  require count >= 0, count * least <= volume <= count * most
  claim is_split_of(result, volume, least, most) and result.size == count
  decreases count

  if count == 0 { return [] }
  load = max(least, volume - (count - 1) * most)
  shared_out(volume - load, count - 1, least, most) + [load]
}

// The volume takes no more loads than this, if each is the largest in a room of `capacity` or more.
pub spec fn most_loads(volume: Int, least: Volume, capacity: Volume) -> Int {
  opaque

  claim if volume >= 0 { result >= 0 }
  claim if volume >= least { result >= 1 }

  min(volume.ceil_div(capacity), volume / least)
}

// A load either fills its room, or leaves loads of exactly the least and no more of them.
pub proof fn one_load_fewer(range: LoadRange, volume: Volume, room: Volume, capacity: Volume) {
  require range.least <= range.most, capacity <= range.most, room >= min(volume, capacity)
  claim if range.largest_load(volume, room) is some(load) {
    most_loads(volume - load, range.least, capacity) < most_loads(volume, range.least, capacity)
  }
}

// Capping the loads at the largest that the volume can be given costs it nothing.
pub proof fn capped_at_largest(range: LoadRange, volume: Volume, cap: Volume, capacity: Volume) {
  require range.least <= range.most, cap <= range.most, capacity <= range.most
  require range.largest_load(volume, range.most) is some(load) and load <= cap
  claim LoadRange { ..range, most: cap }.can_split(volume)
  claim (most_loads(volume, range.least, min(capacity, cap)) - 1) * capacity <= volume

  count = volume.ceil_div(range.most)
  prove count * range.least <= volume <= count * cap
}
