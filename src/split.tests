import ./model { model_can_split }

test "a remainder that's too small is made up from the loads before it" {
  expect LoadRange { least: 200, most: 800 }.largest_load(1605, 800) == 800
  expect LoadRange { least: 200, most: 800 }.largest_load(805, 800) == 605
  expect LoadRange { least: 500, most: 600 }.largest_load(1500, 600) == 500
}

test "a small truck can't help with a volume that needs large loads" {
  range = LoadRange { least: 500, most: 800 }
  expect range.smallest_load(1450) == 650
  expect range.largest_load(1450, 649) is none
}

test "agrees with trying every load, for every small volume" {
  least = each(1..=9)
  most = each(1..=9)
  range = LoadRange { least, most }
  for volume in 1..=80 {
    expect range.can_split(volume) == model_can_split(volume, least, most)
    if least > most { continue }

    var loads = List<Int>()
    for room in 1..=12 {
      if least <= room <= volume and model_can_split(volume - room, least, most) {
        loads.push(room)
      }

      expect range.largest_load(volume, room).map(load => Int(load)) == loads.last()
    }

    if range.can_split(volume) { expect loads.first() == range.smallest_load(volume) }
  }
}
