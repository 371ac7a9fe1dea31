// The periods for which some trucks, or some points, are taken. They may be booked in any order.
import sorted { SortedMap }

// From `start` until, but not including, `end`.
pub data Booking { owner: Int, start: Int, end: Int }

pub spec fn clashes(a: Booking, b: Booking) -> Bool {
  a.owner == b.owner and a.start < b.end and b.start < a.end
}

pub spec fn are_apart(bookings: [Booking]) -> Bool {
  every later in 0..bookings.size {
    every earlier in 0..later { not clashes(bookings[earlier], bookings[later]) }
  }
}

// For bookings that are all known at once.
pub fn has_no_clash(bookings: [Booking]) -> Bool {
  proved require every booking in bookings { booking.start < booking.end }
  claim never panics
  claim result == are_apart(bookings)

  in_order = bookings.sorted_by(booking => (booking.owner, booking.start))
  for at in 1..in_order.size {
    invariant every later in 0..min(at, in_order.size) {
      every earlier in 0..later {
        in_order[earlier].owner != in_order[later].owner
          or in_order[earlier].end <= in_order[later].start
      }
    }

    (last, next) = (in_order[at - 1], in_order[at])
    if last.owner == next.owner and next.start < last.end { return false }
  }

  true
}

// Each booking's start, by its owner and its end.
pub type Bookings { starts: SortedMap<(Int, Int), Int> }
  claim @starts.is_valid()
  claim every held: Booking {
    if @has(held) { held.start < held.end }
  }
  claim every a: Booking {
    every b: Booking {
      if @has(a) and @has(b) and clashes(a, b) { a == b }
    }
  }

pub spec fn Bookings.has(self, booking: Booking) -> Bool {
  any entry in @starts.entries() {
    entry.key.0 == booking.owner and entry.key.1 == booking.end and entry.value == booking.start
  }
}

pub fn Bookings.new() -> Bookings {
  claim every booking: Booking { not result.has(booking) }

  Bookings { starts: SortedMap.new() }
}

// Returns false, and books nothing, if the owner is already taken for some of that time.
pub fn Bookings.book(edit self, wanted: Booking) -> Bool {
  proved require wanted.start < wanted.end
  claim result == every held: Booking { not ((old self).has(held) and clashes(held, wanted)) }
  claim every held: Booking {
    @has(held) == ((old self).has(held) or (result and held == wanted))
  }

  // An owner's bookings don't overlap, so the next one to end is also the next to start.
  var later = @starts.iter().greater_than((wanted.owner, wanted.start))
  if later.next() is some(next) and next.key.0 == wanted.owner and next.value < wanted.end {
    spec held = Booking { owner: next.key.0, start: next.value, end: next.key.1 }
    prove @has(held) and clashes(held, wanted)
    return false
  }

  _ = @starts.put((wanted.owner, wanted.end), wanted.start)
  true
}

test "a booking is refused exactly when it shares a second with an earlier one" (
  drawn: List<(u8, u8, u8)>,
) {
  var bookings = Bookings(), taken = Set<(Int, Int)>()
  for (a, b, c) in drawn {
    wanted = Booking { owner: a % 2, start: b % 20, end: b % 20 + 1 + c % 5 }
    seconds = List.filled_by(wanted.end - wanted.start, at => (wanted.owner, wanted.start + at))
    is_free = seconds.all(second => not taken.has(second))
    expect bookings.book(wanted) == is_free
    if is_free { taken.extend(seconds) }
  }
}
