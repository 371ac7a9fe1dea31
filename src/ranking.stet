// Which of two timetables is kept. Each choice goes by the worst overrun first, and they differ in
// what decides a tie:
//
//   To choose among             Use                    A tie goes to
//   load sizes, or age limits   `closer`               the fresher loads, which are passed first
//   orders, or points           `does_less_harm`       fewer failures, then less overrun in all
//   reworks of the worst layer  `is_better_rework`     less overrun in all, as does a near tie
//   reworks of the others       `spares_other_layers`  less harm, and nothing but a tie will do
//   starts                      `is_worth_waiting`     not waiting
//   fleets                      `is_better_fleet`      less harm, then the sooner finish
import ./verdict { Overrun, Verdict }

// The one that misses by less, or the first if they tie.
pub fn closer(take first: Verdict, take second: Verdict) -> Verdict {
  claim result == old first or result == old second
  claim result.worst_overrun() == min((old first).worst_overrun(), (old second).worst_overrun())

  // A timetable that works is never passed over for one that doesn't.
  claim if (old first).can_go_on() or (old second).can_go_on() { result.can_go_on() }

  if first.worst_overrun() <= second.worst_overrun() { first } else { second }
}

pub fn does_less_harm(found: Verdict, best: Verdict) -> Bool { harm(found) < harm(best) }

// Worst overruns that differ by fewer seconds than this are nearly a tie.
const near_tie = 60

// A rework that still fails may have put a sound layer over to gain seconds on a hopeless one.
pub fn is_better_rework(reworked: Verdict, drafted: Verdict) -> Bool {
  gain = drafted.worst_overrun() - reworked.worst_overrun()
  if -near_tie < gain < near_tie {
    return total(reworked.cold_layers) < total(drafted.cold_layers)
  }

  gain > 0
}

// Even a smaller worst overrun is turned down. A rerun with the cover limit raised by that one
// might not find these loads again.
pub fn spares_other_layers(spared: Verdict, best: Verdict) -> Bool {
  spared.worst_overrun() == best.worst_overrun() and does_less_harm(spared, best)
}

// Trucks that come at `time` have no say in a pour that's over by then. If listing them led to its
// loads, that was luck, which another spare truck could undo.
pub fn trucks_have_a_say(time: Int, verdict: Verdict) -> Bool { time < verdict.finish() }

// Whether to give up `early` for `late`, which waits for the trucks that come at `time`.
pub fn is_worth_waiting(late: Verdict, early: Verdict, time: Int) -> Bool {
  claim if result { late.worst_overrun() < early.worst_overrun() }

  trucks_have_a_say(time, late) and late.worst_overrun() < early.worst_overrun()
}

// Whether to give up `early` for `late`, which was planned with the trucks that come at `time` too.
pub fn is_better_fleet(late: Verdict, early: Verdict, time: Int) -> Bool {
  claim if result { late.worst_overrun() <= early.worst_overrun() }
  claim if result and early.can_go_on() { late.finish() <= early.finish() }

  // If the pour would be over before they come, using them means waiting for them.
  if not trucks_have_a_say(time, early) { return is_worth_waiting(late, early, time) }
  trucks_have_a_say(time, late) and (harm(late), late.finish()) <= (harm(early), early.finish())
}

// The worst overrun, how many loads and layers fail, and how much they fail by in all. What's
// settled has no say.
fn harm(verdict: Verdict) -> (Int, Int, i128) {
  claim never panics
  claim result.0 == verdict.worst_overrun()
  claim if result.0 == 0 { result.1 == 0 and result.2 == 0 }

  failures = verdict.open_stale_loads() + verdict.open_cold_layers()
  (verdict.worst_overrun(), failures.size, total(failures))
}

fn total(overruns: [Overrun]) -> i128 {
  claim never panics

  overruns.sum(overrun => i128(overrun.seconds))
}
