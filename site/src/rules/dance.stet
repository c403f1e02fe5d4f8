// Sets the hops to a clock, so that several beads can be in the air at once.
import ./hops { Hop }
import ./pile { Bin, Pile, bin_count }

// A place in a bin. Level 0 is on the floor.
pub data Spot { bin: Bin, level: Int }

// One bead's way across the top of the pile, and the second at which it sets out.
pub data Journey { stops: List<Spot>, start: F64 = 0.0 }

pub fn Journey.hop_count(self) -> Int { @stops.size - 1 }
pub fn Journey.goal(self) -> Spot { @stops[@hop_count()] }

// How many hops have been made at this time. A fraction means that the bead is in the air.
pub fn Journey.progress(self, time: F64) -> F64 {
  if time >= @end() { F64(@hop_count()) } else { max(0.0, (time - @start) / hop_seconds) }
}

pub fn Journey.end(self) -> F64 { @start + hop_seconds * F64(@hop_count()) }

const hop_seconds = 0.3

// Beads set out this far apart, or closer if that's needed to have them all away in time.
const usual_gap = 0.22
const latest_start = 5.0

pub type Dance { pub readonly journeys: List<Journey> }

pub fn Dance.new(guess: Pile, hops: [Hop]) -> Dance {
  var journeys = join_hops(guess, hops)
  gap = min(usual_gap, latest_start / F64(max(journeys.size, 1)))
  var last_arrivals = List.filled(bin_count, 0.0)
  for index, edit journey in journeys {
    journey.start = gap * F64(index)

    // A bead mustn't arrive before the one that it comes to rest on.
    journey.start += max(0.0, last_arrivals[journey.goal().bin] - journey.end())
    last_arrivals[journey.goal().bin] = journey.end()
  }

  Dance { journeys }
}

// A hop that starts where the one before it ended is made by the same bead.
fn join_hops(guess: Pile, hops: [Hop]) -> List<Journey> {
  var counts = copy guess.counts, journeys = List<Journey>()
  for hop in hops {
    counts[hop.from] -= 1
    if journeys.last()?.goal().bin != hop.from {
      journeys.push(Journey { stops: [Spot { bin: hop.from, level: counts[hop.from] }] })
    }

    journeys[journeys.size - 1].stops.push(Spot { bin: hop.to, level: counts[hop.to] })
    counts[hop.to] += 1
  }

  journeys
}

pub fn Dance.hops_made(self, time: F64) -> Int {
  @journeys.sum(journey => journey.progress(time).to_int_clamped(0, journey.hop_count()))
}

pub fn Dance.is_over(self, time: F64) -> Bool {
  time >= 0.0 and @journeys.all(journey => time >= journey.end())
}
