// Piles for the tests of several files.
import ./board { boards_for_show }
import ./pile { Bin, Pile, bead_count, bin_count }

// The landings, from left to right, that put these counts in the bins from `first` on.
pub fn landings_at(first: Int, counts: [Int]) -> List<Bin> {
  var landings = List<Bin>()
  for offset, count in counts {
    for _ in 0..count { landings.push(first + offset) }
  }

  landings
}

pub fn pile_at(first: Int, counts: [Int]) -> Pile { Pile.from_landings(landings_at(first, counts)) }

// Makes a pile from a generated list of any length, by going round it.
pub fn pile_from(bins: [Bin]) -> Pile {
  if bins.is_empty() { return pile_at(8, [100]) }
  Pile.from_landings(List.filled_by(bead_count, i => bins[i % bins.size]))
}

pub fn landings_of(show: Int, board: Int) -> List<Bin> { boards_for_show(show)[board].landings() }
