// Piles for the tests of several files.
import random { Rng }
import ./board { boards_for_show }
import ./pile { Bin, Pile, bead_count, bin_count }

// The landings, from left to right, that put these counts in the bins from `first` on.
pub fn landings_at(first: Int, counts: [Int]) -> List<Bin> {
  var landings = List<Bin>()
  for offset, count in counts {
    for _ in 0..count { landings.push(first + offset) }
  }

  landings
}

pub fn pile_at(first: Int, counts: [Int]) -> Pile { Pile.from_landings(landings_at(first, counts)) }

// Makes a pile from a generated list of any length, by going round it.
pub fn pile_from(bins: [Bin]) -> Pile {
  if bins.is_empty() { return pile_at(8, [100]) }
  Pile.from_landings(List.filled_by(bead_count, i => bins[i % bins.size]))
}

pub fn landings_of(show: Int, board: Int) -> List<Bin> { boards_for_show(show)[board].landings() }

pub fn mirror_of(pile: Pile) -> Pile { pile_at(0, pile.counts.reversed()) }

// A pile of a few equal lumps, so that its valleys and its fullest pairs often tie.
pub fn lumpy_pile(edit rng: Rng) -> Pile {
  lumps = [4, 5, 10, 20, 25][rng.below(5)]
  pile_from(List.filled_by(lumps, _ => rng.below(bin_count)))
}

// A guess that has one run of the heap's beads up to three bins off.
fn near_miss(heap: Pile, edit rng: Rng) -> Pile {
  (first, count, offset) = (rng.below(bead_count), rng.below(bead_count), rng.below(7) - 3)
  var landings = landings_at(0, heap.counts)
  for bead in first..first + count {
    edit bin = landings[bead % bead_count]
    bin = (bin + offset).clamp(0, bin_count - 1)
  }

  Pile.from_landings(landings)
}

// Guesses that are near and far, each with its heap, which is one of this show's or a lumpy one.
pub fn guesses_and_heaps(show: Int) -> List<(Pile, Pile)> {
  var rng = random.new(show), pairs = List<(Pile, Pile)>()
  for board in boards_for_show(show) {
    for _ in 0..5 {
      for heap in [board.heap(), lumpy_pile(edit rng)] {
        mound = pile_at(rng.below(8), [10; 10])
        for guess in [near_miss(heap, edit rng), lumpy_pile(edit rng), mound] {
          pairs.push((guess, heap))
        }
      }
    }
  }

  pairs
}
