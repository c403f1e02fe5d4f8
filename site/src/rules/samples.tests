// Piles, boards and guesses for the tests of several files.
import json
import random { Rng }
import ./board { Board, boards_for_show }
import ./pile { Bin, Pile, bead_count, bin_count }
import ./play { Play }
import ./record { Entry }
import ./show { Show }
import ./sketch { full_height }

// The landings, from left to right, that put these counts in the bins from `first` on.
pub fn landings_at(first: Int, counts: [Int]) -> List<Bin> {
  var landings = List<Bin>()
  for offset, count in counts {
    for _ in 0..count { landings.push(first + offset) }
  }

  landings
}

pub fn pile_at(first: Int, counts: [Int]) -> Pile { Pile.from_landings(landings_at(first, counts)) }

// The sketch that most tests draw.
pub fn bell() -> Pile { pile_at(3, [4, 8, 12, 16, 20, 16, 12, 8, 4]) }

// A single hump that's centered on bin 8, with four outliers on each side.
pub fn peak() -> Pile { pile_at(4, [1, 3, 11, 20, 30, 20, 11, 3, 1]) }

// A pile whose center is this many hundredths of a bin to the right of bin 8.
pub fn leaning(hundredths: Int) -> Pile {
  pile_at(7, [max(0, -hundredths), 100 - hundredths.abs(), max(0, hundredths)])
}

// Makes a pile from a generated list of any length, by going round it.
pub fn pile_from(bins: [Bin]) -> Pile {
  if bins.is_empty() { return pile_at(8, [100]) }
  Pile.from_landings(List.filled_by(bead_count, i => bins[i % bins.size]))
}

// Every helper counts a show's boards from 1, as the page does.
pub type BoardNumber = Int where 1 <= it <= 5

pub fn board_of(show: Int, board: BoardNumber) -> Board { boards_for_show(show)[board - 1] }
pub fn heap_of(show: Int, board: BoardNumber) -> Pile { board_of(show, board).heap() }
pub fn landings_of(show: Int, board: BoardNumber) -> List<Bin> { board_of(show, board).landings() }

pub fn mirror_of(pile: Pile) -> Pile { pile_at(0, pile.counts.reversed()) }

// A pile of a few equal lumps, so that its valleys and its fullest pairs often tie.
pub fn lumpy_pile(edit rng: Rng) -> Pile {
  lumps = [4, 5, 10, 20, 25][rng.below(5)]
  pile_from(List.filled_by(lumps, _ => rng.below(bin_count)))
}

// A guess that has one run of the heap's beads up to three bins off.
fn near_miss(heap: Pile, edit rng: Rng) -> Pile {
  (first, count, offset) = (rng.below(bead_count), rng.below(bead_count), rng.below(7) - 3)
  var landings = landings_at(0, heap.counts)
  for bead in first..first + count {
    edit bin = landings[bead % bead_count]
    bin = (bin + offset).clamp(0, bin_count - 1)
  }

  Pile.from_landings(landings)
}

// Guesses that are near and far, each with its heap, which is one of this show's or a lumpy one.
pub fn guesses_and_heaps(show: Int) -> List<(Pile, Pile)> {
  var rng = random.new(show), pairs = List<(Pile, Pile)>()
  for board in boards_for_show(show) {
    for _ in 0..5 {
      for heap in [board.heap(), lumpy_pile(edit rng)] {
        mound = pile_at(rng.below(8), [10; 10])
        for guess in [near_miss(heap, edit rng), lumpy_pile(edit rng), mound] {
          pairs.push((guess, heap))
        }
      }
    }
  }

  pairs
}

// The bell on this many boards, as a tab saves it.
pub fn bell_guesses(count: Int) -> List<List<u8>> { List.filled(count, bell().to_bytes()) }

// Only the record can build an entry, so this reads one as if it had been saved.
pub fn entry_for(show: Int, board: BoardNumber, guess: Pile, time: Int = 0) -> Entry {
  text = json.fill(
    `{"time": ?, "show": ?, "position": ?, "guess": ?}`,
    time,
    show,
    board - 1,
    guess.to_bytes(),
  )
  json.try_decode<Entry>(text) else panic("it isn't an entry")
}

// The bell on this many boards of shows 1, 2, 3 and so on, as the record saves it.
pub fn bell_entries(count: Int) -> List<Entry> {
  List.filled_by(count, i => entry_for(1 + i / 5, 1 + i % 5, bell(), time: i))
}

// A show that has been played up to this board, which has the guess on its curtain.
pub fn drawn(show: Int, board: BoardNumber, guess: Pile) -> Play {
  var play = Play(Show.resumed(show, bell_guesses(board - 1)))
  play.release_beads()
  while play.round.phase == :watching { play.advance(1.0, :quick) }
  for bin, count in guess.counts { play.nudge(bin, count * full_height / 100) }

  play
}

pub fn lifted(show: Int, board: BoardNumber, guess: Pile) -> Play {
  var play = drawn(show, board, guess)
  play.lift_curtain()
  play
}
