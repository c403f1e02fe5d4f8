// The latest boards that have been played, from any show, each with the first guess at it.
import json { Json }
import ./board { boards_in_show }
import ./pile { Pile }
import ./play { Play }

pub const record_limit = 100

// A guess whose curtain was lifted. Its `time` is in milliseconds, and gives the entries their
// order.
pub type Entry {
  pub readonly time: Int,
  pub readonly show: Int,
  pub readonly position: Int,
  pub readonly guess: List<u8>,
} where 0 <= position < boards_in_show and Pile.from_bytes(guess) is not none

pub Entry is Json
pub Entry is Ordered

pub type Record { pub readonly entries: List<Entry> = [] }
  claim @entries.size <= 100
  // No board is in it twice.
  claim every later in 0..@entries.size {
    every earlier in 0..later {
      @entries[earlier].show != @entries[later].show
        or @entries[earlier].position != @entries[later].position
    }
  }

// Tabs that save at the same moment can leave too many entries, or two for one board. Whatever
// order they're found in, they count as if they had been played one after the other.
pub fn Record.from_saved(saved: [Entry]) -> Record {
  claim every entry in result.entries { saved.has(entry) }

  var record = Record {}
  for entry in saved.sorted() { record.add(entry) }

  record
}

pub fn Record.has_board(self, show: Int, position: Int) -> Bool {
  @entries.any(entry => entry.show == show and entry.position == position)
}

fn Record.add(edit self, entry: Entry) {
  claim if old @has_board(entry.show, entry.position) {
    @entries == old @entries
  } else {
    @entries == staying(old @entries) + [entry]
  }

  if @has_board(entry.show, entry.position) { return }
  if @entries.size == record_limit { _ = @entries.remove(0) }
  @entries.push(entry)
}

// The entries that stay when a new one comes.
spec fn staying(entries: [Entry]) -> [Entry] {
  if entries.size < 100 { entries } else { entries[1..] }
}

// Adds the board in the cabinet, if it's new and its curtain has lifted, and returns its entry.
pub fn Record.enter(edit self, play: Play, now: Int) -> Entry? {
  claim (result is not none)
    == (play.round.verdict is not none and not old @has_board(play.show.number, play.position))
  claim @entries
    == (if result is some(entry) { staying(old @entries) + [entry] } else { old @entries })
  claim if result is some(entry) {
    entry.show == play.show.number
      and entry.position == play.position
      and Pile.from_bytes(entry.guess) == play.round.verdict?.outcome.guess
  }

  verdict = try play.round.verdict
  if @has_board(play.show.number, play.position) { return none }
  entry = Entry {
    time: @next_time(now),
    show: play.show.number,
    position: play.position,
    guess: verdict.outcome.guess.to_bytes(),
  }

  @add(entry)
  entry
}

// A new entry comes last even if the clock has been put back. Only a damaged time has none after
// it.
fn Record.next_time(self, now: Int) -> Int {
  claim every entry in @entries { entry.time < result or entry.time == Int.max_value() }

  var time = now
  for entry in @entries {
    if entry.time.checked_add(1) is some(later) { time = max(time, later) }
  }

  time
}
