// Holds the letters that are due, until a report has room for them.

import random { Rng }
import ./post { Letter }

// The letters are in the order in which they will arrive.
pub type Backlog { pub readonly waiting: Deque<Letter> = Deque(), rng: Rng }

pub fn Backlog.new(take rng: Rng) -> Backlog { Backlog { rng } }

// Takes the letters that fall due in a month, in a random order, and returns those that arrive.
pub fn Backlog.admit(edit self, take due: List<Letter>, room: Int) -> List<Letter> {
  // A limit that holds nothing up leaves the report just as it would be without one.
  if @waiting.is_empty() and due.size <= room { return due }

  put_originals_first(edit due)
  for letter in take due { @waiting.push_back(letter) }

  var arrivals = List<Letter>()
  while arrivals.size < room {
    letter = @waiting.pop_front() else break
    arrivals.push(letter)
  }

  // In the queue's order, a report would show which notices are older, and which are duplicates.
  @rng.shuffle(edit arrivals)
  arrivals
}

// A duplicate that's ahead of its original changes places with it. No other letter moves, so an
// original has no advantage over another notice's duplicate.
fn put_originals_first(edit letters: List<Letter>) {
  var duplicates = Map<Int, Int>()
  for at in 0..letters.size {
    number = letters[at].number
    if letters[at].source.is_duplicate {
      duplicates[number] = at
    } else if duplicates.get(number) is some(ahead) {
      letters.swap(ahead, at)
    }
  }
}
