// Holds the letters that are due, until a report has room for them.

import random { Rng }
import /model/units { Month }
import ./post { Letter }

// The letters are in the order in which they will arrive.
pub type Backlog { pub readonly waiting: Deque<Letter> = Deque(), rng: Rng }
  claim every letter in @waiting.items() { letter.is_sound() }
  claim every j, later in @waiting.items() {
    every i in 0..j { @waiting.items()[i].source.due <= later.source.due }
  }

pub spec fn Backlog.is_due_by(self, month: Month) -> Bool {
  every letter in @waiting.items() { letter.source.due <= month }
}

// None of the first letters was due after any of the second.
spec fn are_due_no_later(first: [Letter], second: [Letter]) -> Bool {
  every one in first {
    every other in second { one.source.due <= other.source.due }
  }
}

pub fn Backlog.new(take rng: Rng) -> Backlog { Backlog { rng } }

// Takes the letters that fall due in a month, in a random order, and returns those that arrive.
pub fn Backlog.admit(edit self, take due: List<Letter>, room: Int) -> List<Letter> {
  proved require every letter in due { letter.is_sound() }
  proved require are_due_no_later(@waiting.items(), due) and are_due_no_later(due, due)
  claim result.size == min(max(room, 0), old @waiting.size + old due.size)
  claim are_due_no_later(result, @waiting.items())

  // No letter is lost, repeated or altered.
  claim is_permutation(result + @waiting.items(), old @waiting.items() + old due)

  // A limit that holds nothing up leaves the report just as it would be without one.
  if @waiting.is_empty() and due.size <= room { return due }

  put_originals_first(edit due)
  spec joining = due
  for at, letter in take due {
    invariant @waiting.items() == old @waiting.items() + joining[..at]

    @waiting.push_back(letter)
  }

  var arrivals = List<Letter>()
  while arrivals.size < room {
    invariant arrivals + @waiting.items() == old @waiting.items() + joining

    letter = @waiting.pop_front() else break
    arrivals.push(letter)
  }

  // In the queue's order, a report would show which notices are older, and which are duplicates.
  @rng.shuffle(edit arrivals)
  arrivals
}

// A duplicate that's ahead of its original changes places with it. No other letter moves, so an
// original has no advantage over another notice's duplicate.
fn put_originals_first(edit letters: List<Letter>) {
  claim is_permutation(letters, old letters)
  claim if has_one_duplicate_each(old letters) { has_originals_first(letters) }

  var duplicates = Map<Int, Int>()
  for at in 0..letters.size {
    invariant if has_one_duplicate_each(old letters) {
      has_one_duplicate_each(letters)
        and has_originals_first(letters[..at])
        and every i in 0..at {
          if letters[i].source.is_duplicate { duplicates.get(letters[i].number) == i }
        }
        and every key, i in duplicates {
          0 <= i < at and letters[i].number == key and letters[i].source.is_duplicate
        }
    }

    number = letters[at].number
    if letters[at].source.is_duplicate {
      duplicates[number] = at
    } else if duplicates.get(number) is some(ahead) {
      letters.swap(ahead, at)
      duplicates[number] = at
    }
  }
}

spec fn has_one_duplicate_each(letters: [Letter]) -> Bool {
  every j, later in letters {
    every i in 0..j {
      if letters[i].source.is_duplicate and later.source.is_duplicate {
        letters[i].number != later.number
      }
    }
  }
}

spec fn has_originals_first(letters: [Letter]) -> Bool {
  every j, later in letters {
    every i in 0..j {
      if letters[i].source.is_duplicate { letters[i].number != later.number }
    }
  }
}
