// Sets of numbers that can be merged (union-find). std's takes only numbers under 2^32, and the
// package has no such limit.

// Each number points to a smaller one in its set, apart from the smallest, which points to itself.
pub type Sets { pub readonly parents: List<Int> }
  claim every number, parent in @parents { 0 <= parent <= number }

// The numbers below `size`, each in a set of its own.
pub fn Sets.new(size: Size) -> Sets { Sets { parents: List.filled_by(size, number => number) } }

// The smallest number in the same set. It shortens the way there for the next call.
pub fn Sets.find(edit self, number: Int) -> Int {
  require 0 <= number < @parents.size
  claim 0 <= result <= number and @parents.size == old @parents.size

  var at = number
  while @parents[at] < at {
    decreases at

    parent = @parents[at]
    @parents[at] = @parents[parent]
    at = parent
  }

  at
}

pub fn Sets.are_together(edit self, a: Int, b: Int) -> Bool {
  require 0 <= a < @parents.size, 0 <= b < @parents.size

  @find(a) == @find(b)
}

pub fn Sets.merge(edit self, a: Int, b: Int) {
  require 0 <= a < @parents.size, 0 <= b < @parents.size

  (first, second) = (@find(a), @find(b))
  @parents[max(first, second)] = min(first, second)
}

test "numbers are together once a chain of merges links them" {
  var sets = Sets(6)
  for (a, b) in [(4, 5), (1, 3), (5, 3), (3, 4)] { sets.merge(a, b) }
  expect [0, 1, 2, 3, 4, 5].map(number => sets.find(number)) == [0, 1, 2, 1, 1, 1]
}
