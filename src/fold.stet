// Unfolds a chart that's only drawn as far as its mirror line.

// Where the mirror line lies: on the last column or row that's drawn, which both halves then
// share, or just past it, so that it's doubled.
pub type Fold = shared | doubled

pub fn unfolded_size(drawn: Size, fold: Fold?) -> Int {
  match fold {
    none => drawn
    some(:shared) => 2 * drawn - 1
    some(:doubled) => 2 * drawn
  }
}

pub fn unfolded<T: Copy>(drawn: [T], fold: Fold?) -> List<T> {
  require drawn.size > 0
  claim result.size == unfolded_size(drawn.size, fold)
  claim every at, item in drawn { identical(result[at], item) }
  claim if fold is not none {
    every at, item in drawn { identical(result[result.size - 1 - at], item) }
  }

  size = unfolded_size(drawn.size, fold)
  List.filled_by(size, at => drawn[if at < drawn.size { at } else { size - 1 - at }])
}

expect unfolded([1, 2, 3], none) == [1, 2, 3]
expect unfolded([1, 2, 3], :shared) == [1, 2, 3, 2, 1]
expect unfolded([1, 2, 3], :doubled) == [1, 2, 3, 3, 2, 1]
expect unfolded([1], :shared) == [1]
