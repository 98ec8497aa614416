// Cuts a long job into pieces that each fit in memory.

// Keeps the items in order. One that's larger than `most` is a piece by itself.
pub fn cut<T: Copy>(items: [T], most: Int, size_of: fn(T) -> Int) -> List<List<T>> {
  var pieces = List<List<T>>(), room = 0
  for item in items {
    size = size_of(item)
    if pieces.is_empty() or size > room {
      pieces.push([])
      room = most
    }

    pieces[pieces.size - 1].push(item)
    room -= size
  }

  pieces
}

expect cut([2, 3, 1, 9, 4], 5, size => size).map(piece => piece.size) == [2, 1, 1, 1]

test "the pieces have every item in order, and only a lone item is too large" (
  sizes: [u8],
  most: u8,
) {
  pieces = cut(sizes, most, size => size)
  expect pieces.flat_map(piece => copy piece) == sizes
  expect pieces.all(piece => piece.size == 1 or piece.sum(size => Int(size)) <= most)
}
