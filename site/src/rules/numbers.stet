// Cars, guests and spaces are known by their numbers, and a range can't be filtered or sorted.

pub fn numbers_below(count: Size) -> List<Int> {
  claim result.size == count and every i, number in result { number == i }

  List.filled_by(count, number => number)
}

expect numbers_below(3) == [0, 1, 2]
