expect clip(2, 5, 3, 10, 10) == Span { from: 2, to: 5, length: 3 }

test "a span is cut at both ends, by either bitmap" {
  expect clip(-2, 1, 20, 10, 30) == Span { from: 0, to: 3, length: 10 }
  expect clip(1, -2, 20, 30, 10) == Span { from: 3, to: 0, length: 10 }
}

test "nothing is left of a span that misses, or has no length" {
  expect clip(0, 10, 5, 10, 10) is none
  expect clip(-5, 0, 5, 10, 10) is none
  expect clip(0, 0, each(0, -1, Int.min_value()), 10, 10) is none
}

test "a span may start and end very far away" {
  far = Int.max_value()
  expect clip(3 - far, 3 - far, far, 10, 10) == Span { from: 0, to: 0, length: 3 }
  expect clip(Int.min_value(), far, far, 10, 10) is none
}

test "an intersection is what both rectangles cover" {
  expect Rect(0, 0, 5, 5).intersection(Rect(3, -2, 9, 4)) == Rect(3, 0, 2, 2)
  expect Rect(0, 0, 5, 5).intersection(Rect(5, 0, 5, 5)).is_empty()
}

test "an intersection is the same as one that's worked out in 128 bits" {
  numbers = [Int.min_value(), 3 - Int.max_value(), -1, 0, 2, 65, Int.max_value()]
  (a, b) = (each(numbers), each(numbers))
  for a_length in numbers {
    for b_length in numbers {
      start = max(a, b)
      length = Int(max(min(i128(a) + a_length, i128(b) + b_length) - start, 0))
      expect Rect(a, 0, a_length, 1).intersection(Rect(b, 0, b_length, 1))
        == Rect(start, 0, length, 1)
      expect Rect(0, a, 1, a_length).intersection(Rect(0, b, 1, b_length))
        == Rect(0, start, 1, length)
    }
  }
}
