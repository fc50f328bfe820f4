// Two sums are equal if the items that count can be matched by their ids. The proofs use this to
// go between a table's rows and a list of some of them, in whatever order.

pub proof fn equal<A: Exact, B: Exact>(
  left: [A],
  left_id: fn(A) -> Text,
  left_part: fn(A) -> Int,
  right: [B],
  right_id: fn(B) -> Text,
  right_part: fn(B) -> Int,
) {
  require left.all_distinct(left_id), right.all_distinct(right_id)
  require every a in left {
    left_part(a) == 0
      or any b in right { right_id(b) == left_id(a) and right_part(b) == left_part(a) }
  }

  require every b in right {
    right_part(b) == 0
      or any a in left { left_id(a) == right_id(b) and left_part(a) == right_part(b) }
  }

  claim left.sum(left_part) == right.sum(right_part)
  decreases left.size

  last = left.last() else return
  rest = left[..left.size - 1]
  if left_part(last) != 0 and right.find_where(b => right_id(b) == left_id(last)) is some(at) {
    sum_without(right, at, right_part)
    distinct_without(right, at, right_id)
    prove every i, b in right {
      i == at or identical(right.without(at)[if i < at { i } else { i - 1 }], b)
    }

    equal(rest, left_id, left_part, right.without(at), right_id, right_part)
  } else {
    equal(rest, left_id, left_part, right, right_id, right_part)
  }
}
