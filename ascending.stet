// Lists of numbers in ascending order, for claims.

pub spec fn ascends(numbers: [Int]) -> Bool {
  every i in 0..numbers.size {
    every j in 0..i { numbers[j] < numbers[i] }
  }
}

pub proof fn same_members(a: [Int], b: [Int]) {
  require ascends(a) and ascends(b)
  require every number in a { b.has(number) }
  require every number in b { a.has(number) }
  claim a == b
}
