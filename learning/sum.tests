import math

test "a sum is within rounding of the exact one, whichever of its terms are larger" {
  var terms = List.filled(100_000, 0.1)
  terms.insert(each(0, 50_000, 100_000), each(1e-20, 1.0, 1e17))
  var sum = Sum.new()
  for term in terms { sum.add(term) }
  exact = math.exact_sum(terms)
  expect (sum.value() - exact).abs() <= exact * F64.epsilon()
}
