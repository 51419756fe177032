// A running sum whose error doesn't grow with the number of its terms. A plain one of a million
// terms can be off by more than the width of a tie. A math.ExactSum would do, but training keeps a
// sum for every token, and that's 35 times as large.

pub type Sum {
  rounded: F64 = 0.0,
  // What the additions have rounded away.
  lost: F64 = 0.0,
}

pub fn Sum.new() -> Sum { Sum {} }

// This is Knuth's two-sum, which finds an addition's error exactly.
pub fn Sum.add(edit self, term: F64) {
  next = @rounded + term
  added = next - @rounded
  @lost += (@rounded - (next - added)) + (term - added)
  @rounded = next
}

pub fn Sum.value(self) -> F64 { @rounded + @lost }
