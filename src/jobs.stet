// What a job is: one test of one candidate number. Only checkpoints of equal jobs are compared.

// Checkpoints store k as a double, which holds every whole number up to 2^53.
pub type Multiplier = Int where 1 <= it <= 1 << 53
pub type Base = Int where 2 <= it <= 0xffff_ffff
pub type Exponent = Int where 1 <= it <= 0xffff_ffff

// The number k * b^n + c.
pub data Candidate { k: Multiplier, b: Base, n: Exponent, c: i32 }

// A probable-prime test can't be resumed with another base or residue type.
pub type Test = lucas_lehmer | prp(base: u32, residue_type: u32)

pub data Job { candidate: Candidate, test: Test }

// Returns none if no checkpoint could be for this number.
pub fn candidate_of(k: Int, b: Int, n: Int, c: Int) -> Candidate? {
  claim if result is some(made) { made.k == k and made.b == b and made.n == n and made.c == c }

  Candidate { k: try Multiplier.of(k), b: try Base.of(b), n: try Exponent.of(n), c: try i32.of(c) }
}

pub fn mersenne_of(n: Int) -> Candidate? { candidate_of(1, 2, n, -1) }

// What a line of text says of a job. It may leave out a PRP test's settings, and then any match.
pub data Pattern { candidate: Candidate, test: TestPattern }
pub type TestPattern = exactly(Test) | prp_with_base(u32) | any_prp

pub spec fn matches(pattern: Pattern, job: Job) -> Bool {
  pattern.candidate == job.candidate and match pattern.test {
    :exactly(test) => job.test == test
    :prp_with_base(base) => job.test is :prp(own, _) and own == base
    :any_prp => job.test is :prp(_, _)
  }
}

// Few patterns match one job, so it can be looked up in a file of any length without a search.
pub fn Job.patterns(self) -> List<Pattern> {
  claim every pattern: Pattern { result.has(pattern) == matches(pattern, self) }

  exact = Pattern { candidate: @candidate, test: :exactly(@test) }
  :prp(base, _) = @test else return [exact]
  [exact, Pattern { ..exact, test: :prp_with_base(base) }, Pattern { ..exact, test: :any_prp }]
}

// A test takes about one iteration for each bit of its candidate, and never more than this.
pub fn Candidate.max_iteration(self) -> Int {
  // In base 2, it's the number of bits in k * 2^n.
  claim if @b == 2 { result > @n and (@k >> (result - @n - 1)) == 1 }

  if @b == 2 { return @k.bit_width() + @n }

  // This is the number of bits in k * b^n, or one more. Rounding down could give one too few, since
  // the logarithm isn't exact.
  (@approximate_bits().round().to_int() else panic("a candidate has under 2^38 bits")) + 1
}

// About how many iterations the whole test takes.
pub fn Candidate.approximate_bits(self) -> F64 { F64(@k).log2() + F64(@n) * F64(@b).log2() }

pub Candidate is Shown {
  fn text(self) -> Text {
    if @k == 1 and @b == 2 and @c == -1 { return "M{@n}" }
    multiplier = if @k == 1 { "" } else { "{@k}*" }
    sign = if @c < 0 { "" } else { "+" }
    "{multiplier}{@b}^{@n}{sign}{@c}"
  }
}

pub Job is Shown {
  fn text(self) -> Text {
    match @test {
      :lucas_lehmer => "{@candidate} Lucas-Lehmer"
      :prp(base, residue_type) => "{@candidate} PRP (base {base}, residue type {residue_type})"
    }
  }
}

test "only 2^n-1 is written as a Mersenne number" {
  expect "{Candidate { k: 1, b: 2, n: 7, c: -1 }}" == "M7"
  expect "{Candidate { k: 3, b: 2, n: 7, c: -1 }}" == "3*2^7-1"
  expect "{Candidate { k: 1, b: 3, n: 7, c: -1 }}" == "3^7-1"
  expect "{Candidate { k: 1, b: 2, n: 7, c: 1 }}" == "2^7+1"
}
