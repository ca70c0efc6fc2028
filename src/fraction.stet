// Exact times and durations, so that three triplets end just where two duplets do.

pub type Denominator = Int where it > 0

// A Fraction is kept in lowest terms, so `==` compares values.
pub type Fraction { pub readonly numerator: Int, pub readonly denominator: Denominator }

pub Fraction is Equal

pub Fraction is Shown {
  fn text(self) -> Text {
    if @denominator == 1 { "{@numerator}" } else { "{@numerator}/{@denominator}" }
  }
}

pub fn Fraction.new(numerator: Int, denominator: Denominator = 1) -> Fraction {
  in_lowest_terms(numerator, denominator) else panic("reducing never makes a number larger")
}

pub fn Fraction.is_before(self, other: Fraction) -> Bool {
  i128(@numerator) * other.denominator < i128(other.numerator) * @denominator
}

// Returns none if the sum, in lowest terms, has a part that doesn't fit in an Int.
pub fn Fraction.plus(self, other: Fraction) -> Fraction? {
  in_lowest_terms(
    i128(@numerator) * other.denominator + i128(other.numerator) * @denominator,
    i128(@denominator) * other.denominator,
  )
}

fn in_lowest_terms(numerator: i128, denominator: i128) -> Fraction? {
  require denominator > 0

  var divisor = denominator, remainder = numerator.floor_mod(denominator)
  while remainder > 0 {
    decreases remainder

    (divisor, remainder) = (remainder, divisor % remainder)
  }

  Fraction {
    numerator: try Int.of(numerator / divisor),
    denominator: try Denominator.of(denominator / divisor),
  }
}
