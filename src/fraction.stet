// Exact fractions, for showing currents and brightness.

// It's always in lowest terms, so equal fractions are `==`.
pub type Fraction { pub readonly top: Int, pub readonly bottom: Int } where top >= 0, bottom >= 1

pub fn Fraction.new(top: Int, bottom: Int) -> Fraction {
  require top >= 0, bottom >= 1
  claim result.top * bottom == top * result.bottom

  common = top.gcd(bottom)
  Fraction { top: top / common, bottom: bottom / common }
}

pub fn Fraction.squared(self) -> Fraction {
  claim result.top * (@bottom * @bottom) == (@top * @top) * result.bottom

  Fraction(@top * @top, @bottom * @bottom)
}

pub Fraction is Shown {
  fn text(self) -> Text {
    if @bottom == 1 { "{@top}" } else { "{@top}/{@bottom}" }
  }
}

expect "{Fraction(4, 6)} {Fraction(0, 7)} {Fraction(5, 5)}" == "2/3 0 1"
expect Fraction(4, 6).squared() == Fraction(4, 9)
