// The shape that a listing site wants its photos in, such as 16:9.

pub type Term = Int where 1 <= it <= 10_000

// Width to height. It's in lowest terms, so each whole-pixel size of the shape is a multiple of it.
pub type Shape { pub readonly width: Term, pub readonly height: Term }

pub fn Shape.new(width: Term, height: Term) -> Shape {
  claim result.width * height == result.height * width
  claim result.width.gcd(result.height) == 1

  common = width.gcd(height)
  shape = Shape { width: width / common, height: height / common }

  // Any factor that's left would make a greater common divisor.
  spec factor = shape.width.gcd(shape.height)
  proof both_divide(width, common, factor)   // That product divides the width.
  proof both_divide(height, common, factor)  // It has to divide both terms.

  shape
}

proof fn both_divide(number: Int, first: Int, second: Int) {
  require number > 0, first > 0, second > 0, number % first == 0, number / first % second == 0
  claim number % (first * second) == 0
}

fn term(digits: Str) -> Term? { Term.of(try digits.parse_digits(10)) }

pub Shape is Shown {
  fn text(self) -> Text { "{@width}:{@height}" }
}

pub Shape is FromText {
  misfit = "must be W:H, in whole numbers from 1 to 10000"

  fn read(text: Str) -> Shape? {
    (width, height) = text.cut(':')
    Shape(try term(width), try term(try height))
  }
}
