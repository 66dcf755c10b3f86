// Reads the parts of a printed report back, for the tests that check them. Where a joint is read,
// it has to be named as a sample's are in model.tests.
import ./model

// The lines below a heading of the first pose, without their indentation.
pub fn section(report: Str, heading: Str) -> List<Text> {
  (_, some(rest)) = report.cut_text("\n  {heading}") else panic("every pose has each heading")
  (body, _) = rest.cut_text("\n\n")
  body.lines()[1..].map(line => "{line.trim()}")
}

pub fn joint_index(name: Str) -> Int {
  name.trim_prefix("J").to_int() else panic("it's a sample's joint")
}

// The speed of each joint that moves, as it's written, without any rounded figure.
pub data PrintedMotion { lead: Int, speeds: Map<Int, Text> }

pub fn printed_motions(report: Str) -> List<PrintedMotion> {
  var motions = List<PrintedMotion>()
  for line in section(report, "Independent") {
    words = line.words().list()
    if words[0] == "Motion" {
      motions.push(PrintedMotion { lead: joint_index(words[words.size - 1]), speeds: Map() })
    } else {
      edit motion = motions[motions.size - 1]
      motion.speeds[joint_index(words[0])] = words[2]
    }
  }

  motions
}

fn residue(digits: Str) -> Int {
  var value = 0
  for digit in digits.bytes {
    value = (model.times(value, 10) + Int(digit - '0')) % model.prime
  }

  value
}

// A printed product, such as -3/2*sqrt(5)*J1. Its numbers are taken modulo the model's prime.
pub data Product { above: Int = 1, below: Int = 1, radicand: Int = 1, joint: Int? = none }

// One that names no joint is a multiple of the `joint` that's given, if any.
pub fn read_product(text: Str, joint: Int? = none) -> Product {
  var product = Product { above: if text.starts_with("-") { -1 } else { 1 }, joint }
  for factor in text.trim_prefix("-").split('*') {
    if factor.starts_with("J") {
      product.joint = joint_index(factor)
    } else if factor.strip_prefix("sqrt(") is some(root) {
      product.radicand = residue(root.trim_suffix(")"))
    } else {
      (above, below) = factor.cut('/')
      product.above *= residue(above)
      product.below = residue(below else "1")
    }
  }

  product
}

// Reads a sum of products, such as J0 - 2*J3.
pub fn read_sum(text: Str) -> List<Product> {
  text.replace(" + ", " ").replace(" - ", " -").words().map(word => read_product(word))
}

// Reads a value and the figure that may follow it, as a multiple of a joint's speed.
pub fn read_value(text: Str, joint: Int) -> Product {
  (exact, figure) = text.cut_text("  (about ")
  expect (figure is none) == (exact.to_int() is not none)
  read_product(exact, joint)
}

// The value of a speed such as -3/2*sqrt(5).
pub fn float_of(speed: Str) -> F64 {
  var value = if speed.starts_with("-") { -1.0 } else { 1.0 }
  for factor in speed.trim_prefix("-").split('*') {
    (above, below) = factor.trim_prefix("sqrt(").trim_suffix(")").cut('/')
    number = (above.to_float() else panic("digits")) / ((below else "1").to_float() else 0.0)
    value *= if factor.starts_with("sqrt") { number.sqrt() } else { number }
  }

  value
}
