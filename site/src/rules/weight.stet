// Weights are whole numbers of micrograms, so that nothing is ever rounded.
import json { Json }
import ./typed_text { as_it_looks, looks_blank }

const most_digits = 9

// The same limit in micrograms, by which two scale errors can be added with no overflow.
const too_heavy = 10.pow(most_digits + 6)

// `digits` is the power of ten that turns the unit into micrograms.
pub table Unit | digits: Int {
  mg           | 3
  g            | 6
  kg           | 9
}

pub type Places = Int where 0 <= it <= 6

// A weight and its stated scale error. `places` is how many decimals of a gram were written, so
// that 28.40 g is quoted back as 28.40 g. It `lacks_an_error` if one was stated but can't be read.
// If it `includes_packaging` that nobody weighed, the contents could be anything from nothing up to
// it.
pub data Weight {
  micrograms: Int = 0,
  error: Int = 0,
  places: Places = 0,
  lacks_an_error: Bool = false,
  includes_packaging: Bool = false,
}

pub fn Weight.least(self) -> Int {
  if @includes_packaging { 0 } else { @micrograms - @error }
}

pub fn Weight.most(self) -> Int { @micrograms + @error }

// Scale errors add up, whether the weights are added or subtracted.
pub fn Weight.plus(self, other: Weight) -> Weight {
  Weight {
    micrograms: @micrograms + other.micrograms,
    error: @error + other.error,
    places: max(@places, other.places),
    lacks_an_error: @lacks_an_error or other.lacks_an_error,
    includes_packaging: @includes_packaging or other.includes_packaging,
  }
}

pub fn Weight.minus(self, other: Weight) -> Weight {
  @plus(Weight { ..other, micrograms: -other.micrograms })
}

// Whether this is the heavier even if both scales were as far off as they're stated to be, and
// whatever any packaging came to.
pub fn Weight.exceeds(self, other: Weight) -> Bool {
  claim if not @includes_packaging {
    result == (@micrograms - other.micrograms > @error + other.error)
  }

  claim if @includes_packaging and other.micrograms + other.error >= 0 { not result }

  @least() > other.most()
}

pub fn total(weights: [Weight]) -> Weight {
  claim result.micrograms - result.error == weights.sum(weight => weight.micrograms - weight.error)
  claim result.includes_packaging == weights.any(weight => weight.includes_packaging)

  var sum = Weight {}
  for weight in weights { sum = sum.plus(weight) }

  sum
}

pub fn Weight.text(self) -> Text { grams(@micrograms, @places) }
pub fn Weight.error_text(self) -> Text { grams(@error, 0) }

fn grams(micrograms: Int, places: Places) -> Text { in_unit(micrograms, places, :g) }

// Writes at least `places` decimals, and more if the number needs them.
fn in_unit(micrograms: Int, places: Places, unit: Unit) -> Text {
  sign = if micrograms < 0 { "−" } else { "" }
  whole = micrograms.abs() / 10.pow(unit.digits)
  var decimals = (micrograms.abs() % 10.pow(unit.digits)).zero_pad(unit.digits)
  while decimals.size > places and decimals.ends_with("0") { decimals.truncate(decimals.size - 1) }
  if decimals.is_empty() {
    "{sign}{whole} {unit.name}"
  } else {
    "{sign}{whole}.{decimals} {unit.name}"
  }
}

// A weight and its scale error, just as they were copied from a receipt. It's marked gross by
// having a `gross`, whose packaging weight may be blank.
pub data Written is Json { amount: Text = "", error: Text = "", gross: Gross? = none }
pub data Gross is Json { packaging: Text = "", error: Text = "" }

pub fn Gross.written(self) -> Written { Written { amount: @packaging, error: @error } }

// The weight of the contents, which is what the checks go by.
pub fn Written.weight(self) -> Weight? {
  claim if result is some(weight) { weight.micrograms >= 0 and weight.error >= 0 }
  claim if @gross is none { result == @reading() }
  claim if result is some(weight) { weight.includes_packaging == @has_unweighed_packaging() }
  claim (result is none) == (@reading() is none)
  claim if result is some(weight) and @reading() is some(whole) {
    wrapping = @packaging() else Weight {}
    weight.micrograms == whole.micrograms - wrapping.micrograms
      and weight.error == whole.error + wrapping.error
  }

  claim never panics

  reading = try @reading()
  if @packaging() is some(packaging) { return reading.minus(packaging) }
  Weight { ..reading, includes_packaging: @gross is not none }
}

// A packaging weight that can't be read, or is more than the gross weight, counts as not given.
pub fn Written.packaging(self) -> Weight? {
  packaging = try @gross?.written().reading()
  if @reading() is some(whole) and packaging.micrograms > whole.micrograms { return none }
  packaging
}

pub fn Written.has_unweighed_packaging(self) -> Bool { @gross is not none and @packaging() is none }

pub fn Written.has_unreadable_packaging(self) -> Bool {
  @gross is some(gross) and not looks_blank(gross.packaging) and @packaging() is none
}

// What the scale showed. An error that's blank or unreadable counts as zero, since any other would
// be a guess.
pub fn Written.reading(self) -> Weight? {
  claim if result is some(weight) { weight.micrograms >= 0 and weight.error >= 0 }
  claim if result is some(weight) { not weight.includes_packaging }
  claim if result is some(weight) { max(weight.micrograms, weight.error) < too_heavy }
  claim never panics

  amount = try parse(@amount, :g)
  error = @stated_error() else return Weight { ..amount, lacks_an_error: not looks_blank(@error) }
  Weight { ..amount, error: error.micrograms }
}

pub fn Written.stated_error(self) -> Weight? {
  error = as_it_looks(@error).trim()
  parse(error.strip_prefix("±") else error.strip_prefix("+/-") else error, @error_unit())
}

// An error that has no unit of its own is in its weight's.
pub fn Written.error_unit(self) -> Unit { unit_of(@error) else unit_of(@amount) else :g }

pub fn Written.is_unreadable(self) -> Bool { not looks_blank(@amount) and @reading() is none }

// The error and the weight, each in the unit that it's read in, if the error is the larger. That's
// believed, but may be a slip. An empty bag can rightly weigh 0 g ± 0.01 g.
pub fn Written.outsize_error(self) -> (Text, Text)? {
  weight = try @reading()
  if not (0 < weight.micrograms < weight.error) { return none }
  (in_unit(weight.error, 0, @error_unit()), in_unit(weight.micrograms, 0, unit_of(@amount) else :g))
}

// Reads "28.40", "28.40 g", "350 mg" or "1.2 kg". A comma is refused, as "1,200" has two meanings.
fn parse(text: Str, if_bare: Unit) -> Weight? {
  claim if result is some(weight) { 0 <= weight.micrograms < too_heavy }

  lower = tidied(text)
  (number, unit) = split_unit(lower)
  unit_digits = (unit else if_bare).digits
  (whole, rest) = number.trim().cut('.')
  decimals = rest else ""
  if decimals.size > unit_digits or whole.size + unit_digits - 6 > most_digits { return none }

  digits = try "{whole}{decimals}".parse_digits(10)
  zeros = unit_digits - decimals.size
  micrograms = try digits.checked_mul(10.pow(zeros))
  if micrograms >= too_heavy { return none }
  Weight { micrograms, places: max(0, 6 - zeros) }
}

fn unit_of(text: Str) -> Unit? { split_unit(tidied(text)).1 }
fn tidied(text: Str) -> Text { as_it_looks(text).trim().lower_ascii() }

fn split_unit(text: Str) -> (Str, Unit?) {
  if text.strip_suffix("mg") is some(number) { return (number, :mg) }
  if text.strip_suffix("kg") is some(number) { return (number, :kg) }
  if text.strip_suffix("g") is some(number) { return (number, :g) }
  (text, none)
}

// The harm would be a scale error that's read as a thousand times what was meant.
pub proof fn a_bare_error_is_in_its_weights_unit(
  amount: u16,
  error: u16,
  written: Written,
  unit: Unit,
) {
  require written.amount == "{amount} {unit.name}" and written.error == "{error}"

  claim written.reading() is some(weight)
    and weight.micrograms == Int(amount) * 10.power(unit.digits)
    and weight.error == Int(error) * 10.power(unit.digits)

  // Both are plain already.
  prove as_it_looks(written.amount) == written.amount and tidied(written.amount) == written.amount
  prove as_it_looks(written.error) == written.error and tidied(written.error) == written.error

  // The amount is digits and a unit.
  prove written.error_unit() == unit
  prove split_unit(written.amount).0.trim() == "{amount}"
  prove parse(written.amount, :g) is some(found)
      and found.micrograms == Int(amount) * 10.power(unit.digits) by {
    cases unit
  }

  // The error is just digits.
  prove split_unit(tidied(written.error)).0.trim() == "{error}"
  prove written.error.cut('.').0 == written.error and written.error.cut('.').1 is none
  prove written.error.size <= 5 and written.error.parse_digits(10) == Int(error)
  prove parse(written.error, unit) is some(found)
      and found.micrograms == Int(error) * 10.power(unit.digits) by {
    cases unit
  }
}
