// Rounds exact ratios, and writes them as figures such as 1,234.5 or 3.831%. The claims are about
// the number that a reader finds in the text.
import big { Integer, power }
import ./contest { Risk, certain }
import ./stopping { Chance }

// A figure stands for `units_in(figure) / scale_of(figure)`, so 1,234.5 is 12345 / 10.
pub spec fn units_in(figure: [u8]) -> Int { value_of_digits(figure.filter(c => c.is_digit()), 10) }

pub spec fn places_in(figure: [u8]) -> Int {
  fraction = figure.cut('.').1 else return 0
  fraction.count(c => c.is_digit())
}

pub spec fn scale_of(figure: [u8]) -> Int { power(10, places_in(figure)) }

// How far the figure lies above `top / bottom`, where `bottom` stands for one in its last place.
pub spec fn excess(figure: [u8], top: Int, bottom: Int) -> Int {
  units_in(figure) * bottom - top * scale_of(figure)
}

pub spec fn is_rounded_up(figure: [u8], top: Int, bottom: Int) -> Bool {
  0 <= excess(figure, top, bottom) < bottom
}

pub spec fn is_rounded_down(figure: [u8], top: Int, bottom: Int) -> Bool {
  -bottom < excess(figure, top, bottom) <= 0
}

pub spec fn is_nearest(figure: [u8], top: Int, bottom: Int) -> Bool {
  -bottom < 2 * excess(figure, top, bottom) <= bottom
}

// Whether this percentage is no more than the accepted risk.
pub spec fn is_within(figure: [u8], accepted: Risk) -> Bool {
  units_in(figure) * certain <= 100 * accepted.percent.units * scale_of(figure)
}

// Rounds up, so that the risk never looks smaller than it is. With more places than the accepted
// risk has, that can't make it look larger than the accepted one either.
pub fn risk_shown(chance: Chance, accepted: Risk) -> Text {
  proved require chance.sequences.value() >= 0, chance.out_of.value() > 0
  claim is_rounded_up(result, 100 * chance.sequences.value(), chance.out_of.value())
  claim places_in(result) >= 3
  claim if chance.sequences.value() * certain <= accepted.percent.units * chance.out_of.value() {
    is_within(result, accepted)
  }

  places = places_needed(accepted)
  figure = percent(chance, places + 3, :up)
  prove power(10, places + 3) == 1000 * power(10, places)
  spec limit = 100 * accepted.percent.units * power(10, places) / certain * 1000

  // The accepted risk is a whole number of the figure's units, so rounding up can't step over it.
  prove limit * certain == 100 * accepted.percent.units * scale_of(figure)
  proof rounding_up_keeps_limit(figure, chance, accepted, limit)
  figure
}

// The fewest decimal places that this risk can be written with.
fn places_needed(risk: Risk) -> Size {
  claim result <= 16 and (100 * risk.percent.units * power(10, result)) % certain == 0

  var places = 16, units = risk.percent.units
  while places > 0 and units % 10 == 0 {
    invariant 0 <= places <= 16 and units * certain == 100 * risk.percent.units * power(10, places)

    units /= 10
    places -= 1
  }

  places
}

pub fn percent(chance: Chance, places: Size, rounding: Round) -> Text {
  spec top = 100 * chance.sequences.value()
  proved require top >= 0, chance.out_of.value() > 0
  claim places_in(result) == places
  claim if rounding is :up { is_rounded_up(result, top, chance.out_of.value()) }
  claim if rounding is :down { is_rounded_down(result, top, chance.out_of.value()) }

  figure = ratio(chance.sequences.mul_int(100), chance.out_of, places, rounding)
  "{figure}%"
}

pub fn ratio(top: Integer, bottom: Integer, places: Size, rounding: Round) -> Text {
  proved require top.value() >= 0, bottom.value() > 0
  claim places_in(result) == places
  claim if rounding is :up { is_rounded_up(result, top.value(), bottom.value()) }
  claim if rounding is :down { is_rounded_down(result, top.value(), bottom.value()) }
  claim if rounding is :half_up { is_nearest(result, top.value(), bottom.value()) }

  units = top.mul(Integer.from_int(10).pow(places)).div_rounded(bottom, rounding)
    else panic("there's at least one draw sequence")
  with_places(units, places)
}

// Writes 12345 with one place as 1,234.5.
fn with_places(units: Integer, places: Size) -> Text {
  proved require units.value() >= 0
  claim units_in(result) == units.value() and places_in(result) == places

  digits = units.decimal().pad_start(places + 1, '0')
  point = digits.size - places
  whole = digits[..point].with_commas()
  proof padding_reads_back(units, places + 1)
  proof commas_add_nothing(digits[..point])
  proof parts_read_back(whole, digits[point..])
  "{whole}.{digits[point..]}"
}

proof fn padding_reads_back(units: Integer, width: Int) {
  spec number = units.value()

  require number >= 0

  spec digits = signed_decimal(number).pad_start(width, '0')
  claim value_of_digits(digits, 10) == number and every c in digits { c.is_digit() }
  claim digits.size <= max(width, 1) or digits[0] != '0'

  digits_are_chars(signed_decimal(number))
  zeros_add_nothing(width - signed_decimal(number).size, signed_decimal(number))
}

proof fn digits_are_chars(digits: [u8]) {
  require every c in digits { c.is_digit() }
  claim digits.char_count() == digits.size
}

proof fn commas_add_nothing(digits: [u8]) {
  require digits.size > 0, digits.size == 1 or digits[0] != '0', every c in digits { c.is_digit() }

  spec number = value_of_digits(digits, 10)
  claim digits == decimal(number)
  claim decimal_with_commas(number).filter(c => c.is_digit()) == digits

  decimal_without_commas(number)
}

proof fn parts_read_back(whole: [u8], fraction: [u8]) {
  require not whole.has('.'), every c in fraction { c.is_digit() }

  spec figure = whole + "." + fraction
  claim figure.filter(c => c.is_digit()) == whole.filter(c => c.is_digit()) + fraction
  claim places_in(figure) == fraction.size
}

proof fn zeros_add_nothing(zeros: Int, digits: [u8]) {
  claim value_of_digits(repeated_byte('0', zeros) + digits, 10) == value_of_digits(digits, 10)
}

// `limit` is the accepted risk, in the figure's own units.
proof fn rounding_up_keeps_limit(figure: [u8], chance: Chance, accepted: Risk, limit: Int) {
  require is_rounded_up(figure, 100 * chance.sequences.value(), chance.out_of.value())
  require limit * certain == 100 * accepted.percent.units * scale_of(figure)
  claim if chance.sequences.value() * certain <= accepted.percent.units * chance.out_of.value() {
    units_in(figure) <= limit
  }
}
