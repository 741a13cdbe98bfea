// Writes exact numbers of any size, and says what a reader takes the digits to mean. A number is a
// count of its last digit, so 5 with two places is 0.05.
import big { Integer }

// The text is one or more digits, and then a point and `places` digits if there are any places.
pub spec fn is_decimal(text: [u8], places: Int) -> Bool {
  point = text.size - places - 1
  text.size > 0 and (places == 0 or 0 < point < text.size - 1) and every at, byte in text {
    if places > 0 and at == point { byte == '.' } else { '0' <= byte <= '9' }
  }
}

// The number that the digits make when the point is left out.
pub spec fn decimal_units(text: [u8]) -> Int {
  value_of_digits(text.filter(byte => byte != '.'), 10)
}

// The number that comes before the text's first percent sign.
pub spec fn percent_units(text: [u8]) -> Int { decimal_units(text[..text.find_or_end('%')]) }

// The text is this number and a percent sign, and nothing else.
pub spec fn is_percentage(text: [u8], units: Int, places: Int) -> Bool {
  end = text.find_or_end('%')
  end == text.size - 1 and is_decimal(text[..end], places) and percent_units(text) == units
}

pub fn percent_text(units: Integer, places: Size) -> Text {
  require units.sign() >= 0
  claim is_percentage(result, units.value(), places)

  decimal_text(units, places) + "%"
}

pub fn decimal_text(units: Integer, places: Size) -> Text {
  require units.sign() >= 0
  claim is_decimal(result, places) and decimal_units(result) == units.value()

  digits = units.decimal().pad_start(places + 1, '0')
  point = digits.size - places
  proof padding_reads_back(units.value(), places + 1)
  proof digits_have_no_point(digits[..point])
  proof digits_have_no_point(digits[point..])
  if places == 0 { digits } else { "{digits[..point]}.{digits[point..]}" }
}

spec fn are_digits(text: [u8]) -> Bool {
  every byte in text { '0' <= byte <= '9' }
}

proof fn padding_reads_back(number: Int, width: Int) {
  require number >= 0

  spec padded = decimal(number).pad_start(width, '0')
  claim are_digits(padded) and padded.size >= width and value_of_digits(padded, 10) == number
}

proof fn digits_have_no_point(digits: [u8]) {
  require are_digits(digits)
  claim digits.filter(byte => byte != '.') == digits
}
