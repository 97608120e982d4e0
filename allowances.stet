// The differences that a teacher may allow, and what it means for output to be correct.

pub data Allowances {
  // Whether the digits ٠ to ٩ (U+0660 to U+0669) equal 0 to 9, in either text.
  arabic_indic_digits: Bool,
}

// In UTF-8, an Arabic-Indic digit is this byte and then one from 0xA0 to 0xA9.
pub const digit_lead: u8 = 0xD9

// The text with each Arabic-Indic digit replaced by its Western one.
pub spec fn with_western_digits(text: [u8]) -> [u8] {
  last = text.last() else return []
  if text.size >= 2 and text[text.size - 2] == 0xD9 and 0xA0 <= last <= 0xA9 {
    with_western_digits(text[..text.size - 2]) + [u8(last - 0xA0 + '0')]
  } else {
    with_western_digits(text[..text.size - 1]) + [last]
  }
}

// The text with the allowed differences taken out.
pub spec fn Allowances.normal_form(self, text: [u8]) -> [u8] {
  if @arabic_indic_digits { with_western_digits(text) } else { text }
}

pub spec fn Allowances.is_correct(self, output: [u8], expected: [u8]) -> Bool {
  @normal_form(output) == @normal_form(expected)
}

// Returns whether the byte's meaning depends on the one after it.
pub fn Allowances.may_begin_digit(self, byte: u8) -> Bool {
  @arabic_indic_digits and byte == digit_lead
}

// Returns the Western digit for the second byte of an Arabic-Indic one.
pub fn western_digit(second_byte: u8) -> u8? {
  if 0xA0 <= second_byte <= 0xA9 { second_byte - 0xA0 + '0' } else { none }
}

pub fn Allowances.normalize(self, text: [u8]) -> List<u8> {
  claim result == @normal_form(text)

  var normal = List<u8>()
  for at, byte in text {
    // A lead byte is kept as it is until the next byte makes it a digit.
    invariant normal == @normal_form(text[..at])

    if at > 0 and @may_begin_digit(text[at - 1]) and western_digit(byte) is some(digit) {
      normal[normal.size - 1] = digit
    } else {
      normal.push(byte)
    }
  }

  normal
}

// Allowing digits doesn't let anything else through. Texts without them still have to be the same.
pub proof fn only_digits_are_forgiven(allowances: Allowances, output: [u8], expected: [u8]) {
  require has_no_arabic_digit(output), has_no_arabic_digit(expected)
  claim allowances.is_correct(output, expected) == (output == expected)
}

pub spec fn has_no_arabic_digit(text: [u8]) -> Bool {
  every at in 1..text.size { not (text[at - 1] == 0xD9 and 0xA0 <= text[at] <= 0xA9) }
}

// Output that's more than twice as long as the expected text is never correct.
pub proof fn correct_output_is_short(allowances: Allowances, output: [u8], expected: [u8]) {
  claim if allowances.is_correct(output, expected) { output.size <= 2 * expected.size }
}
