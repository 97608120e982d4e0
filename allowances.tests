const any_digits = Allowances { arabic_indic_digits: true }

test "all ten digits become Western" {
  expect any_digits.normalize("٠١٢٣٤٥٦٧٨٩ = 0123456789") == symbols("0123456789 = 0123456789")
}

test "the digits' neighbors in Unicode, Persian digits and Arabic letters stay as they are" {
  text = each("\u{65F}", "٪", "٫", "۰۹", "مجموع", "à")
  expect any_digits.normalize(text) == symbols(text)
}

test "half a digit stays as it is" {
  expect any_digits.normalize([0xD9, 0xD9, 0xA1, 0xA1, 0xD9]) == symbols([0xD9, '1', 0xA1, 0xD9])
}

test "nothing changes unless it's allowed" {
  expect Allowances { arabic_indic_digits: false }.normalize("٤2") == symbols("٤2")
}

test "case is only A to Z" {
  any_case = Allowances { letter_case: true }
  expect any_case.normalize("@AMZ[`amz\{ÉİΣ") == symbols("@amz[`amz\{ÉİΣ")
}
