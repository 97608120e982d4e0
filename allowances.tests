import ./helpers { any_digits, exact }

test "all ten digits become Western" {
  expect any_digits.normalize("٠١٢٣٤٥٦٧٨٩ = 0123456789") == symbols("0123456789 = 0123456789")
}

test "the digits' neighbors in Unicode, Persian digits and Arabic letters stay as they are" {
  text = each("\u{65F}", "٪", "٫", "۰۹", "مجموع", "à")
  expect any_digits.normalize(text) == symbols(text)
}

test "half a digit stays as it is" {
  expect any_digits.normalize([0xD9, 0xD9, 0xA1, 0xA1, 0xD9]) == symbols([0xD9, '1', 0xA1, 0xD9])
}

test "nothing changes unless it's allowed" { expect exact.normalize("٤2") == symbols("٤2") }

test "case is only A to Z" {
  any_case = Allowances { letter_case: true }
  expect any_case.normalize("@AMZ[`amz\{ÉİΣ") == symbols("@amz[`amz\{ÉİΣ")
}

test "Arabic writing changes just the characters that the teacher is told about" {
  any_arabic = Allowances { arabic_writing: true }
  expect any_arabic.normalize("آأإا،؛؟٫") == symbols("اااا,;?.")
  expect any_arabic.normalize("\u{64B}\u{650}\u{655}\u{640}\u{200E}\u{200F}\u{FEFF}").is_empty()

  kept = "ءؤئةهىيٱ٪٬۔٠\u{63F}\u{641}\u{656}\u{670}\u{61C}\u{200D}\u{2010}\u{FEFB}"
  expect any_arabic.normalize(kept) == symbols(kept)
}

test "the list of Arabic symbols has each one that an allowance changes" {
  all = Allowances {
    arabic_indic_digits: true,
    line_ends: true,
    spacing: true,
    letter_case: true,
    arabic_writing: true,
  }

  for symbol in u32(0x80)..0x1_0000 {
    expect all.read(symbol, none) == symbol or arabic_symbols.has(symbol)
  }
}
