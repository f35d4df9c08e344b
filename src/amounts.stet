// Reads a number as a cook writes it: "5", "1.5", "1 1/2", "twenty-five", "two and a half".
import ./words { Word, skip, text_at }

// `end` is the position of the first word after the amount.
pub data Amount { value: F64, end: Size }

const small_numbers: List<Text> = [
  "zero", "one", "two", "three", "four", "five", "six", "seven", "eight", "nine", "ten", "eleven",
  "twelve", "thirteen", "fourteen", "fifteen", "sixteen", "seventeen", "eighteen", "nineteen",
]

const tens: List<Text> = [
  "twenty", "thirty", "forty", "fifty", "sixty", "seventy", "eighty", "ninety",
]

pub fn amount_at(words: [Word], at: Size) -> Amount? {
  if fraction_at(words, at) is some(fraction) { return fraction }
  whole = try (numeral_at(words, at) else spelled_at(words, at))
  fraction = fraction_at(words, skip(words, whole.end, ["and"])) else return whole
  Amount { value: whole.value + fraction.value, end: fraction.end }
}

pub fn fraction_at(words: [Word], at: Size) -> Amount? {
  word = text_at(words, at)
  if word.cut('/') is (top, some(bottom)) {
    return Amount { value: (try top.to_float()) / (try bottom.to_float()), end: at + 1 }
  }

  if word == "three" and text_at(words, at + 1) is "quarter" | "quarters" {
    return Amount { value: 0.75, end: at + 2 }
  }

  name_at = skip(words, at, ["a", "one"])
  value = match text_at(words, name_at) {
    "quarter" | "¼" => 0.25
    "half" | "½" => 0.5
    "¾" => 0.75
    else => return none
  }

  Amount { value, end: name_at + 1 }
}

fn numeral_at(words: [Word], at: Size) -> Amount? {
  word = text_at(words, at)
  if not word.bytes.any(byte => byte.is_digit()) { return none }

  value = match (word.cut(':'), word.cut_last(',')) {
    ((whole, some(sixtieths)), _) => (try whole.to_float()) + (try sixtieths.to_float()) / 60.0
    (_, (_, some(group))) if group.size == 3 => try word.replace(",", "").to_float()
    else => try "0{word.replace(",", ".")}".to_float()
  }

  Amount { value, end: at + 1 }
}

pub fn spelled_at(words: [Word], at: Size) -> Amount? {
  word = text_at(words, at)
  if word == "couple" { return Amount { value: 2.0, end: at + 1 } }

  first = if word is "a" | "an" | "another" {
    Amount { value: 1.0, end: at + 1 }
  } else {
    try below_hundred_at(words, at)
  }

  if text_at(words, first.end) != "hundred" { return first }
  hundreds = Amount { value: first.value * 100.0, end: first.end + 1 }
  rest = below_hundred_at(words, skip(words, hundreds.end, ["and"])) else return hundreds
  Amount { value: hundreds.value + rest.value, end: rest.end }
}

fn below_hundred_at(words: [Word], at: Size) -> Amount? {
  word = text_at(words, at)
  if small_numbers.find(word) is some(number) { return Amount { value: F64(number), end: at + 1 } }

  round_number = 20 + 10 * (try tens.find(word))
  if small_numbers.find(text_at(words, at + 1)) is some(units) and 1 <= units <= 9 {
    return Amount { value: F64(round_number + units), end: at + 2 }
  }

  Amount { value: F64(round_number), end: at + 1 }
}
