// The secret with which a caller resumes their interview. It's all digits, so that it can be read
// aloud and typed on a keypad.
const digit_count = 12
const code_count = 1_000_000_000_000

pub type Code = distinct Int

pub fn random() -> Code { Code(Random.below(code_count)) }

pub fn digits(code: Code) -> Text { Int(code).zero_pad(digit_count) }

pub fn parse(text: Str) -> Code? {
  if text.size == digit_count { Code(try text.parse_digits(10)) } else { none }
}

test "a code is twelve digits, and reads back" {
  expect digits(Code(42)) == "000000000042"
  expect parse("000000000042") == Code(42)
  expect parse(digits(Code(code_count - 1))) == Code(code_count - 1)
  expect parse(each("", "42", "+00000000042", "0000000000042", "00000000004x")) is none
}
