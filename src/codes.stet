// The secret with which a caller resumes their interview. It's all digits, so that it can be read
// aloud and typed on a keypad.
const digit_count = 12
const code_count = 1_000_000_000_000

pub type Code = distinct Int

pub fn random() -> Code { Code(Random.below(code_count)) }

pub fn digits(code: Code) -> Text { Int(code).zero_pad(digit_count) }
