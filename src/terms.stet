// The plain values that records are made of. Each is checked where it comes in.

// What a lot, a bin, a batch or a customer goes by. There's no lower case and no space, so one
// thing can't be entered under two spellings that look alike.
pub type Code = Text
  where is_code(it),
    "must be 1 to 64 capitals, digits, '-', '_' or '.', and start with a capital or a digit"

pub type Name = Text where 1 <= it.char_count() <= 200
pub type Reason = Text where 1 <= it.char_count() <= 2000

// A recorded weight, of up to a thousand tonnes.
pub type Grams = Int where 1 <= it <= 1_000_000_000

fn is_code(text: Str) -> Bool {
  1 <= text.size <= 64
    and text[0] is 'A'..='Z' | '0'..='9'
    and text.bytes.all(byte => byte is 'A'..='Z' | '0'..='9' | '-' | '_' | '.')
}

expect is_code("PAP-27.01_B") and is_code("7") and is_code("A".repeat(64))
expect not is_code(each("", "pap", "A B", "A/B", "..", "É", "A".repeat(65)))
