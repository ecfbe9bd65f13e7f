// Reads the names, numbers and `key=value` fields that requests are made of.
import ./refusal { Refusal }

const max_name_size = 32

type Thousandths = Decimal(3)

// Each kind of number, and the range in which it's accepted.
pub table Quantity | least: F64 | most: F64 {
  position         | -500.0     | 500.0
  length           | 0.001      | 200.0
  height           | 0.0        | 200.0
  clearance        | 0.0        | 5.0
  weight           | 0.001      | 100_000.0
  wait             | 0.0        | 3600.0
  time             | 2.0        | 3600.0
  speed            | 0.001      | 5.0
}

pub fn Quantity.read(self, key: Str, text: Str) -> F64 {
  if Thousandths.read(text) is some(exact) {
    number = F64(exact.units) / 1000.0
    if @least <= number <= @most { return number }
  }

  fail Refusal.syntax("{key} takes numbers from {@least} to {@most}, with at most 3 decimals")
}

pub fn read_name(word: Str) -> Text {
  if not (1 <= word.size <= max_name_size)
      or not word.bytes.all(
        byte => byte.is_letter() or byte.is_digit() or byte is '-' | '_' | '.'
      ) {
    fail Refusal.syntax("a name is 1 to {max_name_size} letters, digits, '-', '_' or '.'")
  }

  word
}

// Reads names that must all be different.
pub fn read_names(words: [Str]) -> List<Text> {
  var names = Set<Text>()
  for word in words {
    if not names.add(read_name(word)) { fail Refusal.syntax("{word} is named twice") }
  }

  names.keys()
}

pub type Fields { values: Map<Text, Text> }

// Refuses a key that isn't one of `keys`, so that a misspelled field isn't silently left out.
pub fn Fields.new(words: [Str], keys: [Str]) -> Fields {
  var values = Map<Text, Text>()
  for word in words {
    (key, value) = word.cut('=')
    if not keys.has(key) { fail Refusal.syntax("the fields are {keys.join(", ")}") }
    if values.has(key) { fail Refusal.syntax("{key} is given twice") }
    values[key] = value else fail Refusal.syntax("{key} needs a value")
  }

  Fields { values }
}

pub fn Fields.has(self, key: Str) -> Bool { @values.has(key) }

pub fn Fields.text(self, key: Str) -> Str {
  @values.get(key) else fail Refusal.syntax("{key} is missing")
}

pub fn Fields.number(self, key: Str, quantity: Quantity) -> F64 { quantity.read(key, @text(key)) }

// Reads yes or no, from a field that means no if it's left out.
pub fn Fields.is_yes(self, key: Str) -> Bool {
  match @values.get(key) {
    some("yes") => true
    some("no") | none => false
    else => fail Refusal.syntax("{key} takes yes or no")
  }
}

// Reads a number of seconds, from a field that may be left out.
pub fn Fields.duration(self, key: Str, quantity: Quantity) -> Duration? {
  if not @has(key) { return none }
  Duration.from_float_seconds(@number(key, quantity)) else panic("the number is in range")
}

// Reads numbers with commas between them, one for each of `quantities`.
pub fn Fields.numbers(self, key: Str, quantities: [Quantity]) -> List<F64> {
  claim if succeeds { result.size == quantities.size }

  parts = @text(key).split(',').list()
  if parts.size != quantities.size { fail Refusal.syntax("{key} takes {quantities.size} numbers") }
  List.filled_by(parts.size, i => quantities[i].read(key, parts[i]))
}
