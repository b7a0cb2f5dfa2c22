// Defines the terms that the claims in values.stet use.
part of values

spec fn is_integer_within(text: Str, bounds: Bounds) -> Bool {
  Number.read(text) is some(number)
    and bounds.minimum.exact() <= number.exact() <= bounds.maximum.exact()
    and every byte in text.trim_chars(signs) { '0' <= byte <= '9' }
}

// The value that the text spells, if it's one of this type.
pub spec fn DataType.spelled(self, text: Str) -> Value? {
  match self {
    :integer(_) | :single_float | :double_float | :fixed_point => (try @number(text)).text()
    :boolean => match text.lower_ascii() {
      "1" | "true" | "yes" => "1"
      "0" | "false" | "no" => "0"
      else => none
    }
    :character => if text.char_count() == 1 { text } else { none }
    :string | :opaque => text
  }
}

// Whether the text is of the variable's type, in its range, on a step and in its list.
pub spec fn Domain.permits(self, text: Str) -> Bool {
  opaque
  value = @data_type.spelled(text) else return false
  if @data_type.number(text) is some(number) and not @spans(number) { return false }
  choices = @choices else return true
  choices.has(value)
}

spec fn Domain.spans(self, number: Number) -> Bool {
  range = @range else return true
  (minimum, maximum) = (range.bounds.minimum.exact(), range.bounds.maximum.exact())
  if not (minimum <= number.exact() <= maximum) { return false }
  step = range.step else return true
  numbers.is_multiple(number.exact() - minimum, step.exact()) or @is_rounded_step(number)
}
