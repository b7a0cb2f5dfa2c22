// Decides which values a state variable allows.
part proofs/values

import ./numbers { Number }

// A value in its one standard spelling, so that "020.50" and "20.5" are the same, as are "yes" and
// "1".
pub type Value = Text

// Every allowed value from the first to the last, which may be the same one.
pub data Stretch { first: Value, last: Value }

pub fn Stretch.at(value: Str) -> Stretch { Stretch { first: value, last: value } }

pub data Bounds { minimum: Number, maximum: Number }

pub type DataType =
  | integer(Bounds)
  | single_float
  | double_float
  | fixed_point  // up to 14 digits before the point, and 4 after it
  | boolean
  | character
  | string
  | opaque  // a date, a URI or binary data, whose spelling isn't examined

// A float's bounds and step are rounded like its values, so its steps are also kept as written.
pub data Range { bounds: Bounds, step: Number?, unrounded: Steps? = none }
pub data Steps { start: Number, size: Number }

pub data Domain {
  type_name: Text,
  data_type: DataType,
  range: Range? = none,
  choices: Set<Value>? = none,
}

// A value is plain if it's spelled in a way that every device has to understand. "+5" isn't.
pub data Allowed { value: Value, is_plain: Bool }

pub type Judgment = allowed(Allowed) | forbidden(reason: Text)

pub fn DataType.named(name: Str) -> DataType? {
  match name {
    "ui1" => integer("0", "255")
    "ui2" => integer("0", "65535")
    "ui4" => integer("0", "4294967295")
    "ui8" => integer("0", "18446744073709551615")
    "i1" => integer("-128", "127")
    "i2" => integer("-32768", "32767")
    "i4" => integer("-2147483648", "2147483647")
    "i8" | "int" => integer("-9223372036854775808", "9223372036854775807")
    "r4" => DataType.single_float
    "r8" | "number" | "float" => DataType.double_float
    "fixed.14.4" => DataType.fixed_point
    "boolean" => DataType.boolean
    "char" => DataType.character
    "string" => DataType.string
    "date" | "dateTime" | "dateTime.tz" | "time" | "time.tz" => DataType.opaque
    "bin.base64" | "bin.hex" | "uri" | "uuid" => DataType.opaque
    else => none
  }
}

fn integer(minimum: Str, maximum: Str) -> DataType {
  :integer(Bounds { minimum: literal(minimum), maximum: literal(maximum) })
}

fn literal(text: Str) -> Number { Number.read(text) else panic("a type's limit is a number") }

fn Bounds.has(self, number: Number) -> Bool {
  not number.is_below(@minimum) and not @maximum.is_below(number)
}

// Returns none if the text isn't a number of this type. A float is rounded as the device would
// store it, so an r4 that's set to 21.1 may read back as 21.100000381.
pub fn DataType.number(self, text: Str) -> Number? {
  claim if self is :integer(bounds) {
    result == if is_integer_within(text, bounds) { Number.read(text) } else { none }
  }

  match self {
    :integer(bounds) => {
      number = try Number.read(text)
      is_digits = text.trim_chars(signs).bytes.all(byte => byte.is_digit())
      if is_digits and bounds.has(number) { number } else { none }
    }
    :single_float => Number.read("{try text.to_f32()}")
    :double_float => Number.read("{try text.to_float()}")
    :fixed_point => {
      number = try Number.read(text)
      fits = literal("-1e14").is_below(number) and number.is_below(literal("1e14"))
      if fits and number.places() <= 4 { number } else { none }
    }
    :boolean | :character | :string | :opaque => none
  }
}

const signs = ascii_set("+-")

// An element's text has lost the white space at its ends, which is all of a `char` that's a space.
pub fn DataType.restore(self, text: Str, is_padded: Bool) -> Str {
  if self is :character and text.is_empty() and is_padded { " " } else { text }
}

// Whether the number is what a float makes of a step, as an r4 makes 20.007812 of 20.0078125.
fn Domain.is_rounded_step(self, number: Number) -> Bool {
  claim if result { @data_type is :single_float | :double_float }

  if @data_type is not :single_float | :double_float { return false }
  steps = @range?.unrounded else return false
  number.steps_around(steps.start, steps.size).any(step => @data_type.number(step) == number)
}

pub fn Domain.judge(self, text: Str) -> Judgment {
  claim (result is :allowed(_)) == @permits(text)
  claim if result is :allowed(allowed) { @data_type.spelled(text) == allowed.value }

  allowed = match @data_type {
    :integer(_) | :single_float | :double_float | :fixed_point => {
      number = @data_type.number(text) else return @wrong_type()
      var is_plain = @data_type.is_plain_spelling(text, number)
      if @range is some(range) {
        if range.bounds.objection(number) is some(reason) { return :forbidden(reason) }
        if range.step_objection(number) is some(reason) {
          if not @is_rounded_step(number) { return :forbidden(reason) }
          is_plain = false  // A device that counts in decimals may find it off its steps.
        }
      }

      Allowed { value: number.text(), is_plain }
    }
    :boolean => {
      value = boolean(text.lower_ascii()) else return @wrong_type()
      Allowed { value, is_plain: text == text.lower_ascii() }
    }
    :character if text.char_count() != 1 => return @wrong_type()
    :character | :string => Allowed { value: text, is_plain: true }
    :opaque => Allowed { value: text, is_plain: false }
  }

  if @choices is some(choices) and not choices.has(allowed.value) {
    return :forbidden("isn't one of the allowed values")
  }

  :allowed(allowed)
}

fn Domain.wrong_type(self) -> Judgment { :forbidden("isn't a valid {@type_name}") }

fn Bounds.objection(self, number: Number) -> Text? {
  if number.is_below(@minimum) { return "is below the minimum of {@minimum.text()}" }
  if @maximum.is_below(number) { return "is above the maximum of {@maximum.text()}" }
  none
}

fn Range.step_objection(self, number: Number) -> Text? {
  minimum = @bounds.minimum
  step = try @step
  if number.is_on_step(minimum, step) { return none }
  "isn't a whole number of steps of {step.text()} from {minimum.text()}"
}

// The standard spelling is plain, and so is one with more zeros after the point, such as 20.0, if
// the type has room for them.
fn DataType.is_plain_spelling(self, text: Str, number: Number) -> Bool {
  if self is :fixed_point and text.cut('.').1 is some(places) and places.size > 4 { return false }

  extra = text.strip_prefix(number.text()) else return false
  if extra.is_empty() { return true }

  zeros = if number.places() > 0 { extra } else { extra.strip_prefix(".") else return false }
  not zeros.is_empty() and zeros.bytes.all(byte => byte == '0')
}

pub fn boolean(text: Str) -> Value? {
  match text {
    "1" | "true" | "yes" => "1"
    "0" | "false" | "no" => "0"
    else => none
  }
}

// Quotes any text that couldn't be told from the words around it in a report.
pub fn shown(text: Str) -> Text {
  is_word = not text.is_empty() and text.find_in(separators) is none
  if is_word { text } else { "\"{text.replace("\\", "\\\\").replace("\"", "\\\"")}\"" }
}

const separators = ascii_set(" \t\r\n,()=\"")
