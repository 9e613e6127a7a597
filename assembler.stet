// Turns assembly text into instructions. A line is `label: mnemonic a, b, c # comment`, and any of
// those three parts may be left out.

import ./isa { Address, Condition, Instruction, Name, Operand, Operation }

// An editor may show a new line after any of these, though only LF or CR LF ends one.
pub table FalseLineEnd | character: Char | description: Str {
  cr                   | '\r'            | "a carriage return (CR)"
  vt                   | '\u{b}'         | "a vertical tab (VT)"
  ff                   | '\u{c}'         | "a form feed (FF)"
  nel                  | '\u{85}'        | "a next-line character (NEL)"
  line_separator       | '\u{2028}'      | "a line separator (U+2028)"
  paragraph_separator  | '\u{2029}'      | "a paragraph separator (U+2029)"
}

pub type Mistake =
  | unknown_mnemonic(Text)
  | operand_count(Int)  // This holds the number that the instruction takes.
  | not_a_register(Text)
  | not_a_number(Text)
  | not_an_operand(Text)
  | bad_label(Text)
  | repeated_label(Text)
  | unknown_label(Text)
  | comment_goes_on(FalseLineEnd)

pub data AssemblyError { line_number: Int, mistake: Mistake }

pub AssemblyError is Shown {
  fn text(self) -> Text {
    reason = match @mistake {
      :unknown_mnemonic(word) => "there's no instruction called '{word}'"
      :operand_count(count) => "this instruction takes {count.with_noun("operand")}"
      :not_a_register(word) => "'{word}' isn't a register from r0 to r7"
      :not_a_number(word) => "'{word}' isn't a decimal number that fits in 64 bits"
      :not_an_operand(word) => "'{word}' isn't a register from r0 to r7 or a 64-bit number"
      :bad_label(word) => "'{word}' can't be a label, which has only letters, digits and _"
      :repeated_label(word) => "the label '{word}' is already defined"
      :unknown_label(word) => "the label '{word}' isn't defined"
      :comment_goes_on(end) =>
        "the comment goes on after {end.description}, since only LF or CR LF ends a line"
    }

    "line {@line_number}: {reason}"
  }
}

// An instruction's text, without its label or comment.
type Statement { line_number: Int, text: Str }

pub fn assemble(source: Str) -> List<Instruction> fails AssemblyError {
  // Labels are collected first, since a branch may name one that comes later.
  var labels = Map<Text, Address>(), statements = List<Statement>()
  for index, line in source.lines() {
    line_number = index + 1
    (code, after_hash) = line.cut('#')
    if after_hash is some(comment) and false_end_before_text(comment) is some(end) {
      fail AssemblyError { line_number, mistake: :comment_goes_on(end) }
    }

    (before_colon, after_colon) = code.cut(':')
    if after_colon is not none {
      define_label(edit labels, before_colon.trim(), statements.size) catch mistake {
        fail AssemblyError { line_number, mistake }
      }
    }

    text = (after_colon else before_colon).trim()
    if not text.is_empty() { statements.push(Statement { line_number, text }) }
  }

  statements.map(statement => parse_instruction(statement.text, labels) catch mistake {
    fail AssemblyError { line_number: statement.line_number, mistake }
  })
}

// Returns a comment's first false line end, if more than white space follows it. That text would
// look like a line of its own, and yet never be assembled.
fn false_end_before_text(comment: Str) -> FalseLineEnd? {
  var first: FalseLineEnd? = none
  for character in comment.chars {
    if first is none {
      first = FalseLineEnd.all.first_where(end => end.character == character)
    } else if not character.is_space() {
      return first
    }
  }

  none
}

fn define_label(edit labels: Map<Text, Address>, label: Str, address: Address) {
  is_word = label.bytes.all(byte => byte.is_letter() or byte.is_digit() or byte == '_')
  if label.is_empty() or not is_word { fail Mistake.bad_label(label) }
  if labels.has(label) { fail Mistake.repeated_label(label) }
  labels[label] = address
}

const blanks = ascii_set(" \t")

fn parse_instruction(text: Str, labels: Map<Text, Address>) -> Instruction {
  gap = text.find_in(blanks) else text.size
  mnemonic = text[..gap]
  operands = if gap == text.size { [] } else { text[gap..].split(',').map(word => word.trim()) }

  if Operation.from_name(mnemonic) is some(operation) {
    [name, left, right] = operands else fail Mistake.operand_count(3)
    return :compute(operation, parse_name(name), parse_name(left), parse_operand(right))
  }

  if Condition.from_name(mnemonic) is some(condition) {
    [left, right, target] = operands else fail Mistake.operand_count(3)
    return :branch(condition, parse_name(left), parse_operand(right), parse_target(target, labels))
  }

  match mnemonic {
    "set" => {
      [name, number] = operands else fail Mistake.operand_count(2)
      :set(parse_name(name), number.to_int() else fail Mistake.not_a_number(number))
    }
    "zero" => {
      [name] = operands else fail Mistake.operand_count(1)
      :zero(parse_name(name))
    }
    "move" => {
      [name, source] = operands else fail Mistake.operand_count(2)
      :move(parse_name(name), parse_name(source))
    }
    "jump" => {
      [target] = operands else fail Mistake.operand_count(1)
      :jump(parse_target(target, labels))
    }
    else => fail Mistake.unknown_mnemonic(mnemonic)
  }
}

fn parse_name(word: Str) -> Name { Name.from_name(word) else fail Mistake.not_a_register(word) }

fn parse_operand(word: Str) -> Operand {
  if Name.from_name(word) is some(name) { return :register(name) }
  :number(word.to_int() else fail Mistake.not_an_operand(word))
}

// A target is a label, or an address such as @4, which is how an instruction prints it.
// It has no sign, since @+4 would look like a distance.
fn parse_target(word: Str, labels: Map<Text, Address>) -> Address {
  if word.strip_prefix("@")?.to_u64() is some(number) and Size.of(number) is some(address) {
    return address
  }

  labels.get(word) else fail Mistake.unknown_label(word)
}
