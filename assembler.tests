test "labels may come before or after their use, and on a line of their own" {
  source = """
    # Counts down.
          set r1, 3
    top:  beq r1, 0, end   # A comment may have a colon: like this.
          sub\tr1,r1 , 1

          jump top
    end:
    """

  expect assemble(source) == [
    :set(:r1, 3),
    :branch(:beq, :r1, :number(0), 4),
    :compute(:sub, :r1, :r1, :number(1)),
    :jump(1),
  ]
}

expect assemble("").is_empty()

test "a printed program assembles to itself" (program: List<Instruction>) {
  expect assemble(program.map(instruction => "{instruction}").join("\n")) == program
}

fn complaint(source: Str) -> Text {
  _ = assemble(source) catch error { return "{error}" }
  "none"
}

test "a mistake is reported with its line" {
  expect complaint("zero r1\n\nload r1") == "line 3: there's no instruction called 'load'"
  expect complaint("zero") == "line 1: this instruction takes 1 operand"
  expect complaint("add r1, r2, r3,") == "line 1: this instruction takes 3 operands"
  expect complaint("move r8, r1") == "line 1: 'r8' isn't a register from r0 to r7"
  expect complaint("set r1, 9223372036854775808")
    == "line 1: '9223372036854775808' isn't a decimal number that fits in 64 bits"

  expect complaint("add r1, r1, x")
    == "line 1: 'x' isn't a register from r0 to r7 or a 64-bit number"

  expect complaint("a b:") == "line 1: 'a b' can't be a label, which has only letters, digits and _"
  expect complaint("a:\na:") == "line 2: the label 'a' is already defined"
  expect complaint("jump away") == "line 1: the label 'away' isn't defined"
  expect complaint("jump @-1") == "line 1: the label '@-1' isn't defined"
}

test "every instruction refuses an operand too many or too few" (instruction: Instruction) {
  text = "{instruction}"
  refusal = "line 1: this instruction takes {(text.count(",") + 1).with_noun("operand")}"
  expect complaint("{text}, r1") == refusal
  expect complaint(text.cut_last(' ').0.trim_suffix(",")) == refusal
}

test "each label of a long program names its own instruction" {
  size = 70_000
  lines = List.filled_by(size, at => "# a comment\r\nat_{at}: jump at_{size - 1 - at}\r\n")
  expect assemble(lines.join("")) == List.filled_by(size, at => Instruction.jump(size - 1 - at))
}

test "only LF or CR LF ends a line" {
  expect assemble("zero r1 # a comment{each("\n", "\r\n")}zero r2") == [:zero(:r1), :zero(:r2)]
  expect assemble("zero r1\rzero r2") fails AssemblyError { line_number: 1, .. }
}

const false_ends: List<(Text, Text)> = [
  ("\r", "a carriage return (CR)"),
  ("\u{b}", "a vertical tab (VT)"),
  ("\u{c}", "a form feed (FF)"),
  ("\u{85}", "a next-line character (NEL)"),
  ("\u{2028}", "a line separator (U+2028)"),
  ("\u{2029}", "a paragraph separator (U+2029)"),
]

fn goes_on(line_number: Int, name: Str) -> Text {
  "line {line_number}: the comment goes on after {name}, since only LF or CR LF ends a line"
}

test "a comment that seems to end before its line does is refused" {
  expect complaint("# c\rset r1, 1\rset r2, 2") == goes_on(1, "a carriage return (CR)")
  for (end, name) in false_ends {
    expect complaint("set r1, 1\nset r2, 2 # two{end}add r3, r1, r2") == goes_on(2, name)
    expect complaint("#{end} \t\r\u{c}x\r\n") == goes_on(1, name)
    expect complaint("# one{end}# two") == goes_on(1, name)

    // The hidden label is the cause, so this isn't reported as a label that isn't defined.
    expect complaint("jump end\n# c{end}end:") == goes_on(2, name)
  }
}

test "a lone # after a false line end is more than white space" {
  expect complaint("zero r1 # one\r#") == goes_on(1, "a carriage return (CR)")
}

test "a comment may have white space after a false line end" {
  both = [Instruction.set(:r1, 1), :set(:r2, 2)]
  expect assemble("set r1, 1 # one\r\r\nset r2, 2 # two\r") == both
  expect assemble("set r1, 1\rset r2, 2") fails AssemblyError { line_number: 1, .. }

  blank = each("", " \t", "\u{a0}\u{3000}", "\r\u{b}\u{c}\u{85}\u{2028}\u{2029}")
  for (end, _) in false_ends {
    expect assemble("set r1, 1 # one{end}{blank}\nset r2, 2 #{end}{blank}") == both
  }
}

test "a comment may have any other character, and may come after a CR" {
  expect assemble("zero r1 # \t\u{0}\u{1c}\u{a0}\u{2027}\u{202a} Å … zero r2") == [:zero(:r1)]
  expect assemble("top:\rzero r1\r# a comment") == [:zero(:r1)]
}

// An editor may start a new line at any of these.
table Break           | text: Str {
  lf                  | "\n"
  cr_lf               | "\r\n"
  cr                  | "\r"
  vt                  | "\u{b}"
  ff                  | "\u{c}"
  nel                 | "\u{85}"
  line_separator      | "\u{2028}"
  paragraph_separator | "\u{2029}"
}

type ShownLine { instruction: Instruction?, has_comment: Bool, end: Break }

test "text assembles to the instructions that an editor shows, or is refused" (
  lines: List<ShownLine>,
) {
  var source = ""
  for line in lines {
    if line.instruction is some(instruction) { source.add("{instruction}") }
    if line.has_comment { source.add(" # zero r7") }
    source.add(line.end.text)
  }

  program = assemble(source) catch _ {
    expect lines.any(line => line.end is not :lf | :cr_lf)
    return
  }

  expect program == lines.filter_map(line => line.instruction)
}

test "an address has no sign, so it can't be taken for a distance" {
  instruction = each("jump", "beq r1, 0,")
  target = each("@+2", "@+0", "@-0", "@-2")
  expect complaint("zero r1\n{instruction} {target}")
    == "line 2: the label '{target}' isn't defined"
}

test "assembly is case-sensitive, and its numbers are decimal" {
  expect complaint("ZERO r1") == "line 1: there's no instruction called 'ZERO'"
  expect complaint("zero R1") == "line 1: 'R1' isn't a register from r0 to r7"
  expect complaint("top: jump Top") == "line 1: the label 'Top' isn't defined"
  expect complaint("set r1, 0x10") == "line 1: '0x10' isn't a decimal number that fits in 64 bits"
  expect assemble("set r1, 010") == [:set(:r1, 10)]
}

test "a label has at least one letter, digit or underscore" {
  expect assemble("zero r1\nLoop_2: jump Loop_2") == [:zero(:r1), :jump(1)]
  expect complaint(":") == "line 1: '' can't be a label, which has only letters, digits and _"
}

test "no text makes the assembler panic" (source: Text) { _ = complaint(source) }
