// Turns assembly text into a program. README.md has the syntax.
import ./program { Address, Case, Counter, Flaw, Instruction, InstructionFlaw, NameId, Program }

pub data Error { line_number: Int, problem: Problem }

pub type Problem =
  | unknown_instruction
  | invalid_name
  | invalid_counter
  | invalid_number
  | unknown_label(Text)
  | repeated_label(Text)
  | flawed(InstructionFlaw)
  | stray_break(StrayBreak)

// An editor may end a line at one of these, and show the rest of a comment as an instruction.
pub table StrayBreak  | character: Char | description: Str {
  carriage_return     | '\r'            | "a CR (U+000D) with no LF after it"
  vertical_tab        | '\u{b}'         | "a vertical tab (U+000B)"
  form_feed           | '\u{c}'         | "a form feed (U+000C)"
  next_line           | '\u{85}'        | "a next line character (U+0085)"
  line_separator      | '\u{2028}'      | "a line separator (U+2028)"
  paragraph_separator | '\u{2029}'      | "a paragraph separator (U+2029)"
}

Error is Shown {
  fn text(self) -> Text {
    reason = match @problem {
      :unknown_instruction => "unknown instruction, or the wrong operands for it"
      :invalid_name => "a name or a label is 1 to 255 letters, digits and underscores"
      :invalid_counter => "a counter is c0, c1, c2 or c3"
      :invalid_number => "expected a number from 0 to 65535"
      :unknown_label(label) => "there's no label {label}"
      :repeated_label(label) => "the label {label} is already defined"
      :flawed(flaw) => "this instruction {flaw.description}"
      :stray_break(stray) => "{stray.description} may look like a line's end, but isn't one"
    }

    "line {@line_number}: {reason}"
  }
}

// The text of one instruction, without its label or comment.
type Statement { line_number: Int, text: Str }

type Symbols { labels: Map<Text, Address> = Map(), names: Map<Text, NameId> = Map() }

// Fails with an Error if one line is at fault, and with a Flaw if the program is empty or too
// large.
pub fn assemble(source: Str) -> Program {
  check_line_breaks(source)

  var symbols = Symbols {}, code = List<Instruction>()
  statements = read_statements(source, edit symbols)
  for address, statement in statements {
    instruction = symbols.parse(statement.text, address) catch Problem(problem) {
      fail Error { line_number: statement.line_number, problem }
    }

    code.push(instruction)
  }

  Program.new(symbols.names.keys(), code) catch :instruction(address, flaw) {
    fail Error { line_number: statements[address].line_number, problem: :flawed(flaw) }
  }
}

fn check_line_breaks(source: Str) {
  for index, line in source.lines() {
    for character in line.chars {
      if StrayBreak.all.first_where(stray => stray.character == character) is some(stray) {
        fail Error { line_number: index + 1, problem: :stray_break(stray) }
      }
    }
  }
}

// The first pass, which defines the labels.
fn read_statements(source: Str, edit symbols: Symbols) -> List<Statement> {
  var statements = List<Statement>()
  for index, line in source.lines() {
    line_number = index + 1
    var text = line.cut('#').0
    if text.cut(':') is (label, some(rest)) {
      symbols.define(label.trim(), statements.size) catch Problem(problem) {
        fail Error { line_number, problem }
      }

      text = rest
    }

    if not text.is_blank() {
      statements.push(Statement { line_number, text: text.trim() })
    }
  }

  statements
}

fn Symbols.parse(edit self, text: Str, address: Size) -> Instruction {
  match text.words().list() {
    ["halt"] => :halt
    ["send", message] => :send(@name(message))
    ["receive", _, ..] => {
      :receive(text.trim_prefix("receive").split(',').map(case => @parse_case(case, address)))
    }
    ["sense", sensor, "->", label] => :sense(@name(sensor), @target(label))
    ["move", motion] => :move(@name(motion))
    ["jump", label] => :jump(@target(label))
    ["call", label] => :call(@target(label))
    ["ret"] => :ret
    ["set", counter, value] => :set(parse_counter(counter), parse_number(value))
    ["add", counter, amount] => :add(parse_counter(counter), parse_number(amount))
    ["sub", counter, amount] => :sub(parse_counter(counter), parse_number(amount))
    ["below", counter, bound, "->", label] => {
      :below(parse_counter(counter), parse_number(bound), @target(label))
    }
    else => fail Problem.unknown_instruction
  }
}

// A case with no label continues at the instruction after the receive.
fn Symbols.parse_case(edit self, text: Str, address: Size) -> Case {
  match text.words().list() {
    [message] => Case { message: @name(message), target: position_field(address + 1) }
    [message, "->", label] => Case { message: @name(message), target: @target(label) }
    else => fail Problem.unknown_instruction
  }
}

fn Symbols.define(edit self, label: Str, address: Size) {
  if not program.is_name(label) { fail Problem.invalid_name }
  if @labels.has(label) { fail Problem.repeated_label(label) }
  @labels[label] = position_field(address)
}

fn Symbols.target(self, label: Str) -> Address {
  @labels.get(label) else fail Problem.unknown_label(label)
}

// Numbers the names in the order of their first use.
fn Symbols.name(edit self, name: Str) -> NameId {
  if not program.is_name(name) { fail Problem.invalid_name }
  @names.get_or_insert(name, position_field(@names.size))
}

fn position_field(position: Int) -> u16 { u16.of(position) else fail Flaw.too_large }

fn parse_counter(word: Str) -> Counter {
  if word.strip_prefix("c")?.parse_digits(10) is some(n) and Counter.of(n) is some(counter) {
    return counter
  }

  fail Problem.invalid_counter
}

fn parse_number(word: Str) -> u16 {
  number = word.parse_digits(10) else fail Problem.invalid_number
  u16.of(number) else fail Problem.invalid_number
}
