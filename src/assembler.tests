import ./helpers { every_instruction, program_of }

test "assembles every instruction" {
  assembled = assemble(every_instruction)
  code: List<Instruction> = [
    :send(0),
    :receive([Case { message: 1, target: 2 }, Case { message: 2, target: 0 }]),
    :sense(3, 11),
    :move(4),
    :call(7),
    :below(0, 6, 0),
    :jump(0),
    :set(1, 65_535),
    :add(2, 1),
    :sub(3, 2),
    :ret,
    :halt,
  ]

  expect assembled.code == code
  expect assembled.names.join(" ") == "offer yes no gripped lift"
}

test "a name that's used twice is stored once" {
  expect program_of("send a; receive b, a; halt").names.join(" ") == "a b"
}

test "a mistake is reported with its line" {
  (line, problem) = each(
    ("wave", Problem.unknown_instruction),
    ("send", :unknown_instruction),
    ("receive", :unknown_instruction),
    ("receive a,", :unknown_instruction),
    ("receive a b", :unknown_instruction),
    ("send a-b", :invalid_name),
    ("a b: halt", :invalid_name),
    ("set c4 1", :invalid_counter),
    ("set c0 65536", :invalid_number),
    ("add c0 -1", :invalid_number),
    ("jump away", :unknown_label("away")),
    ("top: halt", :repeated_label("top")),
    ("send a", :flawed(:leaves_program)),
    ("jump end; end:", :flawed(:leaves_program)),
    ("receive a, a; halt", :flawed(:repeated_case)),
  )

  _ = program_of("top: halt;;{line}") catch Error(error) {
    expect error == Error { line_number: 3, problem }
    return
  }

  expect false
}

test "an empty or oversized program is refused" {
  expect assemble("# nothing\n") fails Flaw.empty
  expect assemble("halt\n".repeat(65_536)) fails Flaw.too_large
}

// Why a source is refused, if it is.
fn refusal_of(source: Str) -> Text? {
  _ = assemble(source) catch e { return "{e}" }
  none
}

// Besides LF, these are all the characters at which Unicode says that a line must end.
const other_breaks: List<u32> = [0x0b, 0x0c, 0x0d, 0x85, 0x2028, 0x2029]

test "a comment may hold any character, unless an editor could end the line there" {
  for code in 0..=0x10_ffff {
    character = Char.of(u32(code)) else continue
    refusal = refusal_of("halt # {character} halt")
    if other_breaks.has(u32(code)) {
      expect refusal is some(text) and text.contains("U+{code.hex(4).upper_ascii()}")
    } else {
      expect refusal is none
    }
  }
}

test "a CR is stray at the very end, and before another" {
  expect refusal_of("halt\r\n# {each("\r", "\r\r\n")}")
    == "line 2: a CR (U+000D) with no LF after it may look like a line's end, but isn't one"
}

type Piece = Int where 0 <= it < 12

test "the first such break is named with its line, whatever is around it" (drawn: List<Piece>) {
  pieces = ["\n", "\r\n", "halt", "wave", " # ", "Å…"]
    + other_breaks.map(code => "{Char.of(code) else ' '}")
  source = drawn.map(piece => pieces[piece]).join("")
  (characters, refusal) = (source.char_list(), refusal_of(source) else "")
  for at, character in characters {
    if other_breaks.has(u32(Int(character)))
        and not (character == '\r' and characters.get(at + 1) == '\n') {
      expect refusal.starts_with("line {characters[..at].count(earlier => earlier == '\n') + 1}: ")
      expect refusal.contains("U+{Int(character).hex(4).upper_ascii()}")
      return
    }
  }

  expect not refusal.contains("U+")
}
