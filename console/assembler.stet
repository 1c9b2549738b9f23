// Turns a game's source text into a cartridge. GAMES.md describes the language.
import ./buttons { Button }
import ./cartridge { Base, Cartridge, Instruction, Operation, Register }
import ./memory { Memory }

pub type Problem =
  | unknown_operation(Text)
  | wrong_argument_count(Int)
  | not_a_register(Text)
  | not_a_value(Text)
  | too_many_registers(Text)
  | too_large(Text)
  | bad_name(Text)
  | defined_twice(Text)
  | data_past_end
  | program_too_long
  | label_on_data(Text)
  | data_given_twice(u16, Int)  // The address, and the line that gave it before.

// Lines are counted from 1.
pub data AssemblyError { line: Int, problem: Problem }

AssemblyError is Shown {
  fn text(self) -> Text {
    reason = match @problem {
      :unknown_operation(word) => "there's no operation called '{word}'"
      :wrong_argument_count(count) => "this takes {count.with_noun("argument", "arguments")}"
      :not_a_register(word) => "'{word}' isn't one of the registers r0 to r15"
      :not_a_value(word) => "'{word}' isn't a number or a known name"
      :too_many_registers(sum) => "'{sum}' has more than one register"
      :too_large(sum) => "'{sum}' is too large"
      :bad_name(name) => "'{name}' can't be used as a name"
      :defined_twice(name) => "'{name}' is already defined"
      :data_past_end => "the data runs past the end of memory"
      :program_too_long => "a program has at most {cartridge.max_instructions} instructions"
      :label_on_data(name) =>
        "the label '{name}' can't name data, so give data's address a constant"
      :data_given_twice(address, line) => "address {address} already has data, from line {line}"
    }

    "line {@line}: {reason}"
  }
}

pub fn assemble(source: Str) -> Cartridge fails AssemblyError {
  claim never panics
  claim terminates

  // `lines` doesn't end a line at a CR that's alone.
  text = source.replace("\r\n", "\n").replace("\r", "\n")

  // Names are collected first, so that an instruction can use one that's defined below it.
  var names = Names.built_in(), statements = List<Statement>(), instruction_count = u16(0)
  var first_label: Label? = none  // Of those since the last statement.
  for index, line in text.lines() {
    invariant instruction_count == statements.count(statement => not statement.is_data())

    (label, statement) = names.read_line(index + 1, line, instruction_count) catch problem {
      fail AssemblyError { line: index + 1, problem }
    }

    if first_label is none { first_label = label }
    if statement is some(found) {
      // Data has no place in the program, so its label would silently name the next instruction.
      if found.is_data() and first_label is some(first) {
        fail AssemblyError { line: first.line, problem: :label_on_data(first.name) }
      }

      first_label = none
      statements.push(found)
      if not found.is_data() { instruction_count += 1 }
    }
  }

  var program = List<Instruction>(), contents = Contents {}
  for done, statement in statements {
    invariant program.size == statements[..done].count(earlier => not earlier.is_data())

    {
      if statement.is_data() {
        contents.add(statement.line, names.data_bytes(statement.arguments))
      } else {
        program.push(names.instruction(statement.word, statement.arguments))
      }
    } catch problem {
      fail AssemblyError { line: statement.line, problem }
    }
  }

  Cartridge { program: Frozen.of(program), memory: contents.memory }
}

// What memory holds at the start, and the line that gave each address its byte.
type Contents { memory: Memory = Memory.new(), lines: Map<u16, Int> = Map() }

fn Contents.add(edit self, line: Int, bytes: [(u16, u8)]) fails Problem {
  for (address, byte) in bytes {
    if @lines.get(address) is some(earlier) { fail :data_given_twice(address, earlier) }
    @lines[address] = line
    @memory.store(address, byte)
  }
}

type Label { line: Int, name: Str }

// An instruction or a `data` line.
type Statement { line: Int, word: Str, arguments: List<Str> }

fn Statement.parse(line: Int, code: Str) -> Statement {
  word_size = code.find_in(blank) else code.size
  rest = code[word_size..]
  arguments: List<Str> = if rest.is_empty() { [] } else { rest.split(',').map(part => part.trim()) }
  Statement { line, word: code[..word_size], arguments }
}

fn Statement.is_data(self) -> Bool { @word == "data" }

const blank = ascii_set(" \t")

// The values of labels and constants.
type Names { values: Map<Text, u16> }

fn Names.built_in() -> Names {
  var values = Map<Text, u16>()
  values["screen"] = memory.screen_start
  values["save_page"] = memory.save_start
  for button in Button.all { values["button_{button.name}"] = button.mask }
  Names { values }
}

// Records the label or the constant that a line defines, and returns its label and its statement.
fn Names.read_line(edit self, number: Int, line: Str, position: u16) -> (Label?, Statement?)
    fails Problem {
  from line

  var code = line.cut(';').0.trim(), label: Label? = none
  if code.cut(':') is (name, some(rest)) {
    @define(name.trim(), position)
    label = Label { line: number, name: name.trim() }
    code = rest.trim()
  }

  if code.cut('=') is (name, some(sum)) {
    @define(name.trim(), @constant(sum.trim()))
    return (label, none)
  }

  if code.is_empty() { return (label, none) }
  statement = Statement.parse(number, code)
  if not statement.is_data() and position == cartridge.max_instructions { fail :program_too_long }
  (label, statement)
}

fn Names.define(edit self, name: Str, value: u16) fails Problem {
  if not is_name(name) { fail :bad_name(name) }
  if @values.has(name) { fail :defined_twice(name) }
  @values[name] = value
}

fn is_name(word: Str) -> Bool {
  word.get(0) is some(first)
    and not first.is_digit()
    and parse_register(word) is none
    and word.bytes.all(byte => byte.is_letter() or byte.is_digit() or byte == '_')
}

// Each byte of a `data` line with its address, from the lowest.
fn Names.data_bytes(self, arguments: [Str]) -> List<(u16, u8)> fails Problem {
  start = @constant(arguments.first() else fail :not_a_value(""))
  var bytes = List<(u16, u8)>()
  for offset, sum in arguments[1..] {
    address = u16.of(offset + start) else fail :data_past_end
    byte = u8.of(@constant(sum)) else fail :too_large(sum)
    bytes.push((address, byte))
  }

  bytes
}

type Argument = register | operand | target

fn arguments_of(operation: Operation) -> List<Argument> {
  match operation {
    :wait | :save => []
    :input => [:register]
    :jump => [:operand]
    :jeq | :jne | :jlt | :jge => [:register, :operand, :target]
    :set | :add | :sub | :mul | :band | :bor | :bxor | :shl | :shr => [:register, :operand]
    :load | :store | :call | :tone => [:register, :operand]
  }
}

fn Names.instruction(self, word: Str, arguments: [Str]) -> Instruction fails Problem {
  operation = Operation.from_name(word) else fail :unknown_operation(word)
  expected = arguments_of(operation)
  if arguments.size != expected.size { fail :wrong_argument_count(expected.size) }

  var instruction = Instruction { operation }
  for index, text in arguments {
    match expected[index] {
      :register => instruction.register = parse_register(text) else fail :not_a_register(text)
      :operand => (instruction.base, instruction.offset) = @operand(text)
      :target => instruction.target = @constant(text)
    }
  }

  instruction
}

// Reads a sum of numbers, names and at most one register.
fn Names.operand(self, sum: Str) -> (Base, u16) fails Problem {
  var base: Base = cartridge.zero_register, offset = u16(0)
  for term in sum.split('+') {
    if parse_register(term.trim()) is some(register) {
      if base != cartridge.zero_register { fail :too_many_registers(sum) }
      base = register
    } else {
      offset = offset.checked_add(@value(term.trim())) else fail :too_large(sum)
    }
  }

  (base, offset)
}

fn Names.constant(self, sum: Str) -> u16 fails Problem {
  (base, offset) = @operand(sum)
  if base != cartridge.zero_register { fail :not_a_value(sum) }
  offset
}

fn Names.value(self, term: Str) -> u16 fails Problem {
  if @values.get(term) is some(value) { return value }
  digits = if term.strip_prefix("0x") is some(hex) {
    hex.parse_digits(16)
  } else {
    term.parse_digits(10)
  }

  number = digits else fail :not_a_value(term)
  u16.of(number) else fail :too_large(term)
}

fn parse_register(word: Str) -> Register? {
  number = try (try word.strip_prefix("r")).to_u64()
  Register.of(try u8.of(number))
}
