import ./cartridge { Instruction, Operation, max_instructions }

fn core_of(take program: Program) -> Core {
  Core.new(Cartridge { program: Frozen.of(program), memory: Memory.new() })
}

// Runs one operation on r0, with an operand that's the sum of r1 and a constant.
fn after(operation: Operation, value: u16, operand: u16) -> Core {
  var core = core_of([
    Instruction { operation: :set, offset: value },
    Instruction { operation: :set, register: 1, offset: operand -% 7 },
    Instruction { operation, base: 1, offset: 7, target: 99 },
  ])

  expect core.run_frame(Buttons { bits: 0x21 }) == :halted
  core
}

test "arithmetic is that of whole numbers, modulo 65,536" (a: u16, b: u16) {
  (operation, exact) = each(
    (Operation.set, Int(b)),
    (Operation.add, Int(a) + b),
    (Operation.sub, Int(a) - b),
    (Operation.mul, Int(a) * b),
  )

  expect after(operation, a, b).processor.registers[0] == exact.floor_mod(65_536)
}

fn result_of(operation: Operation, value: u16, operand: u16) -> u16 {
  after(operation, value, operand).processor.registers[0]
}

test result_of {
  :band, 0b1100, 0b1010 => 0b1000
  :bor, 0b1100, 0b1010  => 0b1110
  :bxor, 0b1100, 0b1010 => 0b0110
  :shl, 3, 15           => 0x8000
  :shl, 3, 16           => 0
  :shr, 0x8000, 15      => 1
  :shr, 0x8000, 16      => 0
  :input, 0xffff, 0     => 0x21
}

test "a conditional jump compares without a sign" {
  a: u16 = each(0, 1, 0xffff)
  b: u16 = each(0, 1, 0xffff)
  for (operation, is_taken) in [
    (Operation.jeq, a == b),
    (Operation.jne, a != b),
    (Operation.jlt, a < b),
    (Operation.jge, a >= b),
  ] {
    expect after(operation, a, b).processor.counter == if is_taken { 99 } else { 3 }
  }
}

test "a call jumps, and keeps the place to come back to" {
  expect after(:jump, 0, 50).processor.counter == 50
  called = after(:call, 0, 50).processor
  expect called.counter == 50 and called.registers[0] == 3
}

expect after(:tone, 0x1ff, 440).processor.tone == Tone { hertz: 440, volume: 0xff }

test "a stored byte can be loaded, and marks its page for just that frame" (address: u16) {
  var core = core_of([
    Instruction { operation: :set, offset: 0x1234 },
    Instruction { operation: :store, offset: address },
    Instruction { operation: :wait },
    Instruction { operation: :load, offset: address },
    Instruction { operation: :save },
  ])

  expect core.run_frame(Buttons {}) == :waited
  expect core.memory.written[address >> 8] and core.memory.written.count(flag => flag) == 1
  expect core.run_frame(Buttons {}) == :asked_to_save
  expect core.processor.registers[0] == 0x34 and not core.memory.written.has(true)
}

test "the longest program is spread over frames, and then stays halted" {
  var core = core_of(List.filled(max_instructions, Instruction { operation: :add, offset: 1 }))
  for done in [20_000, 40_000, 60_000] {
    expect core.run_frame(Buttons {}) == :out_of_time
    expect core.processor.registers[0] == done
  }

  for _ in 0..2 {
    expect core.run_frame(Buttons {}) == :halted
    expect core.processor.registers[0] == 65_535
  }
}
