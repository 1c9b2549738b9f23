// Random loops whose passes are mostly independent, but which depend on each other in every way
// that they can: through registers, through memory, and by leaving early.
import random { Rng }
import ./programs { calculation, noise, pick, register, span_loop, test_word }

// r8 counts the passes, r9 and r10 walk through memory, r11 is a total and r12 is set now and then.
// r0 to r3 are scratch.
type Writer { rng: Rng, source: Text = "", labels: Int = 0, depth: Int = 0 }

pub fn program(seed: u32) -> Text {
  var writer = Writer { rng: random.new(seed) }
  writer.source = noise(edit writer.rng, 0, 600) + noise(edit writer.rng, 0xff00, 256)
  for _ in 0..4 { writer.add_loop() }
  writer.add("wait\njump 0")
  for name in ["even", "odd"] {
    writer.add("{name}:")
    writer.add_statements(2)
    writer.add("jump r15")
  }

  writer.add("table: jump even\njump odd\nadd r11, 1\njump r15")
  writer.source
}

fn Writer.add(edit self, lines: Str) { @source.add("{lines}\n") }

fn Writer.one_of(edit self, numbers: [Int]) -> Int { numbers[@rng.below(numbers.size)] }

fn Writer.label(edit self) -> Text {
  @labels += 1
  "label_{@labels}"
}

fn Writer.add_loop(edit self) {
  (top, end) = (@label(), @label())
  passes = @one_of([9, 30, 64, 66, 67, 150, 900])
  for walker in ["r9", "r10"] {
    @add("set {walker}, {@one_of([0, 1, 3, 64, 200, 0x4000, 0x8001, 0xff80, 0xffbe, 0xfff0])}")
  }

  is_tested_first = @rng.below(4) == 0
  @add("set r8, 0\n{top}:")
  if is_tested_first { @add("jge r8, {passes}, {end}") }
  for scratch in 0..4 {
    if @rng.below(16) > 0 {
      @add("{pick(edit @rng, ["set", "load"])} r{scratch}, r{8 + @rng.below(3)}")
    }
  }

  @add_statements(1 + @rng.below(7))
  if @rng.below(6) == 0 { @add("jeq r8, {@rng.below(70)}, {end}") }
  step = @one_of([0, 1, 1, 2, 3, 8, 64, 0x1000, 0xffff, 0xfffe])
  @add("add r9, {step}\nadd r10, {@one_of([step, step, 1, 2, 256])}\nadd r8, 1")
  @add(if is_tested_first { "jump {top}" } else { "jlt r8, {passes}, {top}" })
  @add("{end}: add r13, r0\nadd r13, r3\nmul r13, 3\nadd r13, r12")
}

fn Writer.add_statements(edit self, count: Int) {
  @depth += 1
  for _ in 0..count { @add_statement() }
  @depth -= 1
}

fn Writer.add_statement(edit self) {
  scratch = register(edit @rng)
  match @rng.below(if @depth < 3 { 24 } else { 17 }) {
    0..=3 => @add(calculation(edit @rng, scratch))
    4..=7 => @add("load {scratch}, {@address()}")
    8..=12 => @add("store {scratch}, {@address()}")
    13 => @add("{pick(edit @rng, ["add", "sub"])} r11, {scratch} + 1")
    14 => @add("set r12, {scratch}")
    15 => @add(pick(edit @rng, [
      "add r12, 5", "input r0", "add r1, r8", "add r1, r8", "tone r0, r8",
    ]))
    16 => @add_spans()
    17..=20 => {
      after = @label()
      @add("{test_word(edit @rng)} {scratch}, {@one_of([0, 0, 1, 20, 128, 250])}, {after}")
      @add_statements(1 + @rng.below(3))
      @add("{after}:")
    }
    21 => {
      top = @label()
      counter = "r{4 + @depth}"
      @add("set {counter}, {scratch}\nband {counter}, 3\n{top}:")
      @add_statements(1 + @rng.below(2))
      @add("sub {counter}, 1\njlt {counter}, 3, {top}")
    }
    22 => @add("call r15, {pick(edit @rng, ["even", "odd"])}")
    else => @add("band {scratch}, 3\ncall r15, {scratch} + table")
  }
}

fn Writer.add_spans(edit self) {
  @add("set r1, {@address()}\nset r2, {@address()}\nset r4, 0\nset r5, r8")
  label = @label()
  @add(span_loop(edit @rng, label))
}

// It may first add a line that keeps a scratch register small.
fn Writer.address(edit self) -> Text {
  offset = @one_of([0, 0, 0, 1, 2, 8, 64, 0x2000, 0x2001, 0x6000, 0xffff])
  match @rng.below(8) {
    0 => "{offset}"
    1 | 2 => {
      scratch = register(edit @rng)
      @add("band {scratch}, {@one_of([15, 255, 0xffff])}")
      "{scratch} + {offset}"
    }
    else => "r{9 + @rng.below(2)} + {offset}"
  }
}
