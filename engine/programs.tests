// Random programs, for comparing an engine with the plain interpreter.
import random { Rng }

// Any instructions in any order, with jumps to anywhere, even past the end.
pub fn jumble(seed: u32) -> Text {
  var rng = random.new(seed), source = ""
  size = 1 + rng.below(40)
  for _ in 0..size {
    target = rng.below(size + 2)
    line = match rng.below(24) {
      0..=3 => "{test_word(edit rng)} {register(edit rng)}, {operand(edit rng)}, {target}"
      4 => "jump {target}"
      5 => "call {register(edit rng)}, {target}"
      6 => pick(edit rng, ["jump r0", "call r1, r1", "call r2, r0 + {target}", "wait", "save"])
      7 => "tone {register(edit rng)}, {operand(edit rng)}"
      8..=10 => "store {register(edit rng)}, {operand(edit rng)}"
      else => calculation(edit rng, register(edit rng))
    }

    source.add("{line}\n")
  }

  source + "jump 0"
}

// Chains of calculations on one register, each of whose results is stored.
pub fn arithmetic(seed: u32) -> Text {
  var rng = random.new(seed), source = noise(edit rng, 0, 64)
  for chain in 0..100 {
    result = register(edit rng)
    source.add("set {register(edit rng)}, {number(edit rng)}\n")
    for _ in 0..rng.below(6) { source.add("{calculation(edit rng, result)}\n") }
    source.add(
      "set r9, {result}\nstore r9, {0x100 + chain}\nshr r9, 8\nstore r9, {0x200 + chain}\n"
    )
  }

  source + "wait\njump 0"
}

// Loops and unrolled runs that fill or copy, or that nearly do. Their spans may overlap or wrap.
pub fn spans(seed: u32) -> Text {
  var rng = random.new(seed), source = noise(edit rng, 0, 128) + noise(edit rng, 0xff80, 128)
  for part in 0..8 {
    source.add("set r1, {near_zero(edit rng)}\nset r2, {near_zero(edit rng)}\n")
    source.add("set r4, {rng.below(3)}\nset r5, {rng.below(256)}\n")
    source.add(span_loop(edit rng, "span_{part}"))
    source.add("add r10, r0\nadd r11, r1\nadd r12, r2\nadd r13, r3\nadd r14, r7\n")
  }

  source + "wait\njump 0"
}

// Goes from r1, or fills with r5, to r2. It uses r0, r3, r6 and r7 as well.
pub fn span_loop(edit rng: Rng, label: Str) -> Text {
  width = [1, 1, 1, 2, 3, 4, 8, 20][rng.below(8)]
  (is_copy, is_indexed) = (rng.below(2) == 0, rng.below(4) == 0)
  var lines: List<Text> = if is_indexed { ["set r7, r2", "add r7, r4"] } else { [] }
  to = if is_indexed { "r7" } else { "r2" }
  for at in 0..width {
    if is_copy { lines.push("load r0, r1 + {at}") }
    lines.push("store {if is_copy { "r0" } else { "r5" }}, {to} + {at}")
  }

  lines.push("add r1, {width}")
  lines.push("add {if is_indexed { "r4" } else { "r2" }}, {width}")
  if rng.below(4) == 0 {
    lines.insert(rng.below(lines.size), calculation(edit rng, register(edit rng)))
  }

  if rng.below(8) == 0 { lines.swap(rng.below(lines.size), rng.below(lines.size)) }

  body = lines.join("\n")
  (passes, speed) = ([0, 1, 2, 7, 8, 40, 300][rng.below(7)], [1, 1, 2, 3, 4][rng.below(5)])
  limit = passes * speed + Int(rng.below(12) == 0)
  match rng.below(7) {
    0 => "set r3, 0\n{label}: {body}\nadd r3, {speed}\njlt r3, {limit}, {label}\n"
    1 => "set r3, {limit + speed}\n{label}: {body}\nsub r3, {speed}\njne r3, 0, {label}\n"
    2 => "set r3, {limit + 4}\n{label}: {body}\nsub r3, {speed}\njge r3, {rng.below(6)}, {label}\n"
    3 => "set r6, r1 + {passes * width}\n{label}: {body}\njlt r1, r6, {label}\n"
    4 => "set r6, r1 + {passes * width}\n{label}: {body}\njge r6, r1 + 1, {label}\n"
    5 => "set r3, 0\n{label}: jge r3, {limit}, {label}_end\n{body}\nadd r3, {speed}\njump {label}\n{label}_end:\n"
    else => "{body}\n"
  }
}

fn near_zero(edit rng: Rng) -> Int { (rng.below(200) - 100).floor_mod(65_536) }

pub fn calculation(edit rng: Rng, result: Str) -> Text {
  word = pick(edit rng, ["set", "add", "add", "sub", "mul", "band", "bor", "bxor", "shl", "shr"])
  match rng.below(12) {
    0 => "input {result}"
    1 => "load {result}, {operand(edit rng)}"
    2 => "load {result}, {result} + {number(edit rng)}"
    else => "{word} {result}, {operand(edit rng)}"
  }
}

// Fills some memory with bytes, of which many are 0.
pub fn noise(edit rng: Rng, start: Int, size: Int) -> Text {
  var line = "data {start}"
  for _ in 0..size { line.add(", {rng.below(256) * min(rng.below(3), 1)}") }
  line + "\n"
}

pub fn test_word(edit rng: Rng) -> Text { pick(edit rng, ["jeq", "jne", "jlt", "jge"]) }

pub fn register(edit rng: Rng) -> Text { "r{rng.below(4)}" }

fn operand(edit rng: Rng) -> Text {
  match rng.below(4) {
    0 => register(edit rng)
    1 => "{register(edit rng)} + {number(edit rng)}"
    else => "{number(edit rng)}"
  }
}

fn number(edit rng: Rng) -> Int {
  match rng.below(6) {
    0 => rng.below(65_536)
    1 => 65_535 - rng.below(4)
    2 => rng.below(256)
    else => rng.below(18)
  }
}

pub fn pick(edit rng: Rng, choices: [Text]) -> Text { choices[rng.below(choices.size)] }
