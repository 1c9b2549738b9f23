// Random programs, for comparing an engine with the plain interpreter.
import random { Rng }

// Any instructions in any order, with jumps to anywhere, even past the end.
pub fn jumble(seed: u32) -> Text {
  var rng = random.new(seed), source = ""
  size = 1 + rng.below(40)
  for _ in 0..size {
    target = rng.below(size + 2)
    line = match rng.below(24) {
      0..=3 => "{test_word(edit rng)} {register(edit rng)}, {operand(edit rng)}, {target}"
      4 => "jump {target}"
      5 => "call {register(edit rng)}, {target}"
      6 => pick(edit rng, ["jump r0", "call r1, r1", "call r2, r0 + {target}", "wait", "save"])
      7 => "tone {register(edit rng)}, {operand(edit rng)}"
      8..=10 => "store {register(edit rng)}, {operand(edit rng)}"
      else => calculation(edit rng, register(edit rng))
    }

    source.add("{line}\n")
  }

  source + "jump 0"
}

// Chains of calculations on one register, each of whose results is stored.
pub fn arithmetic(seed: u32) -> Text {
  var rng = random.new(seed), source = noise(edit rng, 0, 64)
  for chain in 0..100 {
    result = register(edit rng)
    source.add("set {register(edit rng)}, {number(edit rng)}\n")
    for _ in 0..rng.below(6) { source.add("{calculation(edit rng, result)}\n") }
    source.add(
      "set r9, {result}\nstore r9, {0x100 + chain}\nshr r9, 8\nstore r9, {0x200 + chain}\n"
    )
  }

  source + "wait\njump 0"
}

fn calculation(edit rng: Rng, result: Str) -> Text {
  word = pick(edit rng, ["set", "add", "add", "sub", "mul", "band", "bor", "bxor", "shl", "shr"])
  match rng.below(12) {
    0 => "input {result}"
    1 => "load {result}, {operand(edit rng)}"
    2 => "load {result}, {result} + {number(edit rng)}"
    else => "{word} {result}, {operand(edit rng)}"
  }
}

// Fills some memory with bytes, of which many are 0.
fn noise(edit rng: Rng, start: Int, size: Int) -> Text {
  var line = "data {start}"
  for _ in 0..size { line.add(", {rng.below(256) * min(rng.below(3), 1)}") }
  line + "\n"
}

fn test_word(edit rng: Rng) -> Text { pick(edit rng, ["jeq", "jne", "jlt", "jge"]) }

fn register(edit rng: Rng) -> Text { "r{rng.below(4)}" }

fn operand(edit rng: Rng) -> Text {
  match rng.below(4) {
    0 => register(edit rng)
    1 => "{register(edit rng)} + {number(edit rng)}"
    else => "{number(edit rng)}"
  }
}

fn number(edit rng: Rng) -> Int {
  match rng.below(6) {
    0 => rng.below(65_536)
    1 => 65_535 - rng.below(4)
    2 => rng.below(256)
    else => rng.below(18)
  }
}

fn pick(edit rng: Rng, choices: [Text]) -> Text { choices[rng.below(choices.size)] }
