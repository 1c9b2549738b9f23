import ./buttons { Buttons }
import ./machine { Machine }

test "a source with every part of the language assembles to its instructions and data" {
  game = assemble("""
    ; A comment may hold anything: even = and ,
    row = 0x40
    second_row = screen + row
    top:
      input r15
      jeq r15, button_start, done  ; This label comes later.
      store\tr1,r2 + second_row + 1
      data save_page + 1, 7, row
      jump top
    done: wait
    """)

  expect game.program.value == [
    Instruction { operation: :input, register: 15 },
    Instruction { operation: :jeq, register: 15, offset: 0x80, target: 4 },
    Instruction { operation: :store, register: 1, base: 2, offset: 0xf841 },
    Instruction { operation: :jump, offset: 0 },
    Instruction { operation: :wait },
  ]

  expect game.memory.bytes.value[0xf700..0xf704] == [0, 7, 0x40, 0]
}

fn complaint(source: Str) -> Text {
  _ = assemble(source) catch error { return "{error}" }
  "accepted"
}

test complaint {
  ""                   => "accepted"
  "wait\n\nfly r0"     => "line 3: there's no operation called 'fly'"
  "add r0"             => "line 1: this takes 2 arguments"
  "wait 1"             => "line 1: this takes 0 arguments"
  "set r16, 0"         => "line 1: 'r16' isn't one of the registers r0 to r15"
  "jump nowhere"       => "line 1: 'nowhere' isn't a number or a known name"
  "set r0, -1"         => "line 1: '-1' isn't a number or a known name"
  "jeq r0, 0, r1"      => "line 1: 'r1' isn't a number or a known name"
  "set r0, r1 + r2"    => "line 1: 'r1 + r2' has more than one register"
  "set r0, 65536"      => "line 1: '65536' is too large"
  "set r0, 0xffff + 1" => "line 1: '0xffff + 1' is too large"
  "data 0, 256"        => "line 1: '256' is too large"
  "data"               => "line 1: '' isn't a number or a known name"
  "data 0xffff, 1"     => "accepted"
  "data 0xffff, 1, 2"  => "line 1: the data runs past the end of memory"
  "r3 = 1"             => "line 1: 'r3' can't be used as a name"
  "9lives:"            => "line 1: '9lives' can't be used as a name"
  "x:\nx = 1"          => "line 2: 'x' is already defined"
}

test "a program can be as long as the counter allows, and no longer" {
  expect complaint("wait\n".repeat(65_535) + "data 0, 1\nend:") == "accepted"
  expect complaint("wait\n".repeat(65_536))
    == "line 65536: a program has at most 65535 instructions"
}

fn label_complaint(line: Int, name: Str) -> Text {
  "line {line}: the label '{name}' can't name data, so give data's address a constant"
}

test "a label on data is refused, on the same line or an earlier one" {
  expect complaint("table: data 0x100, 7\nload r0, table") == label_complaint(1, "table")
  expect complaint("table: data 0x100, 7") == label_complaint(1, "table")
  expect complaint("table:\n; A comment.\nsize = 1\ndata 0x100, 7") == label_complaint(1, "table")
  expect complaint("wait\none:\ntwo:\ndata 0, 1") == label_complaint(2, "one")
  expect complaint("top: wait\ndata 0, 1") == "accepted"
  expect complaint("data 0, 1\nend:") == "accepted"
}

table Rest | code: Str    | is_statement: Bool {
  nothing  | ""           | false
  comment  | "; data 0"   | false
  constant | "size_# = 1" | false
  wait     | "wait"       | true
  bytes    | "data #, 7"  | true
}

data Line { has_label: Bool, rest: Rest }

fn Line.text_at(self, at: Int) -> Text {
  label = if @has_label { "label_#: " } else { "" }
  "{label}{@rest.code}".replace("#", "{at}")
}

test "a label names the statement that follows it, or else is refused" (lines: List<Line>) {
  var source = ""
  for at, line in lines { source.add("{line.text_at(at)}\n") }

  for at, line in lines {
    next = lines[at..].first_where(later => later.rest.is_statement)
    if line.has_label and next?.rest == :bytes {
      expect complaint(source) == label_complaint(at + 1, "label_{at}")
      return
    }
  }

  expect complaint(source) == "accepted"
  for at, line in lines {
    if not line.has_label { continue }
    jump = try assemble("{source}jump label_{at}").program.value.last()
    expect jump.offset == lines[..at].count(earlier => earlier.rest == :wait)
  }
}

test "a comment ends at CR, LF or CR LF" {
  var source = ""
  for line in ["; a game", "set r0, 9 ; nine", "store r0, screen", "wait"] {
    source.add(line + each("\r", "\n", "\r\n"))
  }

  var machine = Machine.new(assemble(source))
  machine.advance(Buttons {})
  expect machine.frame().picture[0] == 9
}

test "CR, LF and CR LF each count as one line in an error" {
  expect complaint("wait\rwait\r\nwait\noops") == "line 4: there's no operation called 'oops'"
  expect complaint("\u{feff}wait\n\r\r\n\noops") == "line 5: there's no operation called 'oops'"
}

table Ending | characters: Str {
  cr         | "\r"
  lf         | "\n"
  cr_lf      | "\r\n"
}

// The game's program and memory, or else the complaint.
fn outcome(source: Str) -> (Text, List<Instruction>, List<u8>) {
  game = assemble(source) catch error { return ("{error}", [], []) }
  ("accepted", game.program.value, game.memory.bytes.value[..])
}

test "any mix of line endings gives the game or the error that LF does" (
  lines: List<(Line, Ending)>,
) {
  var plain = "", mixed = ""
  for at, (line, ending) in lines {
    plain.add("{line.text_at(at)}\n")
    mixed.add(line.text_at(at))

    // Without this, an empty line's LF would join the CR before it as one ending.
    if mixed.ends_with("\r") and ending == :lf { mixed.add(" ") }
    mixed.add(ending.characters)
  }

  for last in ["", "save", "oops"] { expect outcome(mixed + last) == outcome(plain + last) }
}

fn overlap_complaint(line: Int, address: Int, earlier: Int) -> Text {
  "line {line}: address {address} already has data, from line {earlier}"
}

test "data for an address that an earlier line gave is refused" {
  expect complaint("data 100, 1, 0, 3\nwait\ndata 101, 0, 7") == overlap_complaint(3, 101, 1)
  expect complaint("data 101, 5\nwait\ndata 100, 1, 2") == overlap_complaint(3, 101, 1)
  expect complaint("data 2, 0\rdata 1, 0\rdata 0, 0, 0, 0") == overlap_complaint(3, 1, 2)
  expect complaint("data 0xffff, 1\ndata screen + 2047, 1") == overlap_complaint(2, 65_535, 1)
  expect Machine.new(assemble("data 100, 1, 2\ndata 102, 7")).memory()[100..103] == [1, 2, 7]
}

test "a data line's own mistake comes before its overlap" {
  expect complaint("data 0, 1\ndata 0, 1, 256") == "line 2: '256' is too large"
  expect complaint("data 0xffff, 1\ndata 0xffff, 1, 2")
    == "line 2: the data runs past the end of memory"
}

// These are small, so that lines often overlap or just touch.
type Offset = Int where 0 <= it <= 20
type FewBytes = List<u8> where it.size <= 4

test "a game starts with every byte of its data, unless an address is given twice" (
  lines: List<(Offset, FewBytes)>,
) {
  base = each(0, 0xf700 - 12, 0x10000 - 24)
  var source = "", given = List<(Int, Int, u8)>()
  for index, (offset, bytes) in lines {
    source.add("data {base} + {offset}{bytes.map(byte => ", {byte}").join("")}\n")
    for at, byte in bytes { given.push((index + 1, base + offset + at, byte)) }
  }

  for at, (line, address, _) in given {
    if given[..at].first_where(other => other.1 == address) is some((earlier, _, _)) {
      expect complaint(source) == overlap_complaint(line, address, earlier)
      return
    }
  }

  var expected = List.filled(0x10000, u8(0))
  for (_, address, byte) in given { expected[address] = byte }
  expect Machine.new(assemble(source)).memory() == expected
}
