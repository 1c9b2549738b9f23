# Writing a game

`assemble(source)` makes a cartridge from text like this, or fails with the line and the problem.

```
; Lights the first pixel one frame after A is pressed.
white = 0xff
top:
  store r1, screen
  input r0
  band r0, button_a
  set r1, 0
  jeq r0, 0, rest
  set r1, white
rest:
  wait
  jump top
```

The console has sixteen 16-bit registers, `r0` to `r15`, and 64 KiB of memory in pages of 256 bytes. The save page is at `save_page` (0xf700), and the screen at `screen` (0xf800). A program is outside memory, and has up to 65,535 instructions. It halts if it runs past its end. A frame ends after 20,000 instructions at most, and the game carries on in the next.

A line ends with CR, LF or CR LF, in any mix. Below, R is a register. X is a sum of numbers, names and at most one register, such as `r2 + screen + 0x40`.

| Line | What it does |
|-|-|
| `set`, `add`, `sub`, `mul`, `band`, `bor`, `bxor`, `shl` or `shr`, then `R, X` | Changes R, and keeps the low 16 bits. |
| `load R, X`, `store R, X` | Reads or writes the byte at address X. |
| `jump X`, `call R, X` | Goes to instruction X. A call puts the place to return to in R. |
| `jeq`, `jne`, `jlt` or `jge`, then `R, X, label` | Jumps if R is =, ≠, < or ≥ X, without a sign. |
| `input R` | Reads the buttons. From the lowest bit, they're `button_left`, `_right`, `_up`, `_down`, `_a`, `_b`, `_select` and `_start`. |
| `tone R, X` | Plays a square wave of X hertz from this frame on. R's low byte is the volume. It's silent if X is 0 or above 24,000. |
| `wait` | Ends the frame. |
| `save` | Ends the frame, and gives out the save page. |
| `label:`, `name = X` | Names the next instruction, or a constant. A constant can only use the names above it. A label is refused if its next statement is `data`, on the same line or a later one, so give data's address a constant. |
| `data address, byte, …` | Sets what memory holds at the start. A line is refused if an earlier one gave any of its addresses, even the same byte. The error names the lowest such address, and the line that gave it. |

games/star_catcher.asm is a whole game.
