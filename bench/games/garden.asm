; Tend a garden that grows by the rules of Life. Each frame works out the next generation of 32 by
; 13 cells, and draws each as four pixels. A plants a glider at the cursor, and B weeds there.

first_board = 0x1101    ; A page for each row, with a border of dead cells all around.
second_board = 0x3101
ages = 0x5000           ; A bit for each of a cell's last four generations.
palette = 0x5400
garden_top = screen + 384
cursor_x = 0x0010
cursor_y = 0x0011

data palette, 0x48, 0x44, 0x24, 0x20, 0, 0, 0, 0, 0x1c, 0x3c, 0x5c, 0x7c, 0x9c, 0xbc, 0xdc, 0xfc
data cursor_x, 15, 7

; r12 is this generation's board, and r13 the next one's.

  set r12, first_board
  set r13, second_board

frame:
  call r15, read_buttons
  load r0, pressed
  load r10, cursor_x
  load r11, cursor_y
  set r1, r0
  band r1, button_left
  jeq r1, 0, not_left
  sub r10, 1
not_left:
  set r1, r0
  band r1, button_right
  jeq r1, 0, not_right
  add r10, 1
not_right:
  set r1, r0
  band r1, button_up
  jeq r1, 0, not_up
  jeq r11, 0, not_up
  sub r11, 1
not_up:
  set r1, r0
  band r1, button_down
  jeq r1, 0, not_down
  jeq r11, 12, not_down
  add r11, 1
not_down:
  band r10, 31
  store r10, cursor_x
  store r11, cursor_y
  set r6, r0
  set r2, r10
  set r3, r11
  band r0, button_a
  jeq r0, 0, not_planting
  call r15, plant
not_planting:
  band r6, button_b
  jeq r6, 0, not_weeding
  set r0, r11
  shl r0, 8
  add r0, r10
  add r0, r12
  set r1, 0
  store r1, r0
not_weeding:

  ; The wind brings a seed now and then, so the garden never settles.
  load r0, clock
  band r0, 7
  jne r0, 0, no_seed
  call r15, random
  set r2, r0
  shr r2, 3
  call r15, random
  set r3, r0
  shr r3, 4
  call r15, plant
no_seed:

  ; r6 is the cell above and to the left, r7 the cell to write, and r9 counts the births.
  set r6, r12
  sub r6, 257
  set r7, r13
  set r9, 0
next_row:
  set r8, r7 + 32
next_cell:
  load r0, r6
  load r1, r6 + 1
  add r0, r1
  load r1, r6 + 2
  add r0, r1
  load r1, r6 + 256
  add r0, r1
  load r1, r6 + 258
  add r0, r1
  load r1, r6 + 512
  add r0, r1
  load r1, r6 + 513
  add r0, r1
  load r1, r6 + 514
  add r0, r1
  load r1, r6 + 257
  jeq r0, 2, decided
  jeq r0, 3, lives
  set r1, 0
  jump decided
lives:
  jne r1, 0, decided
  set r1, 1
  add r9, 1
decided:
  store r1, r7
  add r6, 1
  add r7, 1
  jlt r7, r8, next_cell
  add r6, 224
  add r7, 224
  jlt r7, r13 + 0x0d00, next_row

  set r0, r12
  set r12, r13
  set r13, r0
  jlt r9, 40, no_bloom
  set r0, 1
  call r15, add_score
no_bloom:

  set r0, 0x02
  set r7, screen
clear_score:
  store r0, r7
  add r7, 1
  jlt r7, garden_top, clear_score

  ; r6 is the cell, r7 its pixel and r8 its age.
  set r6, r12
  set r8, ages
draw_row:
  set r5, r6 + 32
draw_cell:
  load r0, r6
  shl r0, 3
  load r1, r8
  shr r1, 1
  bor r1, r0
  store r1, r8
  load r0, r1 + palette
  store r0, r7
  store r0, r7 + 1
  store r0, r7 + 64
  store r0, r7 + 65
  add r6, 1
  add r7, 2
  add r8, 1
  jlt r6, r5, draw_cell
  add r6, 224
  add r7, 64
  jne r7, 0, draw_row

  set r0, r11
  shl r0, 6
  add r0, r10
  shl r0, 1
  set r1, 0xe3
  store r1, r0 + garden_top
  store r1, r0 + garden_top + 65

  call r15, draw_score
  call r15, end_frame
  jump frame

; Plants a glider with its corner in column r2 of row r3, or as near as it fits.
plant:
  set r0, r3
  jlt r0, 11, row_fits
  set r0, 10
row_fits:
  shl r0, 8
  set r1, r2
  jlt r1, 30, column_fits
  set r1, 29
column_fits:
  add r0, r1
  add r0, r12
  set r1, 1
  store r1, r0 + 1
  store r1, r0 + 258
  store r1, r0 + 512
  store r1, r0 + 513
  store r1, r0 + 514
  jump r15
