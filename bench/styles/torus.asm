; Plays Life on a board of 16 by 12 that wraps around, with loops over each cell's neighbors.
data 0x1001, 1
data 0x1102, 1
data 0x1200, 1, 1, 1, 0, 0, 0, 1, 1, 1, 0, 1, 1
frame:
  set r8, 0
row:
  set r9, 0
cell:
  set r0, 0
  set r4, r8 + 11
near_row:
  set r2, r4
  jlt r2, 12, wrapped
  sub r2, 12
  jlt r2, 12, wrapped
  sub r2, 12
wrapped:
  shl r2, 8
  set r5, r9 + 15
near_cell:
  set r1, r5
  band r1, 15
  add r1, r2
  load r1, r1 + 0x1000
  add r0, r1
  add r5, 1
  jlt r5, r9 + 18, near_cell
  add r4, 1
  jlt r4, r8 + 14, near_row
  set r2, r8
  shl r2, 8
  add r2, r9
  load r1, r2 + 0x1000
  jeq r0, 4, decided
  set r1, 1
  jeq r0, 3, decided
  set r1, 0
decided:
  store r1, r2 + 0x1080
  add r9, 1
  jlt r9, 16, cell
  add r8, 1
  jlt r8, 12, row
  set r1, 0x1000
keep_row:
  set r2, r1 + 16
keep_cell:
  load r0, r1 + 128
  store r0, r1
  add r1, 1
  jlt r1, r2, keep_cell
  add r1, 240
  jlt r1, 0x1c00, keep_row
  wait
  jump frame
