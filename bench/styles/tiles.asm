; Draws whole tiles into a buffer by a subroutine, and copies that to the screen through a palette.
seed:
  set r0, r1
  mul r0, 40503
  shr r0, 12
  store r0, r1 + 0x1000
  store r1, r1 + 0x2000
  add r1, 1
  jlt r1, 1024, seed
frame:
  add r13, 1
  set r8, 0
tile_row:
  set r9, 0
tile:
  set r0, r13
  shr r0, 3
  add r0, r9
  band r0, 255
  set r1, r8
  shl r1, 8
  add r0, r1
  load r1, r0 + 0x1000
  shl r1, 6
  set r2, r8
  shl r2, 7
  add r2, r9
  shl r2, 3
  call r15, draw_tile
  add r9, 1
  jlt r9, 9, tile
  add r8, 1
  jlt r8, 4, tile_row
  set r1, r13
  band r1, 7
  set r2, screen
show_row:
  set r3, 64
show_pixel:
  load r0, r1 + 0x4000
  load r0, r0 + 0x2100
  store r0, r2
  add r1, 1
  add r2, 1
  sub r3, 1
  jne r3, 0, show_pixel
  add r1, 64
  jne r2, 0, show_row
  wait
  jump frame
draw_tile:
  set r3, r1 + 64
tile_line:
  load r0, r1 + 0x2000
  store r0, r2 + 0x4000
  load r0, r1 + 0x2001
  store r0, r2 + 0x4001
  load r0, r1 + 0x2002
  store r0, r2 + 0x4002
  load r0, r1 + 0x2003
  store r0, r2 + 0x4003
  load r0, r1 + 0x2004
  store r0, r2 + 0x4004
  load r0, r1 + 0x2005
  store r0, r2 + 0x4005
  load r0, r1 + 0x2006
  store r0, r2 + 0x4006
  load r0, r1 + 0x2007
  store r0, r2 + 0x4007
  add r1, 8
  add r2, 128
  jlt r1, r3, tile_line
  jump r15
