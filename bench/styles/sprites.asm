; Moves 40 sprites, and draws them a pixel at a time with clipping and gaps. One that falls off the
; bottom starts again at a random place.
data 0x2000, 0, 9, 9, 0, 9, 7, 7, 9, 9, 0, 0, 9, 0, 9, 9, 0
data 0x2010, 5, 0, 0, 5, 0, 5, 5, 0, 0, 5, 5, 0, 5, 0, 0, 5
seed:
  mul r13, 25173
  add r13, 13849
  set r0, r13
  shr r0, 8
  store r0, r1 + 0x1000
  add r1, 1
  jlt r1, 320, seed
frame:
  set r0, 0
  set r1, screen
clear:
  store r0, r1
  add r1, 1
  jne r1, 0, clear
  set r8, 0x1000
sprite:
  load r0, r8 + 1
  load r1, r8 + 2
  band r1, 3
  add r0, r1 + 1
  jlt r0, 256, falling
  mul r13, 25173
  add r13, 13849
  set r1, r13
  shr r1, 8
  store r1, r8
falling:
  store r0, r8 + 1
  call r15, draw
  add r8, 8
  jlt r8, 0x1140, sprite
  wait
  jump frame
draw:
  load r5, r8 + 3
  band r5, 16
  set r4, 0
draw_row:
  set r3, 0
draw_pixel:
  load r0, r5 + 0x2000
  jeq r0, 0, skip
  load r1, r8
  shr r1, 2
  add r1, r3
  jge r1, 64, skip
  load r2, r8 + 1
  shr r2, 3
  add r2, r4
  jge r2, 32, skip
  shl r2, 6
  add r2, r1
  store r0, r2 + screen
skip:
  add r5, 1
  add r3, 1
  jlt r3, 4, draw_pixel
  add r4, 1
  jlt r4, 4, draw_row
  jump r15
