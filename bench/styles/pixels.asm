; Looks up every pixel's tile by itself.
seed:
  set r0, r1
  mul r0, 40503
  shr r0, 8
  store r0, r1 + 0x1000
  add r1, 1
  jlt r1, 2048, seed
frame:
  add r13, 1
  set r8, 0
  set r9, screen
row:
  set r4, r8
  shr r4, 2
  shl r4, 8
  set r1, r13
  set r10, r9 + 64
pixel:
  set r0, r1
  shr r0, 2
  band r0, 255
  add r0, r4
  load r0, r0 + 0x1000
  store r0, r9
  add r1, 1
  add r9, 1
  jne r9, r10, pixel
  add r8, 1
  jlt r8, 32, row
  wait
  jump frame
