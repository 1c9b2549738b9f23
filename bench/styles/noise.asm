; Fills the screen with random numbers, each of which comes from the last.
frame:
  set r1, screen
pixel:
  mul r13, 25173
  add r13, 13849
  set r0, r13
  shr r0, 8
  bxor r0, r13
  store r0, r1
  add r1, 1
  jne r1, 0, pixel
  wait
  jump frame
