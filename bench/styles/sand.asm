; Sand falls in place on the screen, so each cell depends on the ones before it.
frame:
  mul r13, 25173
  add r13, 13849
  set r1, r13
  shr r1, 10
  set r0, 0xfc
  store r0, r1 + screen
  store r0, r1 + screen + 3
  set r0, 0
  store r0, r1 + 0xffc0
  set r1, 0xffbe
cell:
  load r0, r1
  jeq r0, 0, next
  set r3, r1 + 64
  load r2, r3
  jeq r2, 0, fall
  mul r13, 25173
  add r13, 13849
  sub r3, 1
  jlt r13, 0x8000, aside
  add r3, 2
aside:
  load r2, r3
  jne r2, 0, next
fall:
  store r0, r3
  store r2, r1
next:
  sub r1, 1
  jge r1, screen, cell
  wait
  jump frame
