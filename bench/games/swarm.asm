; Shoot at a swarm of 48 bugs, which bounce off the walls and each other. Each frame is drawn in a
; wider buffer, so that nothing needs clipping, and then copied to the screen.
;
; Whoever assembles this adds `bug_frames`, a table of 64 jumps to code that draws a bug at r3.

bugs = 0x1000           ; 64 bytes each: x, y, dx, dy, kind and the frames until it comes back.
last_bug = 0x1bc0
bugs_end = 0x1c00
shots = 0x2000          ; Eight each of x and y. A shot at y = 0 is spent.
stars = 0x2100          ; 24 each of x and y.
buffer = 0x4000         ; 40 rows of 128 pixels, of which the screen shows the top left.
ship_x = 0x0010
ship_y = 0x0011
reload = 0x0012

data ship_x, 30, 26

  set r6, bugs
place_bug:
  call r15, random
  shr r0, 1
  store r0, r6
  call r15, random
  shr r0, 2
  store r0, r6 + 1
  call r15, random
  set r1, r0
  band r1, 2
  sub r1, 1
  store r1, r6 + 2
  set r1, r0
  shr r1, 1
  band r1, 2
  sub r1, 1
  store r1, r6 + 3
  shr r0, 4
  store r0, r6 + 4
  add r6, 64
  jlt r6, bugs_end, place_bug
  set r6, 0
place_star:
  call r15, random
  store r0, r6 + stars
  add r6, 1
  jlt r6, 48, place_star

frame:
  call r15, read_buttons
  load r0, pressed
  load r12, ship_x
  load r13, ship_y
  set r1, r0
  band r1, button_left
  jeq r1, 0, not_left
  jeq r12, 0, not_left
  sub r12, 1
not_left:
  set r1, r0
  band r1, button_right
  jeq r1, 0, not_right
  jge r12, 61, not_right
  add r12, 1
not_right:
  set r1, r0
  band r1, button_up
  jeq r1, 0, not_up
  jlt r13, 12, not_up
  sub r13, 1
not_up:
  set r1, r0
  band r1, button_down
  jeq r1, 0, not_down
  jge r13, 30, not_down
  add r13, 1
not_down:
  store r12, ship_x
  store r13, ship_y
  load r1, reload
  jeq r1, 0, loaded
  sub r1, 1
  store r1, reload
  jump fired
loaded:
  band r0, button_a
  jeq r0, 0, fired
  set r1, 0
find_shot:
  load r0, r1 + shots + 8
  jeq r0, 0, fire
  add r1, 1
  jlt r1, 8, find_shot
  jump fired
fire:
  set r0, r12 + 1
  store r0, r1 + shots
  store r13, r1 + shots + 8
  set r0, 3
  store r0, reload
fired:

  set r0, 0x01
  set r1, buffer
clear_row:
  set r2, r1
clear_pixels:
  store r0, r2
  store r0, r2 + 1
  store r0, r2 + 2
  store r0, r2 + 3
  add r2, 4
  jlt r2, r1 + 64, clear_pixels
  add r1, 128
  jlt r1, buffer + 4096, clear_row

  set r1, 0
  set r4, 0x92
move_star:
  load r2, r1 + stars + 24
  add r2, 1
  store r2, r1 + stars + 24
  shr r2, 3
  shl r2, 7
  load r3, r1 + stars
  band r3, 63
  add r2, r3
  store r4, r2 + buffer
  add r1, 1
  jlt r1, 24, move_star

  ; A bug's place is in half pixels.
  set r6, bugs
move_bug:
  load r0, r6 + 5
  jeq r0, 0, alive
  sub r0, 1
  store r0, r6 + 5
  jump moved
alive:
  load r0, r6
  load r1, r6 + 2
  add r0, r1
  band r0, 255
  jlt r0, 128, x_inside
  bxor r1, 0xfe
  store r1, r6 + 2
  jump x_done
x_inside:
  store r0, r6
x_done:
  load r0, r6 + 1
  load r1, r6 + 3
  add r0, r1
  band r0, 255
  jlt r0, 64, y_inside
  bxor r1, 0xfe
  store r1, r6 + 3
  jump moved
y_inside:
  store r0, r6 + 1
moved:
  add r6, 64
  jlt r6, bugs_end, move_bug

  ; Two bugs that touch trade their speeds.
  set r6, bugs
first_bug:
  load r8, r6
  load r9, r6 + 1
  set r7, r6 + 64
second_bug:
  load r0, r7
  sub r0, r8
  add r0, 2
  jge r0, 5, apart
  load r0, r7 + 1
  sub r0, r9
  add r0, 2
  jge r0, 5, apart
  load r0, r6 + 2
  load r1, r7 + 2
  store r1, r6 + 2
  store r0, r7 + 2
apart:
  add r7, 64
  jlt r7, bugs_end, second_bug
  add r6, 64
  jlt r6, last_bug, first_bug

  set r10, 0
move_shot:
  load r9, r10 + shots + 8
  jeq r9, 0, shot_done
  sub r9, 1
  load r8, r10 + shots
  set r6, bugs
try_bug:
  load r0, r6
  shr r0, 1
  set r1, r8
  sub r1, r0
  jge r1, 4, missed
  load r0, r6 + 1
  shr r0, 1
  set r1, r9
  sub r1, r0
  jge r1, 4, missed
  load r0, r6 + 5
  jne r0, 0, missed
  set r0, 90
  store r0, r6 + 5
  set r0, 1
  call r15, add_score
  set r9, 0
  jump shot_moved
missed:
  add r6, 64
  jlt r6, bugs_end, try_bug
  set r0, r9
  shl r0, 7
  add r0, r8
  set r1, 0xfc
  store r1, r0 + buffer
shot_moved:
  store r9, r10 + shots + 8
shot_done:
  add r10, 1
  jlt r10, 8, move_shot

  load r7, clock
  shr r7, 3
  band r7, 3
  set r6, bugs
draw_bug:
  load r0, r6 + 5
  jne r0, 0, bug_drawn
  load r3, r6 + 1
  shr r3, 1
  shl r3, 7
  load r0, r6
  shr r0, 1
  add r3, r0 + buffer
  load r0, r6 + 4
  shl r0, 2
  add r0, r7
  call r15, r0 + bug_frames
bug_drawn:
  add r6, 64
  jlt r6, bugs_end, draw_bug

  set r3, r13
  shl r3, 7
  add r3, r12 + buffer
  set r0, 0xff
  store r0, r3 + 1
  store r0, r3 + 128
  store r0, r3 + 129
  store r0, r3 + 130

  set r1, buffer
  set r2, screen
show_row:
  set r3, r1 + 64
show_pixels:
  load r0, r1
  store r0, r2
  load r0, r1 + 1
  store r0, r2 + 1
  load r0, r1 + 2
  store r0, r2 + 2
  load r0, r1 + 3
  store r0, r2 + 3
  add r1, 4
  add r2, 4
  jlt r1, r3, show_pixels
  add r1, 64
  jne r2, 0, show_row

  call r15, draw_score
  call r15, end_frame
  jump frame
