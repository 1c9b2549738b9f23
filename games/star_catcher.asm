; Move the paddle left and right to catch the falling stars. Each catch chimes, and is saved.
; Whoever assembles this defines `delay`, the number of frames that a press waits in a queue.

queue = 0x0100             ; A ring of the last 256 frames' buttons.
score = save_page
full_score = 255           ; The score is one byte, and stays here.
paddle_row = screen + 1984 ; The bottom row.
paddle_width = 8
paddle_limit = 56
fall_frames = 60           ; A star takes two frames for each row.
yellow = 0xfc
cyan = 0x1f
green = 0x1c

; r0 to r2 are scratch. r7 is the frame, r8 the paddle's column, r9 the star's column, r10 its age,
; r11 its pixel, r12 the chime's volume, r13 a random number and r15 the return address.

  set r8, 28
  set r9, 20
  set r11, screen + 64

next_frame:
  set r0, 0
  store r0, r11
  call r15, paint_paddle

  input r0
  set r1, r7 + delay
  band r1, 255
  store r0, r1 + queue
  load r0, r7 + queue
  add r7, 1
  band r7, 255

  band r0, button_left + button_right
  jne r0, button_left, not_left
  jeq r8, 0, not_left
  sub r8, 1
not_left:
  jne r0, button_right, not_right
  jeq r8, paddle_limit, not_right
  add r8, 1
not_right:
  set r0, cyan
  call r15, paint_paddle

  mul r12, 3
  shr r12, 2
  tone r12, 880

  add r10, 1
  jeq r10, fall_frames, landed
  set r11, r10
  shr r11, 1
  shl r11, 6
  add r11, r9 + screen + 64
  set r0, yellow
  store r0, r11

  ; The top row is a bar with a pixel for each catch, which starts again when it's full.
  load r2, score
  band r2, 63
  set r1, 0
  set r0, green
next_score_pixel:
  jlt r1, r2, in_bar
  set r0, 0
in_bar:
  store r0, r1 + screen
  add r1, 1
  jlt r1, 64, next_score_pixel
end_frame:
  wait
  jump next_frame

landed:
  set r0, r9
  sub r0, r8               ; A star to the left of the paddle wraps to a large number.
  mul r13, 25173
  add r13, r8 + 13849
  set r9, r13
  shr r9, 10
  set r10, 0
  jge r0, paddle_width, end_frame
  set r12, 160
  load r0, score
  jeq r0, full_score, save_score
  add r0, 1
  store r0, score
save_score:
  save
  jump next_frame

; Paints the paddle in the color in r0.
paint_paddle:
  set r1, r8
next_paddle_pixel:
  store r0, r1 + paddle_row
  add r1, 1
  jlt r1, r8 + paddle_width, next_paddle_pixel
  jump r15
