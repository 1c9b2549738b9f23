; Routines that the benchmark's games share. This follows a game's own source, and whoever
; assembles the two defines `delay`. A routine may change r0 to r5, and returns through r15.

clock = 0x0000          ; The frame's number, modulo 256.
pressed = 0x0001        ; The buttons of `delay` frames ago.
seed = 0x0002           ; Two bytes.
beat = 0x0004
until_save = 0x0005
score = 0x0006          ; Two bytes.
effect = 0x0008         ; The frames that are left of a sound effect.
queue = 0x0100
tune = 0x0200
font = 0x0240           ; Five rows of three bits for each of 16 digits.

data tune, 65, 0, 82, 98, 131, 98, 82, 65, 73, 87, 110, 147, 110, 87, 73, 0
data tune + 16, 82, 98, 123, 165, 123, 98, 87, 110, 131, 175, 131, 110, 98, 123, 147, 196
data font, 7, 5, 5, 5, 7, 2, 6, 2, 2, 7, 7, 1, 7, 4, 7, 7, 1, 7, 1, 7
data font + 20, 5, 5, 7, 1, 1, 7, 4, 7, 1, 7, 7, 4, 7, 5, 7, 7, 1, 1, 1, 1
data font + 40, 7, 5, 7, 5, 7, 7, 5, 7, 1, 7, 2, 5, 7, 5, 5, 6, 5, 6, 5, 6
data font + 60, 3, 4, 4, 4, 3, 6, 5, 5, 5, 6, 7, 4, 6, 4, 7, 7, 4, 6, 4, 4

read_buttons:
  load r1, clock
  input r0
  set r2, r1 + delay
  band r2, 255
  store r0, r2 + queue
  load r0, r1 + queue
  store r0, pressed
  add r1, 1
  store r1, clock
  jump r15

; Puts a random byte in r0. It changes only r0 and r1.
random:
  load r0, seed + 1
  shl r0, 8
  load r1, seed
  bor r0, r1
  mul r0, 25173
  add r0, 13849
  store r0, seed
  shr r0, 8
  store r0, seed + 1
  jump r15

; Adds r0 to the score, with a chirp. It changes only r0 and r1.
add_score:
  load r1, score
  add r0, r1
  store r0, score
  shr r0, 8
  load r1, score + 1
  add r0, r1
  store r0, score + 1
  set r0, 6
  store r0, effect
  jump r15

; Draws the score's low three digits in the top left corner.
draw_score:
  set r5, screen + 65
  set r4, 8
next_digit:
  load r0, score + 1
  shl r0, 8
  load r1, score
  bor r0, r1
  shr r0, r4
  band r0, 15
  mul r0, 5
  set r3, r5
next_digit_row:
  load r1, r0 + font
  set r2, r3 + 2
next_digit_dot:
  set r14, r1
  band r14, 1
  jeq r14, 0, dot_done
  set r14, 0xff
  store r14, r2
dot_done:
  shr r1, 1
  sub r2, 1
  jge r2, r3, next_digit_dot
  add r0, 1
  add r3, 64
  jlt r3, r5 + 320, next_digit_row
  add r5, 4
  sub r4, 4
  jlt r4, 12, next_digit
  jump r15

; Plays the tune or an effect, and ends the frame, with a save every three seconds.
end_frame:
  load r0, clock
  band r0, 7
  load r1, beat
  jne r0, 0, same_note
  add r1, 1
  band r1, 31
  store r1, beat
same_note:
  load r2, r1 + tune
  shl r2, 2
  set r3, 120
  mul r0, 10
  sub r3, r0
  load r0, effect
  jeq r0, 0, play_note
  sub r0, 1
  store r0, effect
  set r2, r0
  mul r2, 150
  add r2, 900
play_note:
  tone r3, r2
  load r0, until_save
  jeq r0, 0, save_game
  sub r0, 1
  store r0, until_save
  wait
  jump r15
save_game:
  set r0, 179
  store r0, until_save
  set r1, 0
next_saved_byte:
  load r0, r1
  store r0, r1 + save_page
  add r1, 1
  jlt r1, 32, next_saved_byte
  save
  jump r15
