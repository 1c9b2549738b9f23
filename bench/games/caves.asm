; Fly through an endless cave and collect gems. Each frame redraws the screen from a tile map, which
; scrolls by single pixels in both directions, and is dug just ahead of the ship.

map = 0x1000            ; Eight rows, each a page of 256 tiles.
tiles = 0x2000          ; Eight tiles of 8 by 8 pixels.
sparks = 0x3000         ; 32 each of x, y and age, a page apart.
ship_art = 0x3400
gem = 7
ship_x = 0x0010
ship_y = 0x0011
roof = 0x0012
next_spark = 0x0013

data ship_art, 0xe0, 0, 0, 0, 0, 0xfc, 0xff, 0xff, 0x1f, 0xff, 0xe0, 0, 0, 0, 0
data ship_x, 16, 30, 2

; r13 is how far the cave has scrolled, and r12 is the camera's row.

  set r1, 0
make_tile_pixel:
  call r15, tile_noise
  add r1, 1
  jlt r1, 512, make_tile_pixel

frame:
  call r15, read_buttons
  load r0, pressed
  load r6, ship_x
  load r7, ship_y
  set r1, r0
  band r1, button_left
  jeq r1, 0, not_left
  jlt r6, 2, not_left
  sub r6, 1
not_left:
  set r1, r0
  band r1, button_right
  jeq r1, 0, not_right
  jge r6, 56, not_right
  add r6, 1
not_right:
  set r1, r0
  band r1, button_up
  jeq r1, 0, not_up
  jlt r7, 3, not_up
  sub r7, 1
not_up:
  set r1, r0
  band r1, button_down
  jeq r1, 0, not_down
  jge r7, 59, not_down
  add r7, 1
not_down:
  band r0, button_a
  jeq r0, 0, no_boost
  call r15, scroll
no_boost:
  call r15, scroll
  store r6, ship_x
  store r7, ship_y
  set r12, r7
  shr r12, 1

  ; The tile at the ship's nose.
  set r2, r7 + 1
  shr r2, 3
  shl r2, 8
  set r1, r13 + 4
  add r1, r6
  shr r1, 3
  band r1, 255
  add r2, r1 + map
  load r0, r2
  jne r0, gem, no_gem
  set r0, 0
  store r0, r2
  set r0, 5
  call r15, add_score
no_gem:

  ; r8 is the screen's row, r9 the next pixel, r10 the row's end and r11 the column in the world.
  set r8, 0
  set r9, screen
draw_row:
  set r4, r8
  add r4, r12
  set r5, r4
  shr r4, 3
  shl r4, 8
  band r5, 7
  shl r5, 3
  set r10, r9 + 64
  set r11, r13
draw_tile:
  set r0, r11
  shr r0, 3
  band r0, 255
  add r0, r4
  load r1, r0 + map
  shl r1, 6
  add r1, r5 + tiles
  set r2, r11
  band r2, 7
  add r1, r2
  set r3, 8
  sub r3, r2
  set r2, r10
  sub r2, r9
  jlt r3, r2, whole_tile
  set r3, r2
whole_tile:
  add r11, r3
draw_pixel:
  load r0, r1
  store r0, r9
  add r1, 1
  add r9, 1
  sub r3, 1
  jne r3, 0, draw_pixel
  jne r9, r10, draw_tile
  add r8, 1
  jlt r8, 32, draw_row

  ; The engine leaves a trail of sparks.
  load r2, next_spark
  add r2, 1
  band r2, 31
  store r2, next_spark
  store r6, r2 + sparks
  call r15, random
  band r0, 3
  add r0, r7
  store r0, r2 + sparks + 256
  set r0, 28
  store r0, r2 + sparks + 512
  set r2, 0
move_spark:
  load r0, r2 + sparks + 512
  jeq r0, 0, spark_done
  sub r0, 1
  store r0, r2 + sparks + 512
  load r1, r2 + sparks
  sub r1, 1
  store r1, r2 + sparks
  jge r1, 64, spark_done
  load r3, r2 + sparks + 256
  sub r3, r12
  jge r3, 32, spark_done
  shl r3, 6
  add r3, r1
  bor r0, 0xe0
  store r0, r3 + screen
spark_done:
  add r2, 1
  jlt r2, 32, move_spark

  set r3, r7
  sub r3, r12
  shl r3, 6
  add r3, r6 + screen
  set r1, ship_art
ship_row:
  set r2, 0
ship_pixel:
  load r0, r1
  jeq r0, 0, ship_gap
  set r4, r3
  add r4, r2
  store r0, r4
ship_gap:
  add r1, 1
  add r2, 1
  jlt r2, 5, ship_pixel
  add r3, 64
  jlt r1, ship_art + 15, ship_row

  call r15, draw_score
  call r15, end_frame
  jump frame

; Gives pixel r1 of the tiles a color. Tile 0 is the dark of the cave.
tile_noise:
  set r0, r1
  mul r0, 40503
  shr r0, 9
  band r0, 0x25
  set r2, r1
  shr r2, 6
  mul r2, 0x24
  add r0, r2
  store r0, r1 + tiles
  jump r15

; Scrolls by a pixel, and digs a new column when one is about to come into view.
scroll:
  add r13, 1
  set r0, r13
  band r0, 7
  jeq r0, 0, dig
  jump r15
dig:
  set r14, r15
  call r15, random
  band r0, 3
  store r0, roof
  set r4, r0
  set r2, r13 + 80
  shr r2, 3
  band r2, 255
  set r3, 0
dig_tile:
  call r15, random
  band r0, 7
  jlt r3, r4, place_tile
  jge r3, r4 + 5, place_tile
  jeq r0, gem, place_tile
  set r0, 0
place_tile:
  store r0, r2 + map
  add r2, 256
  add r3, 1
  jlt r3, 8, dig_tile
  jump r14
