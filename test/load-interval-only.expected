stars
left    3 frames late in 1,313 of 2,484 probes
right   3 frames late in 1,364 of 2,484 probes
up      no reaction in 2,484 probes
down    no reaction in 2,484 probes
a       no reaction in 2,484 probes
b       no reaction in 2,484 probes
select  no reaction in 2,484 probes
start   no reaction in 2,484 probes
lead 3, Cost { displayed_frames: 216000, emulated_frames: 461152, resyncs: 14576, pages_copied: 35305 }, 15446362564577829804
caves
left    4 to 15 frames late in 590 of 2,484 probes
right   4 to 15 frames late in 733 of 2,484 probes
up      4 to 15 frames late in 1,068 of 2,484 probes
down    4 to 14 frames late in 818 of 2,484 probes
a       4 to 6 frames late in 1,484 of 2,484 probes
b       no reaction in 2,484 probes
select  no reaction in 2,484 probes
start   no reaction in 2,484 probes
lead 4, Cost { displayed_frames: 216000, emulated_frames: 475728, resyncs: 14576, pages_copied: 208717 }, 13909992389655980760
swarm
left    2 to 15 frames late in 1,620 of 2,484 probes
right   2 to 15 frames late in 2,051 of 2,484 probes
up      2 to 15 frames late in 1,306 of 2,484 probes
down    2 to 15 frames late in 1,770 of 2,484 probes
a       2 to 11 frames late in 2,484 of 2,484 probes
b       no reaction in 2,484 probes
select  no reaction in 2,484 probes
start   no reaction in 2,484 probes
lead 2, Cost { displayed_frames: 216000, emulated_frames: 446576, resyncs: 14576, pages_copied: 512436 }, 11722257676137224653
garden
left    6 frames late in 2,484 of 2,484 probes
right   6 frames late in 2,484 of 2,484 probes
up      6 to 7 frames late in 880 of 2,484 probes
down    6 frames late in 1,634 of 2,484 probes
a       6 to 8 frames late in 2,473 of 2,484 probes
b       6 to 15 frames late in 1,286 of 2,484 probes
select  no reaction in 2,484 probes
start   no reaction in 2,484 probes
lead 6, Cost { displayed_frames: 216000, emulated_frames: 504880, resyncs: 14576, pages_copied: 458695 }, 18270991449249619847
