stars
left    3 frames late in 3,836 of 7,024 probes
right   3 frames late in 4,055 of 7,024 probes
up      no reaction in 7,024 probes
down    no reaction in 7,024 probes
a       no reaction in 7,024 probes
b       no reaction in 7,024 probes
select  no reaction in 7,024 probes
start   no reaction in 7,024 probes
lead 3, Cost { displayed_frames: 216000, emulated_frames: 461152, resyncs: 14576, pages_copied: 35305 }, 15446362564577829804
caves
left    4 to 15 frames late in 1,702 of 7,024 probes
right   4 to 15 frames late in 2,058 of 7,024 probes
up      4 to 15 frames late in 3,131 of 7,024 probes
down    4 to 15 frames late in 2,303 of 7,024 probes
a       4 to 7 frames late in 4,182 of 7,024 probes
b       no reaction in 7,024 probes
select  no reaction in 7,024 probes
start   no reaction in 7,024 probes
lead 4, Cost { displayed_frames: 216000, emulated_frames: 475728, resyncs: 14576, pages_copied: 208717 }, 13909992389655980760
swarm
left    2 to 15 frames late in 4,653 of 7,024 probes
right   2 to 15 frames late in 5,865 of 7,024 probes
up      2 to 15 frames late in 4,011 of 7,024 probes
down    2 to 15 frames late in 5,103 of 7,024 probes
a       2 to 11 frames late in 7,024 of 7,024 probes
b       no reaction in 7,024 probes
select  no reaction in 7,024 probes
start   no reaction in 7,024 probes
lead 2, Cost { displayed_frames: 216000, emulated_frames: 446576, resyncs: 14576, pages_copied: 512436 }, 11722257676137224653
garden
left    6 frames late in 7,024 of 7,024 probes
right   6 frames late in 7,024 of 7,024 probes
up      6 to 7 frames late in 2,880 of 7,024 probes
down    6 frames late in 4,718 of 7,024 probes
a       6 to 15 frames late in 7,000 of 7,024 probes
b       6 to 15 frames late in 3,712 of 7,024 probes
select  no reaction in 7,024 probes
start   no reaction in 7,024 probes
lead 6, Cost { displayed_frames: 216000, emulated_frames: 504880, resyncs: 14576, pages_copied: 458695 }, 18270991449249619847
