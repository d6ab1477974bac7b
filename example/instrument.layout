# domain  device      physical    size  rights
camera    0x200000    0x80000000  2m    rw  # frame buffers, with a mailbox ring in two pages
camera    0x1000      0x90000000  4k    r   # calibration
dsp       0x40000000  0xc0000000  1g    rw
dsp       0x5000      0x80003000  4k    rw  # the camera's mailbox ring
dsp       0x6000      0x80004000  4k    rw
dsp       0x7000      0x90000000  4k    r   # calibration
network   0x0         0xa0000000  2m    rw
