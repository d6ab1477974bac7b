# domain  partner  address     pages  mode
camera    dsp      0x80003000  2      read-write  # the mailbox ring
dsp       camera   0x80003000  2      read-write
camera    dsp      0x90000000  1      read-only   # calibration
dsp       camera   0x90000000  1      read-only
