# A laptop with 14 MiB of memory, a part of it the firmware's, and a hole of 2 MiB.
0-15       reserved    # the firmware's tables
16-511     used        # the kernel
512-1023   reloadable  # programs' code
1024-1535  hole        # devices' addresses
1536-2047  free
2048-4031  used        # programs' data
4032-4095  reserved    # the firmware's code
