# A laptop with 16 MiB of memory, in 4,096 frames.
0-511      used        # the kernel
512-1023   reloadable  # programs' code
1024-2047  used        # programs' data
2048-2559  free
2560-3071  reloadable  # cached files
3072-4095  used        # more data
