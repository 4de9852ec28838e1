# Reviews

## 2027-01-08, of bb7c928
One minor bug, in tidying up after a killed run. I found none in planning, restoring or clearing.

### Bug: a killed `save` that overlapped another leaves its hidden file for good
The input is two saves to one name, the second of them stopped by Ctrl-C or `kill -9` while both are writing:

    printf '0-199999 used\n200000-200999 free\n' > map
    tmp/main fill map -o ram
    tmp/main save map ram -o img &
    sleep 0.1; timeout -s INT 0.1 tmp/main save map ram -o img; wait
    tmp/main save map ram -o img
    ls -lA

- **The right answer:** no hidden file is left. NOTES.md says that a killed run leaves one only "until the next run that writes that name".
- **What it did:** `.img.….saving~`, with `-2` in its name, stayed through as many as three more successful saves, and none mentioned it. It was 150 to 220 MB of a part-written image, so of pages that may hold the kernel's keys. A lone killed run's file is removed as promised.

### For the owner to decide
- **A dump that's being written can be saved half old and half new, with exit 0.** NOTES.md names this gap, with a memory mapping as its example, and I saw that: two mapped pages went from `A` to `B` during a save, and were restored as one of each, with "the checksum matches". An ordinary write does it too, if it's already under way. I began one 823 MB `pwrite` of `B` over a dump of `A`, and 10 ms later saved frames 0 and 199999. The image had one of each. Is it enough to tell users to let a dump's writer finish first?
- **`--clear` leaves reserved frames and holes alone,** as NOTES.md's open question says. I saw no harm in it: they only ever held 0xee and 0xff.

The owner has already settled two others, which I saw again: a new image of a private dump is readable by all, and `--loader 0-1,023` is accepted as two ranges.

### What else I tried
- **1,405 random laptops** of up to 2,500 frames, against a model written apart from the program: 670 restored, and the rest refused with exit 1, 2 or 4. They had reserved frames and holes, `--reserved`, `--clear`, exact fits, one frame too few, and lists of about 255 and 510 moves. I compared the exit codes, the counts, the frames of `-v`, the dumps and the smaller images, and followed the list through the page tables in the restored dumps.
- **274 damaged images:** changed, cut short, doubled, with pages swapped, or with impossible counts and bitmaps under right checksums. Each gave exit 3 and kept the old `--out`.
- **Memory that looks like the program's own data:** a dump holding an image, page tables, a list and the loader's bytes came back exactly.
- **Files:** `--out` naming an input through links and standard input, dangling links, pipes, a limit on file size, a full or closed standard output, three saves at once, a dump written during a save, and an image cut short or replaced during a restore.
- **Text:** README.md's examples, malformed and huge ranges, a repeated option, odd file names, and maps with CR LF, a byte-order mark, capital hex and leading zeros.
- **Size:** a map of two million lines saved and restored in about 1 s each. A 4 TiB laptop restored in 8 to 13 s, in 9.9 GiB with or without `--clear`. At 32 TiB, `restore` exited with 102. At the limit of 128 TiB, `save` took 12 s and `plan` 28 s in 20 GiB, and there wasn't the memory to restore it.
