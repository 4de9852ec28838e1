# Reviews

## 2027-01-08, of bb7c928
One minor bug, in tidying up after a killed run. I found none in planning, restoring or clearing.

### Bug: a killed `save` that overlapped another leaves its hidden file for good
The input is two saves to one name, the second of them stopped by Ctrl-C or `kill -9` while both are writing:

    printf '0-199999 used\n200000-200999 free\n' > map
    tmp/main fill map -o ram
    tmp/main save map ram -o img &
    sleep 0.1; timeout -s INT 0.1 tmp/main save map ram -o img; wait
    tmp/main save map ram -o img
    ls -lA

- **The right answer:** no hidden file is left. NOTES.md says that a killed run leaves one only "until the next run that writes that name".
- **What it did:** `.img.….saving~`, with `-2` in its name, stayed through as many as three more successful saves, and none mentioned it. It was 150 to 220 MB of a part-written image, so of pages that may hold the kernel's keys. A lone killed run's file is removed as promised.

### For the owner to decide
- **A dump that's being written can be saved half old and half new, with exit 0.** NOTES.md names this gap, with a memory mapping as its example, and I saw that: two mapped pages went from `A` to `B` during a save, and were restored as one of each, with "the checksum matches". An ordinary write does it too, if it's already under way. I began one 823 MB `pwrite` of `B` over a dump of `A`, and 10 ms later saved frames 0 and 199999. The image had one of each. Is it enough to tell users to let a dump's writer finish first?
- **`--clear` leaves reserved frames and holes alone,** as NOTES.md's open question says. I saw no harm in it: they only ever held 0xee and 0xff.

The owner has already settled two others, which I saw again: a new image of a private dump is readable by all, and `--loader 0-1,023` is accepted as two ranges.

### What else I tried
- **1,405 random laptops** of up to 2,500 frames, against a model written apart from the program: 670 restored, and the rest refused with exit 1, 2 or 4. They had reserved frames and holes, `--reserved`, `--clear`, exact fits, one frame too few, and lists of about 255 and 510 moves. I compared the exit codes, the counts, the frames of `-v`, the dumps and the smaller images, and followed the list through the page tables in the restored dumps.
- **274 damaged images:** changed, cut short, doubled, with pages swapped, or with impossible counts and bitmaps under right checksums. Each gave exit 3 and kept the old `--out`.
- **Memory that looks like the program's own data:** a dump holding an image, page tables, a list and the loader's bytes came back exactly.
- **Files:** `--out` naming an input through links and standard input, dangling links, pipes, a limit on file size, a full or closed standard output, three saves at once, a dump written during a save, and an image cut short or replaced during a restore.
- **Text:** README.md's examples, malformed and huge ranges, a repeated option, odd file names, and maps with CR LF, a byte-order mark, capital hex and leading zeros.
- **Size:** a map of two million lines saved and restored in about 1 s each. A 4 TiB laptop restored in 8 to 13 s, in 9.9 GiB with or without `--clear`. At 32 TiB, `restore` exited with 102. At the limit of 128 TiB, `save` took 12 s and `plan` 28 s in 20 GiB, and there wasn't the memory to restore it.

## 2027-01-08, a second review, of 5f200bf
The code is the same as above. I found one bug, in detecting damage, and none in planning, restoring a good image or clearing. I didn't retry the findings above.

### Bug: an image that's half old and half new is restored, if its pages carry their own CRC-32C
The input is memory that holds ext4 superblocks, as a RAM disk would. Each ends with its own CRC-32C. It's saved before and after a change, and a copy of the new image over the old one stops part way. No checksum is forged.

    mke2fs -q -t ext4 -b 4096 -g 1024 -O metadata_csum,^has_journal old.ram 2048
    cp old.ram new.ram; e2label new.ram new
    printf '0-1999 used\n2000-2047 free\n' > map
    tmp/main save map old.ram -o img
    tmp/main save map new.ram -o new.img
    dd if=new.img of=img bs=1M count=1 conv=notrunc
    tmp/main restore img --loader 0-9 -o out.ram

- **The right answer:** exit 3, and no dump. NOTES.md says that a damaged image is refused, and that "the checksums catch accidents". The format that README.md points to says that a page "out of place or left from an older image" is found. README.md excepts only chance and forgery, and this is neither.
- **What it did:** exit 0, with "Restored. Every saved page is in its original frame, and the checksum matches." Frame 0 is new and frame 1024 is old, so it's memory that the laptop never had. That happened 30 times out of 30, each with a new file system, and with copies of 1, 2 or 3 MiB. With `^metadata_csum`, the same steps give exit 3.
- **Pages can land in the wrong frames too.** I saved two different pages, each of 4,092 bytes and then their CRC-32C, little-endian. I swapped their 4,096 bytes in the image, and left the image's checksums where they were. Each came back in the other's frame, with the same message.
- **It's narrow.** In the torn image, every change before the cut was inside such a record. `save` alone never left such an image. No claim is broken, since the claims count any file with matching checksums as undamaged.

### For the owner to decide
- **A lone CR can still hide a line of a map,** a gap that NOTES.md names. `save` caught it by the dump's size, unless a later line listed the same frames again. I'd leave it.
- **Exit 2 doesn't always mean that the old `--out` was kept.** NOTES.md says so for a command that can't print. It's also so if the last sync fails, and the file is then the whole new one. I saw no harm in it.

### What else I tried
- **"As before, and as fast":** 400 random laptops through `fill`, `save` and `restore -v`, half against a build from before `--clear` (7b56ccf), and half against one from before reserved frames (84f49d7). Exit codes, messages, images and dumps were the same byte for byte. A restore with 250,000 extra copies took about 2 s and the same memory in all three. The 16 given cases pass.
- **Page tables past the first GiB:** I walked the tables and the list in the dump of a laptop of 3 GiB and one frame, with holes, and 1,501 moves around the GiB boundaries. All were right.
- **Awkward shapes:** two million frames of alternating kinds, 500,000 separate moves or taken homes, 18,000 loader ranges in reverse, and 1 TiB with all its pages at the top. The slowest was 8,000 overlapping `--reserved` ranges of 1 TiB each, at 15 s.
- **Failing system calls:** an error in each read, write, sync and rename of `save` and `restore`. `--out` was always the old file or the whole new one, and no hidden file was left.
- **Files:** `--out` as `-`, standard output, a descriptor, a device, a folder, a 255-byte name and odd spellings of an input, and a dump that's replaced, removed, cut short or added to during a save.
- **Text:** flags with values, shortened, joined or with one dash, seeds at their limits, signs and other scripts' digits in ranges, and maps that are piped, doubled, or have NULs or Unicode spaces. A size just under 1 GiB prints as `1024.0 MiB`, which is harmless.
