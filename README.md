# Hibernation Page Shuffle

Saves a simulated laptop's memory, and restores every page to its original frame, although the restoring program (the loader) occupies some of those frames.

## Try it

    stet build
    tmp/main fill example/laptop.map -o tmp/before.ram
    tmp/main save example/laptop.map tmp/before.ram -o tmp/laptop.image
    tmp/main restore tmp/laptop.image --loader 256-767,3900-4095 -v -o tmp/after.ram

The last command prints:

    Memory                          4,096 pages    16.0 MiB
    Loader                            708 pages     2.8 MiB
    Saved                           2,560 pages    10.0 MiB
      straight home                 2,108 pages     8.2 MiB
      extra copies                    452 pages     1.8 MiB
    Spare memory needed               458 pages     1.8 MiB
      waiting pages                   452 pages     1.8 MiB
      copy list                         2 pages       8 KiB
      page tables                       3 pages      12 KiB
      copy code                         1 page        4 KiB
    Spare memory available          1,280 pages     5.0 MiB
    Each bitmap takes 512 bytes.
    Copy code:   768
    Page tables: 769-771
    Copy list:   772-773
    Final copy, from waiting frames to homes:
      774-1023 -> 256-505
      2048-2053 -> 506-511
      2054-2249 -> 3900-4095
    Restored. Every saved page is in its original frame, and the checksum matches.

The kernel's 512 frames are back, though the loader was in half of them. A larger loader leaves too little room, and is refused:

    cmp -n 2097152 tmp/before.ram tmp/after.ram
    tmp/main plan tmp/laptop.image --loader 0-2047

The waiting frames still hold second copies of saved pages, and the loader's bytes and the final copy's are left too. To wake with zeros in their place, add `--clear`:

    tmp/main restore tmp/laptop.image --loader 256-767,3900-4095 --clear -o tmp/after.ram

The report then ends with a count of the cleared frames, including those that already held zeros:

    Cleared                         1,536 pages     6.0 MiB
    Restored. Every saved page is in its original frame, and the checksum matches.

A [second laptop](example/firmware.map) has frames that its firmware reserves, and a hole with no memory at all. On waking, its firmware reserves 32 more frames:

    tmp/main fill example/firmware.map -o tmp/before.ram
    tmp/main save example/firmware.map tmp/before.ram -o tmp/firmware.image
    tmp/main restore tmp/firmware.image --loader 256-767 --reserved 768-799 -v -o tmp/after.ram

The plan keeps clear of those, and of the hole at 1024-1535:

    Memory                          3,584 pages    14.0 MiB
      reserved                        112 pages     448 KiB
    Holes                             512 pages     2.0 MiB
    Loader                            512 pages     2.0 MiB
    Saved                           2,480 pages     9.7 MiB
      straight home                 2,224 pages     8.7 MiB
      extra copies                    256 pages     1.0 MiB
    Spare memory needed               262 pages     1.0 MiB
      waiting pages                   256 pages     1.0 MiB
      copy list                         2 pages       8 KiB
      page tables                       3 pages      12 KiB
      copy code                         1 page        4 KiB
    Spare memory available            736 pages     2.9 MiB
    Each bitmap takes 512 bytes.
    Copy code:   800
    Page tables: 801-803
    Copy list:   804-805
    Final copy, from waiting frames to homes:
      806-1023 -> 256-473
      1536-1573 -> 474-511
    Restored. Every saved page is in its original frame, and the checksum matches.

In the restored dump, every byte of a reserved frame is 0xee, and of a hole 0xff. If the firmware takes a saved page's home, the image is refused:

    tmp/main plan tmp/firmware.image --loader 256-767 --reserved 0-31,4000-4095

That prints `shuffle: the firmware has taken saved frames: 16-31,4000-4031`.

| Command | What it does |
|-|-|
| `fill MAP -o DUMP [--seed N]` | Makes up a laptop's memory. A dump is raw bytes, 4,096 to a frame, so you can bring your own. |
| `save MAP DUMP -o IMAGE` | Writes the used pages to an image, and leaves out the rest. It records which frames are reserved or holes. |
| `plan IMAGE --loader RANGES [--reserved RANGES] [-v]` | Reports the extra copies and spare memory needed. `-v` names the frames. |
| `restore IMAGE --loader RANGES [--reserved RANGES] [-v] [--clear] [-o DUMP]` | Reports the same, and carries out the plan. `--clear` then zeros every frame that wasn't saved, except reserved frames and holes, which it neither writes nor counts. |

A [map](example/laptop.map) lists every frame in order, as `used`, `reloadable`, `free`, `reserved` or `hole`. Ranges include both ends, in decimal or `0x` hex. The image's format is at the top of [src/image_format.stet](src/image_format.stet).

**Don't use thousands commas in `--loader` or `--reserved`,** though the report prints them. A comma separates ranges, so `0-1,535` means three frames: 0, 1 and 535. `0-2,047` is refused, since in these options a decimal number of two or more digits can't begin with 0. Hex numbers and a map's numbers can.

A run that's killed while it writes `-o NAME` leaves a hidden `.NAME.….saving~` file beside it, which may hold saved pages. The next successful run that writes that name removes every such file that it can, except those of runs that are still writing.

The exit code is 1 if the image can't fit, 2 for a bad argument or a file that can't be used, 3 for a damaged image, 4 if the firmware has taken a saved frame, and 102 if the system refuses more memory. `plan` and `restore` give the first of these refusals that applies. Only the last comes with a report, and none writes `--out`.

1. The image has damage that `plan` can see (3).
2. `--loader`, or else `--reserved`, goes past the last frame (2).
3. The loader is in a hole or a reserved frame (2).
4. `--reserved` covers a saved page's home (4).
5. There are too few safe frames (1).

## Damaged images

Each part of an image has a CRC-32C, and the image ends with an 8-byte digest of all the parts. So `restore` refuses one that's half old and half new, or has pages out of place, whatever the pages hold, barring chance or forgery. It does so before the final copy, and writes no dump. `plan` reads no pages, so it misses such damage.

**Images from earlier releases have no digest.** They begin with `HIBSHUF1` or `HIBSHUF2`, and still plan and restore. Their check catches one changed byte or a changed size. But it can't tell apart pages that differ only in records that end with their own CRC-32C, as ext4 superblocks do. If such an image is torn, or has such pages swapped, it can be restored wrongly, with "the checksum matches".

## How it works

1. **Plan.** One bitmap has the saved frames, and another the loader's. A page in both is *blocked*, and a frame in neither is *safe*, unless it's in the bitmap of reserved frames or of holes. If any page is blocked, it takes a safe frame for each one, one for each 255 entries of the copy list, one for each page table (three for the first GiB, and about one for each after that) and one for the copy's code.
2. **Load.** A blocked page waits in its safe frame. All the others go straight home.
3. **Final copy.** The code, the list and x86-64 page tables are written to the simulated memory. The copy gets just three registers, and reaches its list and each page through those tables, so overwriting them would crash it. Its code is only a marker that's checked before each move. No instructions are emulated.
4. **Clear,** if `--clear` is given, whether or not there was a final copy. A cleared frame keeps no page, so this takes no more real memory.

For a 16 GiB laptop with 12 GiB in use and a 1 GiB loader, saving took 16 s, planning 0.01 s, and restoring 16 s, or 29 s with a dump. The digest takes about 0.4 s for each GiB that's saved or restored. Restoring needs real memory for the saved pages, the loader and the spare frames (13.2 GiB there), and 8 bytes for each frame. A hole or a reserved frame takes only those 8, which is 2 MiB for each GiB.

## What's proved

These hold for any size of laptop, any map, any loader and any `--reserved`. They share three limits:

- They suppose that no other program changes a file while it's read. `save` can miss such a change, so let a dump's writer finish first.
- None rules out an error from a file, or running out of real memory. That good files are opened, read and written without an error is only tested.
- They cover the bytes that the program hands over to be written. That just those bytes reach the image or the dump is only tested.

| Proved | Where the proof stops | Claims |
|-|-|-|
| After `save` and a successful `restore`, every used page is in its original frame with its original bytes, with or without `--clear`. So it is for a good image in an earlier release's format. `-o` gets every frame of that memory, in order, after any clearing. | | `hibernate`, `wake_from`, `main.restore` |
| An image has each used page once, lowest first, and no other page. It records just the map's used frames, reserved frames and holes, its checksums are right, and it ends with the right digest. It has three bitmaps if the map has a reserved frame or a hole, and otherwise one. | | `hibernate`, `image.write`, `MemoryMap.layout` |
| The final copy makes one copy for each blocked page, and never overwrites its code, its list, its tables or a waiting page. It has no page fault, and it finishes. | It runs under this program's model of the hardware. That the model is x86-64's is only tested. | `final_copy.run`, `Plan` |
| The loader's frames are unchanged until the final copy or clearing, and an image is only ever refused before those. | `-o` is written afterward, and can still fail. | `restore.restore`, `wake_from` |
| Restoration never writes to a reserved frame or a hole, in loading, in the final copy or in clearing. Afterward, the map's holes hold 0xff, and its reserved frames and the rest of `--reserved` hold 0xee. | | `restore.wake`, `restore.restore`, `restore.clear`, `wake_from` |
| With `--clear`, every frame that isn't saved, reserved or a hole ends up as zeros, and `Cleared` is the number of those frames. So nothing is left of the loader, the waiting copies, or the final copy's code, tables and list. Nothing is cleared without the flag, or if the image is refused. | Only the simulated memory is cleared, and not this program's own memory or the image. That the row is left out without the flag, or after a failure, is only tested. | `restore.clear`, `wake_from`, `main.restore`, `of_success` |
| A range past the last frame, a loader in a hole or a reserved frame, and a home that the firmware has taken are each refused exactly when that's the first refusal that applies, before any report or restoration. The second names the loader's lowest such frame, and the third just the taken homes, lowest first. | Printing those frames, with neighbors joined into ranges, is only tested. | `Waking.laptop`, `report_and_plan`, `wake_from` |
| An image is refused for lack of room exactly when there are too few safe frames for its waiting pages and the final copy's list, tables and code. Restoration then never starts. No fewer page tables would do. | That minimum is for tables that map all of memory in 2 MiB pages, with a frame for each table. | `Plan.new`, `wake_from`, `no_fewer_tables_will_do` |
| `restore` refuses any file that breaks the format or has a wrong checksum or digest, and never calls a good image damaged, old or new. That catches any one changed byte, and any image that's cut short or added to. | That a tear or a page out of place changes the digest is only tested. Wider damage could match by chance, and a forged image can match on purpose. An earlier release's image [can hide more](#damaged-images). `plan` doesn't read the pages, so it misses damage in those. | `wake_from`, `changed_byte_is_damage`, `changed_size_is_damage` |
| The report's extra copies, and its spare memory needed, part by part, are those of the plan. Its spare memory available is the number of safe frames, and its other counts are those of the bitmaps. A refusal for lack of room has the same totals, needed and available. | It's about the counts of pages that `plan` and `restore` print. The sizes in bytes and the frames that `-v` lists are only tested. | `of_cost`, `Plan`, `Plan.new`, `report_and_plan` |
| A map that's accepted lists each frame once, with no line ignored and no lone CR, and isn't all holes. The planner's bitmaps have just the frames of the image, of `--loader` and of `--reserved`, and a hole stays a hole. A range in decimal or hex means the frames that it names. | Capital hex digits, leading zeros and a range that mixes the two bases aren't covered. Dropping comments, splitting a line into words, naming a map's first bad line, refusing a malformed range or a leading zero, and accepting every valid map and list of ranges are only tested. | `memory_map.parse`, `ranges.stet` |
| A dump is refused for its size exactly when that isn't the map's. | | `dump.open` |
| No argument, map, dump or image makes a command panic, whatever its bytes. | It leaves out the last checksum test, below. | `main` |

**Checked at run time:** after the final copy and any clearing, the pages in their frames have to match the image's CRC-32C again, or the program panics.

**Also only tested:** `fill`, passing the command line's values to each command, what `save` prints, messages and exit codes, refusing pipes, a repeated option, a dump that changes while it's saved and an `--out` that names an input, keeping the old file if `save` or `restore` is interrupted, and removing killed runs' hidden files without harming another file or run.

**Only measured:** time and real memory, including that clearing takes no more real memory, and that the bytes of reserved frames and holes take none.
