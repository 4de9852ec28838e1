# Hibernation Page Shuffle

Saves a simulated laptop's memory, and restores every page to its original frame, although the restoring program (the loader) occupies some of those frames.

## Try it

    stet build
    tmp/main fill example/laptop.map -o tmp/before.ram
    tmp/main save example/laptop.map tmp/before.ram -o tmp/laptop.image
    tmp/main restore tmp/laptop.image --loader 256-767,3900-4095 -v -o tmp/after.ram

The last command prints:

    Memory                          4,096 pages    16.0 MiB
    Loader                            708 pages     2.8 MiB
    Saved                           2,560 pages    10.0 MiB
      straight home                 2,108 pages     8.2 MiB
      extra copies                    452 pages     1.8 MiB
    Spare memory needed               458 pages     1.8 MiB
      waiting pages                   452 pages     1.8 MiB
      copy list                         2 pages       8 KiB
      page tables                       3 pages      12 KiB
      copy code                         1 page        4 KiB
    Spare memory available          1,280 pages     5.0 MiB
    Each bitmap takes 512 bytes.
    Copy code:   768
    Page tables: 769-771
    Copy list:   772-773
    Final copy, from waiting frames to homes:
      774-1023 -> 256-505
      2048-2053 -> 506-511
      2054-2249 -> 3900-4095
    Restored. Every saved page is in its original frame, and the checksum matches.

The kernel's 512 frames are back, though the loader was in half of them. A larger loader leaves too little room, and is refused:

    cmp -n 2097152 tmp/before.ram tmp/after.ram
    tmp/main plan tmp/laptop.image --loader 0-2047

| Command | What it does |
|-|-|
| `fill MAP -o DUMP [--seed N]` | Makes up a laptop's memory. A dump is raw bytes, 4,096 to a frame, so you can bring your own. |
| `save MAP DUMP -o IMAGE` | Writes the used pages to an image, and leaves out free and reloadable ones. |
| `plan IMAGE --loader RANGES [-v]` | Reports the extra copies and spare memory needed. `-v` names the frames. |
| `restore IMAGE --loader RANGES [-v] [-o DUMP]` | Reports the same, and carries out the plan. |

A [map](example/laptop.map) lists every frame in order, as `used`, `reloadable` or `free`. Ranges include both ends, in decimal or `0x` hex. The image's format is at the top of [src/image.stet](src/image.stet).

The exit code is 1 if the image can't fit, 2 for a bad argument or a file that can't be used, and 3 for a damaged image.

## How it works

1. **Plan.** One bitmap has the saved frames, and another the loader's. A page in both is *blocked*, and a frame in neither is *safe*. If any page is blocked, it takes a safe frame for each one, one for each 255 entries of the copy list, one for each page table (three for the first GiB, and about one for each after that) and one for the copy's code.
2. **Load.** A blocked page waits in its safe frame. All the others go straight home.
3. **Final copy.** The code, the list and x86-64 page tables are written to the simulated memory. The copy gets just three registers, and reaches its list and each page through those tables, so overwriting them would crash it. Its code is only a marker that's checked before each move. No instructions are emulated.

For a 16 GiB laptop with 12 GiB in use and a 1 GiB loader, saving took 12 s, planning 0.01 s, and restoring 8 s, or 31 s with a dump. Restoring needs real memory for the saved pages, the loader and the spare frames (13.2 GiB there), and 8 bytes for each frame.

## What's proved

For any size of laptop, and any saved and loader frames:

- A restoration that succeeds has read every saved page, and left it in its original frame with the bytes that were read. That those are the bytes that were saved is tested, and checked at run time.
- The final copy never overwrites its code, its list, its tables or a waiting page. It has no page fault, and it finishes.
- Nothing is written to the loader's frames before the final copy, so the loader is intact if a page can't be read.
- The planner refuses an image exactly when there are fewer safe frames than step 1 needs. Restoration can't start without a plan. The number of page tables in that sum is proved to be enough, and only tested to be no more than that.

**Checked at run time:** each part of an image has to match its checksum before it's used. After the final copy, the pages in their frames have to match the image's checksum again.

**Only tested:** reading maps and ranges, leaving out just the free and reloadable pages, writing and reading images and dumps, refusing damaged images, keeping the old image if a save is interrupted, that the tables' format is x86-64's, and the report's numbers.
