# Hibernation Page Shuffle

Saves a simulated laptop's memory, and restores every page to its original frame, although the restoring program (the loader) occupies some of those frames.

## Try it

    stet build
    tmp/main fill example/laptop.map -o tmp/before.ram
    tmp/main save example/laptop.map tmp/before.ram -o tmp/laptop.image
    tmp/main restore tmp/laptop.image --loader 256-767,3900-4095 -v -o tmp/after.ram

The last command prints:

    Memory                          4,096 pages    16.0 MiB
    Loader                            708 pages     2.8 MiB
    Saved                           2,560 pages    10.0 MiB
      straight home                 2,108 pages     8.2 MiB
      extra copies                    452 pages     1.8 MiB
    Spare memory needed               458 pages     1.8 MiB
      waiting pages                   452 pages     1.8 MiB
      copy list                         2 pages       8 KiB
      page tables                       3 pages      12 KiB
      copy code                         1 page        4 KiB
    Spare memory available          1,280 pages     5.0 MiB
    Each bitmap takes 512 bytes.
    Copy code:   768
    Page tables: 769-771
    Copy list:   772-773
    Final copy, from waiting frames to homes:
      774-1023 -> 256-505
      2048-2053 -> 506-511
      2054-2249 -> 3900-4095
    Restored. Every saved page is in its original frame, and the checksum matches.

The kernel's 512 frames are back, though the loader was in half of them. A larger loader leaves too little room, and is refused:

    cmp -n 2097152 tmp/before.ram tmp/after.ram
    tmp/main plan tmp/laptop.image --loader 0-2047

| Command | What it does |
|-|-|
| `fill MAP -o DUMP [--seed N]` | Makes up a laptop's memory. A dump is raw bytes, 4,096 to a frame, so you can bring your own. |
| `save MAP DUMP -o IMAGE` | Writes the used pages to an image, and leaves out free and reloadable ones. |
| `plan IMAGE --loader RANGES [-v]` | Reports the extra copies and spare memory needed. `-v` names the frames. |
| `restore IMAGE --loader RANGES [-v] [-o DUMP]` | Reports the same, and carries out the plan. |

A [map](example/laptop.map) lists every frame in order, as `used`, `reloadable` or `free`. Ranges include both ends, in decimal or `0x` hex. The image's format is at the top of [src/image_format.stet](src/image_format.stet).

The exit code is 1 if the image can't fit, 2 for a bad argument or a file that can't be used, 3 for a damaged image, and 102 if the system refuses more memory.

## How it works

1. **Plan.** One bitmap has the saved frames, and another the loader's. A page in both is *blocked*, and a frame in neither is *safe*. If any page is blocked, it takes a safe frame for each one, one for each 255 entries of the copy list, one for each page table (three for the first GiB, and about one for each after that) and one for the copy's code.
2. **Load.** A blocked page waits in its safe frame. All the others go straight home.
3. **Final copy.** The code, the list and x86-64 page tables are written to the simulated memory. The copy gets just three registers, and reaches its list and each page through those tables, so overwriting them would crash it. Its code is only a marker that's checked before each move. No instructions are emulated.

For a 16 GiB laptop with 12 GiB in use and a 1 GiB loader, saving took 12 s, planning 0.01 s, and restoring 8 s, or 31 s with a dump. Restoring needs real memory for the saved pages, the loader and the spare frames (13.2 GiB there), and 8 bytes for each frame.

## What's proved

These hold for any size of laptop, any map and any loader. Those about a file suppose that no other program changes it while it's read. None rules out a failing disk, or running out of real memory.

| Proved | Where the proof stops | Claims |
|-|-|-|
| Restoring what `save` wrote leaves every used page in its original frame, with the bytes that the dump had there, if it succeeds. `-o` is given every frame of that memory, in order. | For `-o`, it's about the pages that `dump.add_page` is given. That just those reach the file is only tested. | `hibernate`, `wake_from`, `main.restore` |
| An image has each used page once, lowest first, and no free or reloadable one. Its checksums are right. | It's about the bytes that `Written.add_section` passes on. That just those reach the file is only tested. | `hibernate`, `image.write`, `MemoryMap.saved` |
| The final copy makes one copy for each blocked page, and never overwrites its code, its list, its tables or a waiting page. It has no page fault, and it finishes. | It runs under this program's model of the hardware. That the model is x86-64's is only tested. | `final_copy.run`, `Plan` |
| The loader's frames are unchanged until the final copy, and an image is only ever refused before that. | `-o` is written afterward, and can still fail. | `restore.restore`, `wake_from` |
| The planner refuses an image exactly when there are fewer safe frames than step 1 needs, and restoration then never starts. No fewer page tables would do. | That minimum is for tables that map all of memory in 2 MiB pages, with a frame for each table. | `Plan.new`, `wake_from`, `no_fewer_tables_will_do` |
| `restore` refuses any file that breaks the format or has a wrong checksum, and never calls another one damaged. That catches any one changed byte, and any image that's cut short or added to. | Wider damage could match a CRC-32C by chance. | `wake_from`, `changed_byte_is_damage`, `changed_size_is_damage` |
| The report's extra copies, and its spare memory needed, part by part, are those of the plan. Its spare memory available is the number of safe frames, and its other counts are those of the bitmaps. A refusal carries the same two totals. | It's about the counts of pages that `plan` and `restore` print. The sizes in bytes, the frames that `-v` lists and the refusal's wording are only tested. | `of_cost`, `Plan`, `Plan.new`, `report_and_plan` |
| A map that's accepted lists each frame once, with no line ignored. The bitmaps have just the frames of the used ranges and of `--loader`. A range in decimal or hex means the frames that it names. | Capital hex digits, leading zeros and a range that mixes the two bases aren't covered. Splitting a line into words, and accepting every valid map and list of ranges, are only tested. | `memory_map.parse`, `ranges.stet` |
| A dump is refused for its size exactly when that isn't the map's, and a loader for its place exactly when it goes past the last frame. | | `dump.open`, `report_and_plan` |
| No argument, map, dump or image makes a command panic, whatever its bytes. | It leaves out the last checksum test, below. | `main` |

**Checked at run time:** after the final copy, the pages in their frames have to match the image's checksum again, or the program panics.

**Also only tested:** `fill`, passing the command line's values to each command, what `save` prints, messages and exit codes, refusing pipes, a repeated option, a dump that changes while it's saved and an `--out` that names an input, and keeping the old file if `save` or `restore` is interrupted.
