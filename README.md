# Hibernation Page Shuffle

This command saves a simulated laptop's memory to a hibernation *image*, and then puts every saved page back where it was. A *frame* is a 4 KiB place in memory, a *page* is the bytes that a frame holds, and the frame that a page was saved from is its *home*.

The hard part is that the restoring program, the *loader*, occupies some of those homes. Their pages have to wait in spare frames, the *waiting frames*, until the loader has finished. A *final copy* then moves them home, over the loader.

The command's report is for a laptop's firmware group. It tells them whether an image fits beside their loader, and how many extra copies and how much spare memory it takes.

## Commands

| Command | What it does |
|-|-|
| `fill MAP -o DUMP [--seed N]` | Makes up a laptop's memory. |
| `save MAP DUMP -o IMAGE` | Writes the used pages to an image, and records which frames are reserved or holes. |
| `plan IMAGE --loader RANGES [--reserved RANGES] [-v]` | Reports the extra copies and the spare memory needed. `-v` names the frames. |
| `restore IMAGE --loader RANGES [--reserved RANGES] [-v] [--clear] [-o DUMP]` | Prints the same report, and carries out the plan. |

A *dump* is a laptop's memory as raw bytes, 4,096 to a frame, so you can bring your own. A [*map*](example/laptop.map) lists every frame in order, as `used`, `reloadable` (from disk), `free`, `reserved` (by the firmware) or `hole` (no memory at all).

`--loader` names the loader's frames, and `--reserved` names any more that the firmware reserves on waking. Ranges include both ends, and are in decimal or hex, as in `16-31,0x80-0xff`. `-o` is short for `--out`.

## Try it

These commands build the program, make up a 16 MiB laptop, save it and restore it:

    stet build
    tmp/main fill example/laptop.map -o tmp/before.ram
    tmp/main save example/laptop.map tmp/before.ram -o tmp/laptop.image
    tmp/main restore tmp/laptop.image --loader 256-767,3900-4095 -v -o tmp/after.ram

The last one prints:

    Memory                          4,096 pages    16.0 MiB
    Loader                            708 pages     2.8 MiB
    Saved                           2,560 pages    10.0 MiB
      straight home                 2,108 pages     8.2 MiB
      extra copies                    452 pages     1.8 MiB
    Spare memory needed               458 pages     1.8 MiB
      waiting pages                   452 pages     1.8 MiB
      copy list                         2 pages       8 KiB
      page tables                       3 pages      12 KiB
      copy code                         1 page        4 KiB
    Spare memory available          1,280 pages     5.0 MiB
    Each bitmap takes 512 bytes.
    Copy code:   768
    Page tables: 769-771
    Copy list:   772-773
    Final copy, from waiting frames to homes:
      774-1023 -> 256-505
      2048-2053 -> 506-511
      2054-2249 -> 3900-4095
    Restored. Every saved page is in its original frame, and the checksum matches.

The kernel's 512 frames are back, though the loader was in half of them, so this finds no difference:

    cmp -n 2097152 tmp/before.ram tmp/after.ram

A larger loader leaves too little room, and the image is refused:

    tmp/main plan tmp/laptop.image --loader 0-2047

### Clearing what's left behind

After a restoration, the waiting frames still hold second copies of saved pages, and the loader's bytes and the final copy's are left too. `--clear` zeros every frame that wasn't saved, except reserved frames and holes, which it neither writes nor counts:

    tmp/main restore tmp/laptop.image --loader 256-767,3900-4095 --clear -o tmp/after.ram

The report then ends with a count of the cleared frames, including those that already held zeros:

    Cleared                         1,536 pages     6.0 MiB
    Restored. Every saved page is in its original frame, and the checksum matches.

### Reserved frames and holes

A [second laptop](example/firmware.map) has reserved frames, and a hole at 1024-1535. On waking, its firmware reserves 32 more frames:

    tmp/main fill example/firmware.map -o tmp/before.ram
    tmp/main save example/firmware.map tmp/before.ram -o tmp/firmware.image
    tmp/main restore tmp/firmware.image --loader 256-767 --reserved 768-799 -v -o tmp/after.ram

The plan keeps clear of them all, and its report begins by counting them:

    Memory                          3,584 pages    14.0 MiB
      reserved                        112 pages     448 KiB
    Holes                             512 pages     2.0 MiB

In the restored dump, every byte of a reserved frame is 0xee, and every byte of a hole is 0xff. If the firmware takes a saved page's home, the image is refused:

    tmp/main plan tmp/firmware.image --loader 256-767 --reserved 0-31,4000-4095

That prints `shuffle: the firmware has taken saved frames: 16-31,4000-4031`.

## Warnings

**Don't use thousands commas in `--loader` or `--reserved`,** though the report prints them. A comma separates ranges, so `0-1,535` means three frames: 0, 1 and 535. `0-2,047` is refused, since in these options a decimal number of two or more digits can't begin with 0. Hex numbers and a map's numbers can.

**An image of a private dump can be readable by all.** A new image's permissions come from the umask, and not from the dump. To keep it private, run `umask 077` first.

**Let a dump's writer finish before you save it.** `save` can miss a change that's made while it reads.

**A killed run can leave saved pages in a hidden file.** If it was writing `-o NAME`, that file is `.NAME.….saving~`, beside NAME. The next successful run that writes that name removes every such *leftover* that it can, but not the files of runs that are still writing.

**Images from earlier releases can hide damage,** as [Damaged images](#damaged-images) explains.

## Exit codes and refusals

| Code | Meaning |
|-|-|
| 1 | The image can't fit. |
| 2 | An argument is bad, or a file can't be used. |
| 3 | The image is damaged. |
| 4 | The firmware has taken a saved page's home. |
| 102 | The system refused to give the program more memory. |

`plan` and `restore` give the first of these refusals that applies. Only the last comes with a report, and none writes `--out`.

1. The image has damage that `plan` can see (3).
2. `--loader`, or else `--reserved`, goes past the last frame (2).
3. The loader is in a hole or a reserved frame (2).
4. `--reserved` covers a saved page's home (4).
5. There's too little spare memory (1).

## Damaged images

Each part of an image has a CRC-32C checksum, and the image ends with an 8-byte digest of all the parts. So `restore` refuses one that's *torn* (half old and half new), or has pages out of place, whatever the pages hold, barring chance or forgery. It does so before the final copy, and writes no dump. `plan` reads no pages, so it misses such damage. The format is at the top of [src/image_format.stet](src/image_format.stet).

**Images from earlier releases have no digest.** They begin with `HIBSHUF1` or `HIBSHUF2`, and still plan and restore. Their check catches one changed byte or a changed size. But it can't tell apart pages that differ only in records that end with their own CRC-32C, as ext4 superblocks do. If such an image is torn, or has such pages swapped, it can be restored wrongly, with "the checksum matches".

## How it works

1. **Plan.** One bitmap has the saved frames, and another has the loader's. A page in both is *blocked*. A frame in neither is *safe*, unless it's reserved or a hole, and the safe frames are the spare memory. The final copy takes a safe frame for each blocked page, one for each 255 moves in its list, one for each page table (three for the first GiB, and about one for each after that) and one for its code. If no page is blocked, there's no final copy, and the image fits without any spare memory.
2. **Load.** A blocked page goes to its waiting frame. All the others go straight home.
3. **Final copy.** The code, the list and x86-64 page tables, which map all of memory in 2 MiB pages, are written to the simulated memory. The copy gets just three registers, and reaches its list and each page through those tables, so overwriting them would crash it. Its code is only a marker that's checked before each move. No instructions are emulated.
4. **Clear.** With `--clear`, this comes last, whether or not there was a final copy.

## Time and real memory

These are only measured, and not proved.

For a 16 GiB laptop with 12 GiB in use and a 1 GiB loader, saving took 16 s, planning 0.01 s, and restoring 16 s, or 29 s with a dump. The digest takes about 0.4 s for each GiB that's saved or restored.

`restore` needs real memory for the saved pages, the loader and the spare frames that it uses (13.2 GiB there), and 8 bytes for each frame. A hole or a reserved frame takes only those 8, which is 2 MiB for each GiB. Clearing takes no more.

`save` and `plan` need real memory for their bitmaps, however few pages are in use. For a nearly empty laptop of 8 TiB, `save` took 512 MiB, and `plan` took 1.5 to 2.5 GiB.

## What's proved

`stet prove` checks the proofs. They hold for any size of laptop, any map, any loader and any `--reserved`, and they share three limits:

- They suppose that no other program changes a file while it's read.
- None rules out an error from a file, or running out of real memory. That good files are opened, read and written without an error is only tested.
- They cover the bytes that the program hands over to be written. That just those bytes reach the image or the dump is only tested.

Each promise below is followed by any limits of its own, and by where its claims are in src/.

### Saving and restoring

**Every used page comes back.** After `save` and a successful `restore`, it's in its original frame with its original bytes, with or without `--clear`. The same holds for a good image in an earlier release's format. `--out` gets every frame of that memory, in order, after any clearing.
- The claims are on `hibernate`, `wake_from` and `commands.restore`.

**An image has each used page once, lowest first, and no other page.** It records just the map's used frames, reserved frames and holes, its checksums are right, and it ends with the right digest. It has three bitmaps if the map has a reserved frame or a hole, and otherwise one.
- The claims are on `hibernate`, `image_writer.write` and `MemoryMap.layout`.

**The final copy never overwrites its code, its list, its tables or a waiting page.** It makes one copy for each blocked page, has no page fault, and finishes.
- It runs under this program's model of the hardware. That the model is x86-64's is only tested.
- The claims are on `final_copy.run` and `Plan`.

**The loader's frames are unchanged until the final copy or clearing,** and an image is only ever refused before those.
- `--out` is written afterward, and can still fail.
- The claims are on `restoration.carry_out` and `wake_from`.

**Restoration never writes to a reserved frame or a hole,** in loading, in the final copy or in clearing. Afterward, the map's holes hold 0xff, and its reserved frames and the rest of `--reserved` hold 0xee.
- The claims are on `restoration.wake`, `restoration.carry_out`, `restoration.clear` and `wake_from`.

**With `--clear`, every frame that isn't saved, reserved or a hole ends up as zeros,** and `Cleared` is the number of those frames. So nothing is left of the loader, the waiting copies, or the final copy's code, tables and list. Nothing is cleared without the flag, or if the image is refused.
- Only the simulated memory is cleared, and not this program's own memory or the image.
- That the row is left out without the flag, or after a failure, is only tested.
- The claims are on `restoration.clear`, `wake_from`, `commands.restore` and `report.of_success`.

### Refusals

**Misplaced ranges and taken homes are refused before any report or restoration.** A range past the last frame, a loader in a hole or a reserved frame, and a home that the firmware has taken are each refused exactly when that's the first refusal that applies. The second names the loader's lowest such frame, and the third names just the taken homes, lowest first.
- Printing those frames, with neighbors joined into ranges, is only tested.
- The claims are on `Waking.laptop`, `report_and_plan` and `wake_from`.

**An image is refused for lack of room exactly when there are too few safe frames** for its waiting pages and the final copy's list, tables and code. Restoration then never starts. No fewer page tables would do.
- That minimum is for tables that map all of memory in 2 MiB pages, with a frame for each table.
- The claims are on `Plan.new`, `wake_from` and `no_fewer_tables_will_do`.

**`restore` refuses any file that breaks the format or has a wrong checksum or digest,** and never calls a good image damaged, old or new. That catches any one changed byte, and any image that's cut short or added to.
- That a tear or a page out of place changes the digest is only tested.
- Wider damage could match by chance, and a forged image can match on purpose. An earlier release's image [can hide more](#damaged-images).
- `plan` doesn't read the pages, so it misses damage in those.
- The claims are on `wake_from`, `changed_byte_is_damage` and `changed_size_is_damage`.

**A dump is refused for its size exactly when that isn't the map's.**
- The claim is on `dump.open`.

### Reports and input

**The report's counts are right.** Its extra copies, and its spare memory needed, part by part, are those of the plan. Its spare memory available is the number of safe frames, and its other counts are those of the bitmaps. A refusal for lack of room has the same totals, needed and available.
- This covers the counts of pages that `plan` and `restore` print. The sizes in bytes and the frames that `-v` lists are only tested.
- The claims are on `report.of_cost`, `Plan`, `Plan.new` and `report_and_plan`.

**Maps and ranges mean what they say.** A map that's accepted lists each frame once, with no line ignored and no lone CR, and isn't all holes. The planner's bitmaps have just the frames of the image, of `--loader` and of `--reserved`, and a hole stays a hole. A range in decimal or hex means the frames that it names.
- Capital hex digits, leading zeros and a range that mixes the two bases aren't covered.
- Dropping comments, splitting a line into words, naming a map's first bad line, refusing a malformed range or a leading zero, and accepting every valid map and list of ranges are only tested.
- The claims are on `memory_map.parse` and `Waking.laptop`, and in ranges.stet.

**No argument, map, dump or image makes a command panic,** whatever its bytes.
- This leaves out one check that's made on every restoration. After the final copy and any clearing, the pages in their frames have to match the image's CRC-32C again, or the program panics.
- The claim is on `main`.

## What's only tested

`stet test --scripts` runs the tests. Besides the limits above, these jobs are tested but not proved:

- Making up a dump with `fill`, and printing `save`'s report.
- Passing the command line's values to each command, and giving messages and exit codes.
- Refusing a pipe, a repeated option, a dump that changes while it's saved, and an `--out` that names an input.
- Keeping the old file if `save` or `restore` is interrupted.
- Removing leftovers without harming another file or run.
