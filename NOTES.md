# Notes

## Open questions
None.

## Rules that must always hold
1. Every saved page ends up in its original frame, with its original bytes, with or without `--clear`, from a new image or an earlier release's. If the firmware has taken that frame, the image is refused before restoration starts.
2. The final copy never overwrites its own code, its list, its tables or a page that's still waiting.
3. Nothing touches the loader's frames until the final copy, or if there's none, until every saved page is home.
4. An image is refused for lack of room exactly when too few safe frames remain, and before restoration starts. The loader's frames, reserved frames and holes are never safe.
5. An image holds every page that's in use, and nothing from a free, reloadable or reserved frame, or from a hole.
6. A damaged image is refused while the loader is still intact. One changed byte or a changed size is always caught. In a new image, so is a tear or a page out of place, whatever the pages hold, barring chance or forgery.
7. Restoration never writes to a reserved frame or a hole, in loading, in the final copy or in clearing.
8. With `--clear`, nothing is left of the loader, of the waiting copies, or of the final copy's code, tables and list. Without it, nothing is cleared.
9. Removing killed runs' leftovers never harms another file or another run.

## Other rules
These add to SPEC.md and README.md.

### Maps and dumps
- The page tables have four levels, and map every frame up to the last, holes included. So a laptop has at most 2^35 frames (128 TiB), which is all that they can map.
- A map is UTF-8, and its lines end with LF or CR LF. Any other CR is refused, even in a comment or at the very end. A refusal names the first bad line of any kind, counting lines by LF.
- A dump has 4,096 bytes for each reserved frame and hole too, and `fill` fills them as it does free ones.
- `save` refuses a dump whose size or modification time changes while it's read, and keeps the old image. It can't see a write that changes neither, as one through a memory mapping may not.

### Images
- `save` writes a `HIBSHUF4` image if the map has a reserved frame or a hole, and otherwise a `HIBSHUF3` one. A `HIBSHUF2` or `HIBSHUF4` image that has neither is still accepted, and restores as one with a single bitmap does.
- The damage that `plan` can see is in the header, the bitmaps or the size, and in the digest if there are no pages. A frame that's in two bitmaps is damage.

### Planning and restoring
- An option that takes a value can only be given once. The ranges of `--loader` or `--reserved` may overlap and come in any order, and the loader occupies at least one frame.
- `--reserved` adds to the image's reserved frames, for one run. A frame that's reserved twice counts once.
- The lowest safe frames are handed out first: to the code, the tables, the list and then the waiting pages. So the same image and options always give the same plan.
- Frames that weren't saved aren't reloaded. Without `--clear`, the loader's hold 0xcc, and the safe ones hold zeros or what the final copy left there.

### Reports
- `Memory` counts reserved frames but not holes, and `Left out` is `Memory` less `Saved`. The rows `reserved` and `Holes` are each shown only if they aren't zero.
- `--clear` has no effect on the plan or the refusals, and adds only the row `Cleared` to the report. That row comes just before "Restored." and never without that line, so not if `--out` can't be written. Its count is never zero.

### Files
- A dump or an image has to be a regular file, and not a pipe.
- `--out` replaces its file all at once or not at all, and is refused if it names an input. A command that can't print, or whose last sync fails, exits with 2 even if it has already replaced that file.
- Leftovers are removed just after `--out` is replaced. If it's a link, they're those of the file that it leads to. One that can't be opened, locked or removed, or whose folder can't be listed, stays with no message.
