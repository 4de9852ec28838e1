# Notes

## Open questions
None.

## Rules that must always hold
1. Every saved page ends up in its original frame, with its original bytes, with or without `--clear`, from a new image or an earlier release's. If the firmware has taken that frame, the image is refused before restoration starts.
2. The final copy never overwrites its own code, its list, its tables or a page that's still waiting.
3. Nothing touches the loader's frames until the final copy, or if there's none, until every saved page is home.
4. An image is refused for lack of room exactly when too few safe frames remain, and before restoration starts. No reserved frame or hole is safe.
5. An image holds every page that's in use, and nothing from a free, reloadable or reserved frame, or from a hole.
6. A damaged image is refused while the loader is still intact. One changed byte or a changed size is always caught. In a new image, so is a tear or a page out of place, whatever the pages hold, barring chance or forgery.
7. Restoration never writes to a reserved frame or a hole, in loading, in the final copy or in clearing.
8. With `--clear`, nothing is left of the loader, of the waiting copies, or of the final copy's code, tables and list. Without it, nothing is cleared.
9. Removing killed runs' leftovers never harms another file or another run.

## Other rules
- The processor is an x86-64: 4 KiB frames, and four-level page tables that map every frame up to the last in 2 MiB pages, holes included.
- The loader keeps all of its frames until it hands over, so none of them counts as spare.
- There's no final copy unless a page has to wait. Such an image needs no spare memory, and is never refused for lack of it.
- The lowest safe frames are handed out first: to the code, the tables, the list and then the waiting pages. So the same image and loader always give the same plan.
- Frames that weren't saved aren't reloaded. In a restored dump they hold zeros, the loader's bytes (0xcc), or what the final copy left there, and with `--clear` only zeros. Either way, a reserved frame holds 0xee, and a hole 0xff.
- `--clear` changes nothing in the plan, its report or the refusals. It adds the row `Cleared`, even if that's zero, just before "Restored." and never without that line, so not if `--out` can't be written.
- `plan` checks an image's header, bitmaps and size, but doesn't read its pages. Only `restore` finds damage in those, or in the digest that follows them. If there are no pages, both check the digest. A frame that's in two bitmaps is damage.
- A map with a reserved frame or a hole gives a `HIBSHUF4` image, and any other gives a `HIBSHUF3` one. A map of nothing but holes is refused.
- A `HIBSHUF2` or `HIBSHUF4` image with no reserved frame and no hole is accepted, though `save` never writes one. It restores as an image of the same pages with one bitmap does.
- A dump has 4,096 bytes for each reserved frame and hole too, and `fill` fills them as it does free ones.
- `--reserved` adds to the image's reserved frames, for one run. A frame that's reserved twice counts once, and a hole stays a hole.
- `Memory` counts reserved frames but not holes, and `Left out` is `Memory` less `Saved`. The rows `reserved` and `Holes` are each shown only if they aren't zero.
- The checksums catch accidents. They don't stop someone from forging an image.
- The loader occupies at least one frame. Its ranges, like those of `--reserved`, may overlap and come in any order. Commas separate them.
- An option that takes a value can only be given once, so all the ranges go in one `--loader` or `--reserved`.
- A map is UTF-8, and its lines end with LF or CR LF. One with a CR that no LF follows is refused, even in a comment or at the very end. A refusal names the first bad line of any kind, counting lines by LF.
- A laptop has at most 2^35 frames (128 TiB), holes included, which is all that the page tables can map.
- A dump or an image has to be a regular file, and not a pipe.
- `save` refuses a dump whose size or modification time changes while it's read, and keeps the old image. It can't see a write that changes neither, as one through a memory mapping may not.
- `--out` replaces its file all at once or not at all, and is refused if it names an input.
- Leftovers are removed just after `--out` is replaced, and only those of that name. If it's a link, they're those of the file that it leads to. One that can't be opened, locked or removed, or whose folder can't be listed, stays with no message.
- A command that can't print exits with 2, even if it has already written `--out`.
