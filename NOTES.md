# Notes

## Open questions
SPEC.md is a brief, so these were decided here. The owner may want otherwise.
- **Which processor?** An x86-64 one: 4 KiB frames, and four-level page tables that map all of memory in 2 MiB pages. Another processor would need a different number of table frames.
- **Do the tables have to map all of memory?** Yes. Mapping only what the final copy touches could save about a frame for each GiB, so an image that's refused by less than that might fit under such tables.
- **Does the loader give up any frames before the final copy?** No. It keeps all of them until it hands over, so none of them counts as spare.
- **Is there a final copy when no page has to wait?** No. Such an image needs no spare memory, and is never refused for lack of it.
- **Should an image be as private as its dump?** It isn't. A new file gets the system's usual permissions, even if only its owner may read the input. Real memory holds secrets, so new images and dumps could be made private instead.
- **Should commas separate the loader's ranges?** They do, though the report also puts them in its counts. So `--loader 0-1,023` means frames 0, 1 and 23. Another separator would catch that slip.

## Rules that must always hold
1. Every saved page ends up in its original frame, with its original bytes.
2. The final copy never overwrites its own code, its list, its tables or a page that's still waiting.
3. Nothing touches the loader's frames until the final copy.
4. An image that can't fit is refused before restoration starts, and one that can fit isn't.
5. An image holds every page that's in use, and no free or reloadable one.
6. A damaged image is refused while the loader is still intact.

## Other rules
- The lowest safe frames are handed out first: to the code, the tables, the list and then the waiting pages. So the same image and loader always give the same plan.
- Frames that weren't saved aren't cleared or reloaded. In a restored dump they hold zeros, the loader's bytes (0xcc), or what the final copy left there.
- `plan` checks an image's header, bitmap and size, but doesn't read its pages. Only `restore` finds damage in those.
- The checksums catch accidents. They don't stop someone from forging an image.
- The loader occupies at least one frame. Its ranges may overlap, and come in any order.
- An option that takes a value can only be given once, so all the ranges go in one `--loader`.
- A map is UTF-8, and its lines end with LF or CR LF. A lone CR doesn't end a line or a comment.
- A laptop has at most 2^35 frames (128 TiB), which is all that the page tables can map.
- A dump or an image has to be a regular file, and not a pipe.
- `save` refuses a dump whose size or modification time changes while it's read, and keeps the old image. It can't see a write that changes neither, as one through a memory mapping may not.
- `--out` replaces its file all at once or not at all, and is refused if it names an input. A killed run leaves a hidden `.NAME.….saving~` file beside it, until the next run that writes that name.
- A command that can't print exits with 2, even if it has already written `--out`.
