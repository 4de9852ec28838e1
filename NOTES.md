# Notes

## Open questions
SPEC.md is a brief, so these were decided here. The owner may want otherwise.
- **Which processor?** An x86-64 one: 4 KiB frames, and four-level page tables that map all of memory in 2 MiB pages. Another processor would need a different number of table frames.
- **Does the loader give up any frames before the final copy?** No. It keeps all of them until it hands over, so none of them counts as spare.
- **Is there a final copy when no page has to wait?** No. Such an image needs no spare memory, and is never refused for lack of it.

## Rules that must always hold
1. Every saved page ends up in its original frame, with its original bytes.
2. The final copy never overwrites its own code, its list, its tables or a page that's still waiting.
3. Nothing touches the loader's frames until the final copy.
4. An image that can't fit is refused before restoration starts, and one that can fit isn't.
5. An image holds every page that's in use, and no free or reloadable one.
6. A damaged image is refused while the loader is still intact.
