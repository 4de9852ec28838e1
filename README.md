# Hibernation Page Shuffle

Saves a simulated laptop's memory, and restores every page to its original frame, although the restoring program occupies some of those frames.
