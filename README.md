# Fewer Changes of Thread

`rethread` orders an embroidery design's patches so that the thread is changed less often.
