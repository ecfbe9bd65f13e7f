# Theater scenery hoists
A TCP server that plays the winches above a stage, so that a set designer can try a scene change before anything is hung.
