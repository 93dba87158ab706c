# A Round Against Itself

A card game for two to five players, who extend one melody that has to harmonize with its own
delayed copies. It's a TCP server that players reach with a plain line-by-line client.
