# fuses
Reads a firmware's security version from a row of 128 one-time fuses, and plans the burn that raises it.
