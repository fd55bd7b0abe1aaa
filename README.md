# overlap

A sliding buffer that combines overlapping blocks written at future positions, and releases each position once no open writer can add to it.
