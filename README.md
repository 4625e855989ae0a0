# nearkeys

Decodes uncertain taps, shared-key presses or a swipe into ranked words, on any keyboard layout.
