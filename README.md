# deckpick

A Stet package that draws a deck plan's object numbers into a hidden run-length buffer, to resolve taps, count what a loop encloses and outline a selection.
