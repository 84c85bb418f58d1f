# untangle

Translates a program that's drawn on a grid into an ordinary structured listing.
