# copperfilm

Turns a circuit board's pads, tracks and fills into a one-bit film, for etching the board at home.
