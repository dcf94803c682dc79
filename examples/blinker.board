# A 555 timer that blinks an LED, on one side, as seen from the parts' side.
board 40 30
clearance 0.4
relief 0.45 0.5

# The timer
pad GND   rect 2.2 1.5 16.19,11.19
pad TRIG  oval 2.2 1.5 16.19,13.73 23.81,16.27
pad OUT   oval 2.2 1.5 16.19,16.27
pad VCC   oval 2.2 1.5 16.19,18.81 23.81,11.19
pad CTRL  oval 2.2 1.5 23.81,18.81
pad DISCH oval 2.2 1.5 23.81,13.73
hole 0.8 16.19,11.19 16.19,13.73 16.19,16.27 16.19,18.81
hole 0.8 23.81,11.19 23.81,13.73 23.81,16.27 23.81,18.81

# The battery
pad VCC rect 2.6 2.6 35,4.5
pad GND circle 2.6 35,25.5
hole 1.2 35,4.5 35,25.5

# Two resistors and a capacitor set the rate.
pad VCC   circle 1.8 29,4.5
pad DISCH circle 1.8 29,13.73 32,13.73
pad TRIG  circle 1.8 32,21.35 11,13.73
pad GND   circle 1.8 11,8.65
hole 0.8 29,4.5 29,13.73 32,13.73 32,21.35 11,13.73 11,8.65

# The LED and its resistor
pad OUT circle 1.8 11,18.81
pad LED circle 1.8 5,24.81 5,16.27
pad GND rect 1.8 1.8 5,13.73
hole 0.8 11,18.81 5,24.81 5,16.27 5,13.73

track DISCH 0.6 23.81,13.73 32,13.73
track TRIG  0.6 11,13.73 18.73,13.73 21.27,16.27 26.92,16.27 32,21.35
track OUT   0.6 16.19,16.27 13.54,16.27 11,18.81
track LED   0.6 5,24.81 5,16.27
track VCC   0.8 23.81,11.19 23.81,7
track VCC   0.8 16.19,18.81 16.19,21.5 18.69,24 31.5,24 35,20.5 35,4.5

fill GND 1,1 39,1 39,29 1,29
fill VCC 21,1 39,1 39,8 21,8

# A mounting screw, and room for its head
hole 3 4,4
clear 3,2 5,2 6,3 6,5 5,6 3,6 2,5 2,3
