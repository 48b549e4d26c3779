# A classroom set. These measurements are made up, so measure your own.

# Measure across the inside of one ring, from halfway up its teeth.
scale 96 teeth 96 mm

ring 96
ring 105
ring 144

# Each hole's distance from the center of its wheel, in millimeters, starting with hole 1.
wheel 24 holes 9 7.5 6 4.5
wheel 30 holes 12 10.5 9 7.5 6
wheel 32 holes 13 11.5 10 8.5 7 5.5
wheel 36 holes 15 13.5 12 10.5 9 7.5 6
wheel 40 holes 17 15.5 14 12.5 11 9.5 8 6.5
wheel 42 holes 18 16.5 15 13.5 12 10.5 9 7.5
wheel 45 holes 19.5 18 16.5 15 13.5 12 10.5 9 7.5
wheel 48 holes 21 19.5 18 16.5 15 13.5 12 10.5 9
wheel 52 holes 23 21.5 20 18.5 17 15.5 14 12.5 11 9.5
wheel 56 holes 25 23.5 22 20.5 19 17.5 16 14.5 13 11.5 10
wheel 60 holes 27 25.5 24 22.5 21 19.5 18 16.5 15 13.5 12 10.5
wheel 63 holes 28.5 27 25.5 24 22.5 21 19.5 18 16.5 15 13.5 12
wheel 72 holes 33 31.5 30 28.5 27 25.5 24 22.5 21 19.5 18 16.5 15 13.5
wheel 80 holes 37 35.5 34 32.5 31 29.5 28 26.5 25 23.5 22 20.5 19 17.5 16
wheel 84 holes 39 37.5 36 34.5 33 31.5 30 28.5 27 25.5 24 22.5 21 19.5 18 16.5

# To list only some of a wheel's holes, give the numbers that are printed beside them.
wheel 75 holes 1=34.5 5=28.5 10=21 15=13.5
