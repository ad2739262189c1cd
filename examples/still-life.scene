# A table from above, on an 8x10 monorail with fine scales.
lens: 300 mm
apertures: f/9 to f/90 in thirds
image circle: 400 mm
film: 8x10 landscape
tilt: -40 to 40 by 0.5
swing: -40 to 40 by 0.5
bellows: 150 mm to 700 mm by 0.5 mm
pitch: 35 down

point knife: 75 cm ahead, 70 cm down, 15 cm left
point lemon: 95 cm ahead, 65 cm down, 20 cm right
point bowl rim: 110 cm ahead, 62 cm down
point cloth: 135 cm ahead, 70 cm down, 25 cm left
