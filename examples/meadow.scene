# A meadow with a barn, on a 4x5 field camera.
lens: 150 mm
apertures: f/5.6 to f/64
image circle: 180 mm at f/5.6, 210 mm at f/22
film: 4x5 landscape
tilt: -20 to 20 by 1
swing: -15 to 15 by 1
bellows: 80 mm to 320 mm by 0.5 mm
pitch: 10 down

point flowers: 3 m ahead, 1.4 m down, 0.4 m left
point boulder: 8 m ahead, 1 m down, 2 m right
point barn door: 40 m ahead, 1.4 m down, 6 m left
point barn roof: 40 m ahead, 4 m up, 6 m left
point ridge: 3 km ahead, 150 m up
point oak: 12 m ahead, 7 m right
