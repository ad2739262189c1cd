# The meadow again, with three things in the foreground that needn't be sharp.
lens: 150 mm
apertures: f/5.6 to f/64
image circle: 180 mm at f/5.6, 210 mm at f/22
film: 4x5 landscape
tilt: -20 to 20 by 1
swing: none
bellows: 80 mm to 320 mm by 0.5 mm
pitch: 10 down

optional limit: f/22
point flowers: 3 m ahead, 1.4 m down, 0.4 m left
point ridge: 3 km ahead, 150 m up
optional point branch: 4.5 m ahead, 0.3 m up, 1 m left
optional point twig: 60 cm ahead, 5 cm down
optional point post: 5 m ahead, 0.5 m down, 0.5 m right
