# HOTEL in letters 300 high, centered on the origin.

outline H
-600 0
-550 0
-550 125
-450 125
-450 0
-400 0
-400 300
-450 300
-450 175
-550 175
-550 300
-600 300

outline O
-300 0
-200 0
-150 50
-150 250
-200 300
-300 300
-350 250
-350 50

outline O hole
-280 50
-300 70
-300 230
-280 250
-220 250
-200 230
-200 70
-220 50

outline T
-25 0
25 0
25 250
100 250
100 300
-100 300
-100 250
-25 250

outline E
150 0
350 0
350 50
200 50
200 125
320 125
320 175
200 175
200 250
350 250
350 300
150 300

outline L
400 0
600 0
600 50
450 50
450 300
400 300
