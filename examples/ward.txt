# A made-up ward, with a few mistakes in it.
area Market  0,0 40,0 40,30 0,30
area Mosque  40,0 80,0 80,30 40,30
area River   0,30 40,30 40,60 0,60
area School  40,30 70,24 80,30 80,60 40,60
area Clinic  10,45 20,45 15,55

building B1 5,5
building B2 12,20
building B3 25,8
building B4 33,25
building B5 20,15
# On the border between Market and Mosque.
building B6 40,10
building B7 60,10
building B8 68,28
building B9 30,40
building B10 90,15
