# name      proportions  marks
arrival     3:2
bouquet     2:3
aisle       3:2
vows        3:2          favorite
rings       1:1          max=110
first kiss  2:3          favorite
confetti    4:5
guests      3:2
