# Getting ready
dress       2:3
together 3  # the details
shoes       1:1
rings       1:1
bouquet     4:5
mirror      3:2
veil        2:3
father      3:2

new spread  # the ceremony
arrival     3:2
aisle       2:3
vows        3:2  favorite
own page
first kiss  1:1  favorite

new page    # the party
confetti    3:2
toast       4:5
cake        2:3
speech      3:2
first dance 3:2  favorite
guests      16:9
sparklers   3:2
