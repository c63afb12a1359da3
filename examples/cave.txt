SHEET A/1 Ash and shell
ABOVE A/2
SAMPLE OxA-101 11800 12400
SUBMIT

SHEET A/2 Brown sand
ABOVE A/3
SUBMIT

SHEET B/1 Sand with engraved ochre
MATCHES A/2
ABOVE B/2
SUBMIT

SHEET B/2 Flowstone
SAMPLE UTh-7 74000 79000
SUBMIT
