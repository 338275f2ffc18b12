90 91 88 70 31 66 80 85
92 90 86 64 28 ? 78 84
93 89 84 72 55 69 79 86
91 88 80 61 -4 58 77 83
