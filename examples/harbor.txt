90 91 88 84 79 70 62 71 78 83 86 89
92 90 86 81 74 64 55 69 78 84 88 90
93 89 84 80 72 66 58 68 79 86 87 91
91 88 80 72 61 44 31 58 77 83 85 88
85 81 73 60 47 28 ? 49 66 75 80 84
78 70 62 45 26 9 -4 35 52 68 74 79
