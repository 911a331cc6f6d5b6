# start  length  keys
0        12      C3 G3 E4   # longer than a strip
12.1     7       C3 A3 F4   # C3 has had only 0.1 s to spring back

# A tune above the chords
2        1.5     G4
3.5      1.5     C5
5        3       B4
13       2       A4
15       4       C5
