# Rough lengths of the 22 human autosomes, averaged over both sexes. Each line is a name and a
# length in morgans: the average number of switches in one generation.
1   2.86
2   2.69
3   2.23
4   2.15
5   2.04
6   1.92
7   1.87
8   1.68
9   1.66
10  1.81
11  1.58
12  1.75
13  1.26
14  1.20
15  1.42
16  1.34
17  1.28
18  1.18
19  1.08
20  1.08
21  0.63
22  0.74
