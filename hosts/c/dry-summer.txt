# A made-up summer that turns dry, with hail on day 76. Each line is a day, from sowing:
# low C, high C, rain mm, evaporation mm, and after hail, % of leaves, plants and grain lost
6.1 19.1 12.4 1.6
7.2 20.2 0 2.3
7.3 20.3 8.9 1.7
5.9 18.9 0 3.2
6.3 19.3 12 2.4
8.3 21.3 0 3.5
6.5 19.5 0 2.9
7.1 20.1 6.9 2.4
7.5 20.5 0 3.4
8.5 21.5 0 2.9
7.5 20.5 12.9 2.3
8.7 21.7 0 3.4
8.9 21.9 0 3.7
8.9 21.9 0 3.6
11.7 24.7 0 3.4
12.3 25.3 8.7 2.8
9.2 22.2 0 3.3
11.5 24.5 0 3.9
12.6 25.6 0 4.1
11.7 24.7 0 3.9
12.9 25.9 0 4.0
12.4 25.4 13.2 3.0
13.9 26.9 0 4.0
11.7 24.7 0 3.8
12.2 25.2 3.9 2.7
13.6 26.6 6 3.0
14.2 27.2 9.2 3.1
14.5 27.5 0 4.8
12.2 25.2 0 4.4
14.9 27.9 0 4.2
12.2 25.2 5.7 3.2
14.0 27.0 2.1 3.2
13.3 26.3 0 5.2
14.8 27.8 0 4.9
14.9 27.9 16.4 3.6
15.9 28.9 0 4.8
14.1 27.1 12.1 3.1
13.0 26.0 4.6 3.4
13.1 26.1 4.4 3.2
14.5 27.5 16 3.6
13.8 26.8 0 5.0
14.8 27.8 15.6 4.0
15.3 28.3 0 4.8
14.0 27.0 0 5.0
17.0 30.0 0 4.8
17.6 30.6 0 5.0
16.1 29.1 10.4 4.1
17.5 30.5 0 5.1
15.7 28.7 0 5.7
16.4 29.4 0 5.3
15.3 28.3 0 6.0
17.9 30.9 0 5.8
17.6 30.6 0 5.6
16.1 29.1 2.4 3.7
15.8 28.8 0 6.0
16.7 29.7 0 6.1
18.8 31.8 0 5.4
15.9 28.9 0 5.4
17.6 30.6 0 6.0
17.1 30.1 0 6.0
15.5 28.5 0 6.1
18.4 31.4 0 5.7
16.0 29.0 0 5.6
18.5 31.5 0 5.6
17.0 30.0 0 6.0
16.1 29.1 4.4 4.3
18.7 31.7 0 6.1
19.4 32.4 0 5.6
17.7 30.7 0 5.3
19.4 32.4 0 5.8
19.2 32.2 0 6.2
18.8 31.8 0 5.6
16.7 29.7 0 5.9
16.5 29.5 0 5.4
19.1 32.1 0 5.8
17.8 30.8 24 4.0 55 5 4
19.1 32.1 0 5.8
17.5 30.5 9 3.8
15.4 28.4 0 5.4
17.2 30.2 0 5.8
16.6 29.6 0 5.8
18.4 31.4 11 3.8
16.3 29.3 0 5.7
17.4 30.4 0 6.1
16.9 29.9 0 5.7
17.1 30.1 0 5.6
17.1 30.1 0 6.1
17.7 30.7 0 6.1
15.8 28.8 0 6.0
18.1 31.1 0 5.2
16.4 29.4 5.9 3.6
17.2 30.2 0 5.9
15.0 28.0 0 5.6
14.9 27.9 0 5.9
15.1 28.1 0 5.3
16.0 29.0 0 5.7
14.6 27.6 0 5.4
15.2 28.2 0 5.1
16.6 29.6 10.9 3.7
13.7 26.7 0 5.4
15.5 28.5 17.8 3.8
17.2 30.2 6.2 3.3
16.3 29.3 0 4.7
14.7 27.7 0 5.4
13.9 26.9 16.7 3.6
15.5 28.5 2.9 3.6
14.3 27.3 17 3.6
15.6 28.6 15.7 3.1
15.7 28.7 0 4.7
14.3 27.3 0 4.6
12.4 25.4 0 4.5
12.1 25.1 2.8 3.1
12.8 25.8 0 4.9
12.5 25.5 0 4.3
12.5 25.5 6 2.8
13.9 26.9 0 4.2
12.6 25.6 0 4.0
13.8 26.8 0 4.3
13.7 26.7 0 4.3
12.9 25.9 0 4.1
13.3 26.3 0 4.3
11.3 24.3 0 3.7
10.0 23.0 13.9 2.7
9.9 22.9 15.5 3.0
11.8 24.8 0 3.7
10.0 23.0 0 3.5
10.4 23.4 0 4.3
12.3 25.3 0 3.5
12.0 25.0 0 3.5
7.9 20.9 0 3.6
9.7 22.7 10.1 2.1
8.5 21.5 8.4 2.1
7.3 20.3 0 3.1
9.3 22.3 0 3.6
9.4 22.4 0 3.6
8.1 21.1 0 3.7
6.9 19.9 0 3.2
6.2 19.2 0 3.4
8.3 21.3 0 3.3
6.1 19.1 0 2.9
7.2 20.4 0 2.6
6.1 18.9 4.5 1.9
5.8 19.3 0 2.4
