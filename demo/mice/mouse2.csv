time,x,y
0,3.8,4.5
0.1,4.7,4.8
0.2,4.6,5.6
0.3,4.5,6.7
0.4,4.7,7.8
0.5,4.3,8.8
0.6,3.9,10.0
0.7,4.3,11.3
0.8,3.9,12.9
0.9,3.6,14.3
1,3.9,15.2
1.1,3.6,15.8
1.2,3.3,17.5
1.3,3.2,18.9
1.4,3.4,20.4
1.5,3.0,21.5
1.6,2.8,22.6
1.7,2.7,23.9
1.8,2.6,25.2
1.9,3.2,26.5
2,3.5,27.8
2.1,3.9,29.4
2.2,4.1,30.7
2.3,4.1,31.7
2.4,4.7,32.9
2.5,5.1,33.6
2.6,4.8,35.4
2.7,4.0,36.2
2.8,4.8,37.6
2.9,4.5,39.2
3,4.6,40.1
3.1,5.3,41.6
3.2,5.4,42.7
3.3,5.2,43.9
3.4,5.8,45.7
3.5,5.8,46.4
3.6,5.4,46.1
3.7,5.8,46.5
3.8,5.8,46.7
3.9,5.6,46.6
4,6.0,46.4
4.1,5.8,46.3
4.2,5.3,46.4
4.3,5.5,46.4
4.4,5.5,46.4
4.5,5.2,46.8
4.6,5.9,46.3
4.7,5.4,46.4
4.8,5.8,46.5
4.9,5.7,46.0
5,5.4,46.7
5.1,5.7,46.1
5.2,5.4,46.1
5.3,5.4,46.6
5.4,5.6,46.6
5.5,5.7,46.1
5.6,5.5,46.8
5.7,5.5,46.2
5.8,5.9,46.4
5.9,5.6,46.7
6,5.3,46.5
6.1,5.4,46.1
6.2,5.5,46.6
6.3,5.6,46.0
6.4,5.4,46.7
6.5,5.8,46.2
6.6,6.1,46.3
6.7,5.4,46.4
6.8,5.8,46.7
6.9,5.8,46.3
7,5.5,46.1
7.1,5.6,46.3
7.2,5.6,46.6
7.3,6.2,46.8
7.4,7.0,47.1
7.5,8.0,47.0
7.6,9.6,46.6
7.7,10.2,46.2
7.8,11.5,45.8
7.9,12.7,45.5
8,13.8,44.6
8.1,14.7,44.4
8.2,15.8,43.3
8.3,17.3,43.1
8.4,18.2,42.2
8.5,19.1,41.6
8.6,19.8,40.6
8.7,20.8,39.2
8.8,21.6,38.2
8.9,22.8,37.3
9,23.0,36.4
9.1,24.3,35.7
9.2,25.1,34.5
9.3,25.9,34.1
9.4,27.3,33.5
9.5,28.6,32.9
9.6,29.0,33.1
9.7,29.1,32.8
9.8,29.3,33.1
9.9,29.3,32.7
10,29.2,33.0
10.1,28.7,33.1
10.2,29.1,32.8
10.3,29.6,32.9
10.4,29.0,32.9
10.5,29.2,33.0
10.6,29.1,32.7
10.7,29.3,32.7
10.8,30.0,33.0
10.9,30.8,33.1
11,32.2,33.2
11.1,32.9,33.5
11.2,33.9,34.0
11.3,34.9,35.1
11.4,35.5,36.1
11.5,36.1,37.1
11.6,37.3,37.8
11.7,38.3,38.6
11.8,39.7,39.8
11.9,40.2,40.1
12,41.6,41.1
12.1,42.1,41.8
12.2,43.5,42.5
12.3,44.6,43.1
12.4,45.8,44.1
12.5,46.8,44.6
12.6,46.8,45.5
12.7,46.9,45.5
12.8,46.8,45.4
12.9,47.4,45.7
13,47.2,45.4
13.1,47.0,45.5
13.2,46.9,45.7
13.3,47.1,45.6
13.4,47.0,45.2
13.5,46.8,45.6
13.6,46.9,45.3
13.7,47.0,45.3
13.8,46.8,45.7
13.9,46.9,45.8
14,47.0,45.7
14.1,47.2,45.1
14.2,46.9,45.2
14.3,46.8,45.5
14.4,47.2,45.5
14.5,47.3,45.4
14.6,46.9,45.5
14.7,47.1,45.5
14.8,46.8,45.4
14.9,46.6,45.8
15,47.1,45.6
15.1,47.0,45.4
15.2,46.8,45.7
15.3,46.8,45.3
15.4,47.3,45.8
15.5,47.0,45.6
15.6,47.0,45.8
15.7,46.8,45.5
15.8,47.0,45.8
15.9,46.9,45.5
16,46.8,45.4
16.1,46.8,45.5
16.2,47.1,45.4
16.3,46.8,46.0
16.4,46.1,46.4
16.5,45.7,46.5
16.6,44.5,46.9
16.7,43.6,47.2
16.8,42.4,47.2
16.9,41.2,46.8
17,40.1,46.6
17.1,38.7,46.6
17.2,37.7,45.9
17.3,36.7,45.2
17.4,35.8,44.5
17.5,34.9,43.6
17.6,34.6,41.9
17.7,34.2,40.6
17.8,33.5,40.1
17.9,32.7,39.1
18,31.9,37.8
18.1,31.2,36.8
18.2,30.4,36.0
18.3,29.0,35.5
18.4,28.1,34.9
18.5,28.5,34.8
18.6,28.4,35.1
18.7,28.5,34.7
18.8,28.5,34.2
18.9,28.2,34.6
19,28.4,34.8
19.1,28.5,35.0
19.2,28.3,34.8
19.3,28.4,34.8
19.4,28.5,34.7
19.5,28.5,34.8
19.6,28.6,34.8
19.7,28.5,35.3
19.8,28.5,34.9
19.9,28.6,34.6
20,28.6,34.9
20.1,28.5,35.0
20.2,28.6,35.0
20.3,28.3,34.9
20.4,28.3,35.0
20.5,28.4,34.5
20.6,28.4,34.6
20.7,28.4,34.0
20.8,29.1,34.0
20.9,29.8,33.6
21,30.8,33.6
21.1,31.8,33.7
21.2,32.9,33.7
21.3,33.9,34.6
21.4,34.8,35.2
21.5,35.8,36.0
21.6,37.0,36.7
21.7,38.2,37.1
21.8,38.8,37.6
21.9,39.8,38.4
22,40.7,39.6
22.1,41.6,40.9
22.2,42.4,41.9
22.3,42.8,43.2
22.4,43.2,44.3
22.5,44.3,45.3
22.6,44.5,45.9
22.7,45.5,46.5
22.8,45.8,46.2
22.9,45.9,46.6
23,45.8,46.7
23.1,45.2,46.6
23.2,45.7,46.4
23.3,45.5,46.9
23.4,45.5,46.5
23.5,45.3,46.6
23.6,46.0,46.7
23.7,46.9,46.2
23.8,47.0,45.3
23.9,46.9,44.2
24,47.1,43.2
24.1,47.3,42.3
24.2,47.2,40.9
24.3,46.7,40.3
24.4,46.2,38.3
24.5,46.3,37.6
24.6,45.5,36.2
24.7,44.8,34.6
24.8,44.8,33.7
24.9,44.3,32.3
25,43.6,31.6
25.1,43.2,30.0
25.2,42.7,29.2
25.3,41.8,28.1
25.4,41.0,27.2
25.5,40.7,25.7
25.6,39.3,24.9
25.7,38.3,23.8
25.8,37.5,23.3
25.9,36.5,22.5
26,35.5,21.1
26.1,35.4,20.3
26.2,35.4,18.5
26.3,34.7,17.8
26.4,33.1,17.4
26.5,32.0,16.5
26.6,32.4,15.2
26.7,31.5,14.4
26.8,31.2,13.8
26.9,30.7,13.1
27,30.8,13.1
27.1,31.2,13.5
27.2,31.1,13.4
27.3,31.2,13.5
27.4,30.9,13.2
27.5,30.7,13.4
27.6,31.0,13.1
27.7,30.8,13.6
27.8,30.7,13.2
27.9,31.1,13.0
28,30.9,13.4
28.1,31.1,13.0
28.2,30.6,13.4
28.3,31.0,13.6
28.4,31.1,13.3
28.5,30.9,13.5
28.6,31.2,13.2
28.7,30.7,13.4
28.8,30.6,13.1
28.9,31.2,12.6
29,31.7,11.6
29.1,31.7,10.7
29.2,32.9,10.1
29.3,33.8,9.2
29.4,34.7,8.3
29.5,35.5,8.0
29.6,37.0,7.1
29.7,37.8,6.6
29.8,39.0,6.2
29.9,40.1,5.3
30,40.9,4.8
30.1,42.2,4.0
30.2,43.1,3.7
30.3,43.9,4.5
30.4,44.2,4.1
30.5,43.6,4.1
30.6,44.1,3.9
30.7,44.0,4.2
30.8,43.8,4.1
30.9,44.2,4.3
31,43.8,4.4
31.1,44.1,4.2
31.2,44.3,4.3
31.3,44.1,4.4
31.4,44.2,4.4
31.5,44.0,3.8
31.6,44.3,4.3
31.7,44.1,4.2
31.8,44.0,4.2
31.9,43.8,4.3
32,44.0,4.0
32.1,44.1,4.1
32.2,44.0,4.3
32.3,44.6,4.0
32.4,44.1,4.3
32.5,44.1,4.5
32.6,43.9,4.1
32.7,44.0,3.9
32.8,44.2,3.9
32.9,44.4,4.4
33,43.9,5.5
33.1,43.1,6.1
33.2,42.1,5.7
33.3,41.5,5.7
33.4,40.6,5.4
33.5,39.4,5.3
33.6,38.1,5.0
33.7,36.8,4.8
33.8,35.8,4.8
33.9,34.7,4.1
34,33.1,4.3
34.1,31.8,4.3
34.2,31.0,4.6
34.3,29.4,4.8
34.4,28.3,4.5
34.5,26.8,4.7
34.6,25.4,4.1
34.7,24.1,3.5
34.8,23.1,3.1
34.9,21.7,3.9
35,20.6,3.8
35.1,18.8,4.1
35.2,17.8,3.6
35.3,16.3,3.3
35.4,15.4,3.3
35.5,14.0,2.8
35.6,13.0,2.3
35.7,11.3,3.1
35.8,9.8,3.8
35.9,9.0,3.8
36,7.7,3.6
36.1,6.3,3.9
36.2,5.4,3.4
36.3,4.6,3.8
36.4,4.6,3.7
36.5,4.8,4.1
36.6,4.5,3.8
36.7,4.5,3.3
36.8,4.4,4.0
36.9,4.3,3.5
37,4.4,3.5
37.1,4.4,4.0
37.2,4.1,3.8
37.3,4.5,3.7
37.4,4.8,3.7
37.5,4.5,3.6
37.6,4.8,3.7
37.7,4.2,3.7
37.8,4.3,3.0
37.9,4.1,2.0
38,5.2,1.4
38.1,6.0,1.2
38.2,7.0,0.7
38.3,8.3,0.8
38.4,9.8,1.2
38.5,11.0,1.3
38.6,11.6,1.0
38.7,13.3,1.0
38.8,14.7,1.0
38.9,15.9,1.4
39,16.9,1.2
39.1,18.5,1.4
39.2,19.4,1.9
39.3,20.9,2.1
39.4,21.8,2.4
39.5,23.4,2.2
39.6,24.9,2.5
39.7,26.1,2.6
39.8,27.2,3.6
39.9,28.2,3.6
40,29.8,3.6
40.1,30.8,3.3
40.2,32.6,3.2
40.3,33.4,2.8
40.4,34.9,2.9
40.5,36.4,2.7
40.6,37.7,3.4
40.7,39.2,3.9
40.8,39.9,3.5
40.9,41.3,3.4
41,42.5,3.0
41.1,43.5,2.5
41.2,44.7,2.0
41.3,44.3,1.8
41.4,43.9,1.6
41.5,44.6,0.9
41.6,44.1,1.2
41.7,43.7,1.1
41.8,42.9,1.1
41.9,41.8,0.6
42,40.6,0.9
42.1,40.0,1.0
42.2,38.5,0.7
42.3,37.4,0.9
42.4,36.6,1.5
42.5,34.8,1.4
42.6,33.2,0.9
42.7,32.4,1.2
42.8,30.9,1.2
42.9,29.8,1.2
43,28.3,1.2
43.1,27.0,1.3
43.2,25.9,1.5
43.3,24.6,1.3
43.4,23.4,1.5
43.5,21.8,1.9
43.6,21.0,2.1
43.7,19.3,1.9
43.8,18.1,2.0
43.9,16.7,2.1
44,15.7,2.4
44.1,14.4,2.9
44.2,13.3,3.4
44.3,12.1,4.2
44.4,11.3,4.5
44.5,10.0,4.7
44.6,8.3,4.9
44.7,7.4,4.9
44.8,6.4,4.9
44.9,6.4,4.9
45,6.3,5.0
45.1,6.3,5.5
45.2,6.4,5.1
45.3,6.7,5.1
45.4,6.5,5.2
45.5,6.0,5.2
45.6,6.1,5.1
45.7,6.7,5.1
45.8,6.4,4.8
45.9,6.5,4.9
46,5.7,5.3
46.1,6.1,5.4
46.2,5.2,6.5
46.3,4.7,7.5
46.4,4.4,8.3
46.5,4.0,9.3
46.6,4.0,10.9
46.7,3.5,12.0
46.8,3.6,13.3
46.9,3.5,14.1
47,3.1,15.7
47.1,3.9,16.7
47.2,4.2,17.9
47.3,4.6,19.0
47.4,5.2,20.4
47.5,5.0,21.6
47.6,5.2,22.9
47.7,5.3,24.2
47.8,5.5,25.7
47.9,5.2,26.9
48,5.0,28.5
48.1,4.6,29.8
48.2,4.6,30.8
48.3,4.1,31.8
48.4,4.6,32.8
48.5,4.3,34.4
48.6,4.5,35.5
48.7,4.1,37.3
48.8,3.7,38.3
48.9,3.5,39.5
49,3.4,40.8
49.1,3.1,41.9
49.2,3.1,43.6
49.3,2.9,44.7
49.4,2.4,45.8
49.5,2.6,45.8
49.6,2.7,45.6
49.7,2.7,45.7
49.8,2.6,45.7
49.9,2.5,45.7
50,2.6,45.7
50.1,2.5,45.5
50.2,2.7,45.5
50.3,2.3,45.9
50.4,2.8,45.4
50.5,2.8,45.2
50.6,2.7,45.7
50.7,2.6,46.1
50.8,2.8,46.3
50.9,3.8,46.9
51,4.7,47.3
51.1,5.5,47.6
51.2,6.9,47.2
51.3,7.7,47.1
51.4,9.4,47.3
51.5,10.7,47.5
51.6,11.6,47.6
51.7,12.9,47.7
51.8,14.2,47.8
51.9,15.4,47.8
52,16.3,48.2
52.1,18.0,48.7
52.2,19.5,48.7
52.3,20.3,48.7
52.4,21.6,48.7
52.5,23.0,49.0
52.6,23.8,48.8
52.7,25.5,49.2
52.8,26.6,49.0
52.9,27.7,49.1
53,29.3,49.4
53.1,30.5,48.9
53.2,31.8,48.2
53.3,33.1,48.2
53.4,34.5,48.2
53.5,35.8,48.0
53.6,37.1,48.0
53.7,38.5,47.7
53.8,39.7,47.6
53.9,41.0,47.9
54,42.1,47.1
54.1,43.5,46.7
54.2,44.0,46.7
54.3,44.0,46.6
54.4,44.2,46.5
54.5,44.6,46.8
54.6,44.3,45.9
54.7,44.0,45.5
54.8,43.7,45.1
54.9,42.6,44.8
55,41.3,44.6
55.1,40.5,44.3
55.2,39.2,44.8
55.3,38.4,45.2
55.4,37.0,45.7
55.5,35.8,45.7
55.6,34.5,45.9
55.7,33.5,45.7
55.8,31.9,45.8
55.9,30.6,45.6
56,29.3,45.8
56.1,27.9,46.0
56.2,26.9,46.3
56.3,25.5,46.2
56.4,24.0,46.5
56.5,22.8,46.3
56.6,21.5,46.7
56.7,20.6,46.7
56.8,19.2,47.4
56.9,17.8,48.0
57,16.8,47.5
57.1,15.3,47.4
57.2,13.6,47.5
57.3,12.8,46.9
57.4,11.5,47.1
57.5,10.5,47.0
57.6,8.6,47.2
57.7,7.7,46.9
57.8,5.9,47.0
57.9,5.0,47.1
58,3.9,46.5
58.1,4.3,46.5
58.2,3.9,46.4
58.3,4.0,46.9
58.4,3.9,46.6
58.5,4.0,46.5
58.6,3.7,46.7
58.7,3.9,46.3
58.8,3.5,46.8
58.9,3.7,46.8
59,4.2,46.7
59.1,3.9,46.2
59.2,4.3,46.8
59.3,3.8,46.5
59.4,4.1,46.3
59.5,4.1,46.8
59.6,3.7,46.5
59.7,4.3,46.6
59.8,4.0,46.6
59.9,3.6,46.9
60,4.3,46.6
60.1,3.8,47.0
60.2,3.7,46.6
60.3,3.7,46.4
60.4,3.1,46.2
60.5,3.0,45.8
60.6,3.2,45.0
60.7,3.3,44.2
60.8,3.3,43.0
60.9,3.9,42.3
61,3.6,40.7
61.1,3.8,39.8
61.2,4.0,38.5
61.3,4.3,36.7
61.4,4.4,35.8
61.5,4.5,34.6
61.6,4.6,33.6
61.7,5.2,32.2
61.8,5.0,30.9
61.9,5.3,29.5
62,5.3,28.4
62.1,5.9,26.9
62.2,5.2,25.8
62.3,5.2,24.4
62.4,5.6,23.3
62.5,5.7,21.8
62.6,5.6,20.3
62.7,5.5,19.1
62.8,5.4,17.9
62.9,5.2,16.7
63,5.4,15.0
63.1,5.4,13.8
63.2,5.5,12.8
63.3,5.4,11.5
63.4,5.1,10.2
63.5,5.1,8.9
63.6,5.1,7.7
63.7,5.5,6.3
63.8,5.4,5.9
63.9,5.2,5.4
64,5.0,5.5
64.1,5.1,5.3
64.2,5.0,5.1
64.3,5.2,5.7
64.4,4.9,5.5
64.5,5.0,5.8
64.6,4.9,5.1
64.7,5.1,5.3
64.8,5.6,5.3
64.9,5.5,5.7
65,4.7,5.5
65.1,5.0,5.4
65.2,5.3,5.7
65.3,4.9,5.6
65.4,5.1,5.4
65.5,5.2,5.5
65.6,5.3,5.4
65.7,5.2,5.1
65.8,5.3,5.2
65.9,4.9,5.5
66,5.0,5.5
66.1,5.0,5.6
66.2,5.4,5.5
66.3,4.8,5.1
66.4,5.1,5.3
66.5,5.1,5.5
66.6,5.2,5.9
66.7,5.2,5.6
66.8,5.0,5.3
66.9,5.1,5.5
67,4.8,5.7
67.1,5.4,5.5
67.2,5.0,5.3
67.3,5.1,5.3
67.4,4.9,5.4
67.5,5.2,5.3
67.6,4.9,5.2
67.7,5.1,5.0
67.8,5.1,5.1
67.9,5.2,5.7
68,4.9,5.2
68.1,4.9,5.4
68.2,4.9,5.4
68.3,5.1,5.8
68.4,5.1,5.4
68.5,5.2,5.5
68.6,5.1,5.4
68.7,4.9,5.2
68.8,5.2,5.7
68.9,4.9,5.6
69,5.7,5.6
69.1,5.3,5.4
69.2,4.9,5.7
69.3,4.9,5.4
69.4,5.2,4.9
69.5,5.2,4.4
69.6,5.9,4.4
69.7,6.8,3.2
69.8,7.9,3.0
69.9,9.2,2.4
70,9.9,2.1
70.1,,
70.2,,
70.3,,
70.4,,
70.5,,
70.6,,
70.7,,
70.8,,
70.9,,
71,,
71.1,,
71.2,,
71.3,,
71.4,,
71.5,,
71.6,,
71.7,,
71.8,,
71.9,,
72,35.3,2.6
72.1,36.4,2.4
72.2,38.1,3.3
72.3,38.7,4.1
72.4,39.5,4.7
72.5,41.4,4.9
72.6,42.3,5.4
72.7,43.8,5.7
72.8,44.7,5.7
72.9,44.2,6.0
73,44.8,6.0
73.1,44.8,5.4
73.2,44.6,5.9
73.3,44.8,5.4
73.4,44.7,5.9
73.5,44.9,5.5
73.6,44.7,5.7
73.7,44.6,5.6
73.8,44.8,5.6
73.9,44.6,5.8
74,44.8,5.7
74.1,44.5,5.4
74.2,44.4,5.5
74.3,44.7,5.3
74.4,44.4,5.4
74.5,44.6,5.5
74.6,44.9,5.9
74.7,44.6,5.6
74.8,44.8,5.4
74.9,44.8,5.4
75,44.5,5.7
75.1,44.6,5.3
75.2,44.4,5.6
75.3,44.3,6.0
75.4,44.5,5.6
75.5,45.2,5.5
75.6,44.7,5.7
75.7,44.6,5.4
75.8,44.3,5.6
75.9,44.6,5.9
76,44.6,5.7
76.1,44.4,5.5
76.2,44.7,5.5
76.3,44.7,5.5
76.4,44.6,5.7
76.5,44.4,6.1
76.6,44.4,5.9
76.7,44.9,5.6
76.8,44.7,5.8
76.9,44.7,5.7
77,44.5,5.7
77.1,44.5,5.4
77.2,44.6,5.7
77.3,44.7,5.7
77.4,44.5,5.6
77.5,44.5,5.6
77.6,44.6,5.4
77.7,44.9,5.2
77.8,44.7,5.5
77.9,44.8,5.5
78,44.8,5.4
78.1,44.5,5.6
78.2,44.6,5.4
78.3,44.8,5.4
78.4,44.6,5.6
78.5,44.6,5.8
78.6,44.4,5.8
78.7,44.8,5.6
78.8,44.5,5.8
78.9,44.6,6.0
79,45.4,6.7
79.1,45.6,8.1
79.2,46.5,8.7
79.3,47.1,10.3
79.4,46.4,11.7
79.5,46.5,12.5
79.6,46.5,14.0
79.7,46.5,15.5
79.8,46.2,16.4
79.9,46.2,17.5
80,45.6,19.0
80.1,45.6,20.4
80.2,46.3,21.3
80.3,46.1,22.8
80.4,46.3,24.2
80.5,46.2,25.7
80.6,46.5,27.0
80.7,46.7,28.2
80.8,47.0,29.2
80.9,46.9,30.2
81,46.8,31.7
81.1,46.5,33.1
81.2,46.5,34.5
81.3,46.4,35.4
81.4,46.2,36.8
81.5,46.1,38.5
81.6,46.5,39.7
81.7,46.3,40.8
81.8,46.6,42.1
81.9,46.4,43.4
82,46.1,43.9
82.1,45.9,44.0
82.2,45.9,44.2
82.3,45.3,44.2
82.4,44.9,44.7
82.5,44.8,44.7
82.6,44.0,45.3
82.7,43.4,46.0
82.8,42.3,45.8
82.9,40.7,46.3
83,39.9,47.0
83.1,38.9,47.2
83.2,38.1,47.1
83.3,36.5,47.4
83.4,35.0,47.1
83.5,34.3,46.8
83.6,32.5,47.1
83.7,31.6,47.2
83.8,30.5,47.2
83.9,29.1,47.2
84,27.9,46.8
84.1,26.4,46.7
84.2,24.7,46.4
84.3,23.4,46.6
84.4,22.4,46.4
84.5,21.0,46.1
84.6,19.8,45.5
84.7,18.9,44.6
84.8,17.6,44.8
84.9,16.3,44.1
85,15.1,43.5
85.1,13.8,43.5
85.2,12.7,43.5
85.3,11.5,44.1
85.4,10.3,43.7
85.5,9.2,43.9
85.6,7.4,44.4
85.7,6.4,44.5
85.8,5.2,45.2
85.9,4.5,45.9
86,3.2,46.5
86.1,3.1,45.9
86.2,3.2,46.3
86.3,2.9,46.6
86.4,3.4,46.2
86.5,3.2,46.4
86.6,3.3,46.1
86.7,3.3,46.2
86.8,3.1,46.5
86.9,3.3,46.4
87,3.5,47.2
87.1,4.0,48.0
87.2,4.8,48.3
87.3,5.4,49.2
87.4,6.7,49.1
87.5,7.4,48.9
87.6,8.9,48.8
87.7,10.4,49.1
87.8,11.9,48.5
87.9,12.8,48.9
88,14.2,48.9
88.1,15.0,48.5
88.2,16.6,49.1
88.3,17.6,49.1
88.4,19.0,48.2
88.5,20.0,48.1
88.6,21.7,47.9
88.7,22.9,48.5
88.8,23.9,48.3
88.9,25.2,47.7
89,26.9,47.8
89.1,27.7,48.0
89.2,29.3,48.2
89.3,30.5,48.4
89.4,31.8,48.0
89.5,33.4,47.9
89.6,34.3,47.6
89.7,35.3,47.3
89.8,36.8,46.7
89.9,38.3,46.4
90,39.6,46.1
