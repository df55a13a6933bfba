time,x,y
0,4.5,4.1
0.1,5.3,4.5
0.2,5.9,5.0
0.3,6.8,5.0
0.4,7.6,5.2
0.5,8.5,5.5
0.6,9.9,5.8
0.7,11.2,5.8
0.8,12.3,6.0
0.9,13.6,5.6
1,15.2,5.4
1.1,16.3,6.0
1.2,17.5,6.7
1.3,18.5,6.9
1.4,19.9,7.2
1.5,20.7,7.7
1.6,21.8,8.8
1.7,23.5,8.4
1.8,24.3,9.3
1.9,25.8,9.5
2,26.7,10.4
2.1,28.2,10.8
2.2,28.7,12.2
2.3,29.0,13.4
2.4,29.4,13.2
2.5,28.9,13.5
2.6,29.3,13.1
2.7,29.3,13.1
2.8,29.4,13.2
2.9,29.2,13.1
3,28.9,13.3
3.1,29.1,13.2
3.2,29.2,13.0
3.3,29.5,13.0
3.4,29.0,13.3
3.5,28.8,13.1
3.6,28.9,13.0
3.7,28.8,12.8
3.8,28.9,13.1
3.9,29.1,13.0
4,28.9,13.6
4.1,28.9,13.1
4.2,29.3,13.1
4.3,29.1,13.1
4.4,28.9,12.9
4.5,29.4,13.2
4.6,28.8,13.2
4.7,28.9,13.4
4.8,29.1,13.1
4.9,29.4,13.2
5,29.3,13.1
5.1,28.9,13.2
5.2,29.0,13.3
5.3,29.0,13.3
5.4,29.0,13.0
5.5,28.9,13.4
5.6,29.4,13.2
5.7,29.1,12.9
5.8,29.2,13.5
5.9,29.1,13.2
6,28.8,13.2
6.1,29.3,13.2
6.2,28.9,13.4
6.3,28.7,13.3
6.4,29.2,13.3
6.5,29.0,13.1
6.6,29.9,13.4
6.7,30.6,13.2
6.8,30.7,13.3
6.9,30.6,13.3
7,30.7,13.1
7.1,30.6,13.0
7.2,30.4,13.2
7.3,30.7,12.9
7.4,31.1,12.8
7.5,30.9,12.9
7.6,31.2,12.8
7.7,30.8,13.2
7.8,30.9,12.7
7.9,30.6,12.9
8,30.7,13.0
8.1,31.0,13.0
8.2,30.7,13.3
8.3,31.1,13.0
8.4,30.6,12.5
8.5,31.1,12.7
8.6,30.7,12.9
8.7,30.7,12.8
8.8,30.6,13.2
8.9,31.0,12.9
9,31.5,12.4
9.1,32.1,11.8
9.2,33.1,11.3
9.3,33.7,10.6
9.4,34.6,9.1
9.5,35.5,8.8
9.6,36.4,8.2
9.7,37.3,6.8
9.8,38.4,6.4
9.9,39.4,6.2
10,40.6,5.2
10.1,41.7,4.5
10.2,42.7,3.9
10.3,43.9,3.5
10.4,44.4,3.0
10.5,44.5,3.3
10.6,44.8,2.9
10.7,44.8,2.8
10.8,44.5,3.2
10.9,44.4,3.1
11,44.4,3.3
11.1,44.6,3.1
11.2,44.4,3.0
11.3,44.9,3.2
11.4,45.3,3.3
11.5,46.0,3.2
11.6,46.4,4.4
11.7,46.0,4.8
11.8,45.7,6.2
11.9,46.1,7.5
12,45.5,8.5
12.1,45.1,9.6
12.2,44.3,11.0
12.3,43.9,11.9
12.4,42.6,13.0
12.5,42.4,13.9
12.6,41.4,14.9
12.7,40.9,15.6
12.8,40.1,16.6
12.9,39.2,18.0
13,38.8,18.7
13.1,37.7,19.6
13.2,38.1,19.4
13.3,37.9,19.3
13.4,37.8,19.1
13.5,37.8,19.2
13.6,37.6,19.5
13.7,38.0,19.4
13.8,38.2,19.6
13.9,38.1,19.3
14,37.8,19.8
14.1,37.2,20.4
14.2,36.5,20.4
14.3,35.6,21.6
14.4,35.2,22.0
14.5,34.2,23.0
14.6,33.3,23.8
14.7,32.0,24.5
14.8,31.4,23.9
14.9,29.2,24.2
15,28.1,23.7
15.1,27.2,23.8
15.2,25.3,23.8
15.3,24.5,24.3
15.4,22.8,24.4
15.5,22.0,24.8
15.6,21.0,25.1
15.7,19.5,25.7
15.8,18.7,25.6
15.9,17.8,26.0
16,17.7,25.8
16.1,17.3,25.9
16.2,17.5,26.0
16.3,17.7,25.7
16.4,17.4,25.8
16.5,17.4,26.1
16.6,17.5,26.1
16.7,17.3,26.6
16.8,17.0,27.4
16.9,17.5,28.1
17,18.8,29.5
17.1,19.4,29.7
17.2,20.6,29.8
17.3,21.7,29.6
17.4,22.8,29.4
17.5,24.1,29.1
17.6,25.2,29.0
17.7,26.0,29.1
17.8,26.5,29.4
17.9,26.2,29.0
18,26.2,29.1
18.1,26.2,29.5
18.2,26.2,29.2
18.3,26.0,29.3
18.4,26.2,29.1
18.5,26.1,29.4
18.6,25.8,29.2
18.7,25.9,29.6
18.8,26.3,29.4
18.9,26.3,29.3
19,26.2,29.0
19.1,26.2,29.4
19.2,25.9,29.4
19.3,26.3,29.0
19.4,26.1,29.2
19.5,26.1,29.3
19.6,25.9,29.2
19.7,26.2,29.4
19.8,26.5,29.5
19.9,27.4,29.4
20,28.0,29.1
20.1,29.0,29.3
20.2,29.9,29.5
20.3,31.5,30.1
20.4,32.1,30.3
20.5,33.5,31.3
20.6,34.4,31.8
20.7,34.8,32.5
20.8,36.1,33.7
20.9,37.4,34.4
21,38.3,34.7
21.1,39.0,36.3
21.2,40.1,37.0
21.3,41.5,37.5
21.4,42.0,38.7
21.5,43.4,39.0
21.6,44.0,40.1
21.7,45.1,41.2
21.8,45.6,42.1
21.9,45.6,43.4
22,46.3,44.1
22.1,45.9,43.9
22.2,46.0,44.1
22.3,46.1,44.2
22.4,46.5,44.6
22.5,47.1,44.5
22.6,47.8,44.2
22.7,48.7,43.5
22.8,49.2,42.8
22.9,49.2,41.8
23,49.0,40.5
23.1,49.0,39.4
23.2,49.1,38.3
23.3,49.1,37.1
23.4,48.9,35.8
23.5,48.7,34.2
23.6,48.4,33.4
23.7,48.0,32.0
23.8,48.3,30.4
23.9,48.0,29.3
24,48.1,27.9
24.1,47.4,26.8
24.2,47.7,25.4
24.3,48.3,24.3
24.4,48.6,22.6
24.5,49.1,21.7
24.6,48.9,20.5
24.7,48.4,19.2
24.8,48.8,17.4
24.9,48.2,16.4
25,48.2,15.7
25.1,47.7,14.2
25.2,47.3,12.6
25.3,47.4,11.7
25.4,47.4,10.3
25.5,46.8,9.1
25.6,47.1,7.4
25.7,46.8,6.0
25.8,47.0,5.0
25.9,46.8,3.8
26,47.1,4.2
26.1,46.9,4.4
26.2,46.6,3.8
26.3,46.7,3.4
26.4,45.2,2.9
26.5,44.4,2.4
26.6,43.6,2.4
26.7,42.3,2.6
26.8,41.3,2.4
26.9,40.1,1.7
27,38.7,1.0
27.1,37.3,0.8
27.2,36.4,1.0
27.3,35.0,1.1
27.4,33.8,0.9
27.5,32.6,0.9
27.6,31.6,1.1
27.7,29.9,0.8
27.8,28.9,1.4
27.9,27.5,1.2
28,26.3,1.4
28.1,24.8,1.5
28.2,23.4,1.1
28.3,22.5,2.3
28.4,21.5,2.4
28.5,19.9,3.3
28.6,18.7,3.6
28.7,17.6,3.3
28.8,16.0,3.7
28.9,15.1,3.6
29,13.5,3.7
29.1,12.2,3.5
29.2,11.0,3.2
29.3,10.1,2.8
29.4,9.0,3.3
29.5,7.5,3.8
29.6,5.9,4.0
29.7,5.3,4.4
29.8,4.1,4.3
29.9,3.0,4.6
30,2.9,4.7
30.1,3.2,4.1
30.2,2.7,4.3
30.3,2.1,5.4
30.4,1.5,6.0
30.5,1.2,6.8
30.6,1.1,7.7
30.7,1.1,8.7
30.8,0.8,9.7
30.9,0.9,11.6
31,1.1,12.3
31.1,,
31.2,,
31.3,,
31.4,,
31.5,,
31.6,,
31.7,,
31.8,,
31.9,,
32,,
32.1,,
32.2,,
32.3,,
32.4,,
32.5,,
32.6,,
32.7,,
32.8,,
32.9,,
33,,
33.1,,
33.2,,
33.3,,
33.4,,
33.5,,
33.6,,
33.7,,
33.8,,
33.9,,
34,,
34.1,,
34.2,,
34.3,,
34.4,,
34.5,5.3,44.6
34.6,6.1,44.7
34.7,7.5,44.5
34.8,9.0,44.0
34.9,9.5,44.0
35,10.4,44.8
35.1,12.0,44.8
35.2,13.2,45.2
35.3,14.5,45.3
35.4,15.8,45.5
35.5,16.7,45.4
35.6,18.6,44.9
35.7,19.6,44.8
35.8,21.0,44.7
35.9,22.0,45.2
36,23.6,44.2
36.1,24.5,44.7
36.2,25.8,44.5
36.3,27.5,44.5
36.4,28.4,45.0
36.5,30.1,45.3
36.6,31.4,44.5
36.7,33.0,44.5
36.8,33.4,44.5
36.9,35.3,44.2
37,36.1,44.7
37.1,37.5,44.7
37.2,38.6,44.4
37.3,40.2,44.6
37.4,41.8,44.3
37.5,42.9,43.5
37.6,43.4,43.2
37.7,45.0,43.0
37.8,45.7,43.1
37.9,45.6,42.8
38,45.8,43.0
38.1,45.7,42.8
38.2,45.9,42.9
38.3,45.7,42.9
38.4,45.3,42.7
38.5,45.4,42.8
38.6,45.9,42.5
38.7,45.9,42.7
38.8,45.7,42.8
38.9,45.9,42.2
39,46.2,42.1
39.1,45.9,41.1
39.2,45.8,40.2
39.3,45.2,39.2
39.4,44.4,38.3
39.5,43.5,37.5
39.6,43.0,36.9
39.7,41.8,36.2
39.8,40.4,36.2
39.9,39.1,36.5
40,37.7,36.6
40.1,36.4,36.8
40.2,35.5,36.7
40.3,34.3,35.6
40.4,33.2,35.3
40.5,31.9,34.8
40.6,30.9,34.5
40.7,29.5,34.1
40.8,28.9,33.7
40.9,29.0,33.2
41,28.8,33.5
41.1,28.6,33.5
41.2,28.9,33.8
41.3,28.8,33.8
41.4,28.9,33.4
41.5,28.9,33.4
41.6,28.8,33.6
41.7,29.0,33.5
41.8,28.5,33.7
41.9,28.8,33.4
42,28.6,33.6
42.1,28.8,33.6
42.2,28.7,33.8
42.3,28.7,33.6
42.4,28.8,33.7
42.5,28.6,33.4
42.6,28.7,33.3
42.7,28.6,33.2
42.8,29.1,33.1
42.9,28.7,32.9
43,29.1,32.8
43.1,28.8,32.9
43.2,29.2,32.8
43.3,29.0,33.4
43.4,29.1,33.0
43.5,29.2,33.0
43.6,29.1,33.3
43.7,28.8,33.3
43.8,28.9,33.0
43.9,28.6,32.9
44,28.7,33.0
44.1,29.0,32.4
44.2,29.6,32.0
44.3,30.2,31.3
44.4,30.8,30.3
44.5,30.3,29.7
44.6,30.3,28.4
44.7,29.9,27.1
44.8,30.2,25.9
44.9,30.3,24.7
45,30.7,23.5
45.1,31.1,22.2
45.2,31.5,21.3
45.3,32.3,19.8
45.4,32.6,18.8
45.5,33.6,18.0
45.6,33.0,17.4
45.7,32.9,16.9
45.8,33.3,17.5
45.9,32.6,16.7
46,32.7,17.0
46.1,32.3,16.3
46.2,32.3,15.8
46.3,32.1,15.7
46.4,32.1,14.9
46.5,32.4,13.5
46.6,33.2,12.3
46.7,34.0,11.7
46.8,34.3,10.5
46.9,35.2,9.7
47,35.3,9.6
47.1,34.9,9.7
47.2,34.8,10.1
47.3,34.9,9.7
47.4,34.8,10.0
47.5,35.1,9.7
47.6,34.6,9.7
47.7,35.1,10.0
47.8,35.0,9.4
47.9,35.1,9.9
48,35.2,9.6
48.1,34.8,9.8
48.2,35.1,9.4
48.3,34.7,9.7
48.4,35.1,10.0
48.5,35.2,9.5
48.6,35.2,10.0
48.7,34.9,9.6
48.8,34.5,8.8
48.9,34.0,8.5
49,33.2,8.8
49.1,31.4,8.8
49.2,30.7,8.9
49.3,29.2,9.5
49.4,28.6,9.9
49.5,27.2,10.8
49.6,26.3,11.4
49.7,25.6,12.2
49.8,24.5,12.8
49.9,22.8,13.1
50,21.6,13.6
50.1,21.0,14.5
50.2,19.6,15.3
50.3,18.5,15.7
50.4,18.0,16.3
50.5,16.6,16.6
50.6,15.8,17.4
50.7,16.2,17.7
50.8,15.8,17.6
50.9,15.5,17.6
51,15.9,17.3
51.1,16.0,17.3
51.2,15.9,17.5
51.3,16.0,17.8
51.4,16.1,17.8
51.5,15.9,17.4
51.6,15.9,17.3
51.7,15.9,17.5
51.8,16.2,18.1
51.9,17.1,18.6
52,18.1,19.2
52.1,19.0,18.9
52.2,20.3,19.0
52.3,21.2,19.1
52.4,22.7,18.5
52.5,23.6,18.1
52.6,25.0,18.4
52.7,26.4,18.3
52.8,27.3,17.8
52.9,28.6,17.5
53,29.4,17.0
53.1,29.2,16.8
53.2,29.2,16.8
53.3,29.2,16.9
53.4,29.5,16.9
53.5,29.6,16.6
53.6,29.1,17.1
53.7,29.6,16.6
53.8,29.4,16.6
53.9,29.8,17.1
54,30.0,17.5
54.1,30.8,18.0
54.2,30.1,19.4
54.3,30.2,20.1
54.4,29.6,21.2
54.5,29.1,22.0
54.6,28.1,22.9
54.7,27.0,23.8
54.8,25.9,24.8
54.9,24.8,25.1
55,23.6,25.7
55.1,22.4,25.8
55.2,21.1,26.1
55.3,19.9,26.6
55.4,18.9,27.1
55.5,17.8,28.3
55.6,16.7,28.4
55.7,16.0,29.0
55.8,15.9,28.8
55.9,16.0,28.9
56,16.2,28.8
56.1,16.2,29.3
56.2,15.1,29.8
56.3,14.7,29.7
56.4,13.4,30.2
56.5,12.9,31.1
56.6,12.2,31.8
56.7,11.5,33.0
56.8,10.4,33.8
56.9,10.1,34.6
57,9.1,36.2
57.1,9.0,37.5
57.2,8.0,38.4
57.3,7.9,39.5
57.4,7.5,40.8
57.5,7.3,41.9
57.6,6.8,43.4
57.7,7.1,44.8
57.8,6.1,45.8
57.9,5.6,46.1
58,5.4,46.7
58.1,5.7,46.1
58.2,5.6,46.7
58.3,4.8,46.3
58.4,5.1,46.4
58.5,5.5,46.5
58.6,5.4,46.8
58.7,5.7,46.4
58.8,5.8,46.6
58.9,5.5,46.4
59,5.4,46.0
59.1,5.5,46.5
59.2,5.8,46.4
59.3,5.2,46.5
59.4,5.2,46.6
59.5,5.5,45.9
59.6,5.4,46.5
59.7,5.8,46.7
59.8,5.8,46.2
59.9,5.6,46.4
60,5.4,46.4
60.1,,
60.2,,
60.3,5.6,46.6
60.4,5.4,46.3
60.5,5.6,46.4
60.6,5.3,46.3
60.7,5.8,46.5
60.8,5.3,46.9
60.9,5.7,46.4
61,5.2,46.0
61.1,5.8,46.3
61.2,5.6,46.6
61.3,5.6,46.3
61.4,5.4,46.7
61.5,5.4,46.2
61.6,5.6,46.2
61.7,4.9,46.6
61.8,4.5,46.9
61.9,3.7,46.6
62,3.4,45.1
62.1,3.0,44.5
62.2,3.1,43.2
62.3,2.9,42.2
62.4,2.9,40.7
62.5,2.8,39.3
62.6,3.0,38.1
62.7,3.4,37.1
62.8,3.2,35.6
62.9,2.5,34.5
63,2.5,33.5
63.1,2.2,32.2
63.2,2.3,30.8
63.3,2.5,29.6
63.4,2.0,28.0
63.5,1.9,27.0
63.6,2.1,25.7
63.7,1.5,24.7
63.8,1.4,23.1
63.9,1.9,21.6
64,2.3,20.8
64.1,2.3,18.9
64.2,3.0,18.0
64.3,3.0,16.6
64.4,2.9,15.6
64.5,2.7,13.7
64.6,2.9,12.6
64.7,2.8,11.1
64.8,2.6,10.1
64.9,2.5,8.9
65,2.5,7.4
65.1,2.8,6.8
65.2,3.0,5.1
65.3,2.9,4.2
65.4,3.3,4.6
65.5,3.4,3.7
65.6,3.1,4.1
65.7,3.1,4.5
65.8,3.1,4.6
65.9,2.7,4.1
66,3.0,4.4
66.1,3.3,4.1
66.2,2.9,4.4
66.3,2.8,4.4
66.4,2.9,4.2
66.5,3.5,4.2
66.6,3.1,4.1
66.7,3.2,4.6
66.8,3.2,4.0
66.9,3.1,4.6
67,2.9,4.2
67.1,2.9,4.1
67.2,2.9,4.0
67.3,3.2,4.2
67.4,2.6,4.1
67.5,2.9,4.0
67.6,3.1,4.2
67.7,3.1,4.0
67.8,2.9,4.2
67.9,3.0,4.2
68,2.9,4.2
68.1,3.4,4.1
68.2,2.7,4.3
68.3,2.9,4.4
68.4,3.3,4.6
68.5,3.1,3.9
68.6,3.4,4.4
68.7,3.3,4.3
68.8,3.0,4.3
68.9,2.7,4.5
69,2.9,4.1
69.1,3.1,4.1
69.2,3.2,4.1
69.3,3.5,4.5
69.4,3.2,4.3
69.5,3.1,4.2
69.6,2.7,4.2
69.7,2.9,4.2
69.8,3.1,3.9
69.9,2.8,4.1
70,3.0,4.4
70.1,3.6,4.2
70.2,3.2,4.3
70.3,3.1,4.6
70.4,3.1,4.4
70.5,3.1,4.1
70.6,3.3,4.2
70.7,3.4,4.0
70.8,3.2,4.6
70.9,2.9,4.3
71,3.4,4.3
71.1,2.9,4.2
71.2,3.1,4.1
71.3,3.0,4.3
71.4,2.8,4.6
71.5,3.0,4.3
71.6,3.1,4.5
71.7,3.0,4.7
71.8,3.4,4.4
71.9,3.1,3.9
72,4.1,4.2
72.1,4.8,4.4
72.2,5.9,4.5
72.3,6.4,5.2
72.4,7.4,6.0
72.5,8.2,6.9
72.6,8.7,8.1
72.7,8.4,9.4
72.8,8.7,10.6
72.9,8.3,12.1
73,7.7,13.2
73.1,7.9,14.1
73.2,7.8,15.9
73.3,6.8,16.7
73.4,6.0,17.2
73.5,5.5,18.8
73.6,5.2,20.3
73.7,4.4,21.4
73.8,4.4,22.6
73.9,4.1,23.7
74,4.2,24.8
74.1,4.3,26.2
74.2,4.8,27.9
74.3,4.9,28.8
74.4,4.1,30.1
74.5,4.2,31.4
74.6,3.8,32.3
74.7,4.8,33.7
74.8,4.8,35.1
74.9,5.5,36.1
75,5.8,37.7
75.1,5.8,38.9
75.2,6.0,39.9
75.3,6.0,41.7
75.4,5.3,42.9
75.5,5.2,43.7
75.6,5.3,45.1
75.7,4.8,46.2
75.8,4.7,46.2
75.9,5.2,46.3
76,5.1,46.4
76.1,4.7,46.3
76.2,4.9,46.4
76.3,5.1,45.9
76.4,5.0,46.1
76.5,5.3,46.1
76.6,4.9,46.2
76.7,4.9,46.1
76.8,4.9,46.4
76.9,5.0,46.0
77,4.9,45.9
77.1,5.3,46.3
77.2,4.9,46.7
77.3,5.0,46.1
77.4,5.0,46.4
77.5,5.3,46.3
77.6,5.2,46.1
77.7,4.8,45.9
77.8,4.6,46.3
77.9,4.7,46.1
78,4.9,46.0
78.1,4.8,46.0
78.2,4.9,46.2
78.3,4.8,46.1
78.4,4.4,46.4
78.5,5.2,46.6
78.6,5.3,47.4
78.7,6.5,47.7
78.8,7.5,48.2
78.9,8.0,48.4
79,9.2,48.5
79.1,10.5,48.5
79.2,11.9,48.4
79.3,13.1,48.4
79.4,14.1,48.0
79.5,15.4,47.6
79.6,16.4,47.8
79.7,18.2,48.3
79.8,19.2,48.1
79.9,20.5,48.0
80,21.6,47.6
80.1,22.9,47.7
80.2,23.9,47.5
80.3,25.7,47.5
80.4,27.2,47.7
80.5,28.6,47.8
80.6,29.6,47.7
80.7,30.8,47.2
80.8,31.9,47.7
80.9,33.4,47.3
81,34.7,46.8
81.1,35.9,46.6
81.2,37.2,47.2
81.3,38.6,47.3
81.4,39.6,46.5
81.5,41.2,46.8
81.6,42.4,46.4
81.7,43.5,45.8
81.8,45.0,46.1
81.9,46.1,45.8
82,46.9,45.9
82.1,47.0,46.0
82.2,47.2,46.1
82.3,46.9,45.7
82.4,47.0,46.3
82.5,46.9,47.1
82.6,46.0,47.8
82.7,45.7,48.3
82.8,44.9,48.8
82.9,43.6,49.0
83,42.4,48.6
83.1,41.3,48.6
83.2,39.8,48.8
83.3,38.6,48.6
83.4,37.4,48.7
83.5,36.1,49.0
83.6,34.9,48.6
83.7,33.7,49.3
83.8,32.2,49.2
83.9,30.9,48.9
84,29.7,49.3
84.1,28.2,48.7
84.2,27.1,48.9
84.3,25.6,48.5
84.4,24.7,48.0
84.5,23.6,47.3
84.6,22.6,47.0
84.7,21.5,46.2
84.8,20.0,45.8
84.9,18.8,45.8
85,17.9,45.0
85.1,16.1,45.1
85.2,14.7,45.0
85.3,13.7,44.1
85.4,12.5,43.7
85.5,11.1,43.5
85.6,10.1,43.8
85.7,8.6,43.8
85.8,7.2,43.7
85.9,6.4,43.5
86,5.0,43.9
86.1,5.5,43.7
86.2,5.3,44.0
86.3,5.0,43.9
86.4,5.4,43.5
86.5,5.1,43.5
86.6,5.3,43.8
86.7,4.9,43.5
86.8,5.3,43.5
86.9,5.0,43.9
87,4.8,43.7
87.1,4.8,44.1
87.2,5.2,43.6
87.3,4.8,43.7
87.4,5.2,44.1
87.5,5.1,44.0
87.6,4.9,45.0
87.7,5.4,45.7
87.8,5.8,46.2
87.9,6.7,46.5
88,8.0,47.1
88.1,9.5,47.5
88.2,10.5,47.5
88.3,11.6,47.5
88.4,12.8,47.3
88.5,14.0,47.1
88.6,15.4,46.8
88.7,16.5,46.8
88.8,17.9,46.4
88.9,19.0,46.0
89,20.4,46.1
89.1,21.2,46.3
89.2,22.7,47.2
89.3,24.1,47.1
89.4,25.3,47.0
89.5,26.7,47.4
89.6,27.7,47.7
89.7,28.8,48.3
89.8,30.4,48.5
89.9,31.0,49.0
90,32.5,48.8
