time,x,y
0,179,81
0.1,182,84
0.2,185,86
0.3,193,95
0.4,200,99
0.5,203,104
0.6,216,107
0.7,222,116
0.8,230,120
0.9,234,127
1,242,135
1.1,253,141
1.2,262,146
1.3,269,152
1.4,280,157
1.5,289,161
1.6,293,162
1.7,307,164
1.8,316,166
1.9,325,165
2,338,170
2.1,347,173
2.2,359,173
2.3,367,174
2.4,374,173
2.5,387,177
2.6,395,182
2.7,406,184
2.8,416,186
2.9,425,191
3,433,194
3.1,434,201
3.2,438,203
3.3,435,200
3.4,434,204
3.5,440,202
3.6,437,205
3.7,441,203
3.8,438,197
3.9,436,201
4,439,201
4.1,439,203
4.2,435,201
4.3,437,202
4.4,436,200
4.5,438,203
4.6,437,199
4.7,435,201
4.8,436,202
4.9,437,203
5,439,203
5.1,437,199
5.2,438,202
5.3,436,201
5.4,440,201
5.5,434,201
5.6,437,202
5.7,434,200
5.8,437,201
5.9,435,199
6,437,198
6.1,438,201
6.2,436,203
6.3,438,201
6.4,440,201
6.5,435,201
6.6,440,201
6.7,436,204
6.8,437,203
6.9,440,201
7,436,202
7.1,435,199
7.2,436,198
7.3,437,198
7.4,436,200
7.5,435,202
7.6,434,200
7.7,437,202
7.8,437,200
7.9,436,202
8,438,200
8.1,436,204
8.2,436,201
8.3,438,201
8.4,434,204
8.5,438,199
8.6,436,204
8.7,435,199
8.8,435,203
8.9,438,200
9,436,199
9.1,440,202
9.2,437,201
9.3,435,199
9.4,438,202
9.5,440,199
9.6,438,201
9.7,435,199
9.8,436,200
9.9,440,203
10,439,200
10.1,435,203
10.2,438,199
10.3,436,200
10.4,436,203
10.5,436,203
10.6,438,203
10.7,436,202
10.8,437,203
10.9,434,202
11,438,203
11.1,439,205
11.2,437,205
11.3,436,206
11.4,441,212
11.5,432,218
11.6,428,227
11.7,421,228
11.8,409,237
11.9,406,246
12,406,253
12.1,,
12.2,,
12.3,,
12.4,,
12.5,,
12.6,,
12.7,,
12.8,,
12.9,,
13,,
13.1,,
13.2,,
13.3,,
13.4,,
13.5,,
13.6,,
13.7,,
13.8,,
13.9,,
14,,
14.1,,
14.2,,
14.3,,
14.4,,
14.5,,
14.6,,
14.7,,
14.8,,
14.9,,
15,,
15.1,,
15.2,,
15.3,,
15.4,,
15.5,,
15.6,,
15.7,,
15.8,,
15.9,,
16,388,238
16.1,389,228
16.2,399,228
16.3,406,230
16.4,419,231
16.5,424,228
16.6,433,225
16.7,443,219
16.8,442,210
16.9,445,211
17,446,213
17.1,447,211
17.2,445,209
17.3,447,211
17.4,448,210
17.5,445,211
17.6,448,211
17.7,445,212
17.8,443,212
17.9,444,208
18,446,210
18.1,448,213
18.2,447,208
18.3,446,210
18.4,442,213
18.5,443,209
18.6,445,210
18.7,448,206
18.8,451,204
18.9,454,198
19,458,193
19.1,467,187
19.2,474,183
19.3,473,173
19.4,482,165
19.5,482,156
19.6,485,151
19.7,483,146
19.8,487,146
19.9,484,151
20,490,148
20.1,489,149
20.2,494,148
20.3,497,154
20.4,503,158
20.5,510,167
20.6,514,175
20.7,518,180
20.8,518,188
20.9,513,198
21,515,210
21.1,512,214
21.2,508,229
21.3,508,238
21.4,508,249
21.5,502,257
21.6,502,269
21.7,502,276
21.8,501,289
21.9,497,296
22,497,309
22.1,494,320
22.2,492,325
22.3,491,339
22.4,488,346
22.5,482,358
22.6,481,368
22.7,475,376
22.8,471,387
22.9,465,396
23,461,405
23.1,461,413
23.2,459,426
23.3,454,436
23.4,450,446
23.5,452,452
23.6,445,458
23.7,443,459
23.8,444,459
23.9,444,458
24,444,459
24.1,446,459
24.2,444,457
24.3,445,460
24.4,446,457
24.5,445,458
24.6,443,461
24.7,445,457
24.8,445,456
24.9,444,457
25,444,457
25.1,440,457
25.2,445,456
25.3,439,457
25.4,437,457
25.5,433,456
25.6,428,449
25.7,420,442
25.8,419,434
25.9,418,425
26,418,414
26.1,420,404
26.2,424,396
26.3,428,384
26.4,425,376
26.5,423,364
26.6,424,356
26.7,421,343
26.8,423,337
26.9,425,325
27,420,315
27.1,425,302
27.2,429,294
27.3,431,286
27.4,437,277
27.5,439,265
27.6,442,260
27.7,448,248
27.8,450,240
27.9,455,224
28,461,220
28.1,467,209
28.2,472,204
28.3,473,196
28.4,482,183
28.5,483,175
28.6,485,161
28.7,486,154
28.8,493,144
28.9,496,138
29,496,132
29.1,497,130
29.2,501,128
29.3,499,131
29.4,501,131
29.5,501,133
29.6,500,133
29.7,497,130
29.8,500,131
29.9,497,131
30,500,130
30.1,498,129
30.2,499,131
30.3,499,131
30.4,500,131
30.5,498,132
30.6,498,129
30.7,499,131
30.8,499,128
30.9,498,130
31,499,132
31.1,500,131
31.2,505,129
31.3,506,128
31.4,513,132
31.5,523,133
31.6,524,143
31.7,528,148
31.8,523,157
31.9,524,164
32,520,178
32.1,517,186
32.2,518,193
32.3,514,205
32.4,509,213
32.5,509,228
32.6,509,235
32.7,508,245
32.8,504,256
32.9,504,266
33,501,277
33.1,501,285
33.2,499,294
33.3,494,302
33.4,490,315
33.5,489,326
33.6,485,335
33.7,485,344
33.8,482,355
33.9,479,364
34,478,373
34.1,478,386
34.2,474,396
34.3,469,404
34.4,467,415
34.5,465,425
34.6,457,433
34.7,452,443
34.8,448,447
34.9,443,453
35,444,453
35.1,441,454
35.2,442,452
35.3,440,452
35.4,441,450
35.5,442,452
35.6,443,450
35.7,439,453
35.8,445,452
35.9,443,452
36,443,449
36.1,441,451
36.2,442,451
36.3,442,449
36.4,443,451
36.5,443,451
36.6,443,454
36.7,442,451
36.8,443,452
36.9,443,450
37,443,451
37.1,441,452
37.2,440,455
37.3,435,453
37.4,425,450
37.5,421,450
37.6,411,443
37.7,407,436
37.8,404,426
37.9,403,419
38,406,407
38.1,401,399
38.2,400,387
38.3,399,378
38.4,391,369
38.5,394,360
38.6,393,349
38.7,392,340
38.8,392,327
38.9,391,315
39,391,307
39.1,391,297
39.2,391,287
39.3,390,277
39.4,394,264
39.5,396,254
39.6,395,245
39.7,391,236
39.8,391,229
39.9,386,222
40,381,216
40.1,376,203
40.2,373,197
40.3,377,189
40.4,376,181
40.5,380,175
40.6,391,169
40.7,396,162
40.8,403,160
40.9,414,161
41,423,158
41.1,434,160
41.2,447,161
41.3,453,164
41.4,462,166
41.5,477,170
41.6,484,170
41.7,492,170
41.8,501,167
41.9,515,163
42,518,158
42.1,513,157
42.2,518,159
42.3,518,159
42.4,519,160
42.5,515,154
42.6,517,157
42.7,516,157
42.8,516,158
42.9,519,158
43,516,160
43.1,514,160
43.2,516,156
43.3,516,157
43.4,514,156
43.5,516,158
43.6,516,158
43.7,515,157
43.8,518,160
43.9,516,160
44,517,160
44.1,514,157
44.2,517,158
44.3,517,159
44.4,518,155
44.5,514,156
44.6,510,150
44.7,508,148
44.8,497,147
44.9,489,144
45,482,147
45.1,471,150
45.2,466,157
45.3,458,166
45.4,448,170
45.5,436,173
45.6,430,176
45.7,423,185
45.8,418,187
45.9,416,188
46,409,184
46.1,404,185
46.2,392,186
46.3,384,191
46.4,378,198
46.5,379,212
46.6,377,220
46.7,380,227
46.8,376,225
46.9,377,226
47,376,226
47.1,378,225
47.2,377,225
47.3,378,225
47.4,374,227
47.5,378,225
47.6,376,227
47.7,377,227
47.8,376,226
47.9,378,228
48,379,226
48.1,379,227
48.2,382,228
48.3,390,232
48.4,399,231
48.5,408,233
48.6,416,223
48.7,422,221
48.8,434,219
48.9,439,209
49,447,202
49.1,450,194
49.2,454,183
49.3,459,176
49.4,465,169
49.5,469,159
49.6,478,154
49.7,487,144
49.8,494,143
49.9,502,137
50,510,132
50.1,507,131
50.2,509,133
50.3,509,132
50.4,509,133
50.5,506,129
50.6,509,133
50.7,506,134
50.8,508,132
50.9,509,133
51,514,129
51.1,508,132
51.2,512,133
51.3,507,130
51.4,514,130
51.5,513,133
51.6,508,133
51.7,510,132
51.8,510,132
51.9,509,123
52,504,118
52.1,495,114
52.2,489,115
52.3,481,116
52.4,469,121
52.5,462,124
52.6,452,129
52.7,448,134
52.8,435,137
52.9,424,143
53,420,145
53.1,414,156
53.2,408,159
53.3,403,160
53.4,409,162
53.5,407,160
53.6,409,165
53.7,408,160
53.8,409,161
53.9,409,159
54,406,165
54.1,405,168
54.2,406,179
54.3,404,180
54.4,406,180
54.5,409,186
54.6,413,185
54.7,419,187
54.8,426,197
54.9,430,209
55,424,215
55.1,426,224
55.2,424,226
55.3,422,226
55.4,425,224
55.5,421,224
55.6,425,225
55.7,424,223
55.8,425,224
55.9,424,223
56,429,227
56.1,431,228
56.2,438,223
56.3,445,222
56.4,452,216
56.5,458,213
56.6,460,205
56.7,466,196
56.8,470,186
56.9,474,176
57,475,165
57.1,484,159
57.2,483,152
57.3,492,144
57.4,488,142
57.5,487,143
57.6,491,143
57.7,488,142
57.8,491,144
57.9,488,142
58,490,144
58.1,490,140
58.2,491,146
58.3,487,145
58.4,494,142
58.5,492,144
58.6,490,143
58.7,488,142
58.8,486,137
58.9,481,133
59,474,125
59.1,466,124
59.2,456,122
59.3,448,120
59.4,436,120
59.5,429,113
59.6,420,112
59.7,412,104
59.8,402,99
59.9,394,97
60,383,91
60.1,375,89
60.2,365,88
60.3,360,85
60.4,343,87
60.5,338,83
60.6,328,82
60.7,314,77
60.8,304,75
60.9,295,78
61,285,75
61.1,275,73
61.2,263,69
61.3,257,68
61.4,245,66
61.5,233,64
61.6,226,62
61.7,213,61
61.8,203,61
61.9,194,64
62,183,68
62.1,178,66
62.2,175,65
62.3,176,65
62.4,179,63
62.5,176,63
62.6,177,66
62.7,177,65
62.8,179,66
62.9,175,65
63,180,66
63.1,177,67
63.2,179,66
63.3,178,65
63.4,179,67
63.5,178,66
63.6,176,64
63.7,177,66
63.8,178,66
63.9,178,67
64,178,63
64.1,175,64
64.2,178,66
64.3,178,66
64.4,178,68
64.5,180,66
64.6,176,67
64.7,178,63
64.8,179,67
64.9,180,67
65,177,66
65.1,174,73
65.2,170,78
65.3,164,88
65.4,167,92
65.5,171,102
65.6,176,112
65.7,179,118
65.8,184,125
65.9,188,137
66,195,143
66.1,206,146
66.2,213,156
66.3,221,164
66.4,228,166
66.5,239,173
66.6,243,182
66.7,250,193
66.8,256,197
66.9,261,207
67,267,216
67.1,274,223
67.2,281,229
67.3,291,237
67.4,298,242
67.5,306,247
67.6,314,255
67.7,323,263
67.8,326,268
67.9,330,268
68,327,268
68.1,325,266
68.2,325,267
68.3,324,267
68.4,326,267
68.5,327,266
68.6,326,266
68.7,327,267
68.8,326,267
68.9,329,267
69,328,266
69.1,327,266
69.2,324,267
69.3,326,267
69.4,326,270
69.5,327,267
69.6,327,266
69.7,326,266
69.8,326,271
69.9,330,267
70,326,267
70.1,327,265
70.2,328,267
70.3,334,266
70.4,341,260
70.5,347,259
70.6,353,252
70.7,354,245
70.8,361,236
70.9,357,226
71,367,216
71.1,364,206
71.2,369,197
71.3,371,188
71.4,376,182
71.5,379,171
71.6,378,172
71.7,377,173
71.8,378,172
71.9,377,172
72,375,173
72.1,378,171
72.2,377,173
72.3,380,174
72.4,377,170
72.5,377,173
72.6,378,172
72.7,376,172
72.8,375,173
72.9,379,169
73,379,177
73.1,379,171
73.2,376,167
73.3,372,166
73.4,366,165
73.5,357,166
73.6,346,170
73.7,339,171
73.8,334,178
73.9,325,187
74,319,190
74.1,312,197
74.2,304,203
74.3,296,213
74.4,296,221
74.5,296,233
74.6,293,241
74.7,293,253
74.8,291,263
74.9,290,274
75,288,280
75.1,291,289
75.2,290,289
75.3,287,289
75.4,286,291
75.5,288,289
75.6,290,290
75.7,289,290
75.8,288,290
75.9,286,292
76,289,289
76.1,290,290
76.2,290,289
76.3,286,294
76.4,288,288
76.5,289,288
76.6,291,288
76.7,288,292
76.8,290,290
76.9,286,291
77,288,290
77.1,287,289
77.2,288,291
77.3,287,289
77.4,289,291
77.5,287,288
77.6,289,290
77.7,291,294
77.8,293,297
77.9,296,296
78,309,297
78.1,316,297
78.2,326,300
78.3,334,297
78.4,342,288
78.5,351,283
78.6,362,280
78.7,368,275
78.8,379,273
78.9,383,265
79,392,257
79.1,398,252
79.2,404,245
79.3,404,246
79.4,404,244
79.5,404,245
79.6,401,245
79.7,406,245
79.8,404,246
79.9,403,244
80,401,244
80.1,404,244
80.2,405,243
80.3,404,244
80.4,400,243
80.5,402,245
80.6,403,245
80.7,403,245
80.8,401,241
80.9,407,237
81,410,231
81.1,414,227
81.2,421,219
81.3,427,213
81.4,436,209
81.5,442,198
81.6,448,196
81.7,455,188
81.8,462,177
81.9,467,170
82,480,164
82.1,486,158
82.2,492,152
82.3,492,153
82.4,492,153
82.5,489,156
82.6,493,153
82.7,497,154
82.8,489,153
82.9,493,150
83,492,151
83.1,491,153
83.2,489,153
83.3,487,152
83.4,489,151
83.5,495,154
83.6,492,153
83.7,492,156
83.8,491,152
83.9,492,151
84,492,156
84.1,491,153
84.2,491,155
84.3,487,154
84.4,490,152
84.5,492,154
84.6,490,153
84.7,493,146
84.8,492,146
84.9,487,142
85,482,132
85.1,472,129
85.2,468,123
85.3,454,127
85.4,447,121
85.5,436,123
85.6,428,122
85.7,416,123
85.8,407,121
85.9,395,119
86,387,120
86.1,376,125
86.2,366,119
86.3,359,120
86.4,347,119
86.5,336,117
86.6,327,114
86.7,314,110
86.8,307,106
86.9,302,97
87,291,92
87.1,283,87
87.2,274,84
87.3,262,82
87.4,253,80
87.5,242,79
87.6,232,72
87.7,222,70
87.8,211,71
87.9,202,65
88,191,60
88.1,182,62
88.2,175,62
88.3,176,61
88.4,176,64
88.5,174,60
88.6,177,61
88.7,175,60
88.8,175,61
88.9,172,61
89,177,60
89.1,178,62
89.2,175,61
89.3,169,64
89.4,164,72
89.5,166,77
89.6,162,88
89.7,155,95
89.8,151,105
89.9,151,112
90,150,122
