0 step 1 10 36
1 run 1 5 6
2 read 0 0 0
3 write 1 13 9
4 step 1 5 8
5 run 1 7 12
6 read 1 8 13
7 write 1 18 8
8 step 1 5 6
9 run 1 10 13
10 read 1 8 13
11 write 1 22 8
12 step 1 5 8
13 run 1 10 12
14 read 1 8 12
15 write 1 26 8
16 step 1 5 6
17 run 1 10 13
18 read 1 8 14
19 write 1 30 8
20 step 1 5 9
21 run 1 10 12
22 read 1 8 13
23 write 1 34 8
24 step 1 5 6
25 run 1 11 13
26 read 1 8 13
27 write 1 38 8
28 step 1 5 8
29 run 1 11 12
30 read 1 8 13
31 write 1 43 8
32 step 1 5 6
33 run 1 10 13
34 read 1 8 13
35 write 1 47 8
36 step 1 5 8
37 run 1 10 13
38 read 1 8 13
39 write 1 51 8
40 step 1 5 6
41 run 1 10 13
42 read 1 8 12
43 write 1 55 8
44 step 1 5 8
45 run 1 10 13
46 read 1 8 13
47 write 1 59 8
48 step 1 5 6
49 run 1 10 13
50 read 1 8 13
51 write 1 63 8
52 step 1 5 8
53 run 1 10 13
54 read 1 8 13
55 write 1 68 8
56 step 1 5 6
57 run 1 10 13
58 read 1 8 13
59 write 1 71 8
60 step 1 5 8
61 run 1 10 13
62 read 1 8 13
63 write 1 75 8
64 step 1 5 6
65 run 1 10 14
66 read 1 8 14
67 write 1 79 9
68 step 1 5 8
69 run 1 10 13
70 read 1 8 14
71 write 1 83 9
72 step 1 5 6
73 run 1 10 14
74 read 1 8 14
75 write 1 87 9
76 step 1 5 8
77 run 1 10 13
78 read 1 8 13
79 write 1 91 9
80 step 1 5 6
81 run 1 10 14
82 read 1 8 14
83 write 1 96 9
84 step 1 5 8
85 run 1 10 13
86 read 1 8 14
87 write 1 99 9
88 step 1 5 6
89 run 1 10 14
90 read 1 8 14
91 write 1 103 9
92 step 1 5 8
93 run 1 10 13
94 read 1 8 14
95 write 1 107 9
96 step 1 5 6
97 run 1 10 14
98 read 1 8 14
99 write 1 111 9
100 step 1 5 8
101 run 1 10 13
102 read 1 8 14
103 write 1 115 9
104 step 1 5 6
105 run 1 10 14
106 read 1 8 14
107 write 1 120 9
108 step 1 5 8
109 run 1 10 13
110 read 1 8 14
111 write 1 123 9
112 step 1 5 6
113 run 1 10 14
114 read 1 8 14
115 write 1 127 9
116 step 1 5 8
117 run 1 10 13
118 read 1 8 14
119 write 1 131 9
120 step 1 5 6
121 run 1 10 14
122 read 1 8 14
123 write 1 136 9
124 step 1 5 8
125 run 1 10 13
126 read 1 8 14
127 write 1 140 9
128 step 1 5 6
129 run 1 10 14
130 read 1 8 15
131 write 1 144 9
132 step 1 5 8
133 run 1 10 13
134 read 1 8 15
135 write 1 149 9
136 step 1 5 6
137 run 1 10 15
138 read 1 8 14
139 write 1 153 9
140 step 1 5 8
141 run 1 10 13
142 read 1 8 14
143 write 1 157 9
144 step 1 5 6
145 run 1 10 14
146 read 1 8 14
147 write 1 160 9
148 step 1 5 8
149 run 1 10 13
150 read 1 8 14
151 write 1 164 9
152 step 1 5 6
153 run 1 10 14
154 read 1 8 15
155 write 1 168 9
156 step 1 5 8
157 run 1 10 13
158 read 1 8 15
159 write 1 173 9
160 step 1 5 6
161 run 1 10 14
162 read 1 8 15
163 write 1 176 9
164 step 1 5 8
165 run 1 10 13
166 read 1 8 14
167 write 1 180 9
168 step 1 5 6
169 run 1 10 15
170 read 1 8 14
171 write 1 184 9
172 step 1 5 8
173 run 1 10 13
174 read 1 8 14
175 write 1 189 9
176 step 1 5 6
177 run 1 10 14
178 read 1 8 15
179 write 1 192 9
180 step 1 5 8
181 run 1 10 14
182 read 1 8 15
183 write 1 196 9
184 step 1 5 6
185 run 1 10 14
186 read 1 8 15
187 write 1 200 9
188 step 1 5 8
189 run 1 10 13
190 read 1 9 15
191 write 1 204 9
192 step 1 5 6
193 run 1 10 14
194 read 1 8 15
195 write 1 209 9
196 step 1 5 8
197 run 1 10 13
198 read 1 8 15
199 write 1 213 9
200 step 1 5 6
201 run 1 10 14
202 read 1 8 15
203 write 1 216 9
204 step 1 5 8
205 run 1 10 13
206 read 1 8 15
207 write 1 221 9
208 step 1 5 6
209 run 1 10 14
210 read 1 8 15
211 write 1 225 9
212 step 1 5 8
213 run 1 10 13
214 read 1 8 15
215 write 1 229 9
216 step 1 5 6
217 run 1 10 14
218 read 1 8 16
219 write 1 233 9
220 step 1 5 8
221 run 1 10 13
222 read 1 8 15
223 write 1 236 9
224 step 1 5 6
225 run 1 10 14
226 read 1 8 16
227 write 1 241 9
228 step 1 5 8
229 run 1 10 13
230 read 1 8 16
231 write 1 244 9
232 step 1 5 6
233 run 1 10 14
234 read 1 8 16
235 write 1 249 9
236 step 1 5 8
237 run 1 10 13
238 read 1 8 16
239 write 1 252 9
240 step 1 5 6
241 run 1 10 14
242 read 1 8 16
243 write 1 257 9
244 step 1 5 8
245 run 1 10 13
246 read 1 8 16
247 write 1 261 9
248 step 1 5 6
249 run 1 10 14
250 read 1 8 16
251 write 1 265 9
252 step 1 5 8
253 run 1 10 13
254 read 1 8 16
255 write 1 269 9
256 step 1 5 6
257 run 1 10 14
258 read 1 8 17
259 write 1 272 9
260 step 1 5 8
261 run 1 10 13
262 read 1 8 16
263 write 1 277 9
264 step 1 5 6
265 run 1 10 14
266 read 1 8 16
267 write 1 281 9
268 step 1 5 8
269 run 1 10 13
270 read 1 8 16
271 write 1 285 9
272 step 1 5 6
273 run 1 10 14
274 read 1 8 16
275 write 1 288 9
276 step 1 5 8
277 run 1 10 13
278 read 1 8 16
279 write 1 293 9
280 step 1 5 6
281 run 1 10 14
282 read 1 8 16
283 write 1 297 9
284 step 1 5 8
285 run 1 10 13
286 read 1 8 16
287 write 1 301 9
288 step 1 5 6
289 run 1 10 14
290 read 1 8 16
291 write 1 305 9
292 step 1 5 8
293 run 1 10 13
294 read 1 8 16
295 write 1 308 9
296 step 1 5 6
297 run 1 10 14
298 read 1 8 16
299 write 1 314 9
300 step 1 5 8
301 run 1 10 13
302 read 1 8 16
303 write 1 317 9
304 step 1 6 6
305 run 1 10 14
306 read 1 8 16
307 write 1 321 9
308 step 1 5 8
309 run 1 10 13
310 read 1 8 16
311 write 1 325 9
312 step 1 5 6
313 run 1 10 14
314 read 1 8 16
315 write 1 329 9
316 step 1 5 8
317 run 1 10 13
318 read 1 8 16
319 write 1 334 9
320 step 1 5 6
321 run 1 10 14
322 read 1 8 16
323 write 1 336 9
324 step 1 5 8
325 run 1 10 13
326 read 1 8 15
327 write 1 340 9
328 step 1 5 6
329 run 1 10 14
330 read 1 8 16
331 write 1 345 9
332 step 1 5 8
333 run 1 10 13
334 read 1 8 16
335 write 1 349 9
336 step 1 5 6
337 run 1 10 14
338 read 1 8 16
339 write 1 354 9
340 step 1 5 8
341 run 1 10 13
342 read 1 8 16
343 write 1 357 9
344 step 1 5 6
345 run 1 10 14
346 read 1 8 16
347 write 1 360 9
348 step 1 5 8
349 run 1 10 13
350 read 1 8 16
351 write 1 366 9
352 step 1 5 6
353 run 1 10 14
354 read 1 8 16
355 write 1 369 9
356 step 1 5 8
357 run 1 10 13
358 read 1 8 16
359 write 1 374 9
360 step 1 5 6
361 run 1 10 14
362 read 1 8 17
363 write 1 378 9
364 step 1 5 8
365 run 1 10 13
366 read 1 8 16
367 write 1 381 9
368 step 1 5 6
369 run 1 10 14
370 read 1 9 16
371 write 1 384 9
372 step 1 5 8
373 run 1 10 13
374 read 1 8 16
375 write 1 389 9
376 step 1 5 6
377 run 1 10 14
378 read 1 8 16
379 write 1 393 9
380 step 1 5 9
381 run 1 10 13
382 read 1 8 16
383 write 1 396 9
384 step 1 5 6
385 run 1 11 14
386 read 1 8 16
387 write 1 400 9
388 step 1 5 8
389 run 1 11 14
390 read 1 8 16
391 write 1 406 9
392 step 1 6 6
393 run 1 10 14
394 read 1 8 16
395 write 1 410 9
396 step 1 5 8
397 run 1 10 13
398 read 1 8 16
399 write 1 413 9
400 step 1 5 6
401 run 1 10 14
402 read 1 8 16
403 write 1 417 9
404 step 1 5 8
405 run 1 10 13
406 read 1 8 16
407 write 1 421 9
408 step 1 5 6
409 run 1 10 14
410 read 1 8 16
411 write 1 424 9
412 step 1 5 8
413 run 1 10 13
414 read 1 8 16
415 write 1 430 9
416 step 1 5 6
417 run 1 10 14
418 read 1 8 16
419 write 1 433 9
420 step 1 5 8
421 run 1 10 13
422 read 1 8 16
423 write 1 436 9
424 step 1 5 6
425 run 1 10 14
426 read 1 8 16
427 write 1 440 9
428 step 1 5 8
429 run 1 10 13
430 read 1 8 16
431 write 1 445 9
432 step 1 5 6
433 run 1 10 14
434 read 1 8 16
435 write 1 448 9
436 step 1 5 8
437 run 1 10 13
438 read 1 8 16
439 write 1 453 9
440 step 1 5 6
441 run 1 10 14
442 read 1 8 17
443 write 1 458 9
444 step 1 6 8
445 run 1 10 13
446 read 1 8 16
447 write 1 462 9
448 step 1 5 6
449 run 1 10 14
450 read 1 8 16
451 write 1 465 9
452 step 1 5 8
453 run 1 10 13
454 read 1 8 16
455 write 1 470 9
456 step 1 5 6
457 run 1 10 14
458 read 1 8 16
459 write 1 474 9
460 step 1 5 8
461 run 1 10 13
462 read 1 8 16
463 write 1 476 9
464 step 1 5 6
465 run 1 10 14
466 read 1 8 16
467 write 1 480 9
468 step 1 6 8
469 run 1 10 13
470 read 1 8 17
471 write 1 485 9
472 step 1 5 6
473 run 1 10 14
474 read 1 8 16
475 write 1 488 9
476 step 1 5 8
477 run 1 10 13
478 read 1 8 16
479 write 1 493 9
480 step 1 6 6
481 run 1 10 15
482 read 1 8 16
483 write 1 498 9
484 step 1 5 8
485 run 1 10 13
486 read 1 8 16
487 write 1 500 9
488 step 1 5 6
489 run 1 10 14
490 read 1 8 16
491 write 1 506 9
492 step 1 5 8
493 run 1 10 13
494 read 1 8 16
495 write 1 509 10
496 step 1 5 6
497 run 1 10 14
498 read 1 8 16
499 write 1 513 10
500 step 1 5 8
501 run 1 10 13
502 read 1 8 16
503 write 1 518 9
504 step 1 5 6
505 run 1 10 14
506 read 1 8 16
507 write 1 522 10
508 step 1 5 8
509 run 1 10 13
510 read 1 8 16
511 write 1 527 9
512 step 1 5 6
513 run 1 11 14
514 read 1 8 16
515 write 1 531 9
516 step 1 5 8
517 run 1 11 14
518 read 1 8 17
519 write 1 535 9
520 step 1 5 6
521 run 1 10 14
522 read 1 8 16
523 write 1 539 9
524 step 1 5 8
525 run 1 10 15
526 read 1 8 16
527 write 1 543 9
528 step 1 5 6
529 run 1 10 14
530 read 1 8 16
531 write 1 545 9
532 step 1 5 9
533 run 1 10 14
534 read 1 8 16
535 write 1 549 9
536 step 1 5 6
537 run 1 10 14
538 read 1 9 16
539 write 1 554 9
540 step 1 5 8
541 run 1 10 14
542 read 1 8 16
543 write 1 559 9
544 step 1 5 6
545 run 1 10 14
546 read 1 8 16
547 write 1 563 9
548 step 1 5 8
549 run 1 10 14
550 read 1 8 16
551 write 1 568 9
552 step 1 5 6
553 run 1 10 14
554 read 1 8 16
555 write 1 569 9
556 step 1 5 8
557 run 1 10 14
558 read 1 8 16
559 write 1 573 9
560 step 1 5 6
561 run 1 10 14
562 read 1 8 16
563 write 1 577 9
564 step 1 5 8
565 run 1 10 14
566 read 1 8 16
567 write 1 583 9
568 step 1 5 6
569 run 1 10 14
570 read 1 8 16
571 write 1 588 9
572 step 1 5 8
573 run 1 10 14
574 read 1 8 16
575 write 1 592 9
576 step 1 5 6
577 run 1 10 14
578 read 1 8 16
579 write 1 593 9
580 step 1 5 8
581 run 1 10 14
582 read 1 8 16
583 write 1 600 9
584 step 1 5 6
585 run 1 10 14
586 read 1 8 16
587 write 1 604 9
588 step 1 5 8
589 run 1 10 14
590 read 1 8 16
591 write 1 607 9
592 step 1 5 6
593 run 1 10 14
594 read 1 8 16
595 write 1 611 9
596 step 1 5 8
597 run 1 10 14
598 read 1 8 16
599 write 1 614 9
