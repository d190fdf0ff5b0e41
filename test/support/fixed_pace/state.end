
4236450328 4517 7 2 2319
