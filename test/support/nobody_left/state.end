
1381802790 4155 6 2 2543
