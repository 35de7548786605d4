
1317343687 1678 5 2 1467
