
421671008 4002 11 2 2396
