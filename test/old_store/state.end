
2949567889 3353 10 2 2260
