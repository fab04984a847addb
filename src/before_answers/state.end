
4170717252 18663 30 2 5639
