// Why `knots_among` returns exactly the knots.

part of knots
