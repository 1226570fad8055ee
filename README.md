# baskets
A compressor for shopping baskets.
