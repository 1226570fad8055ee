# baskets
A compressor for shopping baskets. So far it prints them in their standard order.
