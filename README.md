# baskets
A compressor for shopping baskets. So far it packs them without bundles.
