# Notes

## Open questions
- Should a packed file carry its code table? The spec doesn't say. It does here, unless it was packed with a table that was trained earlier, and then it needs that table to be unpacked.
- Is a quantity part of a bundle? It isn't here, so two packs of pasta with one sauce use the same bundle as one of each.

## Rules that must always hold
1. Every basket comes back with exactly the products and quantities that I put in, in a standard order.
2. No product in my basket is covered by two bundles, and no bundle adds a product that I didn't buy.
3. A bundle is accepted only when the table and the data together get smaller, so learning never makes my file larger.
4. I can store a basket with a product that training never saw.
5. A damaged file, or the wrong table, is refused. I never get other baskets from it.
6. Packing millions of baskets takes seconds, since trying a bundle recounts only the baskets that hold it.
