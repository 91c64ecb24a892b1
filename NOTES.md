# Notes

## Open questions about the spec
- **Which bottles qualify?** Here, those that pass the template's filters, have at least its `min_stock` (1 unless it says otherwise) and have a price for its kind of customer. A bottle that lacks only that price is left off and reported. It never gets another customer's price.
- **Is a customer a kind of buyer, or one buyer?** Here it's a kind: restaurant, shop or private. Each price is printed as staff typed it, and no VAT is worked out.
- **What if a bottle and the headings that start at it are taller than a page?** No layout could keep the rules, so the list is refused, and the reply names the bottle and the height that it needs.
- **How far are vintages folded?** A wine is named once in its group, with a line beneath it for each vintage and size. Vintages at the same price still get a line each.

## Rules that must always hold
1. Every qualifying bottle is on the list exactly once, and no other bottle is.
2. A bottle is shown at the price meant for that customer, and never at another's.
3. A detail is in a heading only if it's true of every bottle beneath it, and no detail is lost by moving.
4. No page is too long or too wide, and none ends on a heading.
5. The index gives exactly the pages on which each of its terms has a bottle.
6. Only the owner changes fields, orderings and templates, and only the owner and staff see or change the cellar.
7. A change of stock that was acknowledged counts once, and stock is never negative.
