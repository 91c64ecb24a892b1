# Notes

## Open questions about the spec
None.

## Rules that must always hold
1. Every qualifying bottle is on the list exactly once, and no other bottle is.
2. A bottle is shown at the price meant for that customer, and never at another's.
3. A detail is in a heading only if it's true of every bottle beneath it, and no detail is lost by moving.
4. No page is too long or too wide, and none ends on a heading.
5. The index gives exactly the pages on which each of its terms has a bottle.
6. Only the owner changes fields, orderings and templates, and only the owner and staff see or change the cellar.
7. A change of stock that was acknowledged counts once, and stock is never negative.
8. A replaced owner can do nothing, and no start leaves the cellar without an owner.
9. Every price has its wine's heading and all of its groups' headings above it on the same page.
10. Wines whose headings look alike in a group are always reported, and no others are.
11. A list never prints a field that its template didn't ask for, apart from the name, vintage and size.
12. A sheet is saved whole or not at all, even through a crash, and no list shows part of one.
13. A fetched sheet that's sent back unedited changes nothing, whatever its values.
14. A sheet never overwrites a price or a detail that has come to differ since it was fetched. It never sets a stock that has changed since then, even one that has changed back.
15. A sheet never removes a wine or a bottle.
16. Bottles share a line only if they're of one wine and one size, and have the same price for that customer.
17. A template without `join_vintages` gives each bottle its own line, and prints the text that it did before that setting existed.
18. A start that changes no account doesn't use up its name.
19. A sheet never adds a wine that differs from one in the cellar only in columns that it leaves out.
20. Whether a fetched sheet is split at semicolons, commas or both, no text gives a cell that starts with a formula's sign, even after spaces or double quotes.
21. Any text is read from a sheet just as it was before it was marked.

## Other rules that a user would notice
- One server holds one cellar. Lists aren't public, since they show trade prices.
- Owners' names are compared as at login, whatever their case. A replaced owner's name may be given to a staff member.
- A new cellar that's started with no `OWNER_NAME` has no accounts, so nobody can use it until a start names its owner.
- If the other owners can't be removed, as on a full disk, the server doesn't start.
- The owner chooses a new staff member's first password, so could sign in as them until they change it.
- A bottle qualifies if it passes the template's filters, has at least its `min_stock` and has a price for its kind of customer. One that lacks only that price is left off and reported.
- A customer is a kind of buyer: restaurant, shop or private. Each price is printed as staff typed it, and no VAT is worked out.
- A wine is named once in its group, with a line beneath it for each vintage and size.
- With `join_vintages`, a wine's listed bottles share a line if they're in the same groups, and have the same size, price and described details, vintage aside. Having no value differs from having one.
- A shared line stands where its oldest bottle's would, and has every vintage, oldest first. The index counts each of its bottles, and a refusal names the oldest.
- Groups follow the field's order. Values that it leaves out come next, alphabetically, whatever their case and accents. Bottles with no value come last, under "Non précisé".
- Within a group, wines go by name, and a wine's bottles by vintage, oldest first, and then by size.
- Wines of one name go by each field in `describe` in turn, ordered as groups are. That uses the wine's own value and not a bottle's, so vintage and size play no part. Ties stay as they were entered.
- A bottle with no vintage has the vintage "NM", which comes last. A filter can name it, and it meets no `min` or `max`.
- A bottle with no value for a field passes a `none_of`, and fails the other filters.
- A bottle's own detail takes the place of its wine's. So a wine whose bottles fall in several groups is named in each, with those bottles.
- Vintage and size stay on the bottle's line, unless the template groups by them or describes them. Nothing is lifted into the title.
- A page that starts inside a group repeats all of its headings, marked "(suite)".
- A page's `lines` include its two title lines, and short pages aren't padded. A title has to leave 10 columns for the page number. If a later version of Unicode makes a saved title too wide, its last words are left off.
- Other long text is wrapped and never cut off. Width is counted in a terminal's columns.
- The index starts on a new page after the list. It's alphabetical even for numbers and fields with an order, so 12° is before 9,5°. Values that print alike, such as two wines' name, share an entry.
- A list with no bottles has no pages.
- Headings look alike if their whole text is the same once it's tidied as a value is, prefixes and suffixes included, and before it's wrapped. Wines that look alike in several groups are in `look_alike` once for each.
- A refusal has no `unpriced-bottles` or `look-alike-wines` header, since there's no list to count.
- A value or a title is tidied as it comes in: its spaces, the encoding of its accents, its apostrophes (’ becomes ') and its hyphens. Invisible characters are dropped, even those that join emoji. But case and accents count: "loire" isn't "Loire". A `choice` field refuses such slips.
- A price is from 0.01 to 1,000,000 euros, in whole cents. A number has at most three decimals, and a vintage four digits.
- Two wines can't have the same name and details, and a wine has each vintage in each size once.
- A field can't be removed while a wine, a bottle or a template uses it, or changed so that their values no longer fit. A wine can't be removed while it has bottles.
- A sheet marks text with a ' if it starts with =, +, -, @ or ', or reads as a number, a date or a truth value in French or English. So is a number of over 11 characters, which Excel would round. A plain 1855 isn't.
- Reading removes a leading ' from such text, and from any that has a digit. Any other leading ' is part of the text, as in 't Hoogh.
- Inside a text, a formula's mark goes straight after the comma or semicolon, as in `Brut,' +5`. One that already has a ' there gets another, and reading removes one. A negative number isn't text, and isn't marked for its sign.
- A sheet's numbers have no exponent and no separator between thousands. A cell of spaces isn't empty, and is refused.
- A cell that's as fetched isn't checked again, so a value that an earlier release saved stays as it is. Two wines that such a release left with the same name and details aren't duplicates unless the sheet changes one, and a new bottle joins the first.
- A row with more or fewer cells than the header is `unreadable`, and so is an empty file. If the header is faulty, no other row is looked at.
- A sheet's `ambiguous` rows and its `duplicate` wines and bottles are reported once its other rows are sound, and before a quota. If a row clashes with something that isn't in the sheet, that row is at fault.
- A row is judged `ambiguous` against the cellar's wines once the sheet's changes are made, including those with no bottles. Its `column` is the alphabetically first that's left out in which any such wine has a value. A row that's also a duplicate is `ambiguous`.
- A sheet's 16 MB are 16,777,216 bytes. A preview doesn't use up its `idempotency-key`, and nor does a sheet that's refused for an unknown parameter.
