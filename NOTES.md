# Notes

## Open questions about the spec
None.

## Rules that must always hold
1. Every qualifying bottle is on the list exactly once, and no other bottle is. A bottle qualifies if it passes the template's filters, has at least its `min_stock` and has a price for its customer.
2. A bottle is shown at the price meant for that customer, and never at another's.
3. A detail is in a heading only if it's true of every bottle beneath it, and no detail is lost by moving.
4. No page is too long or too wide, and none ends on a heading. Every price has its wine's heading and all of its groups' headings above it on the same page.
5. The index gives exactly the pages on which each of its terms has a bottle.
6. Bottles share a line only if the template has `join_vintages`, they're of one wine and one size, and they have the same price for that customer.
7. Wines whose headings look alike in a group are always reported, and no others are.
8. A list never prints a field that its template didn't ask for, apart from the name, vintage and size.
9. Only the owner changes fields, orderings and templates. Only the owner and staff see or change the cellar, or get its lists, which show trade prices.
10. A replaced owner can do nothing. No start leaves the cellar without an owner, and one that changes no account doesn't use up its name.
11. A change of stock that was acknowledged counts once, and stock is never negative.
12. A sheet is saved whole or not at all, even through a crash, and no list shows part of one.
13. Any text is read from a sheet just as it was before it was marked, and a fetched sheet that's sent back unedited changes nothing, whatever its values.
14. A sheet never overwrites a price or a detail that has come to differ since it was fetched. It never sets a stock that has changed since then, even one that has changed back.
15. A sheet never removes a wine or a bottle, and never adds a wine that differs from one in the cellar only in columns that it leaves out.
16. Whether a fetched sheet is split at semicolons, commas or both, no text gives a cell that starts with a formula's sign, even after spaces or double quotes.

## Other rules that a user would notice

### Accounts
- Owners' names are compared as at login, whatever their case. A replaced owner's name may be given to a staff member.
- A new cellar that's started with no `OWNER_NAME` has no accounts, so nobody can use it until a start names its owner.
- If the other owners can't be removed, as on a full disk, the server doesn't start.
- The owner chooses a new staff member's first password, so could sign in as them until they change it.

### The cellar
- A value or a title is tidied as it comes in: its spaces, the encoding of its accents, its apostrophes (’ becomes ') and its hyphens. Invisible characters are dropped, even those that join emoji. Values that differ in an accent are different values.
- A price is from 0.01 to 1,000,000 euros, in whole cents. It's printed as staff typed it, and no VAT is worked out. A number has at most three decimals, and a vintage four digits.
- Two wines can't have the same name and details, and a wine has each vintage in each size once.
- A field can't be removed while a wine, a bottle or a template uses it, or changed so that their values no longer fit. A wine can't be removed while it has bottles.

### Lists
- A bottle with no vintage has the vintage "NM", which comes last. A filter can name it, and it meets no `min` or `max`.
- A bottle with no value for a field passes a `none_of`, and fails the other filters.
- A wine is named once in its group, above its bottles. A bottle's own detail takes the place of its wine's, so a wine whose bottles fall in several groups is named in each, with those bottles.
- Groups follow the field's order. Values that it leaves out come next, alphabetically, whatever their case and accents. Bottles with no value come last, under "Non précisé".
- Within a group, wines go by name, and a wine's bottles by vintage, oldest first, and then by size. Wines of one name go by each field in `describe` in turn, ordered as groups are, and then in the order that they were entered. That uses the wine's own value and not a bottle's, so vintage and size play no part.
- Vintage and size stay on the bottle's line, unless the template groups by them or describes them. Nothing is lifted into the title.
- A shared line stands where its oldest bottle's would, and has every vintage, oldest first. The index counts each of its bottles. A bottle with no value for a described field doesn't share a line with one that has a value.
- A page's `lines` include its two title lines, and short pages aren't padded. A list with no bottles has no pages.
- A title has to leave 10 columns for the page number. If a later version of Unicode makes a saved title too wide, its last words are left off. Other long text is wrapped and never cut off. Width is counted in a terminal's columns.
- The index starts on a new page after the list. It's alphabetical even for numbers and fields with an order, so 12° is before 9,5°. Values that print alike, such as two wines' name, share an entry.
- For `look_alike`, a heading's text is compared once it's tidied as a value is, prefixes and suffixes included, and before it's wrapped. Wines that look alike in several groups are reported once for each.
- A refusal has no `unpriced-bottles` or `look-alike-wines` header, since there's no list to count.

### Sheets
- A cell gets a leading ' if it's text that starts with =, +, -, @ or ', or that reads as a number, a date or a truth value in French or English. So does a number of over 11 characters, which Excel would round, but not a plain 1855, or a negative number for its sign. Reading removes a leading ' from such a cell and from any that has a digit, and keeps any other, as in 't Hoogh. Inside a text, a formula's mark goes straight after the comma or semicolon, as in `Brut,' +5`, even if there's a ' there already, and reading removes one.
- A sheet's numbers have no exponent and no separator between thousands. A cell of spaces isn't empty, and is refused.
- A cell that's as fetched isn't checked again, even if an earlier release saved a value that would now be tidied or refused. Two wines that such a release left with the same name and details aren't duplicates unless the sheet changes one, and a new bottle joins the first.
- A row with more or fewer cells than the header is `unreadable`, and so is an empty file. If the header is faulty, no other row is looked at.
- A sheet's `ambiguous` rows and its `duplicate` wines and bottles are reported once its other rows are sound, and before a quota. A row that's both is `ambiguous`. If a row clashes with something that isn't in the sheet, that row is at fault.
- A row is judged `ambiguous` against the cellar's wines once the sheet's changes are made, including those with no bottles. Its `column` is the alphabetically first that's left out in which any such wine has a value.
- A sheet's 16 MB are 16,777,216 bytes. A preview doesn't use up its `idempotency-key`, and nor does a sheet that's refused for an unknown parameter.
