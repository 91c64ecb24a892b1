# Reviews

## 2027-01-08, of commit 1706cf0

One bug, in replacing the owner. None in the lists, the stock or the sheets.

### What was tried
All of it went through the built server.
- **Lists.** 4,800 lists of 60 random cellars, three in four with `join_vintages`, matched a model written for this review: bottles, prices, order, headings, shared lines, the index, `unpriced` and `look_alike`. Each of 536 refusals had the least `lines_needed` that would do.
- **Odd input.** Numbers and stock changes at their limits, nulls, unknown or repeated keys, wide characters, odd figures in cells, broken CSV and UTF-8, and a sheet that's piped back unedited.
- **Callers.** Strangers, staff on the owner's routes, removed staff, changed passwords, repeated keys across a restart, and replacing an owner among 1,100 staff. Two sheets, 12 lists and 200 sales, each sale sent twice, all at once.
- **Data.** 25 kills around the saving of a 20,000-row sheet, each data file cut short, the folder through a link, a second server on it, and folders that two older releases wrote.
- **Size.** Sheets of 16 MB and a list of 429 MB. No request took over 6 s.

Not tried: a real spreadsheet, a full disk, and a server that's short of memory.

### Bug: a name that was once refused as a staff member's can never become the owner's
1. Start with `OWNER_NAME=odile`. As odile, add the staff member luc.
2. Restart with `OWNER_NAME=luc` and `OWNER_PASSWORD='other password'`. No account changes, as README.md says.
3. As odile, remove luc, so that `GET /staff` is empty.
4. Restart as in step 2.

**The right answer:** luc is the owner, and odile's token and password get 401. README.md promises that for a name "that no owner has ever had and no staff member has". It's also what happens if step 2 is left out. These are the steps of an owner who hands the cellar over to an employee.

**What it did:** luc's login got 401. Odile could still log in, and her old token changed a field. Another restart made no difference. The log does warn, and asks for a new name.

### For the owner to decide
Each of these follows a ticket, README.md or NOTES.md, or isn't ruled out by them, but could hurt. All were seen but the last.
1. **An old sheet can bring sold bottles back.** Fetch a bottle with stock 0, make the cell 12, and send it. Sell all 12. Change a price in the same file and send it again: it gets 200, and the stock is 12. The row isn't stale, since the stock is 0 again, though README.md's price rise says that rows which changed are.
2. **A short sheet can enter a wine twice.** Vouvray has region Loire, and a 2019 in 75 cl at 20 €. Send `name;vintage;size;stock;price.shop` with the row `Vouvray;2019;75 cl;6;30`. That adds a second Vouvray, with no details. A list by region offers the 2019 at 20 € under Loire and at 30 € under "Non précisé". The only sign is `wines_added` 1.
3. **A misspelled preview saves.** `POST /sheet?Preview=true` and `?dry_run=true` save the sheet, with the reply that a preview gives. An unknown name in a JSON body gets 400.
4. **A file that's cut short in its last cell is saved.** If that cell is a price, and is cut after its first digit, the bottle costs 2,00 €. A last row needs no line ending, so nothing warns.
5. **Some wines that read alike aren't reported.** `Saint-Émilion` and `Saint–Émilion` (an en dash) are two names, with no `look_alike`. So are `Cuvée "A"` and `Cuvée “A”`, `d'Or` and `d´Or`, and `Cœur` and `Coeur`. A region that's typed as "Non précisé" makes a second group with that heading, and a Chablis in each, at 85 € and 18 €, isn't reported either.
6. **A slip of case gets past a filter.** In a `text` field, `none_of: ["Bourgogne"]` lists a wine whose region is "bourgogne", with no warning.
7. **Vintages at one size and price keep their own lines if a described detail differs,** as with 12,5° and 13°. The ticket says that they share one. This is the open question in NOTES.md, and it's still unanswered.
8. **A shared line can break inside its size.** At width 40, the vintages 2001 to 2004 print as "2001, 2002, 2003, 2004, 75" and then "cl ... 20,00 €". Any line may wrap so, but joining makes it common.
9. **An upgrade can leave one wine as two.** "Clos d’Or" and "Clos d'Or", saved before apostrophes were tidied, get a heading each. `look_alike` reports them, but no route moves a bottle to another wine. Two spellings of one size stop the start instead, and README.md's cure for that worked.
10. **An `idempotency-key` lasts a day,** by the server library's documents, so a sale that's retried later counts twice. README.md gives no limit.
