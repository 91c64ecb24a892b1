# Reviews

## 2027-01-08, second review, of commit 97ea128

No new bug. The first review's bug, in replacing the owner, is still there.

### What was tried
All of it went through the built server, and looked where the first review hadn't.
- **Sheets.** 4,000 random sheets, with rows and columns left out or shuffled, and with sales and edits since the fetch, matched a model written for this review. Each preview got the real reply, as did those over a quota. Also vintages that swap places, unclosed quotes, other encodings, and one key for two sheets or two callers.
- **No room to save,** by a limit on file size. Sheets, a sale and a login got 507. Once there was room, the retried sheets and sales counted once, and survived a kill.
- **Little memory,** from 48 MB to 2 GB, and a restart of a server that had been filled. It never crashed or saved part of a sheet, and sales went on beside lists.
- **Changes during a job.** Fields and templates were defined and removed for 40 s beside lists, 102 sheets and 5,204 deliveries, none of which was lost. An upload was refused if it was cut off, or if its sender logged out, changed password or was removed meanwhile.
- **Data.** 14 copies of the folder, taken while it was busy, each opened with whole sheets and every earlier delivery. With its folder replaced, the server refused writes. The release before `join_vintages` refused the newer data, and left it whole.
- **Owners.** Odd names, a short or missing password followed by a good one, and an owner who removes themselves.
- **Text and size.** The order of Œ, ß and other letters, paging through 20,000 wines, 30 fields of 1,000 choices, and other routes on the largest cellar.

Not tried: a real spreadsheet, a disk that's really full, and a server that runs for days.

### For the owner to decide
These are besides the first review's ten. All were seen, apart from what a spreadsheet would do in 3.
1. **Describing the size or the vintage can hide a `look_alike` warning.** Two producers each have a Meursault 2019 in 75 cl, at 85 € and 18 €, and the first has a Magnum too. With `"describe":["size"]`, as in the ticket's case 5, the headings are "Meursault" and "Meursault — 75 cl". They differ, so nothing is reported, though a customer sees one bottle at two prices. The same happens with `vintage`, or with a detail that one bottle overrides.
2. **A sheet can rename bottles that aren't in it.** Chablis has a 2019 and a 2020. Send just the 2019's row, with the name "Chablis Grand Cru", and the 2020 becomes a Grand Cru too. The only sign is `wines_changed` 1. Had both rows been sent, it would have got `disagrees`.
3. **A formula after a comma isn't marked or quoted.** Staff can name a wine `X,=1+1,`, and the sheet has it just so. A CSV reader that splits at commas gives `=1+1` a cell of its own, which a spreadsheet would run. It's safe if only semicolons split.
4. **Sorting a sheet without its `id` and `stamp` columns can swap wines.** With one bottle each of Chablis and Aligoté, that gets 200, and the Chablis's id then stands for the Aligoté. A till that sells by id would take stock from the wrong wine.
5. **Changing only `OWNER_PASSWORD` does nothing, and the log doesn't say so.** The old password and its tokens still work. README.md says that, but it's the first thing that someone would try after a theft.
6. **Sizes are free text until the owner makes them a `choice`.** One wine's 2019 can be listed in "75 cl", "75cl" and "75 CL", at three prices, with no warning.
7. **A server that's too small for a list may answer 503, where README.md says 507.** With `STET_MEMORY=128M` and 20,000 bottles, an idle server said `Retry-After: 1` on every try, so a client that obeys would never stop. That reply is the server library's.
8. **Two limits show only on cellars that no merchant is likely to have.** If every value is one word of 200 bytes, a list took 15 s at width 40 and 25 s at width 200, where README.md gives ten for the longest. And `GET /wines/:id/bottles` has no pages, and got 507 for one wine with 20,000 such bottles.

## 2027-01-08, of commit 1706cf0

One bug, in replacing the owner. None in the lists, the stock or the sheets.

### What was tried
All of it went through the built server.
- **Lists.** 4,800 lists of 60 random cellars, three in four with `join_vintages`, matched a model written for this review: bottles, prices, order, headings, shared lines, the index, `unpriced` and `look_alike`. Each of 536 refusals had the least `lines_needed` that would do.
- **Odd input.** Numbers and stock changes at their limits, nulls, unknown or repeated keys, wide characters, odd figures in cells, broken CSV and UTF-8, and a sheet that's piped back unedited.
- **Callers.** Strangers, staff on the owner's routes, removed staff, changed passwords, repeated keys across a restart, and replacing an owner among 1,100 staff. Two sheets, 12 lists and 200 sales, each sale sent twice, all at once.
- **Data.** 25 kills around the saving of a 20,000-row sheet, each data file cut short, the folder through a link, a second server on it, and folders that two older releases wrote.
- **Size.** Sheets of 16 MB and a list of 429 MB. No request took over 6 s.

Not tried: a real spreadsheet, a full disk, and a server that's short of memory.

### Bug: a name that was once refused as a staff member's can never become the owner's
1. Start with `OWNER_NAME=odile`. As odile, add the staff member luc.
2. Restart with `OWNER_NAME=luc` and `OWNER_PASSWORD='other password'`. No account changes, as README.md says.
3. As odile, remove luc, so that `GET /staff` is empty.
4. Restart as in step 2.

**The right answer:** luc is the owner, and odile's token and password get 401. README.md promises that for a name "that no owner has ever had and no staff member has". It's also what happens if step 2 is left out. These are the steps of an owner who hands the cellar over to an employee.

**What it did:** luc's login got 401. Odile could still log in, and her old token changed a field. Another restart made no difference. The log does warn, and asks for a new name.

### For the owner to decide
Each of these follows a ticket, README.md or NOTES.md, or isn't ruled out by them, but could hurt. All were seen but the last.
1. **An old sheet can bring sold bottles back.** Fetch a bottle with stock 0, make the cell 12, and send it. Sell all 12. Change a price in the same file and send it again: it gets 200, and the stock is 12. The row isn't stale, since the stock is 0 again, though README.md's price rise says that rows which changed are.
2. **A short sheet can enter a wine twice.** Vouvray has region Loire, and a 2019 in 75 cl at 20 €. Send `name;vintage;size;stock;price.shop` with the row `Vouvray;2019;75 cl;6;30`. That adds a second Vouvray, with no details. A list by region offers the 2019 at 20 € under Loire and at 30 € under "Non précisé". The only sign is `wines_added` 1.
3. **A misspelled preview saves.** `POST /sheet?Preview=true` and `?dry_run=true` save the sheet, with the reply that a preview gives. An unknown name in a JSON body gets 400.
4. **A file that's cut short in its last cell is saved.** If that cell is a price, and is cut after its first digit, the bottle costs 2,00 €. A last row needs no line ending, so nothing warns.
5. **Some wines that read alike aren't reported.** `Saint-Émilion` and `Saint–Émilion` (an en dash) are two names, with no `look_alike`. So are `Cuvée "A"` and `Cuvée “A”`, `d'Or` and `d´Or`, and `Cœur` and `Coeur`. A region that's typed as "Non précisé" makes a second group with that heading, and a Chablis in each, at 85 € and 18 €, isn't reported either.
6. **A slip of case gets past a filter.** In a `text` field, `none_of: ["Bourgogne"]` lists a wine whose region is "bourgogne", with no warning.
7. **Vintages at one size and price keep their own lines if a described detail differs,** as with 12,5° and 13°. The ticket says that they share one. This is the open question in NOTES.md, and it's still unanswered.
8. **A shared line can break inside its size.** At width 40, the vintages 2001 to 2004 print as "2001, 2002, 2003, 2004, 75" and then "cl ... 20,00 €". Any line may wrap so, but joining makes it common.
9. **An upgrade can leave one wine as two.** "Clos d’Or" and "Clos d'Or", saved before apostrophes were tidied, get a heading each. `look_alike` reports them, but no route moves a bottle to another wine. Two spellings of one size stop the start instead, and README.md's cure for that worked.
10. **An `idempotency-key` lasts a day,** by the server library's documents, so a sale that's retried later counts twice. README.md gives no limit.
