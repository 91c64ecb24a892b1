# Wine List Templates

This is an HTTP service for a wine merchant who sells to restaurants, shops and private buyers. It keeps one cellar, and prints a price list from it for each kind of customer.

The owner defines the *fields* that describe a wine, such as its region, and saves *templates*, which say whom a list is for and how it's laid out. Staff enter the wines and their *bottles*, each of which is one vintage in one size, and keep the prices and stock. They can do that one request at a time, or in a spreadsheet, by way of a CSV file that's called a *sheet*.

A list groups the wines, folds each one's vintages together, and lifts shared details into headings. It comes as pages of text lines, with an index.

## A first list

You need Stet, bash, and curl 7.82 or later. In the project's folder, build the server and start it. The first start makes the owner's account, and a folder named data/ for the cellar.

```sh
stet build
OWNER_NAME=odile OWNER_PASSWORD='a long password' tmp/main
```

Leave it running, and paste this into bash in another terminal. Its first lines sign in, and define `api`, which sends a request as the owner.

```sh
pick() { sed -E "s/.*\"$1\":\"([^\"]*)\".*/\1/"; }
token=$(curl -s 127.0.0.1:8080/login --json '{"name":"odile","password":"a long password"}' | pick token)
api() { curl -s -w '\n' -X "$1" "127.0.0.1:8080$2" -H "Authorization: Bearer $token" ${3:+--json} ${3:+"$3"}; }

# Define the fields, and the order of the regions and the sizes.
api PUT /fields/region '{"order":["Champagne","Loire","Bourgogne"]}'
api PUT /fields/size '{"kind":"choice","order":["Demie","75 cl","Magnum"]}'
api PUT /fields/grape '{}'
api PUT /fields/producer '{"prefix":"Domaine "}'

# Enter two wines, and their bottles.
wine=$(api POST /wines '{"name":"Vouvray","details":{"region":"Loire","grape":"Chenin","producer":"Huet"}}' | pick id)
api POST /wines/$wine/bottles '{"vintage":2020,"size":"Magnum","stock":6,"prices":{"restaurant":58,"private":85}}'
api POST /wines/$wine/bottles '{"vintage":2019,"size":"75 cl","stock":48,"prices":{"restaurant":26.5}}'
wine=$(api POST /wines '{"name":"Savennières","details":{"region":"Loire","grape":"Chenin","producer":"Laureau"}}' | pick id)
api POST /wines/$wine/bottles '{"vintage":2021,"size":"75 cl","stock":24,"prices":{"restaurant":21}}'

# Save a template for restaurants, and print its list.
api PUT /templates/restaurants '{"title":"Tarif restaurants","customer":"restaurant",
  "filters":{"vintage":{"min":2015}},"group_by":["region"],"describe":["producer","grape"],"page":{"width":48}}'
api GET /lists/restaurants/text
```

Most calls print what they saved, and the last prints these two pages, with a form feed between them. Both wines are Chenin, so that has moved up into the Loire's heading.

```text
Tarif restaurants                           p. 1
------------------------------------------------
Loire — Chenin
  Savennières — Domaine Laureau
    2021, 75 cl ........................ 21,00 €
  Vouvray — Domaine Huet
    2019, 75 cl ........................ 26,50 €
    2020, Magnum ....................... 58,00 €
Tarif restaurants                           p. 2
------------------------------------------------
Index
  Savennières : 1
  Vouvray : 1
```

## Vintages at one price on one line

Give a template `"join_vintages":true`, and a wine's bottles share a line if they have the same size, and the same price for that customer:

```text
Vouvray
  2019, 2021, NM, 75 cl ........ 26,50 €
  2020, 75 cl .................. 28,00 €
  2020, Magnum ................. 58,00 €
```

Bottles stay apart if they're in different groups, or differ in a described detail other than the vintage, since one line couldn't be true of both. So to join a 12,5° and a 13°, leave that field out of `describe`.

## A price rise in a spreadsheet

Go on from the first list, and fetch the cellar:

```sh
sheet() { curl -s "127.0.0.1:8080/sheet$1" -H "Authorization: Bearer $token" "${@:2}"; }
sheet '' -o cellar.csv
```

Open cellar.csv in a spreadsheet, with semicolons as the separator and a decimal comma. Column G is `price.restaurant`. To raise it by 5%, fill a spare column with `=IF(G2="";"";ROUND(G2*1,05;2))`, paste its values over G's, and delete the spare column. Leave `id` and `stamp` alone, and save the file as CSV in UTF-8. These columns then read:

```text
name;vintage;size;stock;price.restaurant
Vouvray;2020;Magnum;6;60,9
Vouvray;2019;75 cl;48;27,83
Savennières;2021;75 cl;24;22,05
```

Preview it, and then send it:

```sh
sheet '?preview=true' -H 'Content-Type: text/csv' --data-binary @cellar.csv
sheet '' -H 'Content-Type: text/csv' --data-binary @cellar.csv
```

Both reply `{"wines_added":0,"wines_changed":0,"bottles_added":0,"bottles_changed":3}`, but only the second saves. Sales that were made meanwhile stand. Fetch a new sheet before the next change, since the rows that changed are now stale in this one.

## Routes

The owner can do all that staff can. A request carries its token in an `Authorization: Bearer` header. An error has an `error` code, a `message`, and often the `field` that's wrong. A write that repeats an `idempotency-key` header isn't done twice. A key lasts a day, so a retry after that is done again.

| Who | Route | Body or reply |
|-|-|-|
| Anyone | `POST /login`, `GET /healthz` | `name` and `password` get a `token` |
| Staff | `POST /logout`, `POST /password` | `old_password`, `new_password` |
| Owner | `GET`, `POST /staff`, `DELETE /staff/:id` | `name`, `password` |
| Owner | `PUT`, `DELETE /fields/:name` | `kind`, `order`, `prefix`, `suffix` |
| Owner | `PUT`, `DELETE /templates/:name` | See below |
| Staff | `GET /fields`, `/templates`, `/templates/:name` | |
| Staff | `GET`, `POST /wines`; `GET`, `PATCH`, `DELETE /wines/:id` | `name`, `details`. The list takes `?limit=`, and its `next` as `?from=` |
| Staff | `GET`, `POST /wines/:id/bottles`; `GET`, `PATCH`, `DELETE /bottles/:id` | `vintage`, `size`, `details`, `stock`, `prices` |
| Staff | `POST /bottles/:id/stock` | `change`, such as -6 for a sale |
| Staff | `GET /lists/:name`, `GET /lists/:name/text` | The list for the template of that name |
| Staff | `GET`, `POST /sheet` | The cellar as CSV. See below. `?preview=true` gets the same reply, and saves nothing. A `POST` with any other parameter gets 400, with its name as the `field` |

A `PATCH` keeps what it leaves out, and a null removes a price, a detail or a vintage.

### Fields and templates

A field's `kind` is `text` (the default), `number`, or `choice`, which takes only the values in its `order`. The fields `name`, `vintage` and `size` always exist, and the owner may redefine `size`.

| In a template | Meaning | Default |
|-|-|-|
| `title` | Heads each page | |
| `customer` | Whose prices: `restaurant`, `shop` or `private` | |
| `filters` | For each field, `any_of`, `none_of`, `min` and `max` | None |
| `min_stock` | The least stock that's listed | 1 |
| `group_by` | Up to 4 fields, outermost first | None |
| `describe` | Up to 10 other fields. Each is printed in the highest heading that it's true of, or else on the bottle's line | None |
| `index_by` | Up to 4 fields, whose values make the index | `["name"]` |
| `page` | Its `width` (40 to 200) and `lines` (6 to 500) | 72 and 60 |
| `join_vintages` | Whether a wine's vintages of one size and price share a line | `false` |

### Lists

A list's JSON has its `customer`, its `pages`, an `index` of each `term` with its `pages`, and `unpriced`: the ids of bottles that were left off only because they have no price for that customer. A page has a `number` and `lines`. A line has `text` and a `kind` (`title`, `blank`, `heading`, `wine`, `bottle` or `index`), and one with a price has `bottle_ids`, in the order of their vintages, and the first of them as its `bottle_id`.

`look_alike`, also in the JSON, warns of wines that a customer couldn't tell apart. It's a list of lists of wine ids, both in the list's order. Each has two or more wines whose headings have the same text, details included, in one innermost group, or in the whole list if it has no groups. To tell them apart, describe or group by a field in which they differ.

A list's text goes to customers, so it has no warnings. Its reply has two headers instead: `unpriced-bottles` counts `unpriced`, and `look-alike-wines` counts the different ids in `look_alike`.

A page has to have room for any bottle: the two title lines, all of its headings as they'd print at the top of a page, with "(suite)" on those that began earlier, and its own lines. That holds whether or not a page would start there. Otherwise the reply is 422 `page_too_short`, with the `bottle_id` that needs most (the first in the list, on a tie) and its `lines_needed`. A shared line counts as its oldest bottle's. Above 500, the message says to widen the page or print fewer details.

### Sheets

A sheet has a row for each bottle. Its columns are `id`, `stamp`, `name`, `vintage`, `size`, `stock`, `price.restaurant`, `price.shop` and `price.private`, then `wine.F` and `bottle.F` for each field F. Text that a spreadsheet would run or alter has a leading ', which reading removes. So does a formula after a comma or a semicolon, as in `X,'=1+1,`, in case the file is split there.
- A sheet that's sent may have up to 16 MB, so send a larger one with fewer columns or in parts. It's saved whole or not at all, and never removes a wine or a bottle.
- Columns come in any order. One that's left out keeps its values, and an empty cell removes its value. A decimal point will do for a comma, but a price can't have three decimals.
- A row with an `id` changes that bottle and its wine, and needs its `stamp`. A `stock` that's as fetched leaves the stock alone.
- A row with no `id` adds a bottle, and needs a name and a size. It joins the wine that has that name and those details once the sheet's changes are made, or else a new one, unless it's `ambiguous`.

A quota gives 409. Other faults give 422 `bad_sheet`, whose `problems` has the first 100 faulty rows. Each has its `row` (the header is 1), a `message`, the `column` if one is at fault, and an `error`:

| `error` | Meaning |
|-|-|
| `unreadable` | Broken CSV or UTF-8 |
| `bad_column` | An unknown or repeated column |
| `bad_value` | A value that the column doesn't take, or a missing name, size or stock |
| `not_found` | No bottle has that id |
| `stale` | The stamp is missing or another row's, or the bottle or its wine now differs from that fetched. The stock only counts if its cell was edited, and then any change since the fetch does, even if it has come back to the same figure |
| `disagrees` | An earlier row gives the same wine another name or other details |
| `duplicate` | An id is there twice, or the sheet would leave two wines or two bottles the same |
| `ambiguous` | The row would make a new wine, and one of the cellar's differs from it only in `wine.` columns that the sheet leaves out. Add the `column` that's named, with that wine's value to join it, or an empty cell to make another |

## Limits

These can give a list or a cellar that you didn't intend, with no warning:
- `look_alike` misses headings that differ only by a lifted size or vintage, such as "Meursault" and "Meursault — 75 cl". Leave `size` and `vintage` out of `describe` to get the warning.
- It also misses headings that differ only by a dash, a quote or œ, such as Cœur and Coeur, so spell each name in one way. And it misses two wines where one's region is typed as "Non précisé" and the other has none, so leave an unknown region empty.
- One row of a sheet changes its whole wine, even for bottles that aren't in the sheet. Send all of a wine's rows together, and look at a preview's `wines_changed`.
- Sorting a sheet without its `id` and `stamp` columns can swap wines, so always sort whole rows.
- A file that's cut short in its last cell is saved, so a price of 26,50 can become 2. If you make `stamp` the last column, such a row is refused.
- In a `text` field, a slip of case passes a `none_of`, since "bourgogne" isn't "Bourgogne". And "75cl" is another size than "75 cl". Making the field a `choice` cures both.
- A narrow line can break inside its size, between "75" and "cl". Widen the page, or group by `size`.

`GET /wines/:id/bottles` has no pages, so it can run out of memory for a wine with thousands of bottles. `GET /sheet` gives them all.

A cellar may have 30 fields of its own, 100 templates, 20,000 wines and 20,000 kinds of bottle. With every value at its 200 bytes and the narrowest page, the longest list is about 650 MB of JSON, needs 2.7 GB of memory, and may take over ten seconds. A server with too little memory for a list answers 507 or 503. It may give that 503 on every try, despite its `Retry-After`.

An ordinary sheet of 20,000 rows takes about 0.2 s either way. Other writes, such as sales, wait while one is checked and saved. With every value at its 200 bytes, a fetched sheet is 250 MB and takes 2 s, and changing all of its rows takes about 5 s.

## Running the server

`HOST` and `PORT` say where the server listens, which is 127.0.0.1:8080 by default. `HOSTS` lists the names that it answers to, and `DATA` names its folder in place of data/.

### Upgrading

Back the data folder up before you install a new release, since an older one may no longer read it. If a new one won't start because two bottles share a key, they were entered with two spellings of one size. Its log names them, and you can remove one with the older release.

Fetch new sheets after you upgrade from a release that didn't count changes of stock. Every row of a sheet that was fetched from it is `stale`.

### If the owner's password is lost or stolen

Restart with an `OWNER_NAME` that no owner has ever had and no staff member has, and a new `OWNER_PASSWORD`. Before it answers any request, the server makes that account and removes every other owner's, so their passwords and tokens stop working. Staff, their sessions and the cellar stay as they are.

Then sign in, to be sure that it worked. If `OWNER_NAME` is unset, or names a staff member or a removed owner, or the account can't be made (its password may be too short), the server starts with no account changed. Last, look at `GET /staff`, and remove anyone whom a thief added or whose password they may know.

To hand the cellar over to a staff member, remove them from the staff, and then restart with their name. A start that changes no account doesn't use up its name. But earlier releases did use up a staff member's, and such a name stays refused, so choose another.

Naming an owner who already exists also removes any others, but doesn't change that owner's password. An owner who can still sign in may use `POST /password` instead.

## What's proved

`stet prove` proves these for every input. The proofs don't rule out a panic or running out of memory, and they take the store and the HTTP library on trust.

These are proved of every finished list, by the claims of `make` in src/list/price_list.stet. They know which bottles or heading a line stands for, and which price or term it was given, but they don't read its other words.
- Each bottle that has the stock, passes the filters and has a price for the customer is on the list once, and no other is.
- A bottle's line ends with that customer's price.
- Bottles share a line only if the template has `join_vintages`, and they have the same wine, size, price for that customer and described details, vintage aside.
- `unpriced` has just the bottles that would be listed if they had that price.
- Each bottle is under a heading for each field that's grouped by, and one for its wine. They're all on its own page, and all that they hold is true of it.
- No page has too many lines, has a line that's too wide, or ends on a heading.
- The `index` has each term once, and cites exactly the pages that have a bottle with that term, by the number that's printed on them.
- A list is refused just when some bottle's wrapped lines and headings are too tall for a page. The refusal gives the first of the tallest, and its height.

These are proved of single steps in making a list:
- A list is made from all of the stored bottles. Each has its wine's details, unless it has its own.
- Each described detail is in one of a bottle's headings, or is kept for its line. All that's kept for a shared line, apart from the vintages, is true of each of its bottles.
- With `join_vintages`, any two bottles under one wine's heading that may share a line do.
- Given each wine's groups and heading, any two for which they're the same are reported together in `look_alike`, and no others are.
- A range in the index, such as 5-7, covers just the pages that are cited.

These are proved of the server:
- Every route needs a caller who's signed in, except for logging in and the health check.
- No route lets anyone but the owner change a field or a template, or leaves a bottle without its wine. Both are also checked on every change.
- A sheet removes no wine or bottle, and changes nothing if a faulty row is found.

These are proved of single steps in the server:
- The step that chooses whom a start removes takes every other owner if the named account is an owner's, and nobody if it's a staff member's. It never takes staff.
- The step that saves a sale or a delivery changes that bottle's stock by exactly its amount, and no price or other bottle. It refuses just when there's no such bottle, or the stock would be below 0 or above 1,000,000.
- The step that reads a sheet's row with an id takes it only if its stamp matches the bottle and wine that the step was given, stock aside. It changes the stock only if the stamp has the present stock too, and the present count of that stock's changes. That different values get different stamps rests on SHA-256.
- The step that finds `ambiguous` wines finds every name and details that match one of the cellar's wines in the sheet's columns, unless they match a wine exactly, and then it never does.

## What's only tested

`stet test --scripts` runs the tests. Nothing below is proved.

- **A list's words.** A line prints each of its bottles' vintages. Headings, details and prices are written correctly, and the printed index says what `index` does. A list prints no field that its template didn't ask for, such as a cost or a supplier.
- **Wrapping.** It loses no word and wastes no line, so a refusal asks for no more lines than it needs. The proofs take a line's width as the sum of its words' and spaces' widths, and tests compare that with the width that the Unicode library gives the whole line.
- **Order and grouping.** A list, a shared line's vintages, the index and `look_alike` are in the right order. A shared line's `bottle_id`, and a refusal, name its oldest bottle. A group stays together, a wine's bottles in it are under one heading, and details rise as high as they can. `look_alike` is given the right groups and headings.
- **Tidying.** Values are tidied, so that d’Or becomes d'Or. Filters, groups, the index and `look_alike` rely on that, since to the proofs two values are the same only if they're spelled the same.
- **Routes.** They save what was sent, pick the named template, and send the list or its refusal, with the right message and headers. A field that's in use can't be removed. The quotas hold, and are checked on every change.
- **Accounts.** People can sign in and out, and only the owner manages staff. A start makes or finds the named account, keeps a refused name free, and removes the other owners for good before it answers a request.
- **Stock.** A sale or a delivery counts once, through retries, crashes and other sales. Every change of a stock is counted for the stamps.
- **Fetched sheets.** A sheet holds the cellar, with its ' marks, and reading removes just those. Sending it back unedited changes nothing. A stamp covers every value.
- **Sent sheets.** Cells are read correctly, each stamp is held against the right bottle as it is now, and the faulty rows are found. The step that finds `ambiguous` wines is given the right wines and columns, and their rows are refused. What's read is what's saved, and it's saved whole, through crashes and beside other requests. Counts, previews, query parameters and retries work as described above.

One test reads generated lists back from their printed text and holds them against the cellar, with filters, numbers and the owner's orderings. Another holds each customer's list against a plain record of what staff did, on a simulated server. The largest cellar is run through the real one. Generated sheets are held against plain models of the rules, but none has been opened in a real spreadsheet.
