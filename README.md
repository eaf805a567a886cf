# Contract Lot Awards

An award table for a public purchase that's split into lots. It applies bundle discounts, capacity limits and caps on any one firm, suggests the cheapest award that the rules allow, and drafts a note for each lot that says why a cheaper bid was passed over.

It runs in the browser, with no server. It's written in Stet, whose pages are experimental, and has only been tried in Chromium.

## Using it

It opens on a made-up example. **Tender → Start a new tender** begins your own.

1. **Bids.** Add lots and bidders and type their prices, or paste them from a spreadsheet. Disqualify a bid, or a whole firm, by giving a reason.
2. **Discounts and caps.** Enter what each firm takes off for winning lots together, and the most that one firm may take.
3. **Award.** Click a bid to award its lot. Under each price is what that would do to the total, and beside the table are the discounts that you just gained or lost, and the suggested award. Press a lot's padlock to settle it, and have the rest suggested.
4. **Notes.** Read what each lot costs and the drafts, and copy, download or print them. A note compares the award with moving that one lot, and then with the best award in which that bid wins it. Where no rule or price explains your choice, it says so and asks for your reason.

The browser keeps one tender, and saves each change, though a browser that's killed can lose the last minute's. To keep more, save them as files. Undo goes back up to 200 steps, and lasts until the page is reloaded, or another tab makes a change. A dialog won't save if another tab has changed the tender since it opened.

A discount is saved with exactly the lots that its dialog shows, or isn't saved. While the field of lots holds any text that you haven't picked, Save is refused until you pick it or erase it. A lot's whole name and Enter picks that lot, or nothing if it's already picked. Part of a name and Enter picks the first lot in the list that has it.

Disqualifying or withdrawing a winning bid opens its lot again. A bid that was itself disqualified has to be reinstated before it's withdrawn. Removing a lot removes every bundle that it's in. Amounts are written as 1,250.50, and a price is above zero and under ten billion.

Typed or pasted names that differ only in case, in the kind or number of spaces or in hidden characters are the same name. In a name, ' ‘ ’ count as one character, and " “ ” as another. **No other spelling is guessed at.** "Oak Ltd" and "Oak Ltd." are two firms, with a cap each, and so are O'Neil and ONeil, or one that's written with another mark, such as ´ or «. A tender that already has both O'Neil and O’Neil still opens, and they stay two firms, each of which can be edited and has to be disqualified by itself. A paste goes to the one that's spelled the same, or else to the first. The same goes for lots.

A file isn't opened if it's damaged, has a field that the page doesn't know, or has a blank or repeated name, or a disqualification with no reason. The browser's own copy is read leniently, so that another version of the page can read it: unknown fields are skipped, and names and blank reasons aren't checked.

## The rules

- Where discounts overlap, the combination that saves the buyer most counts.
- A percentage is rounded once for each bundle, to the nearest cent, with half a cent going to the buyer.
- A tender may cap a firm's number of lots, its share of all units, and its value *after* discounts. Capacity is in units too.
- An award by hand may break a limit, since swapping two lots may have to. The table and the notes flag it until it's mended.
- The suggestion awards as many lots as it can, and then costs as little as it can. In a tie it picks either bid, and the note asks for your reason.

**A lot costs its bid, less its share of the applied discount that it's in.** A discount, fixed or a percentage, is shared among its lots in proportion to their bids, and the shares add up to it exactly, so a firm's purchase orders add up to its payment. Each share is rounded down, and the cents that are left go one each to the lots that lost most by that, or in a tie to the earlier in the tender. So $10.00 off three equal bids is $3.34, $3.33 and $3.33. An open lot has no amounts. The table of these costs needs no search, and is there even when a limit is broken. On a phone, each of its rows is a card.

**A lot's reason covers the bids that no rule or price answered when you last edited or confirmed it,** each up to what moving the lot to it would then have saved. While there's any other such bid, or one that would save more, the lot shows "Confirm your reason", on screen and in every report, and isn't counted as explained. Edit your words, or press Confirm. A bid that's withdrawn and entered again is a new bid, and an older tender's reasons cover nothing until they're confirmed. "Breaks a limit" is shown ahead of any other status.

**When a figure's award is better than the suggestion, with more lots or as many for less, it counts as if the search had found it.** The panel offers the best such award that keeps all your locks, as only the best found. The summary compares yours with the best of them, whatever your locks to firms. Under such a lock, the panel also weighs the award that the search found without it, and each move of one lot that a note prices. It doesn't say that no cheaper award was found until every figure is in, and until then says that it's still looking. With a lot locked to a firm, it then speaks only of awards that keep your locks. Such an award is forgotten when the figures start again.

**Whenever the summary says that another award costs less, it asks for your reason for the award as a whole,** and is flagged "Needs a reason" until you give one. It's flagged "Confirm your reason" if any lot's holder differs, or the saving is larger, than when you last edited or confirmed it. This changes no lot's status. While the search is running no saving is known, so the summary says just that a better award may exist, and an edit made then covers none. Nor does an edit cover a larger saving that a figure finds later. If the reason isn't needed and was written for other holders, your words stay in their field but are left out of the report.

**A lot can be locked, to its present holder or open if it has none.** Clicking a bid, "Clear the award" and "Use this award" leave it alone, and its prices can still be corrected. If its winning bid is disqualified or goes, the lot opens, the lock ends and the page says so. Reinstating the bid restores neither. Locks are undone and saved like any other change, and an older tender has none.

**The suggestion keeps every lock.** Locked lots count toward limits and discounts, and one that's locked open still counts in the share cap's "all units". Whether the locks can be kept is judged by whole awards, since another lot's discount can bring a firm back under the value cap. If they can't, nothing is offered. Once both searches have finished, the panel says what your locks to firms cost, against the best award without them: how many lots fewer, or else how much more, or nothing.

**A lock to a firm is your choice, and no rule of the tender,** so the report ignores it. **A lot that's locked open is one that you aren't buying.** It stays open in every award that's compared with yours, and its note and the summary say so.

**Each valid bid that an awarded lot's note answers gets a figure: the best award that gives it the lot,** with the other lots free to move, unless they're kept open. With as many lots as yours, that's its total and the difference from yours. Otherwise it's just the number of lots. Up to four other lots that would change are named, and more are counted. The figures change no lot's status, and nothing that a lot's reason covers. They're worked out one by one, and until then each says so, on screen and in every report. They start again when the tender, a holder or the lots kept open change, but not for a reason or a lock to a firm. A search that was cut short gives only the best found, or none found. In a tie, or after such a search, moving just that lot is used if it's lawful and no worse.

**A fixed discount that's more than its firm's bids for its lots is set aside,** whoever holds them, until the figures fit again. It counts in nothing and blocks no other discount, and the summary names it. A bundle that lacks a valid bid says that instead.

**A firm's overlapping discounts may list at most 100 lots between them,** counting a lot once for each discount that it's in. That's 50 pairs: every pair of 8 lots lists 56, and each neighboring pair in a row of 50 lists 98. A discount that shares no lot with another of its firm's isn't counted, and one that's set aside is. The dialog refuses a discount beyond the limit, and such a file isn't opened. A tender that the browser already keeps loses nothing, and takes any edit that doesn't raise the count. Its file won't open until it's within the limit, and the page warns of that when you save or replace it.

**The search for a suggestion stops after a million steps, and that can happen with as few as 10 lots.** The page and every report then say that a better award may exist, and call nothing the cheapest. There's no bound on how much better. In trials of 14 to 20 lots with tight caps, it sometimes left open a lot that could be awarded, or cost up to 1.5% more than a longer search's answer. This is how many of six made-up tenders it finished:

| Lots, and firms | 12, 4 | 16, 6 | 20, 6 | 30, 8 | 50, 10 |
|-|-|-|-|-|-|
| The caps leave room to spare | 6 | 6 | 6 | 6 | 4 |
| The share cap leaves barely enough | 6 | 6 | 6 | 5 | 0 |
| The lot cap leaves lots open | 6 | 6 | 6 | 6 | 6 |
| The share cap leaves lots open | 6 | 5 | 6 | 4 | 0 |
| The value cap leaves lots open | 6 | 4 | 2 | 2 | 0 |

**Speed.** Fifty lots and 10 firms, with a discount on each neighboring pair, take about 0.3 seconds a click. The worst tenders found within the limit on overlaps came from a search for slow shapes, amounts and orders. They take up to 2 seconds for a click, a reload or a key typed in a reason. Lots and firms have no limit, and the time grows with them, to 5 seconds for 99 lots and 30 firms. An older tender beyond the limit can still stall: with two firms, every pair of 16 lots takes 2 seconds, and of 20 lots 10 or more.

Each figure is a search of its own, with its own million steps, off the page's thread. The 33 figures of a tender of 20 lots and 8 firms take under a second. With 50 lots and 10 firms, 82 took 12 seconds, and 7 were cut short. With a tight share cap, or with 99 lots and 30 firms, they take several minutes. A figure's arrival holds up the page for about a frame, and on such tenders a click or a key takes up to 0.2 seconds longer while they run.

## How they're kept

### Proved

These hold for every tender, with three gaps that they share:

- The proofs are about what's worked out. That a click, a dialog or a paste makes the right edit is only tested, and so is what's then shown, worded or saved.
- The searches aren't proved. Where a rule below uses a search's answer, it takes the search's word that it finished and found the best award.
- Nothing proves that the page won't stall, or stop with an error.

**Money**

- The total is exactly the winning bids, each lot counted once, less the applied discounts. So is each firm's payment, for its own lots. Neither is ever negative.
- A discount is applied only when the firm that offered it holds every lot in it. A percentage is rounded to the nearest cent, and a fixed amount is taken off in full or not at all. A fixed amount is set aside exactly when it's more than the firm's bids for its lots.
- No lot is discounted twice, and no other choice among the earned discounts saves more.
- The discounts that a move gains or loses are just the difference between those applied before and after.
- A bundle is "Applied" exactly when it's in the total. Otherwise what's said of it is true: it needs certain lots, lacks a valid bid for them, is set aside, or shares a lot with a discount that's applied.
- An applied discount's shares add up to it exactly. Each is less than a cent from its lot's exact proportion, and the odd cents go to the lots that lost most by rounding down, or in a tie to the earlier.
- A lot that's in no applied discount costs just its bid. No lot costs more than its bid or less than nothing, and together they cost exactly the total.
- A price or percentage that's accepted is digits, with commas only in the thousands' places and at most two decimals, and is read at exactly that value. A symbol and spaces may be around it.

**The award**

- No lot is ever held by a bid that's disqualified or missing. No bid, bundle, lock or reason of yours refers to something that isn't there, and no bundle lists a lot twice.
- An award is flagged as breaking the rules exactly when some firm is over a limit. The notes of that firm's lots cite just the limits that it breaks, with the tender's figures. That the summary and the Award screen list the right firms and limits is only tested.
- Typing or pasting prices never lifts a disqualification. But a name that the page doesn't count as the same is a new firm, which isn't disqualified.
- Awarding or reopening lots changes no bid and none of your reasons. When you remove a lot, a firm or a bid, only the bids, bundles and reasons that refer to it go with it.
- Your award is called the cheapest exactly when it keeps every limit, and has as many lots and the same total as the suggestion, whose search finished.
- No figure that's in, and that keeps your locks, has a better award than the suggestion. So yours is never judged unbeaten, or the cheapest, while such a figure has as many lots for less. A suggestion that comes from a figure is better than the search's own, and is only the best found.

**Locks**

- A locked lot is always with the firm that it was locked to, or open if it was locked open. Awarding, reopening and replacing the award change no lock. An edit of the tender ends a lock exactly when its lot has gone or has lost its holder.
- Locking or unlocking a lot changes nothing else that's saved. A lock to a firm doesn't change which lots are kept open, but that it leaves the report the same is only tested.
- What your locks cost is the difference between the suggestions with and without your locks to firms, in lots or else in money. It's worked out exactly when both searches finished.

**The notes**

- An awarded lot's note answers every bid that's cheaper or tied, every valid one that would lower the total, and no others. The difference in price is exact, and a dearer bid that's answered really would earn a discount on that lot.
- Each answer is true: the bid is disqualified on those grounds, or moving just that lot to it would break those limits, or raise the total by that amount. A holder that would go over a limit by losing the lot really would lose a discount.
- "No limit stands in its way" and "It could take this lot" mean that the bid isn't disqualified, its firm would keep its limits, and any holder would break no new one.
- A winner is "the only bid" or "the lowest bid" exactly when it is. Disqualified bids count, and a tie isn't the lowest.
- A lot is "Explained" exactly when its holder keeps its limits, and each bid in its note is either ruled out by a rule or price, or covered by your reason for at least what it would save. So a lawful saving from moving that one lot always calls for your reason. A lot can be "Explained" even though swapping it with another would save. Telling a reason from a blank is only tested.
- Editing or confirming a lot's reason makes it cover just the bids that are then unanswered, at their savings. No award or edit of the tender makes it cover more.
- Where a note gives the best award for a passed-over bid (its figure), the total, the difference from yours and the other lots that change are exactly that award's. The difference is given exactly when it has the same number of lots as yours.
- The award as a whole asks for your reason exactly when it keeps every limit, and the suggestion without your locks to firms awards the same number of lots for less. It's flagged until your reason covers these holders and that much saving. **An award with no flag may still not be the cheapest.** There's no flag while the search is running, before the figure that finds the saving is in, or when the suggestion awards more lots than you do.

### Checked on every call

- A suggestion has no disqualified bid, and breaks no limit and no lock. A figure's award has no disqualified bid, breaks no limit, gives that bid the lot and leaves open what's kept open. It's proved that no answer that fails this check is offered.
- A saved tender is checked as it's read: it has to keep the first rule under "The award" and its own locks, with each number in range. Names, blank reasons, unknown fields and the limit on overlaps are checked only in a file.

### Only tested

- That a search that finishes has found the best award. It's compared with trying every award for up to 5 lots, with a second model for up to 10 lots and 6 firms under each kind of limit, and with that model on six tenders of 16 lots. Both models use the proved prices and limits.
- The same with locks, for up to 10 lots, and for each figure, for up to 5. That includes saying that there's no such award.
- Which bids get a figure, its words, that the page gives each search the right locks, and that no outdated figure is shown.
- That the panel and the summary are given every figure that's in, that the panel waits for the last before it says that nothing cheaper was found, and that it weighs the search without locks too.
- That a discount is saved with just the lots that its dialog shows, on generated runs of keys, and that a lot's whole name picks no other, in generated orders and spellings.
- The notes' words, names and figures, and the order of their points. A model that shares no code with them writes the same notes for thousands of generated tenders.
- The rows of "What each lot costs", against that model, and that a firm's lots add up to its own payment. The screen, the printout, the copy and the download take their amounts from the same rows, and a test compares all four.
- That a well-formed amount is accepted, and one such as 0,500 or ,500 isn't. A model judges every text of up to six characters from seven keys, and generated prices with one slip.
- The limit on overlaps, against a model on generated runs of edits, and that the summary owns up to an unfinished search.
- That a file that the page saved within that limit opens again, and that a malformed one doesn't. Generated files are cut at every byte, and have each name misspelled and each number changed.
- Telling whether two names are the same firm, which every cap and disqualification relies on. Each apostrophe and quotation mark is tried against each other.
- That the page records the saving that it showed you, when you give a reason for the award as a whole.
- That every printed line is clear of the next, wherever a page ends. A script prints the notes to PDF in Chromium, on A4, Letter and 15 other heights of paper, and reads back where each line fell.
- Pasting from a spreadsheet, undo, and everything that the screens show or do.

## The code

    stet run --watch                  # serves the page, and needs Node 22.15 or later
    stet prove --thorough
    stet test --thorough --scripts    # the page tests need Chromium, and test/ needs Python too
    stet release                      # writes the site to site/dist

| In site/src | |
|-|-|
| rules/ | The tender, its pricing, each lot's cost, its limits and reasons, and the claims about them |
| search/ | The suggested award, each passed-over bid's figure, and the best that any of them found |
| notes/ | The wording of the notes, the table of costs and the report, and each lot's status |
| entry/ | Reading what's typed, pasted or opened |
| desk.stet, advice.stet | The page's state |
| views/ | The screens |

The page uses Stet's look, data table, dialogs, toasts, tabs, menus, tooltips, shortcuts, MultiSelect, file button, icons and undo. It leaves out the data table's `grid` for entering bids, because that edits a record's fixed fields, and the bidders' columns are made as the page runs.
