# Contract Lot Awards

This page helps a public buyer to award a purchase that's split into lots. You enter the bids, the discounts that firms offer for winning lots together, and the limits on what one firm may take. The page totals your award as you make it, suggests the cheapest that the rules allow, and drafts a note for each lot that says why a cheaper bid was passed over.

It does all its work in the browser. It's written in Stet, whose pages are experimental, and has only been tried in Chromium.

## Start the page

You need Stet, and Node 22.15 or later. Run this in the project's folder, and open the address that it prints.

    stet run --watch

To publish the page, `stet release` writes it to site/dist. It needs a web server to hand it out, and doesn't run from a file.

## Make an award

The page opens on a made-up example. To make an award of your own:

1. Choose **Tender**, and then **Start a new tender**.
2. On **Bids**, press **Paste bids**, paste the sheet below, and press **Add these bids**. It has tabs between its cells, as a copy from a spreadsheet does. You can also add lots and bidders one by one, and type their prices.
3. On **Discounts and caps**, press **Add discount**, and save one of 5% from Oak for North and South. Press **Edit caps**, and save 2 as the most lots.
4. On **Award**, the panel beside the table says "3 lots can be awarded within the rules, for $5,750.00." Press **Use this award**. Oak gets North and South, and Elm gets East. "Last change" says "Gained $150.00", which is Oak's discount.
5. On **Notes**, the lots cost $950.00, $1,900.00 and $2,900.00 to pay, and all three are "Explained". North's note says that Elm bid $50.00 less, but that giving it the lot would raise the total by $100.00. You can copy, download or print all of this.

```
Lot	Units	Oak	Elm
North	10	1000	950
South	20	2000	2050
East	30	3000	2900
```

To award a lot by hand, click a bid on **Award**, and click it again to take it back. Under each price is what that click would do to the total.

## The rules

**A rule that begins with ✓ is proved.** The others are not, and [How the rules are checked](#how-the-rules-are-checked) says more about both.

A *tender* is one purchase, with its lots, bids, discounts and limits. A lot's size is counted in *units*, such as desks. An *award* gives each lot to one firm, its *holder*, or leaves it *open*.

### Bids

You can disqualify a bid, or a whole firm, by giving your grounds. A bid is *valid* if neither it nor its firm is disqualified.

- Amounts are written as 1,250.50, and a price is above zero and under ten billion.
- ✓ A price or percentage that's accepted is digits, with commas only in the thousands' places and at most two decimals, and is read at exactly that value. A symbol and spaces may be around it.
- ✓ Only a valid bid ever holds a lot, so a lot opens again when its winning bid is disqualified or withdrawn.
- ✓ Typing or pasting prices never lifts a disqualification. A bid that was itself disqualified has to be reinstated before it's withdrawn.
- ✓ Nothing that's saved refers to a lot, firm or bid that isn't there. When you remove one, just what refers to it goes too, such as every discount that the lot is in.

### Names and pasting

- Typed or pasted names are the same if they differ only in case, in the kind or number of spaces, or in hidden characters. The marks ' ‘ ’ count as one character, and " “ ” as another.
- **No other spelling is guessed at.** "Oak Ltd" and "Oak Ltd." are two firms, and so are O'Neil and ONeil, or one that's written with another mark, such as ´ or «. Each has its own limits, and has to be disqualified by itself.
- An older tender may have both O'Neil and O’Neil. They are two firms, each of which can be edited, and a paste goes to the one that's spelled the same, or else to the first. The same goes for lots.
- A paste updates the lots and firms that it names, and adds the new ones. A lot takes the sheet's spelling, and a firm keeps its own.
- A pasted "Total" row becomes a lot, so leave it out.
- A sheet with both a wrapped cell and a straight double quote inside a name, such as Desks 60" wide, may be refused. A refused paste changes nothing.

### Discounts

A discount is a percentage or a fixed amount that a firm offers for a *bundle* of lots. It's *earned* when that firm holds them all, and *applied* when it's in the total.

- ✓ Only an earned discount is applied. No bundle lists a lot twice, and no lot is discounted twice. Where earned discounts overlap, the combination that saves you most is applied.
- Of two equal discounts that overlap, the one entered first counts.
- ✓ A percentage is rounded once for each bundle, to the nearest cent, with half a cent going to you.
- ✓ A fixed amount is taken off in full or not at all. It's *set aside* exactly while it's more than its firm's bids for its lots, whoever holds them, and then counts in no total and blocks no other discount.
- ✓ A bundle is shown as "Applied" exactly when it is. Otherwise the page says truly that it lacks a valid bid, or else that it's set aside, needs certain lots, or shares a lot with a discount that's applied.
- ✓ The discounts that a move gains or loses are just the difference between those applied before and after.
- A discount is saved with exactly the lots that its dialog shows. While the field of lots holds text that you haven't picked, Save is refused until you pick it or erase it.
- In that field, a lot's whole name and Enter picks that lot, or nothing if it's already picked. Part of a name and Enter picks the first lot in the list that has it.

**A firm's overlapping discounts may list at most 100 lots between them,** counting a lot once for each discount that it's in. That's 50 pairs: every pair of 8 lots lists 56, and each neighboring pair in a row of 50 lists 98. A discount that shares no lot with another of its firm's isn't counted, and one that's set aside is. The dialog refuses a discount beyond the limit, and such a file isn't opened. An older tender in the browser may be beyond it, and takes any edit that doesn't raise the count. When you save or replace that tender, the page warns that its file won't open.

### What you pay

- ✓ The total is exactly the winning bids, each lot counted once, less the applied discounts. So is each firm's payment, for its own lots. Neither is ever negative.
- ✓ A lot costs its bid, less its share of any applied discount that it's in. No lot costs more than its bid or less than nothing, and together they cost exactly the total.
- ✓ A discount is shared among its lots in proportion to their bids, and the shares add up to it exactly. Each is rounded down, and the cents that are left go one each to the lots that lost most by that, or in a tie to the earlier in the tender. So $10.00 off three equal bids is $3.34, $3.33 and $3.33.
- The table of these costs is on **Notes** at once, even when a limit is broken. A firm's lots add up to its payment, and an open lot has no amounts. On a phone, each row is a card.

### Limits

A tender may cap any one firm's number of lots, its share of all units, and its value *after* discounts. A firm may also have a capacity, in units. These are the *limits*.

- An award by hand may break a limit, since swapping two lots may have to. The table and the notes flag it until it's mended.
- ✓ An award is flagged exactly when some firm is over a limit. The notes of that firm's lots cite just the limits that it breaks, with the tender's own numbers.

### Locks

A lot's padlock *locks* it to its present holder. If it has none, the lot is *kept open*, which means that you aren't buying it.

- ✓ A locked lot stays as it was locked. Clicking a bid, "Clear the award" and "Use this award" leave it alone, and they change no lock, no bid and nothing that you've written. Locking or unlocking a lot changes nothing else that's saved.
- ✓ An edit of the tender ends a lock exactly when its lot has gone or has lost its holder, so a locked lot's prices can be corrected.
- When a locked lot loses its holder, the page says so. Reinstating the bid restores neither the holder nor the lock.
- Locked lots count toward limits and discounts, and one that's kept open still counts in the share cap's "all units".

### The suggestion

One award is *better* than another if it awards more lots, or as many for less. The page searches for the best award that keeps every limit and lock, and the panel offers it as the *suggestion*. In a tie it picks either bid.

- Whether the locks can be kept is judged by whole awards, since another lot's discount can bring a firm back under the value cap. If they can't, nothing is offered.
- ✓ Your award is called the cheapest exactly when it keeps every limit, and has as many lots and the same total as a suggestion whose search finished.
- If you've locked a lot to a firm, a second search leaves such locks out. The panel offers that search's award if it's better and keeps them anyway.
- ✓ What those locks cost is worked out exactly when both searches have finished with an award. It's how many lots fewer are awarded with them, or else how much more is paid, or nothing.

**A search is *cut short* after a million steps, and that can happen with as few as 10 lots.** The panel and the notes then say that a better award may exist, and call nothing the cheapest. There's no bound on how much better. In trials of 14 to 20 lots with tight caps, the suggestion sometimes left open a lot that could be awarded, or cost up to 1.5% more than a longer search's answer. Once, where prices were far apart, it cost 37% more than the best award. This is how many of six made-up tenders the search finished:

| Lots, and firms | 12, 4 | 16, 6 | 20, 6 | 30, 8 | 50, 10 |
|-|-|-|-|-|-|
| The caps leave room to spare | 6 | 6 | 6 | 6 | 4 |
| The share cap leaves barely enough | 6 | 6 | 6 | 5 | 0 |
| The lot cap leaves lots open | 6 | 6 | 6 | 6 | 6 |
| The share cap leaves lots open | 6 | 5 | 6 | 4 | 0 |
| The value cap leaves lots open | 6 | 4 | 2 | 2 | 0 |

### The report

The *report* is what **Notes** shows, copies, downloads and prints. It has a *summary* of the whole award, the table of costs, and a *note* for each lot.

- The summary names any discount that's set aside, and compares your award with the best that's been found. While the search is running, it says just that a better award may exist.
- A lock to a firm is your choice, and no rule of the tender, so the report ignores it. A lot that's kept open stays open in every award that's compared with yours, and its note and the summary say so.
- ✓ An awarded lot's note answers every bid that's cheaper or tied, every valid one that would lower the total, and no others. The difference in price is exact, and a dearer bid that's answered really would earn a discount on that lot.
- ✓ Each answer is true: the bid is disqualified on those grounds, or moving just that lot to it would break those limits, or change the total by that amount. A holder that would go over a limit by losing the lot really would lose a discount.
- ✓ "No limit stands in its way" and "It could take this lot" mean that the bid is valid, its firm would keep its limits, and any holder would break no new one.
- ✓ A winner is "the only bid" or "the lowest bid" exactly when it is. Disqualified bids count, and a tie isn't the lowest.

### Figures

Each valid bid that an awarded lot's note answers also gets a *figure*, which is the best award that gives it the lot. The other lots are free to move, unless they're kept open.

- ✓ A figure has exactly that award's total, and the other lots that would change. It has the difference from your total exactly when the two awards have the same number of lots.
- With no such difference, the note gives the number of lots in place of the total. It names up to four lots that would change, and counts them if there are more.
- Each figure is a search of its own. One that's cut short gives only the best found, or none found. In a tie, or after such a search, moving just that lot is used if it keeps the limits and is no worse.
- The figures are worked out one by one, and until then the report says so. They start again when the tender, a holder or the lots kept open change, but not for anything that you write or for a lock to a firm.
- ✓ If a figure that's in has a better award than the search's, and it keeps your locks, the best such award becomes the suggestion, as only the best found. So yours is never judged unbeaten, or the cheapest, while such a figure has as many lots for less.
- Each move of one lot that a note prices is weighed in the same way. The summary counts all of these awards, whatever your locks to firms. They're forgotten when the figures start again.
- The panel doesn't say that no cheaper award was found until every figure is in, and until then says that it's still looking. With a lot locked to a firm, it speaks only of awards that keep your locks.

### Your reasons

A bid is *unanswered* if it's in a lot's note and no rule or price counts against it, as in a tie. The note then asks for your own *reason*.

- ✓ A lot's reason *covers* just the bids that were unanswered when you last edited or confirmed it, each up to what moving the lot to it would then have saved. No award or edit of the tender makes it cover more.
- A bid that's withdrawn and entered again is a new bid. An older tender's reasons cover nothing until they're confirmed.
- ✓ An awarded lot is "Explained" exactly when its holder keeps its limits, and your reason covers any unanswered bid for at least what it would now save. So a saving from moving that one lot within the limits always calls for your reason, though a saving from swapping two may not.
- ✓ Otherwise the lot shows "Breaks a limit" if its holder does, or else "Needs a reason" if you've given none, or else "Confirm your reason".
- To clear that last status, edit your words or press Confirm. Any status but "Explained" is also printed, copied and downloaded. The figures change neither a lot's status nor what its reason covers.

The summary can ask for a reason too, for the award as a whole. That changes no lot's status.

- ✓ It asks exactly when your award keeps every limit, and the one that it's compared with has the same number of lots for less. It's flagged "Needs a reason" until you give one, and then "Confirm your reason" if any holder differs, or the saving is larger, than when you last edited or confirmed it.
- An edit covers only the saving that's known at the time. So one made during the search covers none, and none covers a larger saving that a figure finds later.
- If the reason isn't needed and was written for other holders, your words stay in their field but are left out of the report.
- **An award with no flag may still not be the cheapest.** There's no flag while the search is running, before the figure that finds the saving is in, or when the best award has more lots than yours.

### Saving and undoing

- The browser keeps one tender, with your award, locks and reasons, and saves each change. A browser that's killed can lose the last minute's changes. To keep more tenders, save them as files.
- Undo goes back up to 200 steps, of any kind, and lasts until the page is reloaded or another tab makes a change. A dialog won't save if another tab has changed the tender since it opened.
- A file isn't opened if it's damaged, or has a field that the page doesn't know, a blank or repeated name, or a disqualification with no grounds.
- The browser's own copy is read leniently, so that another version of the page can read it. Unknown fields are skipped, and names and blank grounds aren't checked. A tender from before there were locks has none.

## Speed

Fifty lots and 10 firms, with a discount on each neighboring pair, take about 0.3 seconds a click. The slowest tenders that a hunt found within the limit on overlaps take up to 2 seconds for a click, a reload or a key typed in a reason. Lots and firms have no limit, and the time grows with them, to 5 seconds for 99 lots and 30 firms. An older tender beyond the limit can stall: with two firms, every pair of 16 lots takes 2 seconds, and of 20 lots 10 or more.

The searches run in the background. The 33 figures of a tender of 20 lots and 8 firms take under a second. With 50 lots and 10 firms, 82 took 12 seconds, and 7 were cut short. With a tight share cap, or with 99 lots and 30 firms, they take several minutes. A figure's arrival holds up the page for about a frame, and on such tenders a click or a key takes up to 0.2 seconds longer while they run.

## How the rules are checked

### Proved

The rules that are marked ✓ hold for every tender, with three gaps that they share:

- The proofs are about what's worked out. That a click, a dialog or a paste makes the right edit is only tested, and so is what's then shown, worded or saved.
- The searches aren't proved. Where a rule uses a search's answer, it takes the search's word that it finished and found the best award.
- Nothing proves that the page won't stall, or stop with an error.

### Checked on every call

- Each award that a search finds is checked: it has only valid bids, keeps every limit, and keeps the locks that it was asked to. A figure's award also has to give its bid the lot. It's proved that no award that fails this check is offered.
- A saved tender is checked as it's read. Only valid bids may hold its lots, nothing in it may refer to what isn't there, it has to keep its own locks, and each number has to be in range.

### Only tested

The other rules are only tested. These are the ones that matter most:

- **That a search that finishes has found the best award, or that there's none.** It's compared with trying every award for up to 5 lots, and so is each figure. A second model checks it for up to 10 lots and 6 firms, under each kind of limit and with locks, and on six tenders of 16 lots. Both models use the proved prices and limits.
- **That the page gives the proved rules the right things.** That covers each search's locks, every figure that's in and no outdated one, and the saving that you were shown when you gave a reason.
- **The report's words, names and amounts.** A model that shares no code with them writes the same notes and costs for thousands of generated tenders, and agrees on which bids get a figure and which firms break a limit. A test compares the costs on screen, on paper, copied and downloaded.
- **Telling whether two names are the same,** which every limit and disqualification relies on, and telling a reason from a blank. Each apostrophe and quotation mark is tried against each other.
- **That a well-formed amount is accepted,** and one such as 0,500 or ,500 isn't. A model judges every text of up to six characters from seven keys, and generated prices with one slip.
- **The discount dialog and the limit on overlaps,** on generated runs of keys, names and edits.
- **That a file that the page saved within that limit opens again,** and that a malformed one doesn't. Generated files are cut at every byte, and have each name misspelled and each number changed.
- **That every printed line is clear of the next,** wherever a page ends. A script prints the notes to PDF in Chromium, on A4, Letter and 15 other heights of paper, and reads back where each line fell.

## The code

These two commands check a change. The tests need Chromium and Python.

    stet prove --thorough
    stet test --thorough --scripts

| In site/src | What it holds |
|-|-|
| rules/ | The tender, its pricing, each lot's cost, its limits, why each bid lost, and the claims about them |
| search/ | The suggestion, the figures, and the best award that any of them found |
| notes/ | The report: its statuses, its words and its plain text |
| entry/ | Reading what's typed, pasted or opened, and matching names |
| desk.stet, advice.stet | The page's state: what's saved, and the searches' answers |
| views/ | The screens, and in helpers.tests the steps that their tests share |

In the code, a *remark* is the buyer's own words, which the page calls her reason. A *reason* is why a bid lost, and a disqualification has *grounds*.

The page uses Stet's look, data table, dialogs, toasts, tabs, menus, tooltips, shortcuts, MultiSelect, file button, icons and undo. It leaves out the data table's `grid` for entering bids, because that edits a record's fixed fields, and the bidders' columns are made as the page runs. It reads a paste with `csv` and not the table's `clipboard_text`, which would drop the marks from a name such as "Acme".
