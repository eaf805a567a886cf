# Contract Lot Awards

An award table for a public purchase that's split into lots. It applies bundle discounts, capacity limits and caps on any one firm, suggests the cheapest award that the rules allow, and drafts a note for each lot that says why a cheaper bid was passed over.

It runs in the browser, with no server. It's written in Stet, whose pages are experimental, and has only been tried in Chromium.

## Open questions

The brief leaves these open. Check that the page's answers match your tender.

- **Which discount counts when two overlap?** The combination that saves the buyer most.
- **How is a percentage rounded?** Once for each bundle, to the nearest cent, with half a cent going to the buyer.
- **What can be capped?** A firm's number of lots, its share of all units, and its value *after* discounts. Capacity is in units too.
- **May an award by hand break a limit?** Yes, since swapping two lots may have to. The table and the notes flag it until it's mended.
- **What if not every lot can be awarded?** The suggestion awards as many lots as it can, and then costs as little as it can.
- **Who wins a tie?** The suggestion picks either, and the note asks the buyer for her reason.

## Using it

It opens on a made-up example. **Tender → Start a new tender** begins your own.

1. **Bids.** Add lots and bidders and type their prices, or paste them from a spreadsheet. Disqualify a bid, or a whole firm, by giving a reason.
2. **Discounts and caps.** Enter what each firm takes off for winning lots together, and the most that one firm may take.
3. **Award.** Click a bid to award its lot. Under each price is what that would do to the total, and beside the table are the discounts that you just gained or lost, and the suggested award.
4. **Notes.** Read the drafts, and copy, download or print them. A note compares the award with moving that one lot. Where no rule or price explains your choice, it says so and asks for your reason.

The browser keeps one tender, and saves each change. To keep more, save them as files. Undo lasts until the page is reloaded, or another tab makes a change.

Disqualifying or withdrawing a winning bid opens its lot again. Removing a lot removes every bundle that it's in. Amounts are written as 1,250.50, and a price is above zero and under ten billion.

The search for a suggestion stops after a million steps. In trials that was usually enough for 30 lots, but not for 50, nor always for 20 when the caps leave some open. The page then says that a better award may exist. A click can take seconds if one firm has earned some sixty overlapping discounts at once.

## The rules, and how they're kept

**Proved,** for every tender, of calls that return:

- A discount is applied only when the firm that offered it holds every lot in it.
- No lot is discounted twice. Every discount that a firm has earned is considered, and no other combination of them saves more.
- What a firm is paid is exactly its bids for the lots that it holds, less its discounts, in whole cents, and is never negative. A percentage is rounded to the nearest cent.
- No lot is ever held by a bid that's disqualified or missing. A saved file that says otherwise isn't read.
- A firm is found to be over a limit exactly when it is.
- Each cheaper bid for an awarded lot gets a reason, and that reason is true: the bid is disqualified on those grounds, or with the lot moved those limits would be exceeded, or the total would rise by that amount. A bid is only called unexplained if it isn't disqualified, its firm would stay within its limits, and the total wouldn't rise.

**Checked on every call:** a suggestion has no disqualified bid, and breaks no limit. The search itself isn't proved, but it's proved that no answer gets past the check otherwise.

**Only tested:**

- That the firms' payments are added into the right total, which is compared with a slow model on generated tenders.
- That the suggestion is the cheapest, which is compared with trying every award on small generated tenders.
- The wording of the notes, the reading of what's typed or pasted, and everything that the screens show or do.

## The code

    stet run --watch                  # serves the page, and needs Node 22.15 or later
    stet prove --thorough
    stet test --thorough --scripts    # the page tests need Chromium
    stet release                      # writes the site to site/dist

| In site/src | |
|-|-|
| rules/ | The tender, its pricing, limits and reasons, and the claims about them |
| search/ | The suggested award |
| notes/ | The wording of the notes and the report |
| entry/ | Reading what's typed or pasted |
| desk.stet, advice.stet | The page's state |
| views/ | The screens |

The page uses Stet's look, data table, dialogs, toasts, tabs, menus, tooltips, shortcuts, MultiSelect, file button, icons and undo. It leaves out the data table's `grid` for entering bids, because that edits a record's fixed fields, and the bidders' columns are made as the page runs.
