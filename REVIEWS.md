# Reviews

## 2027-01-08, of faa4843

One bug was found, and none in the money.

### What was tried

All of it was on the built page, in Chromium.

- 994 generated tenders of up to 7 lots and 3 firms, with ties, prices from a cent to the highest, overlapping discounts, disqualifications, limits and locks. A separate model tried every award. It agreed on the total, each lot's cost on screen and in the download, the suggestion, which bids a note answers, and 1,323 figures.
- 26 tenders of 12 to 20 lots whose search is cut short, comparing the suggestion with the figures.
- Pasting odd names, quotes and amounts, typing down 150 rows, and scrolling away from a half-typed price.
- Replacing a tender and getting it back, opening a file twice, damaged files, two tabs, full storage and a killed browser.
- The table of costs on a phone, in dark mode's print style, on A5 paper, and with 130 lots at the highest prices.
- Speed, with few overlapping discounts. At 200 lots and 20 firms a click takes under 2 seconds, and the suggestion up to 5.

### The bug

**The page says "No cheaper award was found" after it has found cheaper ones.**

Start a new tender, paste this, and set the share cap to 17%. Press "Use this award", wait on Notes until the figures are in, and go back to Award.

    Lot	Units	F1	F2	F3	F4	F5	F6
    L1	30	15900	16500	17400	18300	18600	19800
    L2	35	18900	18900	22050	22400	23450	24150
    L3	31	17670	18290	18910	17980	20150	19220
    L4	44	25520	25080	25080	25960	27280	30360
    L5	29	15660	16530	16240	17980	17690	18560
    L6	46	24840	27600	26220	29900	30820	30360
    L7	27	15120	14850	15120	17550	16740	16740
    L8	12	6360	7080	7080	7440	7800	8280
    L9	38	20900	21660	21660	24700	23180	25080
    L10	43	22790	24940	25800	25800	27090	27520
    L11	23	12650	12650	13110	14260	14720	15180
    L12	23	12420	12650	13570	13800	14260	14720
    L13	48	24960	28320	30240	29760	31680	32160
    L14	26	15080	15080	16120	15600	16900	17160

- **What it did.** The award is 13 lots for $236,090.00. Seventeen figures in the notes give an award of 13 lots that costs less. L1's says that the best award that gives F1 that lot "costs $234,740.00, which is $1,350.00 less than this award". Yet the Award screen says "No cheaper award was found", and the report's summary says only that a better award "may exist".
- **The right answer.** A cheaper award was found, and it keeps every rule: give L1 to F1, lock it and use the suggestion, and the total is $234,740.00. So the page mustn't say that none was found. A buyer who believes it pays $1,350.00 more, and publishes notes that tell the losing firms so.
- **How often.** In 5 of those 26 tenders, by up to $2,470.00 in $220,440.00.

### For the owner to decide

Each of these was seen. They may be deliberate, but could hurt a buyer.

1. **Should a cheaper award that a figure finds call for a reason?** In the bug's tender, all 13 awarded lots are "Explained" and the award as a whole isn't flagged. README.md says that figures change no status.
2. **Should leaving a lot open excuse a dearer award?** With a cap of one lot, F1 bids $100 for L1 and for L2, F2 bids $90 and $50, and F3 bids $10 for L3. Give L1 to F2 and L2 to F1, and leave L3 open but unlocked. Swapping the two would save $40, but both are "Explained", and the summary says only that 3 lots could be awarded.
3. **Which of two equal, overlapping discounts should count?** A firm holds three lots at $100, with $20 off the first two and $20 off the last two. The regions pay $90, $90 and $100, or $100, $90 and $90, by which discount was entered first.
4. **Should a lot's reason be printed once it's no longer needed?** Write "Same price, and F1 delivers sooner" for a tie at $100, and correct the rival's bid to $120. The report says "This was the lowest bid", and then that reason, with no flag.
5. **Should a paste warn of a name that's nearly one that it has?** With O'Neil disqualified, pasting O’Neil with a curly apostrophe adds a second firm, which is then suggested. A file that's edited by hand can even have both "Oak Ltd" and the same with two spaces.
6. **Should a paste skip a sheet's "Total" row?** It becomes a lot, so $100 and $200 of bids are suggested at $600.
7. **Is the limit on overlaps too low for large bundles?** On 51 lots, just three discounts, for all the lots and for each half, list 102 and are refused.
8. **Is the browser's copy safe enough?** A browser that was killed 10 seconds after an award came back without it, and said nothing. A misspelled "disqualified" in that copy, which takes an edit by hand, lifts the disqualification.
9. **Is 200 steps of Undo enough?** Older steps are dropped without a word.

## 2027-01-08, a second review, of 7eabf43

Two more bugs were found, one in entering a discount and one on paper. The code is the same as in the review above, so its bug stands too.

### What was tried

All of it was on the built page, in Chromium, with real keys and clicks.

- 1,167 generated tenders of 11 to 16 lots and 2 to 8 firms, with overlapping discounts and every kind of limit, against a separate exact solver. All 1,052 searches that finished had the best award. Question 11 is about the rest.
- 595 random steps of awarding, locking, pricing, disqualifying, renaming, removing, pasting and giving reasons. Undo and Redo retraced each one exactly, and all four screens read the same after a reload.
- The discount dialog by keyboard, Ctrl+Z in fields and behind a dialog, and typing a reason in Japanese.
- Coming back by the Back button, or to a frozen tab, after another tab's change. Thirty edits in a row during a long search, and losing the connection.
- Reports printed to PDF on A4 and Letter, long and Arabic names, and odd titles as file names.
- 254 lots with 30 firms, 1,000 with 5, and 20 with 150. Nothing failed, and a click took 2 to 7 seconds on a busy machine.

### The bugs

**1. A discount is saved without a lot that its dialog shows, so it's applied when it wasn't earned.**

On the made-up example, press "Add discount" and choose Alder Works. Under "If it wins all of", type North Coast and Enter, Highlands and Enter, and River Valley and then Tab. Give 10 as the percent, and press Save. All three names are still in the field when you do, though River Valley's isn't shaded as the others are.

- **What it did.** It saved "10% off North Coast and Highlands", with no warning, and applied it. The total fell to $1,043,291.40, and the table of costs gave $136,080.00 to pay for North Coast. The list of discounts does show the shorter offer, if she reads it back.
- **The right answer.** Save all three lots, or refuse until the last is picked or erased. Dovetail holds River Valley, so Alder hasn't earned this discount, and the total stays at $1,051,308.10, as it does with Enter after the third name. The page is $8,016.70 short of what's owed.

**2. A note that runs past the end of a page can be printed over itself.**

Start a new tender, paste this, and award L1 to F12. Wait on Notes for the figures, and print on A4.

    Lot	Units	F1	F2	F3	F4	F5	F6	F7	F8	F9	F10	F11	F12
    L1	1	1000	1010	1020	1030	1040	1050	1060	1070	1080	1090	1100	1110

- **What it did.** At the top of page 3, the last line of F10's figure is printed on top of "F11 bid", so the firm's name can't be read.
- **The right answer.** Each line is printed clear of the next, as on screen. This is the record of why that firm lost.
- **How often.** Only in a note that's longer than a page, which takes about ten passed-over bids, and then by where the break falls, so other fonts or margins may need another count. On Letter, a reason of 90 lines had the next note's rule printed through its last line.

### For the owner to decide

Each of these was seen. The numbers go on from the list above.

10. **Should a lot's exact name pick that lot?** With North East listed before North, typing North and Enter in the discount dialog adds North East. The field does show what was added.
11. **Is a search that's cut short good enough at this size?** Of the 115 that were, 13 missed the best award. Five left open a lot that could be awarded, one of them with just 12 lots. Seven cost under 0.5% more. One, whose prices were very far apart, cost 37% more, where README.md's trials saw 1.5%. The page warned each time.
12. **Should Enter select the price that it moves down to?** Tab does, but after Enter, typing 200 over 950.00 gives "950.00200", which is refused. So a column of prices can't be retyped straight down.
13. **Should a long title be shortened in the file's name?** With a title of 260 letters, or 215 Greek characters, "Save to a file" wrote nothing, and the page said nothing. That was in a browser with no window, and one with a window may ask for another name.
14. **Does "no server" mean that it should open from a file?** The released index.html then says only "This page doesn't run from a file. Put it on a web server."
