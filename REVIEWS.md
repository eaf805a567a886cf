# Reviews

## 2027-01-08, of faa4843

One bug was found, and none in the money.

### What was tried

All of it was on the built page, in Chromium.

- 994 generated tenders of up to 7 lots and 3 firms, with ties, prices from a cent to the highest, overlapping discounts, disqualifications, limits and locks. A separate model tried every award. It agreed on the total, each lot's cost on screen and in the download, the suggestion, which bids a note answers, and 1,323 figures.
- 26 tenders of 12 to 20 lots whose search is cut short, comparing the suggestion with the figures.
- Pasting odd names, quotes and amounts, typing down 150 rows, and scrolling away from a half-typed price.
- Replacing a tender and getting it back, opening a file twice, damaged files, two tabs, full storage and a killed browser.
- The table of costs on a phone, in dark mode's print style, on A5 paper, and with 130 lots at the highest prices.
- Speed, with few overlapping discounts. At 200 lots and 20 firms a click takes under 2 seconds, and the suggestion up to 5.

### The bug

**The page says "No cheaper award was found" after it has found cheaper ones.**

Start a new tender, paste this, and set the share cap to 17%. Press "Use this award", wait on Notes until the figures are in, and go back to Award.

    Lot	Units	F1	F2	F3	F4	F5	F6
    L1	30	15900	16500	17400	18300	18600	19800
    L2	35	18900	18900	22050	22400	23450	24150
    L3	31	17670	18290	18910	17980	20150	19220
    L4	44	25520	25080	25080	25960	27280	30360
    L5	29	15660	16530	16240	17980	17690	18560
    L6	46	24840	27600	26220	29900	30820	30360
    L7	27	15120	14850	15120	17550	16740	16740
    L8	12	6360	7080	7080	7440	7800	8280
    L9	38	20900	21660	21660	24700	23180	25080
    L10	43	22790	24940	25800	25800	27090	27520
    L11	23	12650	12650	13110	14260	14720	15180
    L12	23	12420	12650	13570	13800	14260	14720
    L13	48	24960	28320	30240	29760	31680	32160
    L14	26	15080	15080	16120	15600	16900	17160

- **What it did.** The award is 13 lots for $236,090.00. Seventeen figures in the notes give an award of 13 lots that costs less. L1's says that the best award that gives F1 that lot "costs $234,740.00, which is $1,350.00 less than this award". Yet the Award screen says "No cheaper award was found", and the report's summary says only that a better award "may exist".
- **The right answer.** A cheaper award was found, and it keeps every rule: give L1 to F1, lock it and use the suggestion, and the total is $234,740.00. So the page mustn't say that none was found. A buyer who believes it pays $1,350.00 more, and publishes notes that tell the losing firms so.
- **How often.** In 5 of those 26 tenders, by up to $2,470.00 in $220,440.00.

### For the owner to decide

Each of these was seen. They may be deliberate, but could hurt a buyer.

1. **Should a cheaper award that a figure finds call for a reason?** In the bug's tender, all 13 awarded lots are "Explained" and the award as a whole isn't flagged. README.md says that figures change no status.
2. **Should leaving a lot open excuse a dearer award?** With a cap of one lot, F1 bids $100 for L1 and for L2, F2 bids $90 and $50, and F3 bids $10 for L3. Give L1 to F2 and L2 to F1, and leave L3 open but unlocked. Swapping the two would save $40, but both are "Explained", and the summary says only that 3 lots could be awarded.
3. **Which of two equal, overlapping discounts should count?** A firm holds three lots at $100, with $20 off the first two and $20 off the last two. The regions pay $90, $90 and $100, or $100, $90 and $90, by which discount was entered first.
4. **Should a lot's reason be printed once it's no longer needed?** Write "Same price, and F1 delivers sooner" for a tie at $100, and correct the rival's bid to $120. The report says "This was the lowest bid", and then that reason, with no flag.
5. **Should a paste warn of a name that's nearly one that it has?** With O'Neil disqualified, pasting O’Neil with a curly apostrophe adds a second firm, which is then suggested. A file that's edited by hand can even have both "Oak Ltd" and the same with two spaces.
6. **Should a paste skip a sheet's "Total" row?** It becomes a lot, so $100 and $200 of bids are suggested at $600.
7. **Is the limit on overlaps too low for large bundles?** On 51 lots, just three discounts, for all the lots and for each half, list 102 and are refused.
8. **Is the browser's copy safe enough?** A browser that was killed 10 seconds after an award came back without it, and said nothing. A misspelled "disqualified" in that copy, which takes an edit by hand, lifts the disqualification.
9. **Is 200 steps of Undo enough?** Older steps are dropped without a word.
