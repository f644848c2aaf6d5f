# Reviews

The owner has settled all the questions in the two reviews of 2027-01-09. README.md and NOTES.md say what
holds now.

## 2027-01-09, of fe8354f

**No bug was found.**

### What was tried
- A separate model of the rules, which isn't committed, on 2,400 generated sets of files. Ledgers,
  summaries and claims all matched to the cent, as did the document named. The files had up to 6,000
  apartments, ties, notices on and around their deadlines, shuffled rows and columns, quotes, spaces,
  blank lines, CR LF, and long notes that look like rows.
- 1,200 sets of files with one planted mistake, such as an overlap or a doubled row. Each was refused
  with its line. 40,000 damaged or cut copies of the example gave no panic.
- Odd amounts, dates, names and headers, the largest amounts over 10,000 rule years, and 16,000 columns.
- Pipes, a link, a full disk, the program's own output as input, and a file rewritten or replaced mid-run.
- The whole city, also sorted by month, with spaces, with blank lines and with mistakes. No run took 3 s.

### For the owner to decide
README.md or NOTES.md allows each of these, but each could hurt a household. The worst are first. Unless
a case says otherwise, the rule years are 2020 to 2023, with a 3% cap, 10% for a vacancy, 60 days' notice,
a `charge_limit` of 55, a 24-month look-back and 6% interest. The apartment has a `base` of 1000 for
2020-01, and a statement for all four years.

1. **A claim can look complete when old lost receipts would change it.** `paid` is blank for 2020 and 1100
   for 2021, and 1200 was refunded in 2020-12. `--claim 2022-12` gives 0.00 definite, 0.00 possible, no
   document and `unknown_months` 0. With receipts of 1100 for 2020, it gives 1311.00 definite, and
   `can_wait` 0. The lost months are out of time, so they aren't counted, yet they decide what the refund
   paid off. Should they count for a household with refunds?
2. **The last ticket's "count from the 15th" isn't followed when the deadline is inside the month.** This is
   the open question in NOTES.md. 1030 is paid in 2021, and its notice was served in `2020-11`. The
   program gives 360.00 possible, and asks for a dated copy. The 15th gives 360.00 definite, or with 45
   days' notice, no overcharge. The program's answer is the cautious one, but isn't what was asked for.
3. **A `base` that only repeats the rent gives the year a second cap.** Notices in time ask for 1030 from
   2021-01 and 1060.90 from 2021-07, and both are paid through 2021. That's 185.40 definite. Add a `base`
   of 1030 for 2021-04, as a yearly registration might be entered, and it's 0.00, with a rise of 6.09% in a
   3% year. Should a `base` that doesn't change the rent leave the cap alone?
4. **A charge counts twice if its lost detail is found and entered as a new row.** 1100 is paid in 2021,
   with a charge of 25 for that year. That's 900.00 definite. If the old row with a blank `until` is still
   there, it's 600.00 definite and 275.00 possible, and the household is sent for the approval that it has
   just found. Should two charges that differ only by a blank be refused?
5. **A charge or an order with no row makes lawful rent a definite overcharge.** 1040 is paid in 2021, of
   which 40 is a charge that nobody entered. The ledger says 480.00 definite, and "No missing document
   would change these totals." README.md warns of this, but the household sees only the ledger. Likewise,
   a claim asks again for a refund that has no row.
6. **A household's name alone decides whether anyone moved in.**
   - `Rivera` pays 1000 in 2020, and 1100 in 2021. That's 1200.00 definite. If the second row says `rivera`,
     or has an invisible no-break space after the name, it's 0.00 definite, and a lease is asked for that
     never existed.
   - One `Lee` pays 1000 until 2020-06, and another pays 1100 in 2023, with no rows between. They're taken
     for one stay, and 1200.00 is called definite, though a new lease could excuse it all.
7. **`can_wait` can show more time than there is.** With 1100 paid in 2021 and a look-back of 6 from 2022,
   `--claim 2021-12` shows 12, but a month later 700.00 of the 1200.00 is out of time. It also ignores
   money that's only possible. README.md warns of both, but the row doesn't.
8. **A notice in the year of a new lease may get nothing.** A lease of 1050 begins in 2021-01, and a notice
   in time asks for 1060 from 2021-07. That's 60.00 definite for the year, though a lease of 1130 would
   have been allowed. Is that the local law?
9. **In a tie at 0.00, the document that's named may be useless.** With 1060.90 paid in 2022, and two
   undated notices for each rise that would allow it, the one named was a later undated notice for 900.
10. **A file that's cut short at a row's end, or in its last cell, is accepted.** If a last `paid` of 1100 for
    2021 is cut to 11, then 1200.00 definite becomes 0.00. Nothing in a CSV file shows that for certain.

Also, and not documented: `--apartment A --apartment B` prints only B, with no warning.

## 2027-01-09, of 48096df

**No bug was found.** The code is the same as in the review above, so this one looked elsewhere.

### What was tried
- Following the program's advice. For 24,000 generated households, papers were lost, and then each document
  that was named was found and entered, 43,000 in all. Ledgers and claims never moved away from the truth,
  and always ended at it. Item 2 below came from this.
- Builds without AVX-512 and without vectors, and 1 to 64 threads. All gave the same bytes for the city.
- Rows slid a byte at a time across the place where a file is cut into pieces, with awkward quotes, CR LF,
  no last line ending, and mistakes that span the cut. All 7,672 runs were right.
- Nearly every printable Unicode character in a name, in five ways. Summaries and claims print names alike.
- What spreadsheets export, such as byte-order marks, other encodings, and other forms of amounts and dates.
- A 4.5 GB file from the disk, from a pipe and with a mistake, 12 million one-month rows in order of month,
  and claims for 1,000 rooms with a new lodger every month for 20 years. No run took 9 s.
- A reader that stalls for 35 s, signals mid-run, a closed output, and a limit on the output's size.

### For the owner to decide
These are besides the ten above, and the cases use the same rules, base and statement. The worst are first.

1. **A second `--refunds` silently replaces the first.** 1100 is paid in 2021. One file has a refund of 600 in
   2021-06, and another has 100 in 2021-12. `--claim 2021-12` with both gives 1138.50, or 618.00 with the
   files swapped, and exits 0 even if the first doesn't exist. With both rows in one file, it's 517.50. Many
   commands keep an option's last value, but this one asks a landlord for money that was paid back. Should
   a repeated option be refused? `--claim` and `--household` keep their last values too.
2. **A document can settle more than it "could settle", and more than the one that's named.** A real paper
   may make some money definite and clear some too, which neither extreme shows. Let `charge_limit` be 150,
   and the statement begin in 2021. Lee pays 1000 in 2020, and Kim pays 1400 in 2021. Kim's lease is lost,
   and so is the amount of a charge for 2021. The charge is named, at 1800.00, over the lease, at 1606.80.
   But entering a lease of 1100 settles 1966.80. README.md gives this method, but rule 7 in NOTES.md reads
   as promising more. About 1 in 100 of the documents that were entered above settled more than was shown.
3. **Rent that's paid late is a definite overcharge, if it's entered as the receipts show it.** `paid` is 0
   for 2020-03, and 2000 for 2020-04. The ledger says 1000.00 definite, though not a cent too much was paid.
   Should README.md say to enter a payment under the months that it was for?
4. **A rent that was agreed lower can go back up with no notice.** Kim follows Lee in 2021-01, with a lease of
   850, and pays 1000 from 2021-07. That's a rise of 17.6% with no notice, and 0.00 is overcharged. Likewise,
   if a notice for 1030 is corrected by a later one for 1010, paying 1030 is no overcharge. Is that the law?
5. **A lease that's dated a month before the first payment doesn't count as that household's.** Kim pays 1130
   from 2021-03 to 2021-12. A lease of 1000 from 2021-03 makes 1300.00 definite. From 2021-02, as with a free
   first month that has no row, nothing is definite, and Kim is sent for "the lease that began in 2021-03".
6. **A dated copy changes nothing if it's entered as a new row.** 1030 is paid in 2021, on an undated notice.
   A copy turns up, served late on 2020-12-20. Editing the row gives 360.00 definite. Adding a row leaves
   360.00 possible, and the dated copy is still asked for. This is item 4 above, for notices.
7. **Some slips of the pen are accepted, and give a definite answer.** Should any be refused?
   - A `base` of `1.000`, meaning a thousand, is read as 1.00. A year at 1000 is then 11988.00 definite.
   - A `cap_percent` of `0.03`, meaning 3%, makes a lawful year at 1030 into 356.40 definite.
   - `0020-12-20` for `2020-12-20` puts the late notice in item 6 on time, so its 360.00 becomes 0.00.
   - A ditto mark, `"`, as the note of two rows in turn is valid CSV for one long note, which swallows the
     second row. If that's 1100 for 2021, then 1200.00 definite becomes 0.00, with no unknown months.
8. **`can_wait` can say 0 when waiting would gain money.** README.md warns only of a look-back that gets
   shorter. In example/, it gets longer. With the refunds, Lee's claim is 80.28 for 2022-12, with `can_wait` 0
   and 44.00 out of time. A month later, it's 134.45, with nothing out of time.

Also: a file that's saved as Windows-1252, with a name such as `Muñoz`, exits 2 with "it isn't UTF-8 text",
and gives no line.
