# Reviews

## 2027-01-09, of fe8354f

**No bug was found.**

### What was tried
- A separate model of the rules, which isn't committed, on 2,400 generated sets of files. Ledgers,
  summaries and claims all matched to the cent, as did the document named. The files had up to 6,000
  apartments, ties, notices on and around their deadlines, shuffled rows and columns, quotes, spaces,
  blank lines, CR LF, and long notes that look like rows.
- 1,200 sets of files with one planted mistake, such as an overlap or a doubled row. Each was refused
  with its line. 40,000 damaged or cut copies of the example gave no panic.
- Odd amounts, dates, names and headers, the largest amounts over 10,000 rule years, and 16,000 columns.
- Pipes, a link, a full disk, the program's own output as input, and a file rewritten or replaced mid-run.
- The whole city, also sorted by month, with spaces, with blank lines and with mistakes. No run took 3 s.

### For the owner to decide
README.md or NOTES.md allows each of these, but each could hurt a household. The worst are first. Unless
a case says otherwise, the rule years are 2020 to 2023, with a 3% cap, 10% for a vacancy, 60 days' notice,
a `charge_limit` of 55, a 24-month look-back and 6% interest. The apartment has a `base` of 1000 for
2020-01, and a statement for all four years.

1. **A claim can look complete when old lost receipts would change it.** `paid` is blank for 2020 and 1100
   for 2021, and 1200 was refunded in 2020-12. `--claim 2022-12` gives 0.00 definite, 0.00 possible, no
   document and `unknown_months` 0. With receipts of 1100 for 2020, it gives 1311.00 definite, and
   `can_wait` 0. The lost months are out of time, so they aren't counted, yet they decide what the refund
   paid off. Should they count for a household with refunds?
2. **The last ticket's "count from the 15th" isn't followed when the deadline is inside the month.** This is
   the open question in NOTES.md. 1030 is paid in 2021, and its notice was served in `2020-11`. The
   program gives 360.00 possible, and asks for a dated copy. The 15th gives 360.00 definite, or with 45
   days' notice, no overcharge. The program's answer is the cautious one, but isn't what was asked for.
3. **A `base` that only repeats the rent gives the year a second cap.** Notices in time ask for 1030 from
   2021-01 and 1060.90 from 2021-07, and both are paid through 2021. That's 185.40 definite. Add a `base`
   of 1030 for 2021-04, as a yearly registration might be entered, and it's 0.00, with a rise of 6.09% in a
   3% year. Should a `base` that doesn't change the rent leave the cap alone?
4. **A charge counts twice if its lost detail is found and entered as a new row.** 1100 is paid in 2021,
   with a charge of 25 for that year. That's 900.00 definite. If the old row with a blank `until` is still
   there, it's 600.00 definite and 275.00 possible, and the household is sent for the approval that it has
   just found. Should two charges that differ only by a blank be refused?
5. **A charge or an order with no row makes lawful rent a definite overcharge.** 1040 is paid in 2021, of
   which 40 is a charge that nobody entered. The ledger says 480.00 definite, and "No missing document
   would change these totals." README.md warns of this, but the household sees only the ledger. Likewise,
   a claim asks again for a refund that has no row.
6. **A household's name alone decides whether anyone moved in.**
   - `Rivera` pays 1000 in 2020, and 1100 in 2021. That's 1200.00 definite. If the second row says `rivera`,
     or has an invisible no-break space after the name, it's 0.00 definite, and a lease is asked for that
     never existed.
   - One `Lee` pays 1000 until 2020-06, and another pays 1100 in 2023, with no rows between. They're taken
     for one stay, and 1200.00 is called definite, though a new lease could excuse it all.
7. **`can_wait` can show more time than there is.** With 1100 paid in 2021 and a look-back of 6 from 2022,
   `--claim 2021-12` shows 12, but a month later 700.00 of the 1200.00 is out of time. It also ignores
   money that's only possible. README.md warns of both, but the row doesn't.
8. **A notice in the year of a new lease may get nothing.** A lease of 1050 begins in 2021-01, and a notice
   in time asks for 1060 from 2021-07. That's 60.00 definite for the year, though a lease of 1130 would
   have been allowed. Is that the local law?
9. **In a tie at 0.00, the document that's named may be useless.** With 1060.90 paid in 2022, and two
   undated notices for each rise that would allow it, the one named was a later undated notice for 900.
10. **A file that's cut short at a row's end, or in its last cell, is accepted.** If a last `paid` of 1100 for
    2021 is cut to 11, then 1200.00 definite becomes 0.00. Nothing in a CSV file shows that for certain.

Also, and not documented: `--apartment A --apartment B` prints only B, with no warning.
