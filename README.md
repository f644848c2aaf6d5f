# rentcheck

rentcheck checks years of rent increases for a tenants' union. The union enters the local rules, what each
household paid, and whatever papers survive. Since some papers are usually missing, the program works out
a low and a high estimate of each apartment's allowed rent in every month.

What was paid above the high estimate is a **definite** overcharge. What was paid between the two is a
**possible** one, which depends on the missing papers. Each household gets a ledger, and the name of the
missing document that matters most. The program can also work out what each household can claim from its
landlord.

## A first ledger
The program reads three CSV files, and example/ has a small set. The rules have a row for each year.

    starts,cap_percent,notice_days,vacancy_percent,charge_limit,charge_months,look_back_months,interest_percent
    2020-01,3,30,10,55,24,24,6
    2021-01,2,30,10,55,24,24,6
    2022-01,5,60,10,55,24,24,6
    2023-01,4,60,0,55,24,36,9

The payments say what was paid in each month. These are the rows for apartment 4B.

    apartment,household,from,until,paid
    4B,Rivera,2020-01,2020-12,1000
    4B,Rivera,2021-01,2021-06,1020
    4B,Rivera,2021-07,2021-12,1060
    4B,Rivera,2022-01,2023-12,1170

The papers for 4B are a registered rent, one notice, a charge for a boiler, and a statement that no notice
or lease is missing through 2021.

    apartment,paper,from,until,amount,served,note
    4B,base,2020-01,,1000,,registration
    4B,statement,2020-01,2021-12,,,kept everything until the flood
    4B,notice,2021-01,,1020,2020-11-20,
    4B,charge,2021-07,2022-06,40,,new boiler

From the top of this project, build the program and print that apartment's ledger.

    stet build -o tmp/rentcheck
    tmp/rentcheck example/rules.csv example/payments.csv example/papers.csv --apartment 4B

```
Apartment 4B, household Rivera (amounts for each month)
From     Until    Months        Paid         Low        High    Definite    Possible
2020-01  2020-12      12     1000.00     1000.00     1000.00        0.00        0.00
2021-01  2021-06       6     1020.00     1020.00     1020.00        0.00        0.00
2021-07  2021-12       6     1060.00     1060.00     1060.00        0.00        0.00
2022-01  2022-06       6     1170.00     1060.00     1111.00       59.00       51.00
2022-07  2022-12       6     1170.00     1020.00     1071.00       99.00       51.00
2023-01  2023-12      12     1170.00     1020.00     1113.84       56.16       93.84
Definite overcharge in all: 1621.92
Possible overcharge besides, depending on missing papers: 1738.08
Missing document that matters most: any rent notices for 2022-01 to 2022-12
By itself it could settle: 1248.48
```

Through 2021 nothing is missing, so the two estimates agree. After that, nobody knows whether there were
more notices. The low estimate supposes that there were none, and the high one that they asked for all
that the caps allow, which is 5% in 2022 and 4% in 2023. Both drop by 40.00 when the charge ends. Rivera
paid more than even the high estimate, so 1621.92 is definite, and another 1738.08 depends on those notices.

## Running it
    rentcheck [OPTIONS] RULES PAYMENTS PAPERS

With no options, it prints every household's ledger.

| Option | What it does |
|-|-|
| `--apartment NAME` | It prints only this apartment. |
| `--household NAME` | It prints only the households with this name. |
| `--summary` | It prints one CSV row for each household, in place of its ledger. |
| `--claim MONTH` | It prints each household's claim instead, as "What a household can claim" explains. |
| `--refunds FILE` | It takes the refunds in this file off those claims. |

The summary's last column, `unknown_months`, is how many months of the stay have no known payment,
because `paid` is blank or no row covers them. A payment of 0 is known. A household with unknown months
may be owed more than its totals show.

The program exits with 1 for a mistake in a file, which it reports by line. It exits with 2 for a wrong
command line or a file that it can't read, and with 3 if output was lost. Any option that's given twice is
a wrong command line, even with the same value.

## The three files
Each is CSV with a header, which it needs even if it has no rows. Extra columns are ignored, but no two
columns may have the same name. Months look like `2021-07`, and `until` includes its month. Amounts go up
to 9999999.99, and percentages up to 100. In every file, more than two digits after the point is a mistake,
even if they're zeros, since `1.000` may mean a thousand.

### Rules
The rules have a row for each rule year, in order. A rule year can start in any month.

| Column | Meaning |
|-|-|
| `starts` | The year's first month |
| `cap_percent` | How far notices may raise the rent above what it was as the year began |
| `notice_days` | How long before the first day of its month a notice has to be served. A later one is void |
| `vacancy_percent` | What a new lease may add to the cap. With `market`, a lease may set any rent, and acts as a `base` |
| `charge_limit` | The most that all improvement charges together may add to a month |
| `charge_months` | The longest that a charge which begins in this year may last |
| `look_back_months` | How many months a claim that's made in this year reaches back, from 1 to 1200 |
| `interest_percent` | The yearly interest that a claim earns in this year's months |

`--claim` needs the last two columns in every rule year. Other runs don't read them, so even `6.000` there
is no mistake.

### Payments
The columns are `apartment, household, from, until, paid`, where `paid` is for each of those months,
charges included. A household's stay runs from its first month here to its last.

### Papers
The columns are `apartment, paper, from, until, amount, served`.

| `paper` | What it says, starting in the month `from` |
|-|-|
| `base` | A registration or an order fixes the rent at `amount`, and the year's cap starts afresh from it. |
| `notice` | A notice that was `served` on a date, such as `2020-11-20`, or in a month, such as `2020-09`, asks for a rent of `amount`. |
| `lease` | A new tenancy asks for a rent of `amount`. |
| `charge` | An improvement charge adds `amount` to each month through `until`. |
| `statement` | Someone vouches that every notice and lease that took effect through `until` has a row. |

A notice or a lease gets what it asks for, up to its cap, which is rounded down to the cent. It never
lowers the allowed rent, except for a lease in a `market` year.

## Entering payments
**Enter the months with no receipts too,** with `paid` left blank, so that the stay has its full length.
Those months add nothing to the household's totals.

**Enter late rent under the months that it was for,** or it will look like an overcharge in the month
that it was paid. Enter a free month as 0.

**Give a later household with the same surname another name,** such as `Lee 2`. Rows with one name are
taken for one stay, with no new lease between them.

**Spell each name one way.** The payments can't have two apartments, or two households of one apartment,
whose names differ only in the capitals A to Z, or in no-break spaces (U+00A0) around them or in place of
spaces. So `rivera` after `Rivera` is a mistake, on its first row, and so is `4b` after `4B`. Different
apartments may have a `Lee` and a `LEE`. **Other misspellings aren't caught.** `Riviera` is taken for a new
household with a lost lease, and `4-B` for another apartment, and either can hide an overcharge.

## Entering papers
**Leave a detail blank if it's lost.** When it's found, **fill in the old row,** for notices as well as
charges. A new row is taken for a second paper. A charge would then count twice, and a notice's old row
would still be in doubt.

**Enter every improvement charge and order that you know of,** even with a blank amount. One that has
no row is taken not to exist, which can make an overcharge look definite.

**Enter each charge once.** A `charge` row is refused if an earlier one has the same apartment, `from`,
`until` and `amount`, where `40` is `40.00` and a blank is the same only as another blank. Enter two real
charges like that as one row with their sum. Charges that differ in any of the four add up.

**Don't enter a yearly registration that only repeats the rent as a `base`,** since that restarts the
year's cap, and can hide an overcharge.

**Enter a renewal as a `notice`,** for the month in which its rent starts, with the date that the
household was given it as `served`. A `lease` is for a new tenancy, which needs a new household name in
the payments. So a `lease` is refused in any month of a stay but the first, whatever its amount, and
even in a `market` year or beside a `base`. In a month with no household, it's accepted.

**If a notice's day is lost, enter its month** as `served`. One file may mix months, dates and blanks.

    apartment,paper,from,until,amount,served
    1A,notice,2021-01,,1030,2020-09

The notice is then on time or void as if it were served on the 15th, unless some days of that month are on
time and others are late. Then only the day can decide, so it stays in doubt, as with a blank. With 60 days'
notice, the one above is due by 2020-11-02. So `2020-10` is on time, `2020-12` is void, and `2020-11` needs
a dated copy. A year alone, `2020-9` and `2020-13` are mistakes.

## What counts as missing
The low estimate supposes that each of these allowed as little as it could, and the high one as much:

- A blank amount, a notice's blank date, or a charge's blank end.
- A notice's day, if only its month is given, and that has both days on time and late ones.
- Other notices, in any month that no statement covers.
- The lease for each move-in that has no `lease` or `base` row.
- Other leases, in months with no household and no statement.
- The base rent, if there's none by the first move-in. Until there is one, the high estimate is
  `no limit`, and nothing is definite. To go by a first lease, enter it as a `base`.

To rank the documents, the program tries each at both extremes, with the others still missing. The one
that could make the most of a household's money definite, or clear the most, matters most. Once it's
found, a document may settle more than either extreme did. Just one is named, even if none could settle
anything by itself. In such a tie at 0.00, it may be no help.

## What a household can claim
A ledger's total isn't what a household can ask its landlord for. `--claim MONTH` prints a CSV row for
every household, for a claim that's made at the end of that month. Later payments and refunds don't
count. The rows are ordered, chosen and quoted as in the summary.

A fourth file can list what landlords have already paid back. The example's has two refunds.

    apartment,household,month,amount,note
    4B,Rivera,2022-09,500,after the union's letter
    1A,Lee,2021-04,100,with the deposit

This prints the example's claims at the end of 2023.

    tmp/rentcheck example/rules.csv example/payments.csv example/papers.csv \
      --claim 2023-12 --refunds example/refunds.csv

```
apartment,household,overcharged,refunded,out_of_time,interest,definite_claim,possible_claim,can_wait,missing_document,could_settle,unknown_months
4B,Rivera,1621.92,500.00,0.00,90.38,1212.30,1867.95,19,any rent notices for 2022-01 to 2022-12,1354.48,0
1A,Lee,216.00,100.00,44.00,14.76,86.76,0.00,0,,,0
1A,Okafor,918.00,0.00,0.00,130.41,1048.41,1863.84,4,the lease that began in 2021-05,1863.84,3
2C,Haddad,0.00,0.00,0.00,0.00,0.00,28497.00,,the registration or order that fixes the rent for 2022-06,28497.00,0
```

- **Look-back.** The months in time are the last `look_back_months`, as MONTH's rule year gives it, ending
  with MONTH. Older papers still shape the estimates.
- **Refunds.** In its month, a refund pays off the household's oldest overcharge first, even one that's
  out of time. What's left over pays off its later overcharges as they arise. Anything still left after
  MONTH comes off `interest`, down to 0.00, and never goes to another household.
- **Interest.** At the end of each month through MONTH, after that month's overcharge and refund, whatever
  is in time and still unrefunded earns a twelfth of that month's `interest_percent`. It's added up
  exactly, and rounded down to the cent once for each household.

The claim is worked out twice, from what was paid above each estimate. The amounts up to `definite_claim`
come from the high one, and so does `can_wait`.

| Column | Meaning |
|-|-|
| `overcharged` | The total through MONTH |
| `refunded` | The part of it that refunds paid off |
| `out_of_time` | The unrefunded part that's too old |
| `definite_claim` | The rest, plus `interest` |
| `possible_claim` | How much more the claim comes to by the low estimate |
| `can_wait` | How many months after the look-back's first month the oldest unrefunded overcharge in time falls, or blank if there's none. So `0` means that waiting a month would lose money. Money that's only possible may run out sooner |
| `missing_document` | The one that could make the most of `possible_claim` definite, or clear the most |
| `could_settle` | That amount, with its interest. Both are blank just when `possible_claim` is 0.00 |
| `unknown_months` | How many of the stay's months that are in time have no known payment. If the household has a refund above 0.00 in or before MONTH, all those through MONTH count, in time or not, since they decide what the refund paid off |

**`can_wait` goes by MONTH's look-back.** If a later rule year has a shorter one, the household has less
time than it shows. A claim for that year's first month shows what would be lost, under `out_of_time`.
A longer look-back in a later year can leave more time than `can_wait` shows.

A MONTH outside the rule years, `--claim` with `--summary`, and `--refunds` without `--claim` exit with 2.

### Entering refunds
`--refunds FILE` is optional. It's CSV like the other files, with `apartment, household, month, amount`.
All the refunds have to be in that one file.

**A refund with no row doesn't exist,** so enter every one that you know of, or a claim will ask for money
that was already paid back.

A refund may follow a move-out. It's a mistake if it has a blank cell, an apartment or a household that the
payments don't have, a month outside the rule years or before the move-in, or the same household and month
as an earlier row. Enter two in one month as their sum.

## What's proved, and what's only tested
A proof holds for every input, while a test only tries some. `stet prove` checks the proofs, and
`stet test --scripts` runs the tests.

The proofs cover the arithmetic, from the rows that were read for an apartment to the numbers in its
ledgers and claims. Printing, and most of reading the files, are only tested. The proofs have these limits:
- They take every row as true, and "What counts as missing" as all that's missing. So they don't cover a
  charge, an order or a refund with no row, or a move-in that the payments don't show.
- They count only the payments that are known. Lost receipts could add to any total that has unknown
  months, or to a stay whose first or last months have no row.
- They're about runs that finish, and don't show that the program never crashes.

### Proved of the estimates
These hold for any rows and any rules.
- Each month's low estimate is what the rules allow if every missing paper says the least that it could.
  The high one is what they allow if each says the most.
- Whatever the missing papers say, the allowed rent is between the two estimates, from the first
  move-in to the end of the last stay. The estimates never cross.
- However many notices and leases a rule year has, the rent before charges stays within that year's cap,
  plus the vacancy increase if there's a lease. A rent that's asked for within its cap is allowed in full.
  This leaves out a year with a `base` or a `market` lease, since those start the cap afresh.
- No missing lease is supposed in the middle of a stay. Refusing a `lease` row there is only tested.
- A charge ends by its end date, and within the months that the rules allow. Outside its months, both
  estimates are just what they'd be if it had never existed, so it never compounds.
- A notice that was served late leaves both estimates as they'd be without it.
- A notice with just a month counts as served on the 15th, unless that month has both days on time and
  late ones. Then it's in doubt. So it's only taken as on time, or as void, if every day of the month is.
- Entering a paper twice changes no estimate and no total, unless it's a charge. Refusing a charge, a
  payment or a refund that's entered twice is only tested.

### Proved of a ledger
- The definite total is just what the household paid above the high estimate during its stay. The possible
  total is the rest of what it paid above the low one. So it was overcharged at least the first, and at
  most the two together.
- The lines have each month's amounts, and add up to those totals. A line shows a definite overcharge
  exactly when more was paid than its high estimate, and for just the difference.
- `unknown_months` is just the number of months in the stay with no known payment, and the ledger shows
  that many as `unknown`.

### Proved of a household's claim
These hold for any look-back, rates and refunds.
- Its amounts, `can_wait` and `unknown_months` follow the rules in "What a household can claim".
- If `unknown_months` is 0, no lost receipt for a month of the stay could change `definite_claim` or
  `possible_claim`.
- Whatever the missing papers say, the claim is at least `definite_claim`, and at most that plus
  `possible_claim`.
- Each overcharged cent is just one of refunded, out of time or claimed. Each refunded cent either pays
  off an overcharge, or is left over to come off the interest.
- Interest is never more than simple interest on the overcharges that are in time. With no refunds, it's
  just that, rounded down.

### Proved of the missing document
These hold in ledgers and claims alike.
- The one that's named counts as missing, and has the kind and the first month that are given. Unseen
  notices for a run of months within one rule year count as one document, and so do unseen leases.
- What it could settle is just what trying it at both extremes gives, and no other document, tried the
  same way, could settle more. In a claim, that's never more than `possible_claim`.
- None is named if no money is in doubt. A ledger names a charge only if it could settle something.

### Proved of reading the files
Plainly written payments and papers go through a quick reader, and any other rows through a plain one.
- When the quick reader accepts a row, it has just the kind of paper, the months, the amount and the
  `served` date or month that the row's cells spell. Finding those cells is only tested.
- Packing rows into memory and unpacking them keeps their months, their amounts and their order.

The proofs refer to the rules as they're written out in src/history.stet, src/folder.stet, src/gaps.stet,
src/notices.stet and src/owed.stet. Those share the arithmetic in src/estimate.stet, src/money.stet and
src/charges.stet with the program. It has proofs of its own, and the tests' plain version doesn't use it.

### Checked on every run
A run stops with a panic if a household or a claim with money in doubt has no document to name, or if an
apartment's stays are out of order or outside the rule years.

### Only tested
- Tests check that the rules and the refunds are read, that the files are cut into cells, and that names
  and unusual spellings are understood.
- They check that mistakes are refused, including a name's second spelling, a third digit after a point and
  a repeated option.
- They check that each apartment gets all of its own rows and no others, wherever they are in the files.
- They check that each household gets its own refunds, and that a claim uses MONTH's look-back and each
  year's rate.
- They check that names are paired with their ledgers and claims, and that the chosen ones are printed.
- They check which of two documents is named in a tie, and the last month that's given for unseen papers.

To do that, generated histories' ledgers, summaries and claims are compared to the cent with a plain
version (test/plain.stet and test/plain_claims.stet), and histories whose papers are then lost have to
keep their true rent between the estimates, and their true claim between its two amounts. That the
program matches the plain version is itself only tested. The quick readers are compared with the plain
ones on generated files, with odd spellings, damaged bytes and mistakes. If a quick reader ever refuses
a sound file, the plain one reads it instead.

test/large.stet runs the built program on 100,000 apartments over 25 years (9 million rows), and
compares every 97th apartment with the plain version. test/run.sh runs it on 10,000 rule years. The
command's other tests are in src/end_to_end/, with a file for each subject.

## Speed
bench/city.stet writes a whole city's files: 200,000 apartments over 20 years, in 535 MB of CSV. About one
notice in ten gives only a month, which takes no longer than a date.

    stet build bench/city.stet -o tmp/city
    cd tmp && ./city && time ./rentcheck rules.csv payments.csv papers.csv > /dev/null

On four cores with AVX-512, the ledgers take about 0.19 seconds and 80 MB, or 0.26 seconds if they go
to a file or a pipe. The summary takes about 0.17 seconds and 75 MB. Without AVX-512, both take half as
long again.

The city's claims, with half a million refunds, take about 2 seconds and 220 MB if all 20 years are in
time, or 0.7 seconds for a claim in the tenth year that looks back four. Each missing document is tried
over the whole history, so one apartment with gaps in each of 10,000 rule years takes 6 to 18 seconds.

Some input takes up to about four times as long:
- Rows with blank lines between them, or with spaces or quotes around their months and amounts.
- Files that don't keep each apartment's rows together, which also take four times the memory. If both
  are shuffled altogether, it's ten times as long and six times the memory.
- A pipe, or a file with a mistake in it. These are held in memory whole.
