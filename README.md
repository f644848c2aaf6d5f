# rentcheck

Checks years of rent increases for a tenants' union. From the local rules and whatever papers
survive, it works out a low and a high estimate of each apartment's allowed rent in every month.
What was paid above the high estimate is a **definite** overcharge. What was paid between the two is
a **possible** one, which depends on missing papers. Each household gets a ledger, and the name of
the missing document that matters most.

    stet build -o tmp/rentcheck
    tmp/rentcheck example/rules.csv example/payments.csv example/papers.csv --apartment 4B

```
Apartment 4B, household Rivera (amounts for each month)
From     Until    Months        Paid         Low        High    Definite    Possible
2020-01  2020-12      12     1000.00     1000.00     1000.00        0.00        0.00
2021-01  2021-06       6     1020.00     1020.00     1020.00        0.00        0.00
2021-07  2021-12       6     1060.00     1060.00     1060.00        0.00        0.00
2022-01  2022-06       6     1170.00     1060.00     1111.00       59.00       51.00
2022-07  2022-12       6     1170.00     1020.00     1071.00       99.00       51.00
2023-01  2023-12      12     1170.00     1020.00     1113.84       56.16       93.84
Definite overcharge in all: 1621.92
Possible overcharge besides, depending on missing papers: 1738.08
Missing document that matters most: any rent notices for 2022-01 to 2022-12
By itself it could settle: 1248.48
```

`--apartment NAME` and `--household NAME` choose whose ledgers to print, and `--summary` prints one
CSV row for each household instead. It exits with 1 for a mistake in a file, which it reports by
line, with 2 for a wrong command line or a file that it can't read, and with 3 if output was lost.

## The three files
They're CSV with a header, as in example/. Extra columns are ignored. Months look like `2021-07`, and
`until` includes its month. Amounts go up to 9999999.99, and percentages up to 100.

**Rules** has a row for each rule year, in order. A rule year can start in any month.

| Column | Meaning |
|-|-|
| `starts` | The year's first month |
| `cap_percent` | How far notices may raise the rent above what it was as the year began |
| `notice_days` | How long before the first day of its month a notice has to be served. A later one is void |
| `vacancy_percent` | What a new lease may add to the cap. With `market`, a lease may set any rent, and acts as a `base` |
| `charge_limit` | The most that all improvement charges together may add to a month |
| `charge_months` | The longest that a charge which begins in this year may last |

**Payments** has `apartment, household, from, until, paid`, where `paid` is for each of those months,
charges included. A household's stay runs from its first month here to its last, so enter the months
with no receipts too, with `paid` left blank.

**Papers** has `apartment, paper, from, until, amount, served`. Leave a detail blank if it's lost.

| `paper` | What it says, starting in the month `from` |
|-|-|
| `base` | A registration or an order fixes the rent at `amount`, and the year's cap starts afresh from it |
| `notice` | A notice that was `served` on a date, such as `2020-11-20`, asks for a rent of `amount` |
| `lease` | A new tenancy asks for a rent of `amount` |
| `charge` | An improvement charge adds `amount` to each month through `until` |
| `statement` | Someone vouches that every notice and lease that took effect through `until` has a row |

A notice or a lease gets what it asks for, up to its cap, which is rounded down to the cent. It never
lowers the allowed rent, except for a lease in a `market` year.

## What counts as missing
The low estimate supposes that each of these allowed as little as it could, and the high one as much:

- A blank amount, a notice's blank date, or a charge's blank end.
- Other notices, in any month that no statement covers.
- The lease for each move-in that has no `lease` or `base` row.
- Other leases, in months with no household and no statement.
- The base rent, if there's none by the first move-in. Until there is one, the high estimate is
  `no limit`, and nothing is definite. To go by a first lease, enter it as a `base`.

**Enter every improvement charge and order that you know of,** even with a blank amount. One that has
no row is taken not to exist.

To rank the documents, the program tries each at both extremes, with the others still missing. The one
that could make the most of a household's money definite, or clear the most, matters most.

## What's proved, and what's tested
Proved, for every input:
- A ledger line shows a definite overcharge exactly when more was paid than its high estimate, and
  for just the difference. With the possible one, that adds up to what was paid above the low estimate.
- From the rent and the total that a rule year starts with, the vector loop gives each apartment the
  rent that the one-apartment rules give it, and adds exactly what was paid above that to its total.
- In that loop, a month's charges are added to that month only, up to the limit, and have no effect on
  the rent that increases apply to.
- In those rules, a notice or a lease never takes the rent above its year's cap, or above what it asks.
- In those rules, over any number of years, lowering what the papers ask for never leads to a higher
  rent.
- The months that a charge is given end by its end date, and within the months that the rules allow.

Only tested: reading and packing the files, notice periods, working out what's missing, adding up each
month's charges, putting papers into the loop's lanes, starting each year where the last one ended,
taking ledgers and each household's totals out, choosing the document and what it could settle, and
printing. For those, generated histories are compared to the cent with a plain version
(test/plain.stet), and histories whose papers are then lost have to keep their true rent between the
estimates. The quick readers are compared with the plain ones on generated files, with odd spellings
and mistakes. That no line's low estimate is above its high one is checked on every run.

test/large.stet runs the built program on 100,000 apartments over 25 years (9 million rows), and
compares every 97th apartment with the plain version.

## Speed
bench/city.stet writes a whole city's files: 200,000 apartments over 20 years, in 536 MB of CSV.

    stet build bench/city.stet -o tmp/city
    cd tmp && ./city && time ./rentcheck rules.csv payments.csv papers.csv > /dev/null

On four cores with AVX-512, the ledgers take about 0.18 seconds and 80 MB, or 0.25 seconds if they go
to a file or a pipe. The summary takes about 0.16 seconds and 75 MB. Without AVX-512, both take half as
long again.

Some input takes up to about four times as long:
- Rows with blank lines between them, or with spaces or quotes around their months and amounts.
- Files that don't keep each apartment's rows together, which also take four times the memory.
- A pipe, or a file with a mistake in it. These are held in memory whole.
