# Notes

## Rules that must always hold
1. An overcharge is called definite only when it exceeds even the high estimate.
2. Whatever the missing papers turn out to say, the allowed rent is between the two estimates, and a
   household's claim on its known payments is at least `definite_claim`, and at most that plus
   `possible_claim`.
3. A temporary charge is never part of the rent that an increase applies to, so it never compounds. Nor
   does it outlast its end date, or the months that the rules give it.
4. The rent never rises in a year by more than the rules allow, and never on short notice.
5. No lease changes the allowed rent in the middle of a household's stay.
6. Every amount matches the plain version to the cent.
7. A household with money in doubt is told which missing document could settle the most of it, when each
   is tried at its two extremes. A document that's found may settle more than that.
8. A household's `unknown_months` is just the number of months that its ledger shows as `unknown`. In a
   claim, it's just those of them that are in time, or all of them through the claim's month if the
   household has a refund above 0.00 by then. If a claim has none, no lost receipt could change its
   `definite_claim` or `possible_claim`.
9. Each overcharged cent is just one of refunded, out of time or claimed, and no refunded cent is used
   twice.
10. Interest never compounds, and an overcharge that's out of time earns none.
11. Entering a paper's row a second time is either refused, or changes no estimate and no total.
12. A month in `served` means the same however its row is spelled or placed, and in ledgers, summaries
    and claims alike.
13. Retyping a name's capitals A to Z, or its spaces as no-break ones, never silently splits a household
    or an apartment.

## Other rules that a user would notice

### The allowed rent
- Several increases may share a rule year's cap, and what isn't used is lost (no banking).
- The vacancy increase doesn't compound with the cap, and applies once in a rule year, however many
  households move in. A notice later in that year gets only the yearly cap, over the rent as the year began.
- A late notice isn't put off to a later month.
- Of two notices for one month, the higher counts. A base rent is the last word on its month, over a
  notice or a lease.
- Charges need no notice, and carry on when a new household moves in. One whose end is lost lasted at
  least its first month.
- An estimate of 10,000,000.00 or more is shown as `no limit`.
- A month that was underpaid, or whose payment is unknown, takes nothing off another's overcharge.

### The missing document
- Of documents that could settle the same amount, the one that starts latest is named. If those also start
  in the same month, a base rent comes first, and then a notice, a lease, a charge, other notices and other
  leases.
- The amount is 0.00 when it would take several documents to settle anything. Then a charge is never named,
  except in a claim that has no other document to name. That names the latest charge that leaves one of
  the household's overcharges in doubt.
- A document that starts after a household's last month in doubt is never named. For a claim, that's the
  last such month through the claim's own.
- A claim names unseen notices or leases with the same months as a ledger would, even if those run on
  past the claim's month.
- A statement doesn't rule out the lease of a household that's known to have moved in.
- A notice with a lost detail that's entered twice is taken for two missing documents. That can change
  which document is named, and what it could settle.
- Lost receipts are never ranked as a missing document. If a household has unknown payments and no money
  in doubt, its ledger says that receipts could still change the totals.

### Claims
- Interest runs on after a move-out.
- `can_wait` counts from the look-back's first month even if that's before the first rule year.
- A refund of 0.00 is accepted, and changes nothing.

### The files and the output
- A date in `served` may also be written as a spreadsheet's midnight, such as `2020-11-20 00:00:00`.
- A date or a month in `served` may be outside the rule years, or after the notice's `from`. Any other
  month outside the rule years is refused, except for the `until` of a charge or a statement.
- Two base rents or two leases for one apartment in one month are refused.
- A paper for an apartment with no payments is refused, since its name may be misspelled. Names have
  to match exactly, apart from spaces around them.
- A month belongs to one household, and each change of name that's accepted is a move-in. A household
  that comes back after another needs a new name.
- If several names have a second spelling, the one on the earliest line is reported. It's reported after
  a mistake within any one row of the payments, and before an overlap or a household that comes back.
- Blank lines are skipped, but a row of empty cells, such as `,,,,`, is refused.
- Apartments are printed in the order of their first payments in the file, and households by date.
