# Notes

## Open questions
None.

## Rules that must always hold
1. An overcharge is called definite only when it exceeds even the high estimate.
2. Whatever the missing papers turn out to say, the allowed rent is between the two estimates.
3. A temporary charge never compounds: it's never part of the rent that an increase applies to.
4. A temporary charge never outlasts its end date, or the months that the rules give it.
5. The rent never rises in a year by more than the rules allow, and never on short notice.
6. Every amount matches the plain version to the cent.
7. A household with money in doubt is told which missing document could settle the most of it, when each
   is tried at its two extremes. A document that's found may settle more than that.
8. No lease changes the allowed rent in the middle of a household's stay.
9. Entering a paper's row a second time is either refused, or changes no estimate and no total.
10. A household's `unknown_months` is just the number of months that its ledger shows as `unknown`. In a
    claim, it's just those of them that are in time, or all of them through the claim's month if the
    household has a refund above 0.00 by then.
11. Whatever the missing papers say, a household's claim on its known payments is at least
    `definite_claim`, and at most that plus `possible_claim`.
12. Each overcharged cent is just one of refunded, out of time or claimed, and no refunded cent is used
    twice.
13. Interest never compounds, and an overcharge that's out of time earns none.
14. A month in `served` means the same however its row is spelled or placed, and in ledgers, summaries
    and claims alike.
15. A file with no month in `served` gets the answers that it got before months were accepted, except as
    rule 10 counts a claim's unknown months, or as rule 18's mistakes are refused.
16. If a claim's `unknown_months` is 0, no lost receipt could change its `definite_claim` or
    `possible_claim`.
17. Retyping a name's capitals A to Z, or its spaces as no-break ones, never silently splits a household
    or an apartment.
18. Refusing a repeated option, a name's second spelling or a third digit after a point changes no amount
    in a run that's accepted.

## Other rules that a user would notice
- A late notice is void, and isn't put off to a later month.
- A date in `served` may also be written as a spreadsheet's midnight, such as `2020-11-20 00:00:00`.
- The cap is for a rule year. Several increases may share it, and what isn't used is lost (no banking).
- The vacancy increase is added to the cap, and doesn't compound with it. It applies once in a rule
  year, however many households move in.
- A charge or an order with no row doesn't exist. Notices and leases count as missing until a
  statement says that the list is complete.
- A base rent is the last word on its month, over a notice or a lease in the same month.
- Of two notices for one month, the higher counts. Two base rents or two leases in a month are refused.
- A notice with a lost detail that's entered twice is taken for two missing documents. That can change
  which document is named, and what it could settle.
- A notice later in the year of a vacancy gets only the yearly cap, over the rent as the year began.
- Charges in the same month add up, and carry on when a new household moves in. They need no notice.
- A charge whose end is lost lasted at least its first month.
- A month that was underpaid, or whose payment is unknown, takes nothing off another's overcharge.
- A statement doesn't rule out the lease of a household that's known to have moved in.
- An estimate of 10,000,000.00 or more is shown as `no limit`.
- One document is named, even in a tie at 0.00, where it may be no help.
- Of documents that could settle the same amount, the one that starts latest is named. That amount is
  0.00 when it would take several documents to settle anything, and then a charge is never named,
  except in a claim that has no other document to name. That names the latest charge that leaves one of
  the household's overcharges in doubt.
- A document that starts after a household's last month in doubt is never named. For a claim, that's the
  last such month through the claim's own.
- A claim names unseen notices or leases with the same months as a ledger would, even if those run on
  past the claim's month.
- If those also start in the same month, a base rent comes first, and then a notice, a lease, a
  charge, other notices and other leases.
- A household with no money in doubt isn't given a document. If some of its payments are unknown, its
  ledger says that receipts could still change the totals.
- Lost receipts are never ranked as a missing document.
- Interest runs on after a move-out, through the claim's month.
- `can_wait` goes by the look-back of the claim's own month, even if a later rule year has a shorter one.
  It counts from the look-back's first month, even if that's before the first rule year.
- Without `--claim`, `interest_percent` isn't read, so even `6.000` there is no mistake.
- A refund of 0.00 is accepted, and changes nothing.
- Like a date, a month in `served` may be outside the rule years, or after the notice's `from`.
- Any other month outside the rule years is refused, except for the `until` of a charge or a statement.
- A paper for an apartment with no payments is refused, since its name may be misspelled. Names have
  to match exactly, apart from spaces around them.
- A month belongs to one household, and a household that comes back after another needs a new name.
- Each change of name that's accepted is a move-in.
- If several names have a second spelling, the one on the earliest line is reported. It's reported after
  a mistake within any one row of the payments, and before an overlap or a household that comes back.
- Blank lines are skipped, but a row of empty cells, such as `,,,,`, is refused.
- Apartments are printed in the order of their first payments in the file, and households by date.
