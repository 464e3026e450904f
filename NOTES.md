# Notes

## Rules that must always hold
1. A title that has left, or is known to be leaving that year, never uses up our allowance.
2. We never lose a volume that we paid for, whatever is canceled, renamed or merged, and we're never
   told that we own a year that we don't.
3. A swap or cancellation that would breach the minimum spend is refused, we're told the exact
   shortfall, and nothing changes.
4. What we cancel in a year never comes to more than that year's allowance.
5. We never pay for a title after it has left the package, or for a month before it joins, and we're
   never credited more for a year than we paid for it.
6. Nothing that the publisher does to a title makes the package that we have cost more, except a
   transfer that joins it.
7. Once the contract has ended, no journal is shown as in the package, and we still have every volume
   that we paid for.
8. Only whether an invoice or a charge counts as paid, the future fees and the holdings for the month
   depend on `as_of`. No invoice's amount, credit, charge, or answer to a wish or a transfer does.
9. The titles that join by transfer in a year never come to more than its cap, and one that doesn't
   join costs us nothing unless a swap or a merger brings it in.
10. A transfer never changes an earlier month's invoice, or any year's allowance.
11. A new price never changes an earlier year's invoice, or any year's allowance or cap.
12. A higher new price never raises the fee of a title in the package, even after a cut.
13. In a year that was signed with a minimum spend, a transfer never makes room under it to cancel
    other titles.
14. In a deal that's accepted either way, where a new price is listed among the events changes no
    answer.

## Other rules
- A percentage allowance or transfer cap is of the package as it was signed, at that year's prices,
  rounded down.
- A swap uses the allowance only by the amount that it lowers that year's fees.
- Unused allowance isn't carried over, and a swap to dearer titles earns none back.
- A wish is granted whole or not at all, and a refused one isn't tried again in a later year.
- A wish has to keep to the minimum spend of every remaining year, and not just its own.
- An invoice that's under the minimum is topped up to it, and that top-up stays even if the
  publisher takes every title out. A swap that doesn't lower the fees isn't refused for the minimum.
- A wish is refused for the first of these that stands in its way: a title's status, the minimum
  spend, a leaving title, the allowance.
- A refusal for a leaving title names the first one, taking `drop` in order and then `add`, and the
  earliest `from` that makes it leaving. A title is leaving even if it's to arrive again that year.
- An announced arrival or transfer can decide whether a title that merges into it is leaving, and so
  which of that January's wishes are granted. The two count alike, so rule 10 holds: whether the title
  joins or only arrives changes no earlier invoice.
- A wish to drop a title that has left or merged is refused whole, so its other titles are still
  billed. It doesn't pass to the successor.
- A title that's swapped in costs its own price for that year. A canceled one can be swapped back in.
- Increases compound. Each year's price, credit and charge is rounded to the nearest cent, halves up.
- Credits are in whole months, and are listed apart from the fees and charges, which they don't
  reduce. Those for events after `as_of` are included. An event in January earns none, since it
  precedes the bill.
- If rounding would take a year's credits above its title fees and its charges so far, the credit
  that does so is cut to fit. One that's cut to 0 isn't listed.
- When the publisher takes a title out, the minimum spend of each remaining year falls by its fee.
- A merged journal costs its own price, or what we were paying for the titles that went into it,
  whichever is less. A merger into a title that we canceled brings it back, on those terms.
- What a merger saves lowers the minimum spend, as a withdrawal does.
- A merger into a title that's free, withdrawn or another publisher's ends the subscription. A merger
  into an upcoming title puts that title on offer.
- A title that joins by transfer costs its own price in each remaining year, even if we once canceled
  it or had it for less. From then on it's like any other title.
- It raises the minimum spend of each year that's not yet billed by its price for that year. Only
  a minimum that was signed as 0, or left out, stays 0. One that fell to 0 rises by the whole price,
  even if that takes it above the one that was signed.
- It uses its whole price of that year's cap, whatever the month, and none of a later year's. Nothing
  gives room back, and none is carried over. Transfers use no allowance, and wishes use no cap.
- It earns that year's volume if it's in the package at the end of a month, so not if it leaves or
  merges in the month that it joined.
- Any title that hasn't merged can be repriced, in the package or not, once in each year. It keeps
  its status, and from then on the new price is its own price.
- In each remaining year, a repriced title in the package costs its new price or what we were to pay
  for it, whichever is less. A later cancellation, credit or merger goes by that fee. A higher price
  does count in a swap, a transfer or a merger that brings a subscription to the title.
- What a new price saves lowers that year's minimum spend, uses no allowance and earns no credit.
- A subscription gives only the volumes that it pays for, and no loan of older ones.
- Rights are whole years. One paid month earns the year's volume, and one free month makes it free.
- Free years are readable but not permanent. They're listed through the year reported on, and stop
  growing if the title leaves or merges. If it does so in the very month that it became free, that
  year isn't free, but the older volumes that `free_back_to` opened are.
- Free volumes stay readable after their journal is withdrawn or moved.
- For a month before the contract, the journals are shown as they were signed.
- These are mistakes that reject the whole deal: an unknown field or id, a repeated id, a wish that
  drops nothing or names a title twice, a date outside the contract (other than `as_of`, `announced`
  and volume years), an event that names a merged title, a title that merges into itself, one that
  arrives or transfers in when it's already on offer or free, a transfer that would take a minimum
  spend past 1,000,000,000,000, a new price from any month but January, two new prices for one
  title and year (even equal ones), an `owned` year after the contract's last, and a `free_back_to`
  year or an `announced` month that's after its event.
- In the report, a row with a cell of over 100 characters is printed whole, but isn't lined up.
- There's one currency, with two decimal places. A year's whole price list can come to at most
  1,000,000,000,000, and years run from 1 to 9999. The list has to fit as it was signed and after
  each new price in its turn, even if a later one would bring it down again.
- A deal is rejected if its invoices and charges together are too large to add up, which is above
  about 92,000,000,000,000,000.
