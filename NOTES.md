# Notes

## Rules that must always hold
### Wishes
1. A title that has left, or is known to be leaving that year, never uses up our allowance.
2. What we cancel in a year never comes to more than that year's allowance.
3. A swap or cancellation that would breach the minimum spend is refused, we're told the exact
   shortfall, and nothing changes.

### What we pay
4. We never pay for a title after it has left the package, or for a month before it joins, and we're
   never credited more for a year than we paid for it.
5. Nothing that the publisher does to a title makes the package that we have cost more, except a
   transfer that joins it. That includes a higher new price, which never raises a fee, even after a
   cut.
6. A new price never changes an earlier year's invoice, or any year's allowance or cap. In a deal
   that's accepted either way, where it's listed among the events changes no answer.

### Reading rights
7. We never lose a volume that we paid for, whatever is canceled, renamed or merged, and even once
   the contract has ended. We're never told that we own a year that we don't.
8. Once the contract has ended, no journal is shown as in the package.

### Transfers
9. The titles that join by transfer in a year never come to more than its cap, and one that doesn't
   join costs us nothing unless a swap or a merger brings it in.
10. A title that joins changes no earlier month's invoice from what it would be if the title only
    arrived, and changes no year's allowance.
11. In a year that was signed with a minimum spend, a transfer never makes room under it to cancel
    other titles.

### The month reported on
12. Only whether an invoice or a charge counts as paid, the future fees and the holdings for the month
    depend on `as_of`. No invoice's amount, credit, charge, or answer to a wish or a transfer does.

## Other rules
### Wishes
- A wish is granted whole or not at all, and a refused one isn't tried again in a later year.
- A wish is refused for the first of these that stands in its way: a title's status, the minimum
  spend, a leaving title, the allowance.
- A wish can't drop a title that has left or merged, and doesn't pass to the successor.
- A refusal for a leaving title names the first one, taking `drop` in order and then `add`, and the
  earliest `from` that makes it leaving. A title is leaving even if it's to arrive again that year.
- A title that's swapped in costs its own price for that year. A canceled one can be swapped back in.

### The allowance and the transfer cap
- A percentage is of the package as it was signed, at that year's prices, rounded down.
- A swap uses the allowance only by the amount that it lowers that year's fees. A title that joins
  by transfer uses its whole price of that year's cap, whatever the month. Nothing but wishes uses
  the allowance, and nothing but transfers uses the cap.
- Neither is carried over or taken from a later year. Nothing gives any back, not even a swap to
  dearer titles.

### The minimum spend
- A wish has to keep to the minimum of every remaining year, and not just its own. A swap that
  doesn't lower the fees isn't refused for the minimum.
- A top-up stays even if the publisher takes every title out.
- What the publisher takes off a year's fees, by taking a title out, merging it or repricing it,
  comes off that year's minimum too, down to 0.
- A title that joins by transfer raises the minimum of each year that's not yet billed by its price
  for that year. Only a minimum that was signed as 0, or left out, stays 0. One that fell to 0 rises
  by the whole price, even if that takes it above the one that was signed.

### Prices and fees
- Increases compound. Each year's price, credit and charge is rounded to the nearest cent, halves up.
- A merged journal costs its own price, or what we were paying for the titles that went into it,
  whichever is less. A merger into a title that we canceled brings it back, on those terms.
- A merger into a title that's free, withdrawn or another publisher's ends the subscription. A merger
  into an upcoming title puts that title on offer.
- A title that joins by transfer costs its own price in each remaining year, even if we once canceled
  it or had it for less.
- Any title that hasn't merged can be repriced, in the package or not. From then on that's its own
  price, which counts in a swap, a transfer or a merger into it even if it's higher. In each
  remaining year, a title in the package costs its new price or what we were to pay for it,
  whichever is less.

### Credits
- Credits are in whole months, and are listed apart from the fees and charges, which they don't
  reduce. Those for events after `as_of` are included. An event in January, such as a new price,
  earns none, since it precedes the bill.
- If rounding would take a year's credits above its title fees and its charges so far, the credit
  that does so is cut to fit. One that's cut to 0 isn't listed.

### Reading rights
- A subscription gives only the volumes that it pays for, and no loan of older ones.
- Rights are whole years. One paid month earns the year's volume, and one free month makes it free.
  A month counts if the title is in the package at its end, so one that transfers in earns nothing if
  it leaves or merges in that same month.
- Free years are readable but not permanent. They're listed through the year reported on. If the
  title leaves or merges they stop growing, but stay readable. If it does so in the very month that
  it became free, that year isn't free, but the older volumes that `free_back_to` opened are.

### The report
- For a month before the contract, the journals are shown as they were signed.
- A row with a cell of over 100 characters is printed whole, but isn't lined up.

### Mistakes that reject the whole deal, besides those in README.md
- An unknown field or id, or a repeated id.
- A date outside the contract, other than `as_of`, `announced` and volume years.
- A wish that drops nothing, or names a title twice.
- An event that names a merged title, a title that merges into itself, or one that arrives or
  transfers in when it's already on offer or free.
- A `free_back_to` year that's after its event.

### Limits
- There's one currency, with two decimal places, and years run from 1 to 9999.
- A year's whole price list can come to at most 1,000,000,000,000. It has to fit as it was signed and
  after each new price in its turn, even if a later one would bring it down again.
- A deal is rejected if a transfer would take a minimum spend past that same amount, or if its
  invoices and charges together are too large to add up, which is above about
  92,000,000,000,000,000.
