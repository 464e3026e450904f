# Notes

## Open questions
SPEC.md leaves these open. Each has the answer that the program gives today.

1. **Does a title that's canceled in January, and withdrawn later that year, use the allowance?**
   Yes: it was the library that took it out. Otherwise, recording the withdrawal would change an
   invoice that's already paid. If the withdrawal is known in advance, leave the wish out.
2. **Does the minimum spend fall when the publisher takes a title out?** Yes, by that title's fee in
   each remaining year. Otherwise the library would pay a top-up for the publisher's decision.
3. **Does a swap use the allowance?** Only by the amount that it lowers that year's fees.
4. **What if the list is under the minimum already?** The invoice is topped up to the minimum. A
   swap that doesn't lower the fees is still granted, since it isn't the cause of the breach.
5. **What does a merged journal cost?** Its own price, or what the library was paying for the titles
   that went into it, whichever is less.
6. **Is a volume that was paid for only in part kept?** Yes. Rights are whole years, and one paid
   month earns the year. In the same way, a journal that's free for one month is free for that year.

## Rules that must always hold
1. A title that the publisher withdraws never uses up our cancellation allowance.
2. We never lose a volume that we paid for, whatever is canceled, renamed or merged, and we're never
   told that we own a year that we don't.
3. A swap or cancellation that would breach the minimum spend is refused, we're told the exact
   shortfall, and nothing changes.
4. What we cancel in a year never comes to more than that year's allowance.
5. We never pay for a title after it has left the package, and we're never credited more than we paid.
6. Nothing that the publisher does to a title raises our bill.
