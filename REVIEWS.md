# Reviews

The owner has since decided all twelve cases below. These were changed: two prices for one year in 1,
the order of a new price in 2 and 11, a merger into a title that's already away in 7, and 9 and 12.
The other answers stand. README.md and NOTES.md have today's rules.

## 2027-01-08, after new prices were added
**No bug found.**

### What was tried
- 20,000 random deals through the built command, against a throwaway model of NOTES.md in exact
  fractions, written after reading the code. They had every kind of event, ties, and prices of a few
  cents. All figures, answers, statuses, and free and permanent years agreed, and both rejected the
  same 816 deals.
- Odd input: amounts with exponents, quotes or a third decimal; bad and extreme months; repeated keys;
  a BOM, CRLF and UTF-16; a deal that's empty, cut short or given twice; the command's own output; and
  names with control characters or other scripts. Each was read correctly or refused with a message.
- Large deals: 200,000 new prices, a swap of 20,000 titles for 20,000, 40,000 mergers or renamings,
  350,000 owned ranges, and 7,973 years with a new price in each. None took more than 1.5 s.

### For the owner to decide
The program follows its written rules in each of these, but they could hurt the desk. The most
serious is first. Unless it says otherwise, each uses the deal of the ticket for new prices: 2027 to
2029, with increases of 5% in the last two years; a (600) and b (5,400) subscribed, c (500) offered,
and m (1,200) elsewhere.

1. **A higher new price isn't billed, and nothing says so.** This is the open question in NOTES.md.
   If the publisher does bill it, the future fees are too low.
   - a is repriced to 900 from 2028-01. The report is the same as with no event, with fees of 630.00
     and 661.50.
   - a is repriced to 0 from 2028-01, and back to 661.50 from 2029-01. 2029's fee is 0.00, and that
     volume is still shown as permanent at the end.
   - a is repriced to 40 and then to 400, both from 2028-01. Its fees are 40.00 and 42.00.
   - A cut can meet this too. With a `price_year` of 2029, a is repriced to 590 from 2027-01. Its fees
     are 590.00, 600.00 and 600.00, where the increases would give 619.50 and 650.48.

   Should the fee rise, at least back to the signed one? If not, should the report say that a price
   wasn't billed?
2. **The order of one month's events changes the money, with no warning.**
   - m transfers in and is repriced to 630, both from 2028-01. With the price listed first, m joins
     and the future fees are 14,206.50. With the transfer first, m is over the cap at its old price,
     and they're 12,915.00. Should a January's new prices always come first?
   - m arrives and a merges into it, both from 2028-07. With the arrival first, the subscription passes
     to m. With the merger first it ends, and we get neither m's 2028 volume nor its 2029 one.
3. **A cut in a merged journal's price may save nothing.** m arrives and a merges into it, both from
   2028-01, so m costs a's fee. m's price is then cut from 1,323 to 700 from 2029-01, and its fee stays
   661.50. Should the fee fall in proportion?
4. **A title that we know is going free still uses the allowance.** a is repriced to 400 from 2028-01,
   and is free from 2028-02, announced 2027-06. A 2028 wish to cancel it uses 400.00 of the 630.00. The
   allowance is also used if we cancel in the year before an announced withdrawal. An earlier ticket
   chose both.
5. **A free journal can't simply go back on sale.** a is free from 2028-01 and arrives from 2029-01.
   The deal is rejected, since a is "already with the publisher". Listing `withdrawn` just before
   `arrived` works, but neither the message nor README.md says so.
6. **A top-up outlives the package.** In a deal for 2027 alone with a minimum of 7,000, a and b are
   both withdrawn from 2027-01. The invoice is 1,000.00, for no titles.

## 2027-01-08, a second review of the same code
**No bug found.** This one looked where the review above didn't.

### What was tried
- 2,000 random deals through the built command, each compared with altered copies of itself.
  Reordering the titles, the months of events or the years of wishes changed no answer, and removing
  the renamings changed no figure. Over 18 values of `as_of`, no readable year was lost and the future
  fees never rose. Removing the later events and wishes changed no paid invoice and no holding for
  the month. That was compared only where no later event of that year had been announced.
- 1,041 copies of one deal, each with one part of the JSON missing, null, of the wrong type or
  misspelled, or with an extra field. Only the valid ones were accepted.
- Files and streams: links, a broken link, a folder, odd file names, two files, a slow pipe, closed
  input and output, a full disk and a limit on the output's size. Each had the exit code in README.md.
- The library from a Stet caller, with an `as_of` in the years 0, 1 and 9999, and with its request and
  statement written as JSON and read back.
- Ten-year deals in which every wish is refused, every title goes free, or all titles merge in one
  chain, as a report and as JSON. 20,000 titles took at most 0.7 s, and 80,000 at most 3.4 s.

### For the owner to decide
The program follows its written rules in these too. They use the same deal as those above and go on
from their numbers, with the most serious first.

7. **A title that we know is leaving by a merger still uses the allowance.** c is subscribed too. a
   merges into m, another publisher's title, from 2027-02, announced 2026-09. The 2027 wishes cancel a
   and then c. a is granted, using 600.00, and c is refused, so the future fees are 12,699.75. If a's
   event is `moved_to` instead, a uses nothing, c is granted, and they're 11,623.50. Either event ends
   the subscription. a also uses the allowance if it merges into a title that's withdrawn a month
   later, with both announced. An earlier ticket chose that only a title's own `withdrawn` or
   `moved_to` counts. Should these count too?
8. **A shortfall ignores what's already been announced for later years.** README.md names this gap.
   2027's minimum is 5,000, and a is withdrawn from 2028-01, announced 2026-09. A 2027 wish to cancel a
   is refused as short by 130.00 in 2028 and 146.50 in 2029, so we pay its 600.00. Yet the same report
   shows those two years, without a, at 500.00 and 515.00 above their minimums. The answer is the same
   if a is repriced to 0 instead. Should an announced event lower the minimum that a wish is held to?
9. **A minimum can vanish when a title leaves and comes back.** There's no cap, and the only minimum is
   5,400 in 2027. b moves away and transfers back in, both from 2027-01, so the package is as signed.
   The minimum is now 0.00, and a wish to cancel a is granted. With a minimum of 5,400.01, all of it
   comes back, and the wish is refused. Should only a minimum that was signed as 0 stay 0?
10. **A free journal that changes publisher stops being free.** a is free from 2027-06 and moves from
    2028-01. As of 2029-06 it's readable for 2027 alone, so patrons could be turned away from two free
    volumes. Listing `free` again after the move gives 2027-2029, but README.md doesn't say so.
11. **A merged journal's price counts only if it's listed before the merger.** This is where 1 and 2
    meet. a merges into b, and b is repriced to 6,300, which is just what the two were to cost, both
    from 2028-01. With the price first, the future fees are 12,915.00. With the merger first, they're
    11,623.50, which shows a saving that the publisher never gave.
12. **`owned` may run far into the future.** If 2010-2024 is mistyped as 2010-2204 for a, the report as
    of 2027-03 shows it as readable and permanent through 2204, with no warning. Should a volume after
    the contract's last year be a mistake?
