# Reviews

## 2027-01-08, after new prices were added
**No bug found.**

### What was tried
- 20,000 random deals through the built command, against a throwaway model of NOTES.md in exact
  fractions, written after reading the code. They had every kind of event, ties, and prices of a few
  cents. All figures, answers, statuses, and free and permanent years agreed, and both rejected the
  same 816 deals.
- Odd input: amounts with exponents, quotes or a third decimal; bad and extreme months; repeated keys;
  a BOM, CRLF and UTF-16; a deal that's empty, cut short or given twice; the command's own output; and
  names with control characters or other scripts. Each was read correctly or refused with a message.
- Large deals: 200,000 new prices, a swap of 20,000 titles for 20,000, 40,000 mergers or renamings,
  350,000 owned ranges, and 7,973 years with a new price in each. None took more than 1.5 s.

### For the owner to decide
The program follows its written rules in each of these, but they could hurt the desk. The most
serious is first. Unless it says otherwise, each uses the deal of the ticket for new prices: 2027 to
2029, with increases of 5% in the last two years; a (600) and b (5,400) subscribed, c (500) offered,
and m (1,200) elsewhere.

1. **A higher new price isn't billed, and nothing says so.** This is the open question in NOTES.md.
   If the publisher does bill it, the future fees are too low.
   - a is repriced to 900 from 2028-01. The report is the same as with no event, with fees of 630.00
     and 661.50.
   - a is repriced to 0 from 2028-01, and back to 661.50 from 2029-01. 2029's fee is 0.00, and that
     volume is still shown as permanent at the end.
   - a is repriced to 40 and then to 400, both from 2028-01. Its fees are 40.00 and 42.00.
   - A cut can meet this too. With a `price_year` of 2029, a is repriced to 590 from 2027-01. Its fees
     are 590.00, 600.00 and 600.00, where the increases would give 619.50 and 650.48.

   Should the fee rise, at least back to the signed one? If not, should the report say that a price
   wasn't billed?
2. **The order of one month's events changes the money, with no warning.**
   - m transfers in and is repriced to 630, both from 2028-01. With the price listed first, m joins
     and the future fees are 14,206.50. With the transfer first, m is over the cap at its old price,
     and they're 12,915.00. Should a January's new prices always come first?
   - m arrives and a merges into it, both from 2028-07. With the arrival first, the subscription passes
     to m. With the merger first it ends, and we get neither m's 2028 volume nor its 2029 one.
3. **A cut in a merged journal's price may save nothing.** m arrives and a merges into it, both from
   2028-01, so m costs a's fee. m's price is then cut from 1,323 to 700 from 2029-01, and its fee stays
   661.50. Should the fee fall in proportion?
4. **A title that we know is going free still uses the allowance.** a is repriced to 400 from 2028-01,
   and is free from 2028-02, announced 2027-06. A 2028 wish to cancel it uses 400.00 of the 630.00. The
   allowance is also used if we cancel in the year before an announced withdrawal. An earlier ticket
   chose both.
5. **A free journal can't simply go back on sale.** a is free from 2028-01 and arrives from 2029-01.
   The deal is rejected, since a is "already with the publisher". Listing `withdrawn` just before
   `arrived` works, but neither the message nor README.md says so.
6. **A top-up outlives the package.** In a deal for 2027 alone with a minimum of 7,000, a and b are
   both withdrawn from 2027-01. The invoice is 1,000.00, for no titles.
