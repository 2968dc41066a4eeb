# Notes

## Open questions
- **What is the office's rounding policy?** SPEC.md doesn't give it. The policy file says how many places a bill has (2 unless it says otherwise), and may require a rounding mode.
- **Is a rounding that can't change the amount a second rounding?** Here it isn't: rounding an amount to cents when it's already in cents doesn't count.
- **Is a total of lines that were each rounded once "rounded twice"?** Here it isn't. It is if the total then gains places, as from a tax rate, and is rounded again.
- **What if an amount comes from code that can't be traced?** Here its charge doesn't pass.

## Rules that must always hold
1. An amount that has ever been a binary fraction is reported, whatever is done to it afterward.
2. An amount that is rounded, and later rounded again, is reported.
3. Decimal places are counted exactly through sums and products, and are unknown after a division until the amount is rounded.
4. An amount that may have more places than a bill does is reported.
5. A charge passes only if every traced route satisfies the policy.
6. No charge passes because the audit couldn't read or follow the code.
