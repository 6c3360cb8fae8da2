# Reviews

## 2027-01-09, at c1fba9f

I drove the page in Chromium. On 300 drawn farms, with three plans each, the sales table, the thinning line and both of Compare's tables, with their marks and flags, matched a separate model that sells one animal at a time. I found no wrong herd or sum of money, and no panic.

I also tried odd figures and names, the largest figures, 103 plans, double clicks, six Undos at once, Undo after clearing, two tabs, full storage, good and damaged backups, the spreadsheet, and dragging sliders in windows from 320 to 1,366 pixels wide.

### Bugs

Each starts from the example family, with "Sheep and hay" on the sliders and the severe winter in year 5.

1. **A new plan is saved with hay that its slider didn't show.**
   - Input: in Your herd, set "The most you can buy" to 0. Plan's hay slider now reads 0 t, and is disabled. Save as new, as "No hay". Then set "The most you can buy" back to 20.
   - Right answer: "No hay" still buys 0 t, with ₮380.1m of cash and 296 head killed. A saved plan is its shares, pace, hay and thinning, and the page gave its hay as 0 t when it was saved. The family never chose 8 t for it, and couldn't see or change that figure.
   - What it did: "No hay" buys 8 t a year, with ₮407.5m and 187 head killed. It isn't shown as changed, and nothing warns of it.
2. **Goats are said to breed too slowly, while the plan sells them by the hundred.**
   - Input: open "More cashmere", slide "Get there in" to 10 years, and put the severe winter in year 10. Year 9 does the same.
   - Right answer: no warning that blames their breeding. They miss their share because the plan holds them below it until year 10, and the winter then kills them. At a pace of 1 year, the same goats fill that share by year 2. A family that believed the warning would give up a share that it can reach.
   - What it did: Plan warns "Goats don’t breed fast enough to fill their share in these ten years." The sales table under it sells 91 to 136 goats in each of years 1–9, which is 1,041 in all.

### For the owner to decide

These look deliberate, but could hurt a user. I saw each one.

- **Should the severe winter be charged with the early sale?** At 100%, Plan says "The severe winter kills 20 head. It costs ₮211.1m in cash and herd". At 0% it kills 187 and costs ₮56.0m. The difference comes from the family's own sale, and only README.md says so.
- **Is Undo offered for long enough?** It goes after about ten seconds. Deleting a plan asks no question, so after that only a backup has the plan.
- **Should unpaid interest be dropped?** With ₮400m of debt and no living costs at all, the family "goes without ₮795.0m", and none of that is added to its debt. The plan is kept out of the marking, but its balance looks better than a lender would let it be.
- **Should thinning leave a sire?** With no protected male goats, no kids are born in four of the years. Selling 20% makes that eight, with none from year 4 on. You've allowed sales to take the last sire, and Plan warns of it, but Compare doesn't.
- **Should a phone's Compare show what each plan is?** At 390 pixels it leaves out "Pasture, hay and pace", and so the percentage that's sold early too.

Your earlier answers still describe the page: a half-typed figure is lost on a reload, and the next change replaces saved work that can't be read. That change can be as small as picking another year for the severe winter.
