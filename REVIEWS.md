# Reviews

## 2027-01-09, at c1fba9f

I drove the page in Chromium. On 300 drawn farms, with three plans each, the sales table, the thinning line and both of Compare's tables, with their marks and flags, matched a separate model that sells one animal at a time. I found no wrong herd or sum of money, and no panic.

I also tried odd figures and names, the largest figures, 103 plans, double clicks, six Undos at once, Undo after clearing, two tabs, full storage, good and damaged backups, the spreadsheet, and dragging sliders in windows from 320 to 1,366 pixels wide.

### Bugs

Each starts from the example family, with "Sheep and hay" on the sliders and the severe winter in year 5.

1. **A new plan is saved with hay that its slider didn't show.**
   - Input: in Your herd, set "The most you can buy" to 0. Plan's hay slider now reads 0 t, and is disabled. Save as new, as "No hay". Then set "The most you can buy" back to 20.
   - Right answer: "No hay" still buys 0 t, with ₮380.1m of cash and 296 head killed. A saved plan is its shares, pace, hay and thinning, and the page gave its hay as 0 t when it was saved. The family never chose 8 t for it, and couldn't see or change that figure.
   - What it did: "No hay" buys 8 t a year, with ₮407.5m and 187 head killed. It isn't shown as changed, and nothing warns of it.
2. **Goats are said to breed too slowly, while the plan sells them by the hundred.**
   - Input: open "More cashmere", slide "Get there in" to 10 years, and put the severe winter in year 10. Year 9 does the same.
   - Right answer: no warning that blames their breeding. They miss their share because the plan holds them below it until year 10, and the winter then kills them. At a pace of 1 year, the same goats fill that share by year 2. A family that believed the warning would give up a share that it can reach.
   - What it did: Plan warns "Goats don’t breed fast enough to fill their share in these ten years." The sales table under it sells 91 to 136 goats in each of years 1–9, which is 1,041 in all.

### For the owner to decide

These look deliberate, but could hurt a user. I saw each one.

- **Should the severe winter be charged with the early sale?** At 100%, Plan says "The severe winter kills 20 head. It costs ₮211.1m in cash and herd". At 0% it kills 187 and costs ₮56.0m. The difference comes from the family's own sale, and only README.md says so.
- **Is Undo offered for long enough?** It goes after about ten seconds. Deleting a plan asks no question, so after that only a backup has the plan.
- **Should unpaid interest be dropped?** With ₮400m of debt and no living costs at all, the family "goes without ₮795.0m", and none of that is added to its debt. The plan is kept out of the marking, but its balance looks better than a lender would let it be.
- **Should thinning leave a sire?** With no protected male goats, no kids are born in four of the years. Selling 20% makes that eight, with none from year 4 on. You've allowed sales to take the last sire, and Plan warns of it, but Compare doesn't.
- **Should a phone's Compare show what each plan is?** At 390 pixels it leaves out "Pasture, hay and pace", and so the percentage that's sold early too.

Your earlier answers still describe the page: a half-typed figure is lost on a reload, and the next change replaces saved work that can't be read. That change can be as small as picking another year for the severe winter.

## 2027-01-09, at 02eb452

This looks where the review above didn't. The code hasn't changed, so its bugs and questions stand. I drove the released site in Chromium, from a subfolder, by mouse, keyboard and emulated touch, and used a separate model to search the years before a plan has got there. I found three bugs, and no panic or wrong sum of money.

These all behaved: leaving a half-typed field by a click or a tap, Back after another tab's change, blocked storage, an older version's tab left open while the site is replaced, the same backup twice, backups with a byte-order mark or odd names, Undo after opening a backup, Mongolian names, 300 t of hay, sorting Compare, dark mode, and a herd that grows to a million head at the highest prices.

### Bugs

Each starts from the example family, with "Sheep and hay" on the sliders and the severe winter in year 5.

1. **The page's own sales overgraze by a tenth of a sheep, and Compare bars the plan for it.** It's rare, and I saw it only where today's herd just fills the pasture.
   - Input: enter 26 female goats aged 5+, set every count of horses and their household use to 0, and set the pasture to 536, which is just what the herd grazes. Slide horses to 0%, sheep to 29%, cattle to 14% and goats to 57%. Save it three times, at paces of 8, 9 and 10 years.
   - Right answer: none of the three overgrazes. The herd fits today, the shares come to 100%, and every species has animals to spare, so even steps from one to the other stay within the pasture.
   - What it did: at 9 years, year 1's sales leave 403 goats, 164 sheep and 22 cattle, which graze 536.1. Plan warns that the herd is too large, under a picture that says "100% of the pasture". Compare says "Overgrazes in year 1", and flags all eleven of its figures in "Whichever year it strikes". Under None it has the most, ₮505.7m, but the mark goes to ₮504.7m. Paces of 8 and 10 aren't said to overgraze.
2. **After a plan is opened again, lowering one share raises another, from changes that were thrown away.**
   - Input: slide cattle and horses to 0%, goats to 60% and sheep to 40%, and save it as "Two". Slide sheep to 60%, and then goats to 35%. Press "Two" to go back to 60% and 40%. Now slide goats down to 40%.
   - Right answer: sheep stay at 40%, 20% is left to rest, and the cash is ₮419.5m. README.md says that a slider gives shares back only until a plan is opened. That's also what the page does if it's reloaded before the last step.
   - What it did: sheep rise to 60%, nothing rests, and the cash is ₮407.5m. "Sheep and hay" does it too: slide sheep to 37% and horses to 11%, open it again, and lower goats to 30%. Sheep go from 36% to 37%.
3. **A warning says that a figure is used as entered, when it isn't.**
   - Input: set the goats' "Severe winter, no hay" to 10.
   - Right answer: if it warns, it says what's true. The 10 counts as 16, their figure for full hay, as README.md says. So a severe winter kills 16% of grown goats, where an ordinary one kills 4% to 12%.
   - What it did: Plan says "Your figures for goats make a severe winter milder than an ordinary one, with fewer lost or more young raised. They’re used as you entered them." Neither sentence is true. The totals are the same as with 16 entered: 129 head killed, and ₮423.9m.

### For the owner to decide

I saw each of these, and each could hurt a user.

- **Should scrolling a phone move a slider?** At 390 pixels the sliders span the screen. A swipe upward that began on the goats' track scrolled the page, and also took goats from 40% to 81% and the cash from ₮407.5m to ₮515.7m, with no Undo. Hay and thinning jump too. Saved plans aren't touched. A plain slider does the same in Chromium, and I had no real phone to try.
- **Should Plan's charts be printable?** Printed without background graphics, they have axes and no bars, and the bar of shares is blank, in Compare too. Plan looks the same with forced high-contrast colors.
- **Will an older copy stay online in another folder of the same host?** The two then share saved work. Picking a year for the severe winter in the copy from before thinning (e1db9eb) took a saved plan's 20% back to 0%, with no word in either tab. Replacing the site at one address is safe: the old tab then refuses to save, and says so.
- **Should a severe winter ever be shown as a gain?** This adds to the question above about the early sale. Take goats 10%, sheep 17%, cattle 59% and horses 14%, in 2 years, with 19 t of hay, 30% sold early and the winter in year 9. Plan says that it kills 29 head, and "It costs −₮4.2m in cash and herd".
