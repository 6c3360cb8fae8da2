# Goats, Sheep and Winter Hay

A web page for a Mongolian herding family. It trades cashmere goats against sheep, cattle and horses on one pasture, and follows the cash, the debt and the herd through ten years and a *dzud*, the killing winter. It has no server, and keeps everything in the browser. It's written in Stet, whose pages are experimental.

1. In **Your herd**, enter the animals by age and sex, and your figures for grazing, hay, births, losses, prices, savings and debt. The page starts with a made-up family, whose figures aren't from a survey.
2. In **Plan**, slide each species' share of the pasture, how soon to get there, how much hay to buy and how much to sell before a severe winter. The page says how many animals to sell each autumn, and which, and what happens when the money runs out. Drop the severe winter into any year, and save the plans that you like.
3. In **Compare**, see the saved plans go through the same ten years, which of them the family could live through, and which does best whichever year the winter strikes.

With Node 22.15 or later:

    stet run --watch    # serves it at http://127.0.0.1:8080
    stet prove
    stet test           # a few tests need Chromium
    stet release        # writes the site to site/dist

## Where the brief is silent

- **A year** runs from one autumn count to the next: deaths, births, household use, the plan's usual sales, any thinning and then any forced sales. Ages are those at the count, and go up to "5 or more".
- **Breeding age** is the age at the autumn mating, so a female of that age gives birth the next spring. Births also need a male of that age, unless the family borrows one.
- **Protected stock** is a number of grown females and of grown males. Where there are too few, young ones are held back to make up the number. It wins over the plan's shares, over thinning and over household use, and the page says when it does. Meat that the herd can't spare is charged as a cost.
- **Sales** take grown males, then grown females, the oldest first. Then they take young males and young females, the youngest first. Nothing is ever bought, so a species grows only by births. They may take the last sire if no male is protected, and Plan then warns of it.
- **Thinning** is what "Sell before a severe winter" does, in the autumn of the year before that winter. It sells the plan's percentage of each species' head that household use and the usual sales leave, rounded down, however well the species fits its allowance. The animals go in the usual order and at the usual prices, count as planned sales everywhere, and change no allowance. Their money is in before any forced sale is reckoned. Nothing is thinned with no severe winter, or for one in year 1, since today's count comes after this autumn's sales.
- **Thinning stops at protected stock**, even at 100%, since the brief lets no suggested sale cut into it. The line under the slider counts the head that are really sold, and says when protected stock holds some back.
- **What the severe winter costs**, in Plan's totals, includes the thinning, since it's measured against ten years with neither. It may be below 0.
- **The balance** starts at savings less debt, which like the other money figures are shared by all plans. Each year it gains the year's cash and pays the living costs. Interest is charged on the debt that the year opens with, rounded down to a tögrög, and is one of that year's costs. Savings earn nothing.
- **Debt** may reach the most you can owe, or what the year opened with if that's more.
- **Forced sales** take animals one at a time, just until the debt is within that limit. Each species, in the family's order, gives all that it can before the next begins, in the usual order of ages and sexes, and never protected stock. An animal fetches the entered percentage of its usual price, rounded down to a tögrög, and a species is passed over once its next animal would fetch nothing. They count as sales in the herd and in the year's cash, and change no allowance. "Leanest year" and "Years short" leave out what they fetch.
- **Going without** makes up whatever is still lacking. It isn't carried forward.
- **Forced sales are shown** in a row of their own under the year's planned ones, and in their own line of the count. The spreadsheet's "Sold" and "Sales (MNT)" include them. A sum that's gone without is given in tögrög if it would round to ₮0.0m.
- **Winter losses** lie between the family's figures for full hay and for none. A herd that's too large for its pasture counts as that much less well fed, but losses never pass the figure for no hay, however small the pasture. A first winter's further loss comes on top, and a figure for no hay that's below the one for full hay counts as equal to it. A species whose hay figure is 0 loses animals at its figures for no hay, whatever is in the stack.
- **A dzud's figures** are taken as they're entered. Plan and Compare warn, naming the species, if either of its severe losses is below the matching ordinary one, or it raises more young after a dzud. Equal figures get no warning, and nor does a species with no animals.
- **Rounding** carries the leftover part of an animal forward, so that a small herd still has its births and losses. An allowance of grazing is rounded down, to a tenth of a sheep unit.
- **A slider** takes rested pasture first, and then takes from the other species. Sliding it back gives them what they had, until another share is moved, a plan is saved or opened, even the one that's already open, an opening is undone, the open plan is renamed, deleted or put back, another tab changes anything, or the screen is left.
- **A finger on a slider** sets it by a tap, or by setting off sideways. One that sets off up or down scrolls the page and changes nothing. A pinch, or a tap that stops the page moving, changes nothing either.
- **The hay's slider** stops at the most you can buy. Changing that limit alters no plan, so one that wants more buys it again once the limit is raised.
- **A saved plan** is its shares, pace, hay and thinning, just as the sliders showed them. So one that's saved under a low limit keeps the lower hay, on the sliders too. All plans use the same animals, figures and severe winter, and in "Whichever year it strikes" each column thins before its own. Compare shows them all, though its lines have only six colors.
- **A plan overgrazes** in a year if the herd that's left after that autumn's sales, forced ones included, needs more grazing than the pasture has. That happens only where protected stock keeps a species above its allowance, since the others still fill theirs. A herd that's already too large today is excused before the plan's chosen year, so long as it grazes no more than today. Compare's totals name the years, and "Whichever year it strikes" flags each figure whose own ten years have one. Plan warns of every year that the herd is too large, excused or not.
- **The best** is marked among the plans that neither overgraze nor go without. Those that tie for it are all marked, but nothing is if they all tie, or if there are fewer than two. A plan that does either keeps its figures, with its years named and a flag for each fault.
- **Undo** is offered when a plan is deleted or an unsaved one is replaced, even by another Undo. A deleted plan whose name has since been taken comes back with a number, as in "Goats (2)".
- **Undoing Save changes** puts the old version back in place of the new one, and leaves the sliders alone. If that plan has since been renamed, deleted or saved over again, the old version returns as a plan of its own, named as a deleted one would be. That's so even if the later change has been undone.
- **Clear the animals** sets every count, all household use, the savings and the debt to 0, and removes each saved plan that still has an example plan's name, shares, pace, hay and thinning. Other plans, other figures and the sliders stay.
- **A figure** may have commas or spaces between its thousands, and a comma for its decimal point. One that allows a decimal may have zeros after it, so there "0.90" is 0.9 and "2,500" is 2.5. A figure that's refused stays in its field, and Plan and Compare say that they still use the old one.
- **Saved work.** A figure that's still being typed may be lost on a reload. If what's saved can't be read, the page says so and shows the example, and the next change replaces it. Work or a backup from before there was a balance opens with no savings, debt, credit or interest, and with forced sales at the full price, in the example's order. A plan from before there was thinning has 0%.
- **The focus** stays on Play as it turns to Pause and back. If a button is disabled or gone once it's pressed, the part of the page around it takes the focus.
- **A warning** that a species stays above its share comes only when it's above both that year's allowance and its final share. One that never fills its share is said to breed too slowly only if none of it is ever sold. Otherwise Plan names the first of these that takes any: forced sales, thinning, or the usual sales, which "keep to the pace".
- **Limits.** A count is at most 9,999 for each age and sex, and a price at most ₮100 million, or ₮100,000 for a liter of milk. Savings, debt and the most you can owe are each at most ₮1,000 million. Rates are whole percentages, and interest is at most 60%.
- **A warning that can be wrong.** The warning of a mild severe winter goes by the figures as typed, so it can come for a no-hay figure that really counts as the full-hay one. With the goats' "Severe winter, no hay" at 10, Plan warns, though the 10 counts as 16, and at 16 it doesn't.

## What's proved

The rules about the herd and the money hold in each of the ten years, for any figures, any plan and any year of the dzud. `forecast` in [forecasts.stet](site/src/rules/forecasts.stet) claims them of each year, and [outlooks.stet](site/src/rules/outlooks.stet) of the totals.

**Each species** ([promises.stet](site/src/rules/promises.stet))

- Each year's herd equals the last plus births, less deaths, sales and household use. No animal dies or is sold that wasn't there, and each survivor is a year older.
- No sale cuts into the protected breeding stock, whether it's usual, thinning or forced. Nor does household use.
- Sales and household use take ages and sexes in the order given under "Sales". That the household picks its animals before the usual sales do is only tested.
- Only females who had reached the breeding age, and lived through the winter, have young. They bear at the entered rate, to within one animal, if there was a male of that age or one is borrowed. Otherwise none are born.
- At each age and sex, a winter kills at the rate that the family's figures give for that kind of winter and that much feed, to within one animal.
- The household takes the number that was entered. It goes short only if nothing but protected stock is left, and then nothing is sold.
- The plan's usual sales bring a species within its allowance of grazing, unless only protected stock is left. They sell no more than that takes, to within one animal's grazing.

**The whole herd, and one year to the next** ([herd_promises.stet](site/src/rules/herd_promises.stet))

- The first year starts with the animals that were entered, and each other year with those that the last one left.
- The hay that's needed is each species' own figure for every animal that goes into the winter, times the dzud's multiple in a dzud. The stack is what's cut, what's bought up to the amount for sale, and the part of last winter's leftover that keeps.
- How well the herd is fed is the share of its hay that there is, times the share of its grass, for that year's herd. A species that's given no hay counts as unfed.
- A species' allowance moves in even steps from what it grazes today, rounded down to a tenth of a sheep unit. From the plan's chosen year on, it's the species' share of the pasture.
- In the year before the dzud, thinning sells the plan's percentage of what each species' usual sales leave, rounded down, and fewer only if nothing but protected stock is left. It sells none in any other year, or at 0%.
- Thinning changes neither the herd nor the money in any earlier year. With no dzud, or one in year 1, it changes nothing. That 0% gives the same figures as the page did before it had thinning is only tested.
- Rounding never builds up. Counted from the start to any year, a species' deaths and its births are each the nearest whole number to what the rates come to, and half of the young are female, to within one.

**Money** ([money_promises.stet](site/src/rules/money_promises.stet))

- Each year's fiber, milk, sales, upkeep, hay and bought meat are that year's amounts at the entered prices, and thinning counts among the planned sales. One animal's fiber is rounded down to a whole tögrög, and so are its price in a forced sale and the interest on the year's opening debt.
- The ten years' cash, the leanest year, the herd's final worth, and "cash and herd" follow from those. The leanest year leaves out forced sales.

**Savings and debt** ([balance_promises.stet](site/src/rules/balance_promises.stet))

- The balance starts at savings less debt. Each year's is the last one plus the year's cash, less living costs, plus what was gone without, to the tögrög.
- Debt never passes the most you can owe, or what the year opened with if that's more.
- No species is sold by force until each before it in the order is down to protected stock, or to an animal that would fetch nothing. No animal is sold by force for nothing.
- Forced sales stop at enough: without the last animal, the debt would have passed its limit.
- The family goes without only if its debt is at that limit, and every species is down to protected stock or to an animal that would fetch nothing.
- The lowest balance is the lowest of the ten year-ends.

**Harms that the rules can't lead to** ([harms.stet](site/src/rules/harms.stet))

- A plan is found to overgraze only in a year when some species is above its allowance, with nothing left but protected stock. That covers the years before it has got there too.
- Past an animal's first winter, a dzud's losses stay between the family's two figures for it, to within one animal at each age and sex.
- The same herd, in the same kind of winter, is never likelier to die for having more hay. That's about one winter, and doesn't say that hay pays.
- A species that's given no hay dies at its rate for no hay, to within one animal at each age and sex, whatever is in the stack. It's only tested that buying hay changes nothing else for that species, until the money changes how many are sold by force.
- No animal is sold by thinning unless the very next winter is the dzud, and never more of a species than the chosen percentage.
- Even at 100%, thinning leaves the protected breeding stock, or all that there was of it.
- No cost is ever negative, and no more hay is paid for than the plan asked for. A plan can ask for more than its slider shows, since the slider stops at the most you can buy.
- No animal is sold by force in a year that borrowing could have covered.
- No year ends owing more than the most you can owe, or than today's debt less savings if that's more. That doesn't mean the family can pay its interest: what it can't pay counts as going without, and isn't added to the debt.

**The comparison** ([marks.stet](site/src/rules/marks.stet), [outlooks.stet](site/src/rules/outlooks.stet))

- The years in which a plan is found to overgraze are just those that "A plan overgrazes" describes.
- A figure from ten years that overgraze, or in which the family goes without, is never picked as best. Of the rest, the best figures are picked, unless they all tie or there's only one. That each table passes the right figures, and shows the marks and flags, is only tested.

**The warnings** ([cautions.stet](site/src/rules/cautions.stet))

- Slow breeding is never blamed for a species that the plan sells, in any way or any year. Which warning comes in its place, and that slow breeding is blamed when it should be, are only tested.

**Plans and saved work**

- A slider gives its species the share that was asked for, and never takes the total past 100%. No other share ends above where it was when that slider began to move. Keeping track of where it began, and forgetting that when a plan is opened, are only tested.
- Opening, saving, renaming, deleting or putting back a plan leaves the family's figures and the other saved plans as they were. Which names are accepted, and that a plan gets the name that was typed, are only tested.
- Saving, as new or over a plan, keeps the shares, pace and thinning that are on the sliders, and their hay up to the most you can buy. The sliders then hold just what was saved. That the page shows those figures, and that changing the limit alters no plan, are only tested.
- Undoing a deletion brings the plan back. Opening a plan, or undoing that, keeps any unsaved plan that it replaces for Undo.
- Undoing a save brings the old version back, and leaves the sliders and the figures alone. The only saved plan that it can replace is one with the name, shares, pace, hay and thinning that the save wrote. Telling that plan from a later one just like it is only tested.
- Clearing the animals takes just what "Clear the animals" says, and leaves the rest.
- Opening a backup, going back to the example and clearing the animals happen only after a yes. That covers the two functions in state.stet that do those things, and rests on Stet's experimental model of a page.

### Where the proofs stop

- They're about calculations that finish. That the largest figures don't overflow is only tested.
- They end at the numbers. None says what a screen or the spreadsheet shows, or that a screen passes the right plan to the rules.
- They say what Undo does once it's pressed. That it's offered is only tested, and the offer ends after about ten seconds, or with a reload.
- Animals are whole numbers and never fewer than none, by their type. Wherever the compiler can't prove that a value fits its type, it's checked as the page runs. So are the limits on each figure that's typed or read from a backup, that the order of forced sales has each species once, and that no two saved plans have exactly the same name. A backup's names aren't checked otherwise.

## What's only tested

- The rest of the warnings, the years that are too lean to live on, which years are named as going without, and the totals of animals lost, left, thinned and sold by force.
- Reading a figure from what was typed, and opening work that was saved before there was a balance or thinning.
- Everything on the screen: entering figures, ordering the forced sales, saving plans, backups, the spreadsheet, two tabs at once, the focus, fitting a phone, and telling a swipe from a drag or a tap, which has been tried with emulated touch alone. The page tests read the tables, totals, charts and picture back against small farms that were worked out by hand. For the example family, they also compare the count, the sales, the charts' keys and the spreadsheet with the proved forecast, for every species and year. The only real browser that it has been tried in is Chromium.

Beside the proofs, a slow model that sells one animal at a time checks the thinning, the balance and the forced sales, on drawn farms.

Nothing checks the model against real herds. "How it works", on the page, lists what it leaves out.

## The code

site/src/rules/ has the rules, with no vars or views. Its promises are written apart from the code that they judge, and have to stay so, or one slip would change both. state.stet has what's saved. farm/, plan/ and compare/ are the screens, and charts/ draws their charts.

The page uses Stet's look, data tables, sortable list, tabs, dialogs, menus, toasts, tooltips, icons and file button. It leaves out three parts that might have fitted:

- widgets/range_slider has two thumbs, and each share needs one.
- extra/data_table's grid edits a cell only once it's opened. The count has just twelve cells, and plain fields match the other figures and suit a phone.
- extra/undo steps back through a whole document. Here only deleting a plan, saving over one and replacing an unsaved one need Undo, and a toast offers that without taking back figures that were entered since.
