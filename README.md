# Goats, Sheep and Winter Hay

This web page helps a Mongolian herding family decide how to share one pasture among its goats, sheep, cattle and horses. Cashmere goats earn the most, but they die first in a *dzud*, the severe winter. The page follows the herd and the money through ten years, says what to sell each autumn, and compares plans. It has no server, and keeps everything in the browser.

## Start it and make a plan

The page is written in Stet, whose pages are experimental. With Node 22.15 or later, run this and go to http://127.0.0.1:8080.

    stet run --watch

A first visit shows a made-up family, whose figures aren't from a survey. It has 400 goats, 160 sheep, 22 cattle and 22 horses. Its plan "Sheep and hay" is open, and the severe winter is in year 5. Suppose that it wants still more sheep.

1. In **Plan**, slide goats down to 30%, and then sheep up to 46%.
2. Beside "Look at year", press 1. "The count for year 1", at the foot of the page, says to sell 141 goats, no sheep, 5 cattle and 4 horses. It lists them by age and sex, so the horses are 1 male and 3 females, all aged 5 or more.
3. Press "Save as new…", type "More sheep", and press Save.
4. Go to **Compare**, where every saved plan goes through the same ten years. Its totals include these:

| Plan | Cash in ten years | Severe winter kills | Herd at the end | Cash and herd |
|-|-|-|-|-|
| Sheep and hay | ₮407.5m | 187 | ₮89.3m | ₮496.8m |
| More sheep | ₮372.8m | 149 | ₮96.9m | ₮469.7m |

So the new plan loses 38 fewer animals and ends with a more valuable herd, but it earns ₮34.7m less. Money is in tögrög (₮), and "m" means million. Further down, "Whichever year it strikes" tries every plan against a severe winter in each year.

To plan for a real family, enter its animals and its own figures in **Your herd**.

## What's proved and what's tested, in brief

It's proved, for any figures and any plan, that the herd and the money add up in every year, that no sale touches the breeding stock that the family protects, and that no animal has young before its breeding age. It's also proved that debt stays within its limit, and that changing one saved plan leaves the others alone.

What the screens show is only tested, as are reading what's typed, backups and most warnings. Nothing checks the model against real herds, and "How it works", on the page, lists what it leaves out. [The detail](#whats-proved-in-detail) comes after the rules.

    stet prove
    stet test       # some tests need Chromium
    stet release    # writes the site to site/dist

## The rules

[SPEC.md](SPEC.md) is the owner's brief, and this is the only home of the rules that fill it out. They use these words.

- An animal is **grown** once it has reached the breeding age, and is **young** until then.
- A **sheep unit** is what one grown sheep grazes.
- **Protected stock** is the number of grown females and of grown males that the family keeps to breed from.
- A species' **share** is the percentage of the pasture that it's meant to end up with. What no species has is left to **rest**.
- The **pace** is how many years it takes to get to those shares.
- A species' **allowance** is the grazing that it may use in one year on the way there.
- The **usual sales** are those that bring a species within its allowance each autumn.
- **Thinning** is a further sale in the autumn before the severe winter, which "Sell before a severe winter" sets. It and the usual sales are the **planned** sales.
- A **plan** is its shares, pace, hay to buy and thinning. All plans use the same animals, figures, money and severe winter.
- The **balance** is savings less debt. **Forced sales** are made when the family can borrow no more, and it **goes without** whatever they can't raise.

### The herd's year

- A year runs from one autumn count to the next. Deaths come first, and then births, household use, the usual sales, any thinning and any forced sales. Ages are those at the count, and go up to "5 or more".
- Winter losses lie between the family's figures for full hay and for none, and a first winter's further loss comes on top. A figure for no hay that's below the one for full hay counts as equal to it. Otherwise a severe winter's figures are taken as entered, even if they're mild.
- A herd that's too large for its pasture counts as that much less well fed, but losses never pass the figure for no hay. A species whose hay figure is 0 loses animals at its figures for no hay, whatever is in the stack.
- The breeding age is the age at the autumn mating, so a female of that age gives birth the next spring. Births also need a male of that age, unless the family borrows one. No animal is ever bought.
- The part of an animal that rounding leaves over is carried forward, so that a small herd still has its births and losses.

### Sales

- An allowance moves in even steps from what the species grazes today to its share, rounded down to a tenth of a sheep unit. Neither thinning nor a forced sale changes it.
- Every kind of sale takes grown males and then grown females, the oldest first. After them it takes young males and then young females, the youngest first. It may take the last sire if no male is protected.
- Protected stock is never sold or eaten, whatever the shares, the thinning or the debt, and the page says when it holds animals back. Where too few are grown, young ones make up the number. Meat that the herd can't spare is charged as a cost.
- Thinning sells the plan's percentage of each species' head that household use and the usual sales leave, rounded down, however well the species fits its allowance. They fetch the usual prices, and that money is in before any forced sale is reckoned. The line under the slider counts the head that are really sold.
- Nothing is thinned with no severe winter, or for one in year 1, since today's count comes after this autumn's sales.

### Money

- Each year the balance gains the year's cash and pays the living costs. Interest is charged on the debt that the year opens with, rounded down to a tögrög, and is one of that year's costs. Savings earn nothing.
- Debt may reach the most you can owe, or what the year opened with if that's more. Forced sales take animals one at a time, just until the debt is within that limit. What the family then goes without isn't carried forward.
- Each species, in the family's order, gives all that it can to the forced sales before the next begins. An animal fetches the entered percentage of its usual price, rounded down to a tögrög, and a species is passed over once its next animal would fetch nothing.
- Forced sales count as sales in the herd, in the year's cash and in the spreadsheet's "Sold" and "Sales (MNT)". They have their own row under the year's planned sales, and their own line in the count. "Leanest year" and "Years short" leave out what they fetch.
- A sum that's gone without is given in tögrög if it would round to ₮0.0m.
- What the severe winter costs, in Plan's totals, is measured against ten years with neither that winter nor thinning. So it includes the thinning, and may be below 0.

### Comparing plans

- Compare shows every saved plan, though its lines have only six colors. In "Whichever year it strikes", each column thins before its own winter.
- A plan **overgrazes** in a year if the herd that's left after all of that autumn's sales needs more grazing than the pasture has. A herd that's already too large today is excused before the year that the pace sets, so long as it grazes no more than today. Overgrazing happens only where protected stock keeps a species above its allowance, since the others still fill theirs.
- The best figure is marked among the plans that neither overgraze nor go without. Those that tie for it are all marked, but nothing is if they all tie, or if there are fewer than two.
- A plan with either fault keeps its figures. The totals name its years, and "Whichever year it strikes" puts a flag for each fault on each figure whose own ten years have it.

### Warnings

- Plan warns of every year that the herd is too large for the pasture, excused or not, and of a species that's left with no sire.
- A species is said to stay above its share only when it's above both that year's allowance and its final share.
- A species that never fills its share is said to breed too slowly only if none of it is ever sold. Otherwise Plan names the first of these that takes any: forced sales, thinning, or the usual sales, which "keep to the pace".
- Plan and Compare warn of a mild severe winter, naming the species, if either of its severe losses is below the matching ordinary one, or it raises more young after that winter. Equal figures get no warning, and nor does a species with no animals.

### The controls

- A share's slider takes rested pasture first, and then takes from the other species. Sliding it back gives them what they had, until it forgets.
- The slider forgets when another share is moved, the screen is left or another tab changes anything. It forgets when a plan is saved or opened, even the one that's already open, and when an opening is undone. It also forgets when the open plan is renamed, deleted or put back.
- A finger sets a slider by a tap, or by setting off sideways. One that sets off up or down scrolls the page and changes nothing. A pinch, or a tap that stops the page moving, changes nothing either.
- The hay's slider stops at the most you can buy. Changing that limit alters no plan, so one that wants more buys it again once the limit is raised.
- The focus stays on Play as it turns to Pause and back. If a button is disabled or gone once it's pressed, the part of the page around it takes the focus.

### Saved plans and Undo

- A plan is saved just as the sliders show it. So one that's saved under a low limit on hay keeps the lower hay, on the sliders too.
- Undo is offered when a plan is deleted or saved over, and when an unsaved one is replaced, even by another Undo. The offer ends after about ten seconds, or with a reload.
- A deleted plan whose name has since been taken comes back with a number, as in "Goats (2)".
- Undoing "Save changes" puts the old version in place of the new one, and leaves the sliders alone. If that plan has since been renamed, deleted or saved over again, the old version comes back as a deleted plan would. That's so even if the later change has been undone.

### Figures and saved work

- A figure may have commas or spaces between its thousands, and a comma for its decimal point. One that allows a decimal may have zeros after it, so there "0.90" is 0.9 and "2,500" is 2.5.
- A figure that's refused stays in its field, and Plan and Compare say that they still use the old one.
- "Clear the animals" sets every count, all household use, the savings and the debt to 0. It removes each example plan that hasn't been renamed or changed. Other plans, other figures and the sliders stay.
- If what's saved can't be read, the page says so and shows the example, and the next change replaces it.
- Work or a backup from before there was a balance opens with no savings, debt, credit or interest, and with forced sales at the full price, in the example's order. A plan from before there was thinning has 0%.

### Limits

- A count is at most 9,999 for each age and sex, and a plan's name is at most 40 characters.
- A price is at most ₮100 million, or ₮100,000 for a liter of milk. Savings, debt and the most you can owe are each at most ₮1,000 million. Rates are whole percentages, and interest is at most 60%.
- A figure that's still being typed may be lost on a reload.
- The warning of a mild severe winter goes by the figures as typed, so it can come for a no-hay figure that really counts as the full-hay one. With the goats' "Severe winter, no hay" at 10, Plan warns, though the 10 counts as 16, and at 16 it doesn't.

## What's proved, in detail

The claims about the herd and the money hold in each of the ten years, for any figures, any plan and any year of the severe winter. `forecast` in [forecasts.stet](site/src/rules/forecasts.stet) makes them of each year, and [outlooks.stet](site/src/rules/outlooks.stet) of the totals.

**Each species** ([promises.stet](site/src/rules/promises.stet))

- Each year's herd equals the last plus births, less deaths, sales and household use. No animal dies or is sold that wasn't there, and each survivor is a year older.
- Every kind of sale, and household use, spares the protected stock and takes ages and sexes in the order given under "Sales". That the household picks before the usual sales do is only tested.
- Only grown females who lived through the winter have young, and only with a sire. Births, and the deaths at each age and sex, are at the family's rates to within one animal.
- The household takes the number that was entered. It goes short only if nothing but protected stock is left, and then nothing is sold.
- The usual sales bring a species within its allowance, unless only protected stock is left. They sell no more than that takes, to within one animal's grazing.

**The whole herd** ([herd_promises.stet](site/src/rules/herd_promises.stet))

- The first year starts with the animals that were entered, and each other year with those that the last one left.
- The hay that's needed is each species' figure for every animal that goes into the winter, times the entered multiple in a severe one. The stack is what's cut, what's bought up to the amount for sale, and the part of last winter's leftover that keeps.
- How well the herd is fed is the share of its hay that there is, times the share of its grass.
- Allowances, and the number that thinning sells and when, are as "Sales" says. Thinning changes no earlier year, and none at all with no severe winter or one in year 1. That 0% gives the figures from before there was thinning is only tested.
- Rounding never builds up. From the start to any year, a species' deaths and its births are each the nearest whole number to what the rates come to, and half of the young are female, to within one.

**Money** ([money_promises.stet](site/src/rules/money_promises.stet), [balance_promises.stet](site/src/rules/balance_promises.stet))

- Each year's fiber, milk, sales, upkeep, hay and bought meat are that year's amounts at the entered prices. One animal's fiber is rounded down to a tögrög.
- The balance, the interest, the limit on debt and the forced sales follow the first three rules under "Money", to the tögrög. The family goes without only once it can borrow and sell no more.
- The ten years' cash, the leanest year, the lowest of the ten year-end balances, the herd's final worth, and "Cash and herd" follow from those.

**Harms that the rules can't lead to** ([harms.stet](site/src/rules/harms.stet))

- A plan overgrazes only in a year when some species is above its allowance, with nothing left but protected stock.
- Past an animal's first winter, a severe winter's losses stay between the family's two figures for it, to within one animal at each age and sex.
- The same herd, in the same kind of winter, is never likelier to die for having more hay. That's about one winter, and doesn't say that hay pays.
- A species that's given no hay dies at its rate for no hay, to within one animal at each age and sex. It's only tested that buying hay changes nothing else for it, until the money changes a forced sale.
- Thinning sells nothing unless the very next winter is severe, and never more than the chosen percentage. Even at 100% it leaves the protected stock, or all that there was of it.
- No cost is ever negative, and no more hay is paid for than the plan asked for, which can be more than its slider shows.
- No animal is sold by force in a year that borrowing could have covered.
- No year ends owing more than the most you can owe, or than today's debt less savings if that's more. That doesn't mean that the family can pay its interest, since what it can't pay counts as going without.

**Marks and warnings** ([marks.stet](site/src/rules/marks.stet), [cautions.stet](site/src/rules/cautions.stet))

- The years that overgraze, and the figures that are picked as best, are just those that "Comparing plans" describes. That each table passes the right figures, and shows the marks and flags, is only tested.
- Slow breeding is never blamed for a species that's sold, in any way or any year. Which warning comes in its place, and that slow breeding is blamed when it should be, are only tested.

**Plans and saved work** ([plans.stet](site/src/rules/plans.stet), [notebooks.stet](site/src/rules/notebooks.stet))

- A slider gives its species the share that was asked for, and never takes the total past 100%. No other share ends above where it was when that slider began to move. Remembering where it began, and forgetting that, are only tested.
- Opening, saving, renaming, deleting or putting back a plan leaves the family's figures and the other saved plans as they were. Which names are accepted, and that a plan gets the name that was typed, are only tested.
- Saving keeps the plan that's on the sliders, with its hay up to the most you can buy, and the sliders then hold just that. That changing the limit alters no plan is only tested.
- Undoing a deletion brings the plan back. Opening a plan, or undoing that, keeps any unsaved plan that it replaces for Undo.
- Undoing a save brings the old version back, and leaves the sliders and the figures alone. It can replace only a plan with the name and settings that the save wrote. Telling that plan from a later one just like it is only tested.
- "Clear the animals" takes just what its rule says, and leaves the rest.
- Opening a backup, going back to the example and clearing the animals happen only after a yes. That covers the two functions in state.stet that do those things, and rests on Stet's experimental model of a page.

### What's only tested

- The proofs are about calculations that finish, so it's only tested that the largest figures don't overflow.
- The proofs end at the numbers. What a screen or the spreadsheet shows, that a screen passes the right plan to the rules, and that Undo is offered are only tested. So are entering figures, backups, older work, two tabs at once, the focus and fitting a phone.
- The other warnings are only tested, as are the years that are named as short or as going without, and the totals of animals lost, left, thinned and sold by force.
- Some rules are checked as the page runs, wherever the compiler can't prove them. Animals are whole and never fewer than none, each figure is within its limit, the order of forced sales has each species once, and no two saved plans have exactly the same name. A backup's names aren't checked otherwise.

The page tests read the screens back against small farms that were worked out by hand, and against the example family's proved forecast. One of them follows the example above. A slow model that sells one animal at a time checks thinning, the balance and forced sales on drawn farms. The page has been tried in no browser but Chromium, and touch has only been emulated.

## The code

The code is in site/src. The rules are in rules/, with no vars or views. Their promises and the slow model are written apart from the code that they check, and have to stay so, or one slip would change both. state.stet has what's saved, and shown.stet has the year that's being looked at. The screens are in farm/, plan/ and compare/, and charts/ draws their charts.

The page uses Stet's look, data tables, sortable list, tabs, dialogs, menus, toasts, tooltips, icons and file button. It leaves out three parts that might have fitted.

- widgets/range_slider has two thumbs, and each share needs one.
- extra/data_table's grid edits a cell only once it's opened. The count has just twelve cells, and plain fields match the other figures and suit a phone.
- extra/undo steps back through a whole document. Here only three changes need Undo, and the toasts in plan/undo.stet offer it without taking back figures that were entered since.
