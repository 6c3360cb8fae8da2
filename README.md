# Goats, Sheep and Winter Hay

A web page for a Mongolian herding family. It trades cashmere goats against sheep, cattle and horses on one pasture, and follows the cash and the herd through ten years and a *dzud*, the killing winter. It has no server, and keeps everything in the browser. It's written in Stet, whose pages are experimental.

1. In **Your herd**, enter the animals by age and sex, and your figures for grazing, hay, births, losses and prices. The page starts with a made-up family, whose figures aren't from a survey.
2. In **Plan**, slide each species' share of the pasture, how soon to get there and how much hay to buy. The page says how many animals to sell each autumn, and which. Drop the severe winter into any year, and save the plans that you like.
3. In **Compare**, see the saved plans go through the same ten years, and which does best whichever year the winter strikes.

With Node 22.15 or later:

    stet run --watch    # serves it at http://127.0.0.1:8080
    stet prove
    stet test           # a few tests need Chromium
    stet release        # writes the site to site/dist

## Where the brief is silent

- **A year** runs from one autumn count to the next: deaths, births, household use and then sales. Ages are those at the count, and go up to "5 or more".
- **Breeding age** is the age at the autumn mating, so a female of that age gives birth the next spring. Births also need a male of that age, unless the family borrows one.
- **Protected stock** is a number of grown females and of grown males. Where there are too few, young ones are held back to make up the number. It wins over the plan's shares and over household use, and the page warns when it does. Meat that the herd can't spare is charged as a cost.
- **Sales** take grown males, then grown females, the oldest first. Then they take young males and young females, the youngest first. Nothing is ever bought, so a species grows only by births.
- **Winter losses** lie between the family's figures for full hay and for none. A herd that's too large for its pasture counts as that much less well fed.
- **Rounding** carries the leftover part of an animal forward, so that a small herd still has its births and losses.
- **A saved plan** is its shares, pace and hay. All plans use the same animals, figures and severe winter.
- **Limits.** A count is at most 9,999 for each age and sex, and a price at most ₮100 million, or ₮100,000 for a liter of milk. Rates are whole percentages.

## What's proved

These hold for each species in each of the ten years, for any figures, any plan and any year of the dzud. They're stated in [promises.stet](site/src/rules/promises.stet), and claimed by `forecast` in [forecasts.stet](site/src/rules/forecasts.stet).

- Animals are whole numbers, and never fewer than none.
- Each year's herd equals the last plus births, less deaths, sales and household use. The first year starts with the animals that were entered. No animal dies or is sold that wasn't there, and each survivor is a year older.
- Neither sales nor household use cuts into the protected breeding stock.
- Only females who had reached the breeding age, and lived through the winter, have young. They bear at the entered rate, to within one animal.
- Sales bring a species within its allowance of grazing, unless only protected stock is left, and overshoot by less than one animal of the hungrier kind, grown or young. From the plan's chosen year on, that allowance is its share of the pasture.

It's also proved that a slider gives its species the share that was asked for, raises no other, and never takes the total past 100%, and that better feeding never raises the rate of loss.

The proofs are about calculations that finish. That the largest figures don't overflow is only tested.

## What's only tested

- How many animals a winter kills, how far the hay goes, and the allowance in the years before a plan gets there.
- The order in which animals are sold, and how many the household takes.
- All sums of money, the warnings and the spreadsheet.
- Everything on the screen: entering figures, saving plans, backups, two tabs at once, and fitting a phone. The page tests read the tables, totals, charts and picture back, mostly against small farms that were worked out by hand. The only real browser that it has been tried in is Chromium.

Nothing checks the model against real herds. "How it works", on the page, lists what it leaves out.

## The code

site/src/rules/ has the rules, with no vars or views. state.stet has what's saved. farm/, plan/ and compare/ are the screens, and charts/ draws their charts.

The page uses Stet's look, data tables, tabs, dialogs, menus, toasts, tooltips, icons and file button. It leaves out three parts that might have fitted:

- widgets/range_slider has two thumbs, and each share needs one.
- extra/data_table's grid edits a cell only once it's opened. The count has just twelve cells, and plain fields match the other figures and suit a phone.
- extra/undo steps back through a whole document. Here only deleting a plan and replacing an unsaved one need Undo, and a toast offers that without taking back later entries.
