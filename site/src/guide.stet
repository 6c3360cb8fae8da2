// How the page works out a year, for someone who wants to check it.
import icons { Icon }

pub view GuideScreen() {
  <article class="panel">
    <header>
      <h2>"How a year is worked out"</h2>
      <p>
        "Cashmere brings the most cash for the grass, but goats are the first to die in a "
        <i>"dzud"</i>
        ", the severe winter when ice or deep snow keeps the herd from grazing. Each year here runs from one autumn count to the next."
      </p>
    </header>
    <ol>
      <li>
        <h3><Icon name={icons.snowflake}/>"Winter"</h3>
        <p>
          "The hay is shared out by need. If there’s half enough, each species’ loss is halfway between your figures for full hay and for none. A species whose hay figure is 0 loses animals at its “no hay” figures, whatever is in the stack."
        </p>
        <p>
          "A herd that’s too large for the pasture starts the winter thin. At twice the size, it counts as half as well fed. However small the pasture, losses never pass your “no hay” figure, apart from the further loss in a first winter."
        </p>
      </li>
      <li>
        <h3><Icon name={icons.sprout}/>"Spring"</h3>
        <p>
          "The survivors are combed or shorn. Females who had reached the breeding age by autumn give birth, if there was a male of that age or you borrow one."
        </p>
        <p>"Half of the young are female."</p>
      </li>
      <li>
        <h3><Icon name={icons.sun}/>"Summer"</h3>
        <p>"Mothers that gave birth are milked, and hay is cut for the next winter."</p>
        <p>
          "Each species’ allowance of grass moves one even step, from what it grazes today toward the share that you chose."
        </p>
      </li>
      <li>
        <h3><Icon name={icons.leaf}/>"Autumn"</h3>
        <p>
          "The household takes its animals. Then each species is sold down until it fits its allowance."
        </p>
        <p>
          "Grown males go first and then grown females, the oldest first. After them come young males, and young females last."
        </p>
      </li>
    </ol>
    <section id="thinning">
      <h2>"Selling before a severe winter"</h2>
      <ul>
        <li>
          "When a dzud is forecast, selling that autumn makes the hay go further. “Sell before a severe winter” sets how much a plan sells, in the autumn of the year before."
        </li>
        <li>
          "Household use and the usual sales come first. Then that percentage of each species’ remaining head, rounded down, is sold too, however well the species fits its allowance."
        </li>
        <li>
          "They go in the usual order of ages and sexes, at the usual prices. Protected stock stays, even if that means selling less than your percentage."
        </li>
        <li>
          "They count as planned sales, and their money is in before any forced sale is reckoned. Allowances don’t change."
        </li>
        <li>
          "Nothing is sold with no severe winter, or for one in year 1, since today’s count comes after this autumn’s sales. In “Whichever year it strikes”, each column sells before its own winter."
        </li>
        <li>
          "The page takes the forecast to be right. The severe winter is always foreseen, and you never sell for one that doesn’t come."
        </li>
      </ul>
    </section>
    <section id="money">
      <h2>"When the money runs short"</h2>
      <ul>
        <li>
          "There’s one balance, which starts at your savings less your debt. After the plan’s own sales, it gains the year’s cash and pays your living costs."
        </li>
        <li>
          "Interest is charged on the debt that the year opens with, rounded down to a tögrög, and is one of that year’s costs. Savings earn nothing."
        </li>
        <li>
          "Debt may reach the most you can owe, or what the year opened with if that’s more. If it would pass that, animals are sold by force, one at a time, just until it doesn’t."
        </li>
        <li>
          "Each species, in the order that you chose, gives all that it can before the next begins. Ages and sexes go in the usual order, and protected stock stays."
        </li>
        <li>
          "Each animal fetches your percentage of its usual price, rounded down to a tögrög. A species is passed over once its next animal would fetch nothing."
        </li>
        <li>
          "Whatever is still lacking, the family goes without. That amount isn’t carried forward."
        </li>
        <li>
          "Forced sales count as sales, in the herd and in the year’s cash. Next winter’s herd and overgrazing are reckoned after them, and allowances don’t change. “Leanest year” and “Years short” leave out what they fetch."
        </li>
        <li>
          "In Compare, “Lowest balance” is the lowest of the ten year-ends, and “Forced sales” counts head. A plan that goes without or overgrazes is flagged and keeps its figures, but is never marked best."
        </li>
      </ul>
    </section>
    <div class="columns">
      <div>
        <h2>"What always holds"</h2>
        <ul>
          <li>
            "Animals are whole. A part of one that rounding leaves over is carried forward, so even a small herd has its losses."
          </li>
          <li>
            "Each year’s herd is the last one plus births, less deaths, sales and household use."
          </li>
          <li>
            "Protected stock is never sold or eaten. If a winter leaves too few grown animals, young ones are kept to make up the number."
          </li>
          <li>
            "Each year’s balance is the last one plus the year’s cash, less living costs, plus what was gone without."
          </li>
          <li>"No animal has young before its breeding age."</li>
        </ul>
      </div>
      <div>
        <h2>"What it leaves out"</h2>
        <ul>
          <li>
            "Prices never change, though real ones swing, and fall when everyone sells at once."
          </li>
          <li>"Going without does no lasting harm here, though it would to a real family."</li>
          <li>"Herds grow only by births. No animals are bought."</li>
          <li>
            "The pasture is the same every year, with no drought and no lasting harm from overgrazing."
          </li>
          <li>
            "All animals of five or more are alike, and none dies of old age unless your losses count it."
          </li>
        </ul>
      </div>
    </div>
  </article>
}
