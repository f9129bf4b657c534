# Wheel Wear Book

A depot's record of train wheel measurements. It predicts when each car needs the wheel lathe, and shows how cutting one wheel forces cuts on its partners, and the life that costs. It's a web page with no server, and keeps the book in the browser.

It's written in Stet, whose pages are experimental, and it has only been tried in Chromium. It needs Node 22.15 or later.

    stet run --watch    # serves it at http://127.0.0.1:8080
    stet test           # runs the tests
    stet prove          # proves the claims
    stet release        # writes the site to site/dist

Serve site/dist at the top of its site, and have the host answer any unknown path with index.html, so that an address such as /cars/1 can be reloaded.

## Using it

A first visit has a made-up fleet to explore. The limits that come with it are examples, and not any railway's standard.

1. Under **Limits**, enter the depot's scrap size, its flange sizes, and how far diameters may differ on an axle, a bogie and a car. The flange is the rim that guides a wheel.
2. **Add a car**, and **record** each wheel's diameter and flange at every inspection and after every lathe visit.
3. **Fleet** shows which cars are due, and when. A car's **Wear** tab charts each wheel.
4. In a car's **Lathe plan**, press a wheel to reshape it, move the day, restore a thinner flange or cut out damage, and watch the other wheels follow. Then print the plan, or record the visit.
5. **Log** corrects or deletes an entry, and Undo takes back the last 50 changes until the page is reloaded. **Files** has backups and CSV.

## The rules that it keeps

**Proved,** for any sizes and any limits:

- A proposed cut never makes a wheel larger, and never takes it below the scrap size. (`rules/lathe.stet` and `rules/plans.stet`)
- After the proposed cuts, every two diameters are within the entered limit for their axle, bogie or car. That includes the size that's proposed for a replacement.
- Given the cut that each wheel needs, it gets at least that, and no other sizes within the off-the-lathe limits would leave any wheel larger. A wheelset is replaced just when that's asked for, or when one of its wheels can't take its own cut and stay at or above the scrap size.
- A car's record is split into runs, and no run reaches across a recorded lathe visit. (`rules/runs.stet`) That the wear rates are then fitted within those runs is only tested.
- A car's entries are always in order of date, with a reading for every wheel. A saved book or a backup is checked for that as it loads. (`rules/cars.stet`)

**Only tested:**

- Which wheels share an axle or a bogie, which limit goes with each, and how two entries are put in order. The proofs above rely on these.
- The fitted rates, the day that a car is due, the cut that a flange needs, the flange that a cut leaves, and the life that's lost.
- Reading what's typed, CSV, saving, Undo, and all that the page draws. Page tests compare its figures and drawings with answers that were worked out by hand.

## What it assumes

The brief leaves these open.

- **Wear goes by the calendar,** since the book has no mileage. A rate is a least-squares line. It comes from the present run once that has three entries over 60 days, and until then from all runs of 28 days or more, each measured from its own average. A forecast starts from the last entry, and looks 20 years ahead.
- **A lathe visit ends the run for the whole car,** even for wheels that weren't cut. An inspection on the same day is left out of the rates, since it could have come before the cut or after.
- **A visit that nobody recorded** ends a run too, if a flange has grown by 1.5 mm or a diameter by 3 mm. One that made nothing grow can't be told from wear, though the form warns of a sudden drop.
- **There are two sets of difference limits.** A car is due when it reaches those for service, and leaves the lathe within tighter ones, or it would be due again at once.
- **A millimeter of flange costs a fixed cut,** which the depot enters. A cut that's only made to match a partner has no least depth.
- **The suggested plan** also deals with any flange or diameter that would reach its limit within 90 days of the visit.
- **Wheels are replaced in pairs,** by the largest wheelset that suits the rest of the car, which is often a part-worn one. The metal lost in turning a new one down to that size isn't counted.
- **Life lost** is the cut, divided by the diameter that the wheel uses in a year: its tread wear, plus the cut that makes good a year's flange wear. It gives no credit for the flange that a forced cut wins back.
- **One set of limits covers every car,** and a car has 2, 4 or 6 axles. Sizes are in millimeters, to a tenth.

A browser gives the book about 5 MB, and an entry for four axles takes about 330 bytes. A book of 100 cars with 60 entries each opened in about half a second. If two tabs save within a few milliseconds of each other, one change may be lost.

## The code

- `site/src/rules/` has the rules, as plain functions with no vars or views. Start with `lathe.stet` and `runs.stet`.
- `site/src/depot.stet` has the state, and every change to the book goes through it.
- `site/src/screens/` and `site/src/drawings/` have the views.

It uses Stet's look, data tables, dialogs, menus, tabs, toasts, tooltips, uploads, icons and undo. The form for measurements doesn't use the data table's grid, since a grid keeps each cell as it's typed, and a sheet has to be checked and saved as a whole. Stet has no part for charts, so those are SVG.
