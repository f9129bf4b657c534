# Wheel Wear Book

A depot's record of train wheel measurements. It predicts when each car needs the wheel lathe, and shows how cutting one wheel forces cuts on its partners, and the life that costs. It's a web page with no server, and keeps the book in the browser.

It's written in Stet, whose pages are experimental, and it has only been tried in Chromium. It needs Node 22.15 or later.

    stet run --watch    # serves it at http://127.0.0.1:8080
    stet test           # runs the tests
    stet prove          # proves the claims
    stet release        # writes the site to site/dist

Serve site/dist at the top of its site, and have the host answer any unknown path with index.html, so that an address such as /cars/1 can be reloaded.

## Using it

A first visit has a made-up fleet to explore. **Remove the examples** keeps any that you've renamed or whose log you've changed, with their made-up entries, and any spare that you've changed. The limits that come with it are examples, and not any railway's standard.

1. Under **Limits**, enter the depot's scrap size, its flange sizes, the least flange wear to assume, the lathe's lightest cut, and how far diameters may differ on an axle, a bogie and a car. The flange is the rim that guides a wheel.
2. **Add a car**, and **record** each wheel's diameter and flange at every inspection and after every lathe visit.
3. **Fleet** shows which cars are due, and when. A car's **Wear** tab charts each wheel.
4. In a car's **Lathe plan**, press a wheel to reshape it, move the day, restore a thinner flange or cut out damage, and watch the other wheels follow. Then print the plan, or record the visit. The planned sizes can be filled in only for the day that the plan is for.
5. **Spares** has the wheelsets in the store, and the car that each is suggested for. In a plan, each replaced axle lists its choices, and **Fit** picks one. A new lathe visit's sheet asks which spares went on.
6. **Log** corrects or deletes an entry, and Undo takes back the last 50 changes until the page is reloaded. **Files** has backups and CSV, and the text of any saved book that couldn't be read, to download or discard.

## The rules that it keeps

**Proved,** for any sizes, any limits and cars of every layout:

*The lathe plan* (`steps_for`, `suggested_steps` and `takes_the_least` in `rules/plans.stet`, which give the figures that the page shows, and `rules/near_scrap.stet`)

- A proposed cut never makes a wheel larger, and never takes it below the scrap size, spares included. A plan for a later day goes by the sizes that are forecast for that day.
- No wheel is cut by more than nothing and less than the lightest cut, spares and new wheelsets included. The cuts that a plan shows account for all of the metal that goes.
- Where a cut is marked as deepened, the wheel gets just the lightest cut. It needs none for its own sake, but uncut it would be too far from the partner that's named.
- After the proposed cuts, every two diameters are within the entered limits for their axle, bogie and car. That includes replacements, whichever spares are picked.
- A wheel that stays gets all of the cut that its damage or its reshaping needs. With the same wheelsets on the car, no other cuts that the lathe can make would do those jobs, meet the off-the-lathe limits and leave any wheel larger.
- A spare starts from its stored sizes, and its own cut is just what its flange needs. It never goes on if that cut would leave it within 90 days of the scrap size. Otherwise a chosen spare goes on, unless the car is found not to match with its spares on. That the suggested and picked spares always do match is only tested.
- A reshaped flange comes out at least as thick as was asked, up to a full one, and no flange is promised more than its cut wins back.
- A wheelset is replaced when that's asked for, or when a cut down to the scrap size wouldn't do the job of one of its wheels.
- No other wheelset goes if the lathe could keep them all, matched and above the scrap size. If it can't, a wheelset goes only if the lightest cut would take one of its wheels, or even a new one, to that size or below. Which of those go is only tested, and the plan can replace several where replacing a different one would do.
- The suggested plan reshapes a wheel just if its flange would reach its limit within 90 days of the visit. It also asks to replace a wheelset if a wheel, after its own cut, would reach the scrap size in that time. It asks for no other, unless the lightest cut would do that to one of its wheels. That such a wheel really needed a cut to match, and which of several go, is only tested. What you choose overrides all of these.
- No suggested plan has a cut that's marked as deepened and leaves its wheel within 90 days of the scrap size, unless the wheel is new. That includes spares. That the same goes for a picked spare, and for a deepened cut that a partner's then takes further, is only tested.
- The suggested plan sends no wheel out at the scrap size or the thinnest flange. But the 90 days don't count a cut to match that needs no deepening, which can still leave a wheel or a spare near the scrap size if it wears faster than its partner. So the car can be due again within days, for that or for a difference. "Due again after" shows when.
- Under limits that the form accepts, the plan that's suggested for a car's due day cuts or replaces something (`due_day_has_work`, and `Typed.limits` in `rules/settings.stet`). That doesn't cover an overdue car, which is planned for today. That the form takes all the limits that it should is only tested.

*Spares* (`with_spares` in `rules/fitting.stet`, `summaries` in `rules/fleet.stet`, and `record` and `correct_spare` in `rules/book.stet`)

- No spare is on two axles of a plan, and each comes from the store. One that's marked as taken by a car ahead goes on only if it's picked. Which spare is chosen, and the marks that a car's own screen goes by, are only tested.
- No spare is in the suggested plans of two cars on Fleet.
- Saving a visit takes just the spares that it names out of the store, and each was there and named once. A visit that's refused changes nothing. That a sound one is accepted is only tested.
- A correction writes over no spare but the one that was opened, as it was then, and a spare that it changes is no longer an example.

*Wear* (`rules/runs.stet`, `rules/wear.stet`, `rules/history.stet`, and `visits_change_no_rate` in `rules/forecast.stet`)

- Wear is never measured across a recorded lathe visit: however much the sizes jump on the day of a visit, every wheel's rates stay exactly the same. That they're the right rates is only tested.
- A car's record is split into stretches called runs, and no run reaches across a recorded visit. Each fitted line on a chart comes from the entries of one run alone, and neither it nor another wheel's gray line is drawn across a visit.

*The due day* (`rules/forecast.stet`, and `summary_of` and `misses_no_thin_flange` in `rules/fleet.stet`)

- Once a car has rates, no flange is forecast to thin more slowly than the least flange wear. So the car is due by the day that any flange would reach its limit at that rate, if that's within 20 years.
- Once the present run covers 60 days, no flange is forecast to thin more slowly than its rate in that run alone, whatever its earlier runs were.
- Given its rates, a car is due on the first day, from its last entry on, that it reaches any limit: a flange, the scrap size, or a difference on an axle, a bogie or the car. The limit that's named is one that it reaches that day. It has no due day only if it reaches none within 20 years of that entry.
- From its last entry until it's due, or for those 20 years, all the sizes that are forecast are within the limits for service.

Whether a car has rates is only tested. One that has none is taken not to wear, so it's due only if it was measured at or past a limit.

*The record* (`rules/cars.stet`, and `change_car` in `rules/book.stet`)

- A car's entries are always in order of date, with a reading for every wheel. Adding or deleting one leaves the others as they were.
- A correction writes over no entry but the one that was opened, as it was when it was opened. That it's accepted when nothing has changed is only tested.
- An example car stops being one as soon as it's changed.

*Files* (`app.stet`)

- The function that discards what couldn't be read is only called once a question has been answered with yes. That it discards just that text, and that nothing else loses it, is only tested.

The other proofs stop at the functions in `rules/`, and cover the calls that return. These parts are only tested: that the screens pass them the right values and show their answers, that a changed car is put back in the book with the other cars left alone, that a refused correction keeps its entry, and that no record makes them panic.

**Checked as it runs:** a saved book or a backup isn't loaded if a car's entries are out of order or lack a wheel, or if its limits contradict each other. A backup isn't restored if a name or a serial is blank or repeated.

**Only tested:**

- The value of each rate, which runs it comes from, which rates are marked "assumed" or "recent", and the height of each fitted line. These are compared with a plain model in whole numbers, on generated cars with up to four visits.
- Which spare is suggested, which picks stand, and a plan's metal. These are compared with a plain model, on generated cars and stores. An axle's list of choices is compared with cases that were worked out by hand.
- That the store has no say in which axles are replaced, on generated cars near the scrap size.
- The wheelsets to replace within a year. These are compared with a plain model that wears generated cars down a day at a time.
- How much growth is taken for a visit that nobody recorded.
- The life that's lost, a plan's counts of wheels and wheelsets, the fleet's order and diary, the limit that's listed for each wheel, and a chart's dashed forecast.
- Reading what's typed, a sheet's warnings, the rule for names and serials, Fleet's search, CSV, saving, Undo, two tabs at once, removing the examples, and all that the page draws. Page tests compare its figures and drawings with answers that were worked out by hand.

## What it assumes

- **Wear goes by the calendar,** since the book has no mileage. A rate is a least-squares line. A forecast starts from the last entry, and looks 20 years ahead.
- **A young run leans on earlier ones.** Flange rates come from the present run alone once it has three entries over 60 days, and diameter rates once it has three over 180 days. Until then they come from all runs of 28 days or more, each measured from its own average, and the Wear tab says which entries were used. So a real change in tread wear can take 180 days to show in full.
- **A fast flange doesn't wait for a third entry.** While the present run has just two entries, 60 days or more apart, each flange takes that run's own rate if it's faster than both its fitted rate and the least flange wear. Due days, plans, life lost and the chart's forecast go by it, and the Wear tab marks it "recent". A flange that speeds up may not show in a run's first 60 days.
- **A flange always wears,** even if a gauge can't see it. Once a car has rates, a flange whose fitted rate is below the least flange wear is taken to thin at that rate, in due days, plans, life lost and the chart's forecast. The Wear table marks it "assumed", and the fitted lines stay as measured. The least wear is 1.0 mm a year in the example limits and in books and backups that were saved without one, and 0 turns it off.
- **A lathe visit ends the run for the whole car,** even for wheels that weren't cut. An inspection on the same day counts as before the cut, and is left out of the rates, so it doesn't change the forecast. Its sheet warns of that. Sizes that are found after the cut belong in the visit's entry.
- **A visit that nobody recorded** ends a run too, if a flange has grown by 1.5 mm or a diameter by 3 mm. One that made nothing grow, such as a cut for a flat, counts as wear and can make the car due far too early. The form and the log both point out such a sudden drop, and recording the visit puts it right.
- **There are two sets of difference limits.** A car is due when it reaches those for service, and leaves the lathe within the others. The form takes those only if each is less than its limit for service. A saved book or a backup with an equal pair still opens, and Limits points the pair out until it's put right.
- **A limit is reached when a size gets to it.** But two wheels may sit exactly at their limit for as long as they aren't drifting apart.
- **A millimeter of flange costs a fixed cut,** which the depot enters.
- **No cut is lighter than the lightest cut,** on a wheel that stays, a spare or a new wheelset. It's the wheel's whole cut that counts, and 0 turns the rule off. A cut for damage is deepened as the wheel's own. A cut to match is deepened as life lost to matching, or on a replacement to sizing, and its row in the work order says so.
- **A deepened cut can force others.** On an axle of 900.6 and 900.0 under the example limits, 2.0 off the larger wheel leaves the smaller one too large, so they end at 898.5 and 898.0. Only a row whose cut ends as just the lightest says that it is.
- **A cut to match is never deepened to the scrap size, or below it.** That wheel's wheelset has to go instead. If several can't be matched, they go one at a time for as long as any can't, starting with the one that's most closely tied to the wheel it has to match. If the lightest cut is so deep that it would scrap a new wheel that needs sizing, every wheelset goes.
- **The suggested plan** also deals with any flange or diameter that would reach its limit within 90 days of the visit. For a diameter, that counts the wheel's own cut, so a wheel that the cut would leave that near the scrap size is replaced. You can clear its Replace box.
- **It also replaces a wheelset that the lightest cut to match would leave within 90 days of the scrap size,** and says why. That goes by the size that the wheel would leave with, at its own rate. If there are several, they go one at a time, in the same order as at the scrap size, once those that have to go have gone. You can clear the box, and another wheelset may then be suggested if the kept one drags it down that far. A new wheel is exempt.
- **An overdue car is planned for today,** at the sizes that are forecast for today. If it was due for a difference that's forecast to have closed since, because the larger wheel wears faster, its plan can be "Nothing to cut". It stays due until it's measured again.
- **Wheels are replaced in pairs,** by a spare or a new wheelset. The store has no say in which axles are replaced.
- **A spare starts from its stored sizes,** left on the left, and takes its position's wear rates. It doesn't wear in the store. A flange that's thinner than "Restore flanges to" is reshaped to that, and the spare is then matched like any wheel. It can't be fitted if its own cut, even one of nothing, would leave a wheel below the scrap size or within 90 days of it. Nor can it if, with the other axles as they are, a cut to match would have to be deepened to the scrap size, on the spare or on any other wheel, or to within 90 days of it, on any wheel but a new one. A wheel that gets such a cut anyway, because its Replace box is cleared, doesn't count against a spare.
- **The suggestion saves metal,** which is the sum of all of a plan's cuts. From the front, each replaced axle gets the choice that makes that least, with undecided axles counted as new, so another combination can sometimes take less. In a tie a spare beats a new wheelset, then the spare whose smaller wheel is larger wins, then the one added first.
- **Picks are settled first,** and the suggestion fills the rest, so a pick can change what's suggested for another axle. A pick that's gone or can't be fitted gives way to the suggestion for as long as that's so.
- **Cars take spares in the fleet's order,** each by its suggested plan and for that plan's day, which is today if it's overdue. A car with no due day takes none. A car is never suggested a spare that a car ahead has taken, but staff may pick it. Changing a plan reserves nothing, and a changed plan may be suggested a spare that a car behind has taken.
- **"Wheelsets to replace within a year"** counts those that each car's suggested visit replaces, if it's due within 365 days. It adds each wheelset that leaves that visit, replacements included, and would wear to the scrap size within 365 days of today. No spare is held for those, so they count under "must be new". Cuts at later visits aren't foreseen, so the figure can still be low.
- **Saving a new lathe visit takes its spares out of the store,** in the same Undo step. It's refused if one is named twice or has left the store. Correcting or deleting the visit doesn't bring them back.
- **A spare is known by its serial,** which is unique among spares by the rule for car names. So to an open plan or sheet, one whose serial has been corrected has left the store. Backups hold the store, CSV doesn't, and older books and backups have an empty one.
- **Life lost** is the cut, divided by the diameter that the wheel uses in a year: its tread wear, plus the cut that makes good a year's flange wear. It gives no credit for the flange that a forced cut wins back. All that's cut from a spare or a new wheelset is "Life lost to sizing replacements", at its position's rates.
- **Each car has a name of its own,** whatever its case or the spaces round it. A backup with a blank or repeated name is refused. A book that's already saved with such names opens, but rename those cars before you back it up, or that backup will be refused.
- **One set of limits covers every car,** and a car has 2, 4 or 6 axles. Sizes are in millimeters, to a tenth.
- **Unfinished work isn't kept.** A plan's choices, including damage and picks, go when you leave the car or its sizes or rates change. A half-typed spare goes when its form is closed. A half-typed sheet goes if another tab removes its car, and half-typed limits go if another tab saves others.
- **The text of a book that couldn't be read is kept until staff discard it** in Files, which asks first. Undo doesn't bring it back. Until then it takes up room, and one of about 2.7 MB or more stops anything else from being saved. Discarding it saves the changes that had no room.
- **Work that couldn't be saved isn't confirmed.** The page says so in place of its usual message, and a restore points to discarding if there's anything to discard.
- **The book is in the browser's ordinary storage.** A browser that's killed can lose a minute of saves, and two tabs that save within a few milliseconds can lose one change.

A browser gives the book about 5 MB, and an entry for four axles takes about 330 bytes. A book of 100 cars with 60 entries each opened in about half a second. With 300 spares, and 240 cars that each need three wheelsets, Fleet took about a second longer in a page test, and a move of a plan's slider about a third of a second. If a save fails, the page says so, and the browser asks before it's closed.

## The code

- `site/src/rules/` has the rules, as plain functions with no vars or views. Start with `lathe.stet` and `runs.stet`. The longer lemmas are in `rules/proofs/`.
- `site/src/depot.stet` has the state, and every change to the book goes through it.
- `proofs/found/` has the results of the prover's longer searches, which `stet prove` writes.
- `site/src/screens/` and `site/src/drawings/` have the views.

It uses Stet's look, data tables, dialogs, menus, tabs, toasts, tooltips, uploads, icons and undo. The form for measurements doesn't use the data table's grid, since a grid keeps each cell as it's typed, and a sheet has to be checked and saved as a whole. Stet has no part for charts, so those are SVG.
