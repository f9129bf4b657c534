# Wheel Wear Book

Train wheels wear out of shape, and a depot restores them on a lathe, which makes them smaller. The wheels of a car have to stay close in size, so cutting one can force cuts on the others.

This page is a depot's record of its wheel measurements. It predicts when each car will need the lathe, and shows which wheels must then be cut or replaced, and how much of their life that costs. It has no server, and keeps its book of measurements in the browser.

## The words that it uses

- The **tread** is the surface that a wheel rolls on, and its wear shows as a smaller diameter. The **flange** is the rim that guides the wheel along the rail, and it wears thinner.
- A **wheelset** is an axle with its two wheels, which are replaced together. Wheel 2L is the left one on the second axle. A **spare** is a wheelset in the depot's store.
- A **bogie** is a frame that holds the axles at one end of a car. A car has two bogies, and 2, 4 or 6 axles in all.
- The **scrap size** is the diameter at which a wheel is used up.
- To **reshape** a wheel is to cut it until its flange is thick again. That, or a cut to remove damage, is the wheel's **own cut**. A **cut to match** only brings it close enough in size to a partner.
- The **lightest cut** is the least that the lathe can take off. A cut that would be lighter is **deepened** to that much.
- A **run** is a stretch of a car's record with no lathe visit in it.

Sizes are in millimeters, to a tenth.

## Starting it

The page is written in Stet, whose pages are experimental, and it has only been tried in Chromium. With Stet and Node 22.15 or later, run this in the project's folder, and open http://127.0.0.1:8080.

    stet run --watch

A first visit has a made-up fleet to explore. Its limits are examples too, and aren't any railway's standard. Leave them as they are for the example below, and then enter your depot's own under **Limits**.

## From measurements to a lathe plan

1. On **Fleet**, press **Add a car**. Name it Wagon 1, choose **2 axles**, and press **Add**.
2. Press **Record measurements**, and set the date to ten weeks (70 days) before today. Enter 901 for every diameter, 28 for the flange of 1L and 31 for the other flanges. Press **Save**.
3. Press **Record measurements** again, and keep today's date. Enter 900 for every diameter, 27 for the flange of 1L and 30.6 for the others. Press **Save**.
4. The page now says that the car is due at the lathe in 71 days, for a thin flange on 1L. The **Wear** tab shows that this flange thins by 5.21 mm a year, toward its limit of 26.
5. Open **Lathe plan**. It's for the day that the car is due, and has this work order.

| Wheel | Work | ⌀ before | Cut | ⌀ after | Flange | Months of life lost |
|-|-|-|-|-|-|-|
| 1L | Reshape | 899.0 | 15.0 | 884.0 | 26.0 → 32.0 | 9.9 |
| 1R | Cut to match 1L on its axle | 899.0 | 14.5 | 884.5 | 30.2 → 32.0 | 16.7 |
| 2L | Cut to match 1L on its car | 899.0 | 5.0 | 894.0 | 30.2 → 32.0 | 5.7 |
| 2R | Cut to match 1L on its car | 899.0 | 5.0 | 894.0 | 30.2 → 32.0 | 5.7 |

Winning back 6 mm of flange takes 15 mm off 1L. The other three wheels are sound, but they have to come within 0.5 mm of it on its axle, and within 10 mm on the other one.

You can change the plan, and watch the other wheels follow. Press a wheel to reshape it, tick an axle's **Replace** box, move the day, restore a thinner flange or cut out damage. A replaced axle lists the wheelsets that could go on it, and **Fit** picks one. Then print the plan, and press **Record the lathe visit** once the work is done.

**Fleet** lists every car by when it's due, and **Spares** has the store and the car that each spare is suggested for. A car's **Log** corrects or deletes an entry. **Files** has backups and CSV.

## What's proved, and what's only tested

A proved rule holds for any sizes, limits and layout of car. A tested one has only been tried on some cases.

These three rules of the brief are proved:

1. **A proposed cut never makes a wheel larger, or takes it below the scrap size.** That includes spares. A plan for a later day goes by the sizes that are forecast for that day.
2. **After the proposed cuts, every two diameters are within the entered limits** for their axle, bogie and car. Wheelsets are replaced where that's needed, and the rule covers their replacements, whichever spares are picked.
3. **Wear is never measured across a recorded lathe visit.** However much the sizes jump on the day of a visit, every wheel's rates stay exactly the same.

The proofs cover the calls that return, and all but the one about discarding stop at the functions in `site/src/rules/`. All that isn't called proved below is only tested. That includes the screens, CSV, Fleet's order and counts, and that no record causes a panic.

### Wear rates

Proved:

- No run reaches across a recorded visit. Each fitted line on a chart comes from one run alone, and neither it nor another wheel's gray line is drawn across a visit.
- Once a car has rates, no flange is forecast to thin more slowly than the least flange wear, which is set in Limits. So the car is due by the day that any flange would reach its limit at that rate, if that's within 20 years.
- Once the present run covers 60 days, no flange is forecast to thin more slowly than it has in that run alone. A flange that speeds up may not show before then.

Only tested, partly against a plain model:

- A rate is a least-squares line through the entries, by the calendar, since the book has no mileage. A car has rates once a run covers 28 days. Until then it's taken not to wear, so it's due only if it was measured at or past a limit.
- Flange rates come from the present run alone once it has three entries over 60 days, and diameter rates once it has three over 180 days. Until then they come from all runs of 28 days or more, each measured from its own average. So a change in tread wear can take 180 days to show in full. The Wear tab says which entries were used.
- A flange that goes by the least wear is marked "assumed". One that goes by a present run of just two entries, because that's faster than both its fitted rate and the least wear, is marked "recent". Due days, plans, life lost and a chart's forecast use those rates, but the fitted lines stay as measured.
- The least flange wear is 1.0 mm a year in the example limits and in older books and backups, and 0 turns it off.
- A lathe visit ends the run for the whole car, even for wheels that weren't cut. An inspection on the same day counts as before the cut and is left out of the rates, and its form warns of that. Sizes that are found after the cut belong in the visit's entry.
- A visit that nobody recorded ends a run too, if a flange has grown by 1.5 mm or a diameter by 3 mm. One that made nothing grow counts as wear until it's recorded, and can make the car due far too early.
- The form and the log point out only a large drop since the entry before. A diameter has to fall by more than 3 mm plus 20 mm a year, or a flange by more than 1.5 mm plus 12 mm a year. Over six months that's about 13 mm and 7.5 mm, so a drop of 9 mm in diameter gets no warning.

### The due day

The same limits cover the whole fleet. A car is due when two diameters differ by a limit for service, and it leaves the lathe within the tighter ones. A limit is reached when a size gets to it, but two wheels may sit exactly at theirs while they aren't drifting apart.

Proved:

- Given its rates, a car is due on the first day, from its last entry on, that it reaches the thinnest flange, the scrap size or a limit on a difference. The limit that's named is one that it reaches that day. It has no due day only if it reaches none within 20 years of that entry.
- Until it's due, or for those 20 years, all of its forecast sizes are within the limits for service.
- The form accepts no limits unless each difference off the lathe is less than the one for service. Under such limits, the plan that's suggested for a due day that hasn't passed cuts or replaces something.

Only tested:

- An overdue car is planned for today. If it was due for a difference that's forecast to have closed since, its plan can be "Nothing to cut", and it stays due until it's measured again.
- The form takes all the limits that it should. A saved book or a backup with an equal pair of differences still opens, and Limits points the pair out until it's put right.

### Cuts

Proved:

- A wheel that stays gets all of the cut that its damage or its reshaping needs. A reshaped flange comes out at least as thick as was asked, up to a full one. Each millimeter of flange costs a fixed cut, which is set in Limits, and no flange is promised more than its cut wins back.
- No wheel's whole cut is more than nothing and less than the lightest cut, even on a spare or a new wheelset. Setting it to 0 turns that off.
- A cut to match that's marked as deepened is just the lightest cut, and leaves its wheel above the scrap size. That wheel needs no cut of its own, but uncut it would be too far from the partner that's named.
- No metal is wasted. With the same wheelsets on the car, no other cuts that the lathe can make would do the same jobs, meet the limits and leave any wheel larger. The cuts that a plan shows account for all of the metal that goes.

Only tested:

- A deepened cut can force others. Under the example limits, an axle of 900.6 and 900.0 ends at 898.5 and 898.0. Only a cut that ends as just the lightest is marked as deepened.
- The life that's lost is the cut, divided by the diameter that the wheel uses in a year. That's its tread wear, plus the cut that makes good a year's flange wear. A cut to match gets no credit for the flange that it wins back.
- A deepened cut counts as life lost to reshaping if it's for damage, and otherwise to matching. All that's cut from a spare or a new wheelset is life lost to sizing replacements, at its position's rates.

### Wheelsets that have to go

Proved:

- A wheelset is replaced when that's asked for, or when even a cut down to the scrap size wouldn't do the job of one of its wheels.
- No other wheelset goes if the lathe could keep them all, matched and above the scrap size. If it can't, a wheelset goes only if the lightest cut would take one of its wheels, or even a new one, to that size or below.
- Both wheels of a wheelset go for the same reason, which counts as forced just if nothing asked for it to go.

Only tested:

- Wheelsets that can't be matched go one at a time, starting with the one that's most closely tied to the wheel that it has to match. So a plan can replace several, where replacing a different one would do. If the lightest cut would scrap a new wheel that needs sizing, every wheelset goes.
- The store has no say in which axles are replaced.
- Fleet's "Wheelsets to replace within a year" counts those that are replaced at the suggested visits of the next 365 days. It adds each wheelset that leaves such a visit and would wear to the scrap size within 365 days of today, even a replacement. No spare is held for those, so they "must be new". Cuts at later visits aren't foreseen, so the figure can be low.

### The 90 days after a visit

The suggested plan tries not to bring a car back within 90 days. Here a wheel is **near scrap** if it would wear to the scrap size in that time, at its position's rate. Whatever you choose for a wheel or an axle overrides the suggestion.

Proved:

- The suggested plan reshapes a wheel just if its flange would reach its limit within the 90 days. It sends no wheel out at the scrap size or the thinnest flange.
- It replaces a wheelset if a wheel would be near scrap after its own cut. It asks to replace no other, unless the lightest cut would leave one of its wheels near scrap.
- None of its cuts that are marked as deepened leaves a wheel or a spare near scrap, unless the wheel is new.
- No plan fits a spare that would be near scrap after its own cut, even if that cut is nothing.

Only tested:

- A wheelset is only replaced for the lightest cut if it really needs a deepened cut to match, though a partner's cut may then take it further. Several such wheelsets go one at a time, after those that have to go and in the same order. If you clear one's Replace box, another may be suggested because the kept one drags it down.
- A spare can't be fitted, even if it's picked, if it would cause a deepened cut that leaves any wheel but a new one near scrap. A wheel that gets such a cut anyway, because its Replace box is cleared, doesn't count against the spare.
- Wear is rounded down to a tenth. For a wheel's own cut, it's counted from the last measurements. For a deepened cut or a spare, it's counted from the size in the plan, which can give a tenth less.

The 90 days don't cover a difference between wheels, or a cut to match that needs no deepening. So a car can still be due again within days, and the plan's "Due again after" shows when.

### Spares

Proved:

- A spare starts from its stored sizes, with its left wheel on the left. Its own cut is just what its flange needs to reach "Restore flanges to". A spare that the plan has chosen goes on, unless it would be near scrap or the car is found not to match with its spares on.
- Each spare in a plan comes from the store, and is on just one axle. No spare is in the suggested plans of two cars on Fleet, and one that's marked as taken by a car ahead goes on only if it's picked.
- Saving a visit takes just the spares that it names out of the store. It's refused if one is named twice or has left the store, and a visit that's refused changes nothing.
- A correction writes over no spare but the one that was opened, as it was then. A spare that it changes is no longer an example.

Only tested, partly against a plain model:

- A spare can't be fitted if, with the other axles as they are, a cut to match on any wheel would have to be deepened to the scrap size. So the spares that are suggested or picked can always be matched.
- A spare doesn't wear in the store. Once it's fitted, it takes its position's rates, and is matched like any wheel.
- Your picks are settled first, so one can change what's suggested for another axle. A pick that's gone or can't be fitted gives way to the suggestion for as long as that's so.
- From the front, each other replaced axle gets the choice that makes the sum of the plan's cuts least. Undecided axles count as new, so another combination can sometimes take less. In a tie, a spare beats a new wheelset, then the spare whose smaller wheel is larger wins, and then the one that was added first.
- Cars take spares in Fleet's order, each for the day of its suggested plan, and a car with no due day takes none. A car's own screen marks those that the cars ahead have taken. Changing a plan reserves nothing, and a changed plan may be suggested a spare that a car behind has taken.
- A new visit's form asks which spares went on, and one Undo takes back both the visit and their fitting. Correcting or deleting the visit doesn't bring them back.
- A spare is known by its serial. To an open plan or form, one whose serial has been corrected has left the store. Backups hold the store and CSV doesn't, and older books and backups have an empty one.

### The record and its saving

Proved:

- A car's entries are always in order of date, with a reading for every wheel. Adding or deleting one leaves the others as they were.
- A correction writes over no entry but the one that was opened, as it was then.
- An example car stops being one as soon as it's changed.
- The function that discards what couldn't be read is only called once a question has been answered with yes.

Checked as it runs:

- A saved book or a backup isn't loaded if a car's entries are out of order or lack a wheel, or if its limits contradict each other.

Only tested:

- A sound entry, correction or visit is accepted, and leaves the other cars alone. A correction that's refused keeps its entry.
- A plan's sizes can be filled in on a visit's form only for the day that the plan is for.
- Each car has a name of its own and each spare a serial, whatever its case or the spaces round it. A backup with a blank or repeated one is refused. A saved book with such names opens, but rename them before you back it up.
- **Remove the examples** keeps any car that you've renamed or whose log you've changed, with its made-up entries, and any spare that you've changed.
- Undo takes back the last 50 changes, until the page is reloaded or another tab saves.
- Unfinished work isn't kept. A plan's choices go when you leave the car, or when its sizes or rates change. A half-typed spare goes when its form is closed. Half-typed measurements go if another tab removes their car, and half-typed limits go if another tab saves others.
- Work that couldn't be saved isn't confirmed. The page says so instead, and the browser asks before it's closed. A restore that isn't saved points to discarding, if there's anything to discard.
- The text of a book that couldn't be read is kept in Files, where you can download it, until you discard it. Discarding removes just that text, and Undo doesn't bring it back. A text of about 2.7 MB or more stops anything else from being saved, and discarding it saves the changes that had no room.

The browser gives the book about 5 MB, and an entry for four axles takes about 330 bytes. A browser that's killed can lose a minute of saves, and two tabs that save within a few milliseconds can lose one change.

## Known faults

- An open Remove or Rename can act on another car, if a second tab restores a backup.
- Saving an example's entry or name unchanged makes it a real car.
- An example spare can be suggested for a real car.
- A visit's form starts with the plan's spares whatever its day, and doesn't question a wheel that has grown.
- CSV gets no warnings about unlikely sizes.
- A tab that couldn't save doesn't show what another saves.
- A damage cut's row says only "Reshape".
- An inspection on a visit's day can be told to record that visit first.
- If a restore over an unreadable book isn't saved, the notice still says that the examples are showing.
- Search doesn't read "in 73 days", "wheel-months" or the "Example" badge.

## Working on it

    stet test       # runs the tests
    stet prove      # proves the claims
    stet release    # writes the site to site/dist

Serve site/dist at the top of its site, and have the host answer any unknown path with index.html, so that an address such as /cars/1 can be reloaded.

The rules are plain functions in `site/src/rules/`, with their claims. Read them in this order, in which none imports a later one.

1. `runs`, `wear` and `forecast` find a car's rates and its due day.
2. `lathe` finds the cuts to match, and `orders` has each wheel's own cut.
3. `misfits` says whether a spare is large enough, and `workpieces` which wheelsets have to go.
4. `plans` turns an order into a step for each wheel, and `life` says what that costs.
5. `near_scrap` finds the deepened cuts that waste a visit, and `fitting` chooses the spares.
6. `choices` makes the order, `suggestion` has the plan that nobody has changed, and `fleet` plans for every car.

The brief's three rules are the claims of `plans.steps_for` and `forecast.visits_change_no_rate`. The longer lemmas are in `rules/proofs/`, and `stet prove` saves its longer searches in `proofs/found/`.

`depot.stet` has the changes that can be made to the book, and `saving.stet` keeps it in the browser. The views are in `screens/` and `drawings/`, and each file's tests are beside it.

The page uses Stet's look, data tables, dialogs, menus, tabs, toasts, tooltips, uploads, icons and undo. The form for measurements doesn't use the data table's grid, since a grid keeps each cell as it's typed, and the form has to be checked and saved as a whole. Stet has no part for charts, so those are SVG.
