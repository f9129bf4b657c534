# Reviews

## Jan 9, 2027, at 46b45e2

I read the code and drove the page in Chromium, on that day. Unless a case says otherwise, it has the example limits and an empty store. Sizes are diameter/flange, for both wheels unless two are given. Each car was inspected today at those sizes, and a year ago with diameters 4.0 larger and flanges 2.0 thicker.

**What I tried.** I compared the suggested work orders of 500 generated cars with a model of my own: every layout, lightest cuts of 0 to 5, tight limits, sizes near scrap, and a shared store. All agreed, and none broke a rule of the brief or the ticket. I also tried the sliders, the print layout, extreme limits, two time zones, saving twice, correcting an earlier entry, two tabs that want one spare, a restore and its Undo, damaged and repeated files, and full storage. A CSV file of 240 cars with 60 entries each went in in 2 seconds, and that 4.6 MB book opened in under one.

### Bugs, worst first

1. **"Wheelsets to replace within a year" leaves out wheelsets that the page itself forecasts to be scrap within the year.**
   - Input: one car, with axle 1 at 841.0/30.0 and axles 2 to 4 at 843.0/30.0.
   - Right: 4, which must all be new. Its Wear tab has axle 1 at the scrap size on Apr 11, 2027, and the other three on Oct 10, 2027. A depot would order by this figure, and neither the page nor README.md says that it stops at each car's next visit.
   - Seen: "1", and "1 must be new". With 1L at 844.6 and 1R at 842.5, all four still reach scrap by Oct 10, and Fleet says "0".
2. **Searching Fleet for a state that it shows finds no cars.**
   - Input: on a first visit, type "Due now" in Fleet's search box.
   - Right: Motor 5512, whose State reads "Due now". Names, dates, causes and work are all found as they're shown.
   - Seen: "No results". So it is for "Due soon" (two cars), "In good shape" (four) and "No forecast yet" (one). "overdue", "fine" and "unknown" find those cars, though no row has those words.
3. **"Remove B?" can remove another car.** It takes two tabs, and Undo brings the car back.
   - Input: the book has cars A and B, with ids 1 and 2. Choose "Remove this car" on B, and leave the question open. In a second tab, restore a backup whose car 2 is named Other, with as many axles. Then press Remove in the first.
   - Right: Other stays, since the question names B. A measurement sheet warns in just this case.
   - Seen: the question still reads "Remove B?", and Other goes with its log. An open Rename does likewise: it changes its title, keeps what was typed for B, and gives that name to Other.

### For the owner to decide

These may be deliberate, and README.md names 1 to 3 and 7. Each could hurt a user.

1. **Should a spare be suggested that its cut to match leaves days from scrap?** A car has axle 1 at 852.0/26.0 and the rest at 860.0/30.0, and the store has one spare of 842.7/32.0 and 842.1/32.0. It's suggested, and cut to 840.6 and 840.1. Six sound wheels lose 9.9 to 15.9 each to match it, and the car is due again after 10 days, where a new wheelset gives 2.0 years. Only "Due again after" shows that. A spare whose *own* cut left it at that size would be refused.
2. **Should a plan replace the one small wheelset, in place of those that can't match it?** Take a lightest cut of 5, limits of 0.5, 1 and 2 off the lathe and 1, 2 and 3 in service, axles 1 to 3 at 844.9/30.0, and axle 4 at 841.5/30.0. The plan says that wheelsets 1, 2 and 3 each have to go, loses 653.6 wheel-months, and is due again after 5 months. Ticking wheelset 4 keeps all three, loses 201.6, and gives 15 months.
3. **Should recording a visit take a car's forecast away without a warning?** Inspect the car of bug 1 (844.6 and 842.5), and record its plan that same day. The plan says "Due again after 8 months", for the scrap size. Once it's saved, the car has "No forecast yet", since that day's inspection is now left out of the rates. The visit's sheet gives no warning, and the car's page asks for two sets of measurements 28 days apart, which it has.
4. **Should CSV get a sheet's warnings about sizes?** A lathe visit with 1L at 85.5 is added with no warning and no note in the log, and Fleet calls for a new wheelset. So is a file with its diameters and flanges swapped. A file that's cut short in its last number gives a flange of 3.0 for 30.5, which only the log remarks on. One that ends after a new car's first four wheels makes a car of two axles, and the whole file is then refused.
5. **Should a made-up spare be suggested for a real car?** Until the examples are removed, the car of question 1 is told "Fit the spare WS-1187", and its cuts are sized for that. Nothing on its screen says that the spare is an example.
6. **How large a drop should be pointed out?** README.md says that the form and the log point out a cut that nobody recorded. A two-axle car reads 904.0/32.0 on Jan 9, 2026 and 902.0/31.0 on Jul 9. Today axle 1 reads 893.0/32.0 after a cut of 7, and axle 2 reads 900.0/30.0. Neither says anything. Axle 1 is taken to lose 11.02 a year in place of 4, and the car is due for a drift that isn't there.
7. **Should downloading a backup warn that it can't be restored?** With cars "A" and "a" in a saved book, Files says nothing, and the book is refused when it's restored.

## Jan 9, 2027, at 76fd98a

A second look, in Chromium, at what the review above left out. Its conventions hold here too. The code hasn't changed since, so its bugs and questions are still open.

**What I tried.** I compared the Wear tab of 300 generated cars with a model of my own. They had up to 14 entries, with gauge error, visits on the day of an inspection, unrecorded visits, and gaps at the edges of 28, 60 and 180 days. Both rates and the due day agreed for all 2,376 wheels. These held up too: a phone's screen, typing dates, Escape and Back over a half-typed sheet, a double click on Delete, a sheet left open past midnight, sorted and paged tables, 24 odd names through CSV and back, other separators, and a book that another tab changed while the page was away. A backup of 3,000 cars was read in about a second, and their CSV in 6. Four cars with ten years of daily entries were quick too.

### Bugs, worst first

1. **Once a large saved book can't be read, no backup can be restored, and nothing else can be saved.**
   - Input: a saved book of 150 four-axle cars with 60 entries each (2.9 MB), in which I changed one date to 2026-02-31. In Files, download what couldn't be read, restore the mended book, and reload.
   - Right: the 150 cars are back. Files says "Once that's mended, it can be restored as a backup", and the same file restores in a fresh browser.
   - Seen: "The backup is restored", beside a notice that the browser couldn't save. After the reload, the book is still unreadable and the examples are showing. Adding one car, removing the examples and restoring an empty backup aren't saved either, and nothing on the page clears the old text. It fails with 140 cars too. With 130 it works, but the old text keeps nearly half of the 5 MB, with no way to remove it.
2. **Saving an example's entry unchanged makes the made-up car a real one.**
   - Input: on a first visit, open Coach 2041's Log, press "See or correct" on an entry, and press Save without typing. Then press "Remove the examples" on Fleet.
   - Right: no cars are left. README.md keeps just those "that you've renamed or whose log you've changed".
   - Seen: Coach 2041 stays with its 20 made-up entries, and counts as due in the next 90 days. The note that the book has made-up cars is gone. Saving Rename with the same name does likewise.

### For the owner to decide

These may be deliberate, and README.md names all or part of 1 to 3, 5 and 7. Each could hurt a user.

1. **Should years of slow wear hide a flange that's wearing fast since its last cut?** A two-axle car is inspected every six months from Jul 1, 2022 to Jul 1, 2026, and goes evenly from 920.0/32.0 to 904.0/27.2. It leaves the lathe on Jul 9, 2026 at 892.0/32.0. Today it reads 890.0/31.4, but 1L's flange is 26.8. That has lost 5.2 in six months, and at that pace reaches its limit in about four weeks. The page takes it to lose 1.28 a year, and says "In good shape", due on Aug 26. The log has no note, and only the chart shows it. The next inspection would come five months too late.
2. **Should a car with one entry ever fall due by the least flange wear?** One that was measured once, two years ago, with 1L's flange at 26.1, has "No forecast yet". It's last on Fleet, and its plan says "Nothing to cut". At the least wear, it reached its limit 23 months ago.
3. **Should a spare that's planned for next year be chosen on today's sheet?** A car has axle 1 at 856.0/28.0 and the rest at 862.0/31.0, and the store has S at 860.0/32.0. Its plan fits S on Jan 9, 2028. Press "Record the lathe visit" for a small job today, and type axle 1's sizes unchanged. S is already chosen for axle 1, nothing warns that the sizes aren't its own, and saving takes it out of the store. The log doesn't say that it went on, and deleting the visit doesn't bring it back.
4. **Should a visit's sheet point out a wheel that has grown, with no spare named?** A two-axle car at 860.0/26.0 is planned to leave at 845.0. Typing 865.0 for each wheel gets no warning, and no note in the log. They could be new wheelsets, but as a slip it gives 25 mm of metal where there are 5.
5. **Should damage last through a look at Spares, and be on the printed plan?** Set 20 mm of damage on 1L of a two-axle car at 900.0/30.0, for today. The printed row says only "Reshape", with no word of a flat or a crack. Open Spares and go Back, and the damage is gone without a warning: the plan is for Jan 8, 2029 again.
6. **Should a tab that couldn't save say that it has fallen behind?** With storage full, record an inspection in one tab, and make room by removing a car in a second. The first tab doesn't show what the second saves, and still can't save after two cars are removed in it. Nothing is written over, but the backup that it asks for would lack the second tab's work.
7. **Should a car that's "Due now" with "Nothing to cut" ask to be measured?** A two-axle car reads 902.0/31.0 on Apr 9, 2026, with 1L at 908.0, and 900.0/30.5 on Oct 9, with 1L at 902.3. It was last seen outside its axle's limit, and Fleet says both things.
