# Reviews

Nothing below is still open. The second review's bugs 1 to 3 and gap 1, and the first review's gaps
2 and 11, were dealt with. The owner settled the rest with no change, and README.md gives them under
"Limits".

## 9 January 2027, of 7a5daf1

Every diary below uses the starting figures. "The usual mix" is 60 g in 400 ml at 60 °C, in jar A on
day 1.

**Tried in Chromium, on the built page:** double clicks, editing, dragging, Undo and Redo, two tabs,
saving a copy and opening it again, damaged files, an old answer, full storage, the largest numbers,
and printing 402 entries. In 60 random diaries, every row of the sheet added up to 100 g.

**Tried on the rules, by tests that aren't committed:** taking every guess in 75,000 random diaries,
taking the most that passes at each harvest of 36,000 and comparing that with separate arithmetic,
honest diaries that mix levels with unmeasured pours, and the cases under "Limits" in README.md.

### Bugs, worst first

All three were seen on the page.

**1. A crystal grows from dry powder, and is called possible.**

- Input: the usual mix. Then on day 10, in this order: mix 40 g into jar B with Water blank; a final
  crystal from B of 40 g, 35 mm each way; add 400 ml of water to B.
- Right answer: a question. Jar B never holds the powder and any water at the same time. README.md
  says that no crystal grows without water, and that one grown before a top-up can come "only from
  alum that was in its jar that morning". With the water before the weighing, the page does ask,
  and expects "0 g at most".
- What it did: no question at all, "This weight is possible", and a yield of 40%. A pupil gets this
  order by answering "How much water did you use?" with "Add water", which goes last in its day.

**2. A moved crystal's limit follows whatever weight is written, and its guess changes nothing.**

- Input: the usual mix, and 30 g in 200 ml at 60 °C in jar B on day 1. On day 3, weigh crystal 1
  from B at 9 g, keep it when it's questioned (7.7 g at most), and move it to A. On day 4, move it
  back to B, and enter it from B at 12 g, 25 mm each way.
- Right answer: no question on day 4. Jar A could release 13.8 g by then, a moved crystal "may draw
  on each jar that it has left", and the page's own chart puts the limit at 22.1 g. The same 12 g
  passes if it's weighed from A without the move back. README.md also says that a guess is offered
  only if it would leave no question.
- What it did: "we'd expect 11.3 g at most". Change the weight to 11.3 g and it expects 10.6 g, and
  at 10.6 g it expects 9.9 g. At 20 g it expects 19.3 g. The judges' note gives the same finding.
  The guess is "I meant 25 × 25 × 25 mm", or "I meant 12 g" on a plain weighing. That's what is
  already written, and the question stays.

**3. After a pour, the chart's "The most that the table allows" is too low.**

- Input: the usual mix. On day 11, pour 100% of A into B, and enter a crystal from A at 10 g, 25 mm
  each way.
- Right answer: a limit of 18.5 g, whatever the crystal weighs. That weight passes in this diary
  with no question, and is what the chart shows if there's no pour.
- What it did: the limit is at 12.5 g. With the crystal at 15 g it's 15.5 g, and at 18.5 g it's
  18.5 g. So the judges see an ordinary crystal as being within half a gram of impossible.

### Gaps for the owner to decide

README.md names or allows each of these, and each could hurt a pupil.

An honest entry is doubted:

1. **Should the earliest jar give first when another crystal grew there?** Mix 30 g in 150 ml in A
   and 60 g in 300 ml in B, both at 60 °C on day 1, and move seed 2 from A to B on day 2. On day 20,
   weigh crystal 2 from B at 20 g, and then enter crystal 1 from A at 22 g. The verdict is "The
   diary doesn't account for this weight", which no answer changes. Swap those two entries, and it's
   possible. README.md warned only that crust could be questioned.
2. **Should washing out a jar ask whether a crystal came out first?** After the usual mix, on day
   14, spill 100% of A, wash it out, and enter 15 g from it. Only 7.8 g is accounted for. With a
   move to "Out of the liquid" first, it's possible, but nothing on the page suggests that.
3. **Should a pour in millilitres be able to drain a jar?** After the usual mix, pour 400 ml on day
   8 and wash A out. It's asked whether a pour is missing, and no alum goes to the losses. Even 427
   ml, which is all that the shelf shows, leaves some liquid. Growth can be doubted too: 30 g in 395
   ml, 275 ml poured on day 13 and 1.9 g from A on day 20 is honest, and is held to 1.31 g.
4. **Should redissolving an unweighed crystal ask for its weight?** Take a new crystal out of the
   usual mix on day 10, and redissolve it on day 11 in jar B, which has had 20 g in 300 ml since
   day 1. No alum moves and nothing is asked, so an honest 15 g from B on day 30 is held to 1.9 g.

A doubtful crystal is called "This weight is possible":

5. **Small excesses add up.** Levels of 270, 135 and 68 ml, the day after 60 g went into 500 ml,
   allow 58 g on day 12. Four mixes of 24 g into 100 ml at 20 °C allow 84 g on day 17.
6. **A blank Temperature excuses a paste.** 100 g in 30 ml allows a 100 g crystal on day 20.
7. **A cold splash cools the whole jar.** Mixing 1 g with 10 ml at 5 °C into the usual mix on day 10
   allows 36 g that day, where 17.9 g was the most.
8. **Drying is allowed though the diary rules it out.** After the usual mix, 29 g on day 30 needs
   about 140 ml to have dried. It passes after a 400 ml spill that day, or before a 427 ml level on
   day 31.
9. **A new number escapes the pace.** After the usual mix, crystal 1 weighs 2 g on day 19, and
   crystal 2 is entered at 21 g on day 20.
10. **A dry jar counts as liquid.** A new crystal that's moved from the usual mix to empty jar B on
    day 1 may weigh 12.5 g on day 20, though 5 g is the most if it's moved out. And a 10 g piece
    that falls into a washed-out jar can be back on its crystal two days later.

The judges may be misled:

11. **Crust in the bag flatters the note.** Grow 15 g from the usual mix, let the jar dry up, and
    put the other 45 g back. The note says that the diary "takes 15 g", and that the crystal "is
    100% of it". The yield is still 15%.
12. **Crust in the bag can escape a level.** Mix 100 g in 200 ml at 60 °C. On day 11, put 82 g of
    crust in the bag, mix it back at 50 °C, and read 242 ml. Nothing is asked. If it goes by the
    leftovers instead, the crust is held to 76.53 g.

## 9 January 2027, a second review, of 6eb7c85

The code hasn't changed since the review above, so its bugs and gaps stand. The starting figures and
"the usual mix" are as they were there.

**Tried in Chromium, on the built page:** starting afresh in a used jar, temperatures, the chart
with kept readings, dates in the future and in the year 26, three time zones and languages, typing
key by key, phone, tablet and print layouts, and killing the browser after a save. With 600 to 700
entries over 120 days, adding one more took under two seconds.

**Tried on the rules, by tests that aren't committed:** 60,000 random diaries with extreme numbers
and contests, none of which panicked. Another 20,000 have the same totals, questions and verdicts as
before the ticket on crust. In 2,500 more, I compared the most that a crystal may weigh after
repeating a reading, splitting a pour or a move, naming empty jars early, pouring out and back, or
lifting a crystal out and back. The last two led to bugs 1 and 2.

### Bugs, worst first

All five were seen on the page.

**1. Alum that was washed down the sink grows a new crystal.**

- Input: the usual mix. On day 31, spill 100% of A, and wash it out. The shelf now has 60 g lost,
  and nothing in A. Then, that day, mix 20 g into 50 ml at 60 °C in A. Weigh crystal 1 from A at
  0.2 g on day 32, and enter it at 38 g, 35 mm each way, on day 41.
- Right answer: "The diary doesn't account for this weight", with 60 g still lost. The new batch has
  only 20 g, and README.md says that washing out "loses all of a drained jar's alum". The page does
  give that answer if the new batch is in jar B, or if A was emptied by one spill with its solids.
- What it did: no question, "This weight is possible", and a yield of 38%. The losses fell to 42 g.
  With no new batch, 18 g from the empty, washed jar passes on day 40, though README.md allows an
  emptied jar's crystal half a gram "and no more". So does 18 g of crust on day 32. It also happens
  after a pour: pour all of A into B on day 21 and wash A out, and 12 g from A passes on day 30.

**2. A crystal that's weighed and then moved goes on growing from the jar that it left.**

- Input: the usual mix. On day 20, in this order: add 400 ml of water to empty jar B; weigh crystal
  1 from A at 2 g; move it from A to B. On day 25, enter it from B at 23 g, 30 mm each way.
- Right answer: not accounted for. It weighed 2 g as it left A, and has hung in plain water since.
  The page does say so if the move is left out, or comes just before a weighing from B.
- What it did: no question, "This weight is possible", and a yield of 23%.
- It fails honest pupils too. Take gap 1 of the review above, and weigh seed 2 from A at 0.2 g just
  before its move. README.md says "Weighing the crystal when it's moved avoids that". But crystal 1
  is still "not accounted for", with only 17.4 g of its 22 g traced. It's possible if the seed is
  weighed just after the move, from B. README.md's rule that a weighing "may draw on each jar that
  it has left since its last" allows all this, so that rule and the advice disagree.

**3. The growth chart collapses if only the seed is within the limit.**

- Input: the usual mix. Weigh crystal 1 from A at 0.2 g on day 2. Enter it at 24 g, 30 mm each way,
  on day 20, and keep that when it's questioned (23.9 g at most).
- Right answer: a chart that shows the crystal growing to just over its limit. SPEC.md promises a
  growth chart, and at 23.9 g the axis does reach 25 g.
- What it did: the sheet says "Possible, with notes for the judges", over a chart whose axis ends at
  0.4 g. It has no growth line, and no limit line, though the legend lists both. There's just the
  seed's dot, and "↑ 24 g" at the top. Kept weighings of 19 g and 22 g on days 10 and 15, with a
  final 25 g, leave the axis at 0.4 g too. Nor is the limit drawn if there's only one weighing.

**4. A weight is questioned for being over a limit that it equals.**

- Input: the usual mix. On day 10, read a level of 392 ml in A, and weigh a crystal at 16.48 g.
- Right answer: no question, or a finding whose limit is below the weight.
- What it did: "we'd expect 16.48 g at most", and the guess "I meant 16.48 mg". Likewise, a final
  51.98 g at 30 mm each way is told that such a crystal "weighs from 5.91 g to 51.98 g".

**5. On screen, the sheet's table cuts off amounts of 1,000 g or more.**

- Input: set Powder issued to 2,500 g, mix 1,200 g into A, and open "My entry" at 1280 pixels wide.
- Right answer: 1300.00 under Bag, and 1200.00 under Jars. A contest may issue up to 100,000 g.
- What it did: "1300…" and "1200…". The print and phone layouts showed 1000.00 in full.

### Gaps for the owner to decide

An honest entry is doubted:

1. **Should a blank Temperature be asked about when that mix is poured the same day?** Mix 60 g into
   200 ml with Temperature blank, which the form calls optional, and filter 100% into B at once. The
   check takes it as 20 °C, and leaves 36 g in A. So 30 g from B on day 20 is "not accounted for",
   and the question points at the weight and the jar. With 65 °C written, it's possible.
2. **Should a jar that was mixed hot today count as heated?** After the usual mix, take 40 °C on day
   1, as it cools, without ticking "I heated the jar". The jar stays at 40 °C for good, and 15 g on
   day 20 is held to "0 g at most". At 50 °C, the pupil is told that the jar "wasn't heated", and is
   offered "I meant 50 °F". That makes it 10 °C for good, and lets 35 g pass in place of 23.9 g.
3. **Should a level allow for the solid under the liquid?** The form says to read the jar's marks,
   and crust raises the liquid against them. Mix 100 g into 200 ml at 60 °C. A level of 257 ml
   passes on day 1, but 255 ml on day 2 is told "no more than about 214 ml".
4. **How should a pupil say that a jar dried up?** Mix 20 g into 100 ml, and wash the jar out on
   day 30. It's asked whether a pour or a spill is missing. A level of 0 ml before that is asked "Is
   that the unit you meant?" So the verdict can't be better than "with notes".

A slip is missed, or invited:

5. **Should a date in the future be questioned?** On 9 January, date the usual mix 8 January, and a
   30 g final crystal 9 February. It's "This weight is possible", where 13.1 g is the most for 9
   January. The sheet has no calendar dates, so the judges see only "Day 33".
6. **Should a near miss get a guess that's a thousand times smaller?** After the usual mix, 18 g on
   day 10 is 0.1 g over the limit, and the highlighted button is "I meant 18 mg".
