# Crystal Contest Entry

This page is the entry form for a school's alum crystal contest. Each pupil is issued some powder,
and keeps a rough diary while a crystal grows. The page follows that powder through every jar,
top-up and spill, and asks a friendly question when a number looks odd. At the end, the pupil prints
a sheet that tells the judges whether the crystal's weight is possible.

The page runs in the browser, with no server. It's written in Stet, whose pages are experimental.

## From a first mix to the printed sheet

You need Stet, and Node 22.15 or later. Run this, and open the address that it prints:

    stet run --watch

The page starts with 100 g of powder and approximate figures for potassium alum. If your teacher's
figures differ, enter them under "The check", which also explains the checking. This example uses
the starting ones. Leave any box that it doesn't mention as it is, and finish each of the first
three steps with "Add to diary".

1. Click "Mix in alum", and choose 1 March as the Date. Enter 60 g of Powder, 400 ml of Water and a
   Temperature of 60 °C. The rest of this file calls that **the usual mix**, in jar A on day 1.
2. Click "Weigh a crystal", choose 2 March, and enter a Weight of 0.2 g.
3. Click "Final crystal", and choose 20 March. Enter 30 mm for each of Length, Width and Height.
   Then make a slip, and enter a Weight of 200 g.
4. A question appears under that entry, and says "Even with all the alum in jar A, it would weigh
   only 60 g." Click its guess, "I meant 20 g". A pupil could also change the entry, or keep it and
   tell the judges why.
5. Open "My entry". The sheet says "This weight is possible", with a yield of 20%. The bag has 40 g,
   the jars 40 g and the crystals 20 g. The note for the judges says that the diary takes 60 g, and
   that the crystal is 33.3% of it.
6. Fill in your name, and click "Print my entry".

Entries can be written in any order, and in your own units. Beside the diary, a shelf shows where
the alum is, and its slider replays the diary. To see a longer one with two slips in it, click
"Explore an example" while the diary is empty. Work is kept in the browser, and the folder button
saves a copy as a file, or opens one.

## The three rules that must always hold

1. **The alum always adds up.** The bag, the jars, the crystals, the leftovers and the losses add up
   to the amount issued.
2. **Redissolving a crystal never counts as new powder,** and nor does a broken piece or crust.
3. **A doubtful measurement stays as the pupil wrote it,** until the pupil changes it.

### What's proved

Each of these holds for any diary, though a proof says nothing about a call that panics.

- After every entry the alum adds up, even once it's rounded for show, and no place has less than
  none. Each entry moves the alum that it should, between the places that it should.
- What's out of the bag is just what the diary took, as far as the bag had it, less the crust that
  it put back. A redissolved crystal goes into its jar once.
- A number keeps its digits and its unit. Saving or deleting an entry changes no other, a guess
  changes only the numbers that it names, and nothing else in a diary changes a measurement. The
  compiler checks that only an entry's form and a question's buttons can rewrite one. Undo and Redo
  aside, the page asks before it replaces a diary that has anything filled in.
- Whatever the pupil answers, a crystal passes only if the diary can bring it all but half a gram of
  its weight, and the yield counts only that alum. It can't outweigh all that the diary mixes from
  the bag, or the most that has been out of the bag at once. A diary with no water in it is never
  called "This weight is possible".
- No crystal passes while a question is open, and a new answer settles only the question that it was
  given to. Growth that's too much or too fast, a level that's far too low, washing out a jar with
  liquid in it, and a move that's found to be missing each raise their own question.
- A crystal in a jar isn't told that it grew too much if that jar is still saturated afterward,
  unless it needs another jar's drying after a top-up.
- Alum comes back after a pour, or goes to a moved crystal, only as far as drying or that crystal's
  earlier jars could explain. It never comes from the bag, the leftovers or another crystal.
- The growth chart's axis is asked to reach every weighing that's at most twice its limit.

### What's only tested

The proofs take each jar's water, volume and temperature as the check has worked them out. That
working is only tested, and so are converting units, finding how much a crystal has had time to
grow, finding the water that comes later in a day, and noticing that a move is missing.

It's also only tested that an honest crystal gets all the alum that it should, that the same drying
never counts twice, and that weighing again brings no further half gram. The main tests of that have
a made-up pupil, who works at random at a bench with its own arithmetic, in a contest that allows
any speed of growth. That pupil's true diaries have to pass, and a crystal that's 0.6 g or 0.7 g too
heavy has to be questioned. The pupil avoids the cases under "Limits", takes a temperature when warm
and cool liquids meet, and stands by any mix that's asked how warm it was.

The other questions, the choice of guesses and of the entered crystal, the judges' note, all that
the page draws, the forms, saving and Undo are only tested too. `stet prove --list-claims` prints
every claim exactly.

## The rules in detail

### Words

- **The check** is the page's working, which goes through the diary by date.
- A crystal's **traced** weight is the alum that the check has found for it.
- **Crust** is solid alum in a jar that isn't part of a weighed crystal. **The leftovers** are dry
  alum that the pupil has kept, outside the bag.
- **The table** says how much alum 100 ml of water dissolves at each temperature.
- What a jar **could release** is all the alum that its water wouldn't hold, when it's as cool and
  as dry as it can have been, now or that morning. So a jar that's still hot counts as cooled, and
  powder that never dissolved counts too.
- A **level** is a reading of how much liquid a jar holds.
- **The pace** is the contest's Fastest growth.
- **The powder used** is the most that has been out of the bag at once. **The powder mixed** is what
  has gone from the bag into jars for the first time. Neither of them ever goes down.

### Questions and answers

A doubtful entry is followed as written, as far as there's alum for it, so one slip can raise later
questions too. An answer never moves any alum.

An entry's questions are about its date, a missing move, its numbers and a mix's warmth, in that
order. Among the numbers the most basic comes first, and the pace comes last. Each question waits
until the one before is answered, except that none waits for the one about the date. Of several
numbers that are far out of range, only the first is named.

Only a question about the numbers offers guesses, and only those that would leave no such question.

An answer belongs to the words that the pupil was shown. While the question reads differently, it's
open again, and offers the last reason to keep. Each wording keeps its own answer, which stands
whenever those words come back. An answer that was saved before the words were kept still stands,
and belongs from then on to the words that it's first shown with. Changing anything in an entry but
its note takes back all of its answers.

### Jars and their water

A jar is at the room's temperature, which starts as 20 °C, until its own is taken. One that's
heated, or over 45 °C, has cooled by the next day. An empty jar takes on the temperature of liquid
that's poured into it. The table is read along a straight line between two rows, and at its nearest
row beyond them.

Growth gets the benefit of the doubt. Unless a level says otherwise, a jar may have dried as fast as
the contest allows, which starts as 5 ml a day.

A level counts from the start of the day that it's read, even if it comes after a weighing, or after
most of the liquid was poured into the jar that's measured. It doesn't reach back if it's
questioned, or past a pour or a spill in millilitres, or past a spill of more than half.

A level is questioned if it's less than half of the water that the fastest drying would leave.
Exactly half passes. The question says roughly how much was expected, and asks whether a spill or a
pour is missing. A later level that's right may be questioned too, until the low one is changed.
While the low one's question is open, that jar's later levels are offered no guess.

### Mixing

A mix is questioned if its powder is more than twice what the water would dissolve. If Temperature
is blank, this question alone uses the table's hottest row. If Water is blank, it counts the water
that's already in the jar, and any that's mixed, added or poured in later that day. Water that's
poured out and back counts once. If there's no water at all, the question says so, and asks how much
was used. A redissolved crystal is checked as if it were powder, with both boxes blank.

A mix whose Temperature is blank is asked how warm it was, if all three of these are true:

- Its jar is poured into another later that day, without the solids.
- The diary gives that jar no temperature that day before the pour.
- The check has over half a gram of that jar's alum undissolved just then.

That question gives the temperature that was assumed at the pour.

### Pouring and spilling

A pour or a spill takes its share of the dissolved alum, or of all the jar's alum if the pupil says
that the solids went too. It's questioned if the diary has no liquid in that jar.

That amount is an estimate, since the jar may have dried. If a later weighing of a crystal or crust
shows that more had grown, the alum that it's short of comes back, as far as the fastest drying
could explain. It comes from wherever the liquid has got to, nearest first, unless it has since been
counted as crystal or crust. Other alum can't stand in for it.

### Weighing a crystal

Seeds have to be grown from the issued powder. Unless a crystal has been moved, its growth since its
last weighing comes from the one jar that the weighing names. It's questioned if it gains over half
a gram more than that jar could release.

That half gram allows for rough scales and tables, and weighing again doesn't bring another. A
crystal that has never been moved or broken gets one from each jar that it's weighed from. One that
has been moved or broken gets one in all, so what it needed in an earlier jar, or for a piece, isn't
given again.

A weighing may also be half a gram over all the alum that can reach it, but not over the powder
mixed by then. It's the same half gram, so a jar whose water must hold some alum still gets a
question. No alum moves for it, and the judges' note says how much was put down to the scales.

A crystal may have grown before that day's top-up, refill or warming, but only from alum that was in
its jar that morning, even if that has been poured out and back. Solid that drying left in another
jar's liquid counts only as far as all the water, top-ups included, would release it. What the
top-up or warming would dissolve goes with any pour that follows, so the weighing or the move has to
come before that pour.

A weighing is also questioned if it gains more than the pace allows since that crystal's last
weighing on an earlier day, as that's written. Exactly the limit passes, with no half gram added. A
crystal that has no such weighing, or was redissolved since, counts from nothing on the day before
the diary's first mix. Nights out of the liquid don't count, but one day is always allowed. The pace
can be from 0.1 g to 1,000 g a day. It starts as 5 g, as it is in diaries saved before there was
one.

### Moving a crystal

A move has no weight, and moves no alum and no other crystal. Its From and To differ, and each is a
jar or "Out of the liquid". The crystal may be a new seed. The forms offer the place where the diary
last had it.

As a crystal leaves a jar, it gets a **promise** of what that jar could release by then. Its next
weighing may draw on each promise, whatever has happened to the jar since. The earliest jar gives
first, and the rest comes from the jar that the weighing names. Crust or another crystal that's
taken from the same liquid meanwhile comes off the promise, gram for gram, unless later drying or
feeding explains it. A weighing, a break or a redissolving ends the crystal's promises. Once it has
been weighed or broken, its moves for the rest of that day promise it nothing.

A crystal that's out stays out until it's moved back or redissolved, and may gain only its half gram
there. Its weighings name the jar that it last left. A move from "Out of the liquid" says that the
crystal has been out since the diary last had it in a jar, or all along if it's new.

A move, a weighing or a break that disagrees with where the previous move left the crystal is asked
whether a move is missing. The check then takes the crystal to have been in the named place since
that move. Once it's weighed, a crystal that isn't out may next name any jar. After a Final crystal,
it may come from "Out of the liquid" too.

### Breaking a crystal

A break gives what's left, perhaps the piece, and whether the piece went to the leftovers, was lost
or went into the jar. The two weights together are checked as one weighing. A blank Piece is the
crystal's traced weight less what's left, or nothing. If there's too little alum for both, what's
left is traced first.

Later weighings are compared with what's left. For the rest of that day, the piece comes off the
pace's limit.

### Taking out crust, and emptying a jar

Crust goes to the leftovers, goes back in the bag, or is thrown away, which is a loss. In diaries
saved before there was a choice, it went to the leftovers.

Weighed crust gets the same questions and guesses wherever it went, and comes off what a crystal
could have gained in the same way. Its limit has the half gram, it may be another half gram over
that, and the pace doesn't apply. No later weighing brings any of it back from the losses.

Crust in the bag can be mixed or lost like the rest, and the next mix from the bag counts as that
crust first.

Weight may be blank only if the crust was thrown away, and then the jar was washed out. If the diary
has no liquid in that jar, this counts as a spill of 100% with its solids, and isn't asked about
missing liquid. If it has any, the entry is asked whether a pour or a spill is missing.

Once a drained jar is washed out, or all of any jar is poured or spilled with its solids, a crystal
or crust that's weighed from it gets only alum that went in afterward. A crystal that was moved out
beforehand keeps its promise, so the form says to weigh or move a crystal first.

### The sheet

The latest final crystal is the one entered, unless it's then weighed again, broken, moved into a
jar or redissolved. The sheet gives it one of four verdicts.

| Verdict | When it's given |
|-|-|
| The diary doesn't account for this weight | It can't be traced, even with the half gram. No answer changes this. |
| Some questions are still open | It can be traced, but a question has no answer. |
| Possible, with notes for the judges | It can be traced, and every question has an answer. |
| This weight is possible | It can be traced, and no entry raised a question. |

The yield is the crystal's traced weight as a share of the powder issued. The judges' note gives it
as a share of the powder used. The note also gives the alum that's traced to all broken pieces, from
any crystal, and all the crust that went back in the bag. The sheet lists every entry, but leaves
out each entry's own note.

The growth chart reaches every weighing but a wild one, which is over twice its own limit. If any
weighing is within its limit, the axis is chosen for no more than twice the heaviest that isn't
wild, counting what's left at a break. A weighing that's off the chart gets an arrow. The limit is
drawn, and named in the legend, only if the main crystal was weighed on two days and some of that
line is on the chart.

### Saving

A diary can have 26 jars and 26 crystals. A saved one is refused as it's opened if its ids repeat, a
number can't be read, crust that was kept has no weight, or its contest's figures are out of range.

The page asks before it replaces an entry, a name, a note or a contest's figure with a new diary, a
copy or the example. It asks too if Redo could still bring one back.

If another tab changes an entry while its form is open, Save adds a new entry, and Delete does
nothing. The page says so. The contest's figures are simply those that were saved last.

## Limits

The check can't tell whether a diary is true. It also has these known limits.

### An honest diary can be questioned

- **An amount in millilitres is an estimate.** If a jar has dried and its level wasn't read, the
  check can't tell what share of it a pour or a spill was. So an honest crystal can be questioned,
  or not accounted for. Giving the amount in percent, or a level first, avoids that. Such an amount
  may not drain a jar either, so use 100% before washing one out.
- **Millilitres are also an estimate in a jar that an unweighed crystal has left,** once that jar is
  warmed or topped up. The check can't tell how much of the liquid is alum, so a level or an amount
  may be out by a small part of what the crystal took. Weighing the crystal first avoids that.
- **A temperature that's taken as a hot mix cools lasts,** unless it's over 45 °C or "I heated the
  jar" is ticked. If the usual mix is read at 40 °C on day 1, then 15 g on day 20 is told "0 g at
  most". With the box ticked, 23.9 g is possible.
- **A level is of the liquid alone.** Solid under the liquid raises it, so a true reading can be
  questioned. A jar that has dried up can't be recorded without a question.
- **The check can't tell where a moved crystal really grew.** If that was mostly in a later jar,
  crust or another crystal that's taken from the earlier one after the weighing can be questioned,
  or not accounted for. Weighing the crystal on the day that it's moved avoids that.
- **Redissolving moves only the traced weight.** What a crystal has gained since its last weighing
  stays with the jars that it grew in, so weigh it first.
- **After a kept, doubtful weighing, a moved crystal's limit can follow whatever weight is
  written.** It may then be questioned though it keeps within its promises. Its guess may be what's
  already there, and leave the question open.

### A doubtful crystal can pass

- **Small excesses may add up,** since each entry gets its own allowance. Levels of 270, 135 and
  68 ml pass, the day after 60 g went into 500 ml, and so do four mixes of 24 g into the same 100 ml
  at 20 °C. Any number of half-gram scrapes can come from a weak solution. A crystal that had half a
  gram over the table from its jar may still read half a gram high once that jar is emptied, unless
  it has been moved or broken.
- **Drying may be allowed though the diary rules it out.** A level doesn't count against earlier
  days, so a crystal that needs its jar to have dried by half passes, though the next day's level
  shows that it hadn't. Nor does a poured amount, such as 213 ml, count as a level.
- **Whether a level reaches back is judged as if that day's weighed crust went to the leftovers,**
  or else where it went could change its own question. So if crust goes back in an empty bag and is
  mixed again that day, a true level that follows may not count against the day's earlier entries.
- **A mix's Temperature is the whole jar's, once stirred,** as the form says. If a pupil writes the
  temperature of a splash of cold water, the check takes the whole jar to be that cold.
- **Dry alum can pass as a crystal,** if it's weighed between a mix with Water blank and that day's
  water. Ten days into a diary, a pupil can mix 40 g into jar B with both boxes blank, enter 40 g
  from it, and only then add 400 ml. A blank Temperature also excuses a paste, such as 100 g in
  30 ml.
- **A dry jar counts as liquid.** A night in one counts toward a moved crystal's pace. A piece that
  goes into one raises no question and counts as its alum, so a crystal that hangs there may take it
  up, at the contest's pace.
- **The pace is loose for a crystal that's new or redissolved.** It counts from the first mix, so
  late in a diary its first weighing may be large.
- **A move on a later day than the weighing is promised all that the jar could release.** A crystal
  that weighs 2 g on day 19, and is moved into plain water on day 20, can pass at 23 g on day 25.
- **Washing out a jar that still has liquid moves nothing,** even once its question is answered. The
  check can't tell how much crust went, so a crystal may still draw on all the jar's alum. Writing
  the pour or the spill first, or weighing the crust, avoids that.
- **Only emptying all of a jar stops alum from coming back to it.** Spill 50% of the usual mix on
  day 31, and then 99% with its solids. A 9 g crystal from that jar is still possible, and the
  losses fall to 51 g. With 100% in place of 99%, it isn't accounted for, and the losses have 60 g.
- **A date in the future isn't questioned,** and the sheet gives only day numbers.

### A figure can be a little out

- **Each pour rounds to the milligram,** so after several a limit can be a milligram high.
- **A limit is rounded when it's shown,** so 16.48 g can be told "16.48 g at most". A near miss can
  also get a guess that's a thousand times smaller.
- **After a pour, the chart's limit can be too low,** as little as half a gram above the crystal.
- **On a wide screen, the sheet's table cuts off amounts of 1,000 g or more.** They print in full.

## The code

    stet test                        # runs the tests, some of which need Chromium
    stet prove                       # proves the claims
    stet release                     # writes the site to site/dist
    python3 slow/plant_mistakes.py   # checks that those catch 59 known mistakes, slowly

site/src/rules has the rules and their claims, with no vars or views. Read ledger.stet, bench.stet,
doubt.stet and review.stet first. Amounts there are whole thousandths of a gram, a millilitre or a
degree.

| In site/src/rules | What it has |
|-|-|
| reading, event, diary | A measurement, one thing that happened, and the entries with their answers |
| contest, notebook, draft | The contest's figures, all that's saved, and an entry that's still in its form |
| ledger | Where every milligram is |
| bag | How the five amounts of powder differ, and the count of new powder |
| jar | A jar's water and temperature, now and this morning |
| crystal, whereabouts, half_gram | One crystal, where it is, and the two rules for its half gram |
| estimates, own_solid | How far out a pour may be, the promises, and a jar's own solid before a top-up |
| bench | All of those at one moment |
| bench/events, bench/crystal_events | What each event does to the bench |
| bench/coming_back | How a weighing corrects the estimates |
| bench/limits | What a jar could release, and what a crystal may weigh |
| bench/specs | The spec functions that the bench's claims are written in |
| doubt, finding, slips | Every doubt in the order that it's asked, its words, and the guesses |
| levels, later_water, warmth, pace | What the rest of the diary says about an entry |
| review | The walk through a whole diary, with the bench and the questions at each entry |
| outcome, growth | The verdict, and the figures for the chart |

In site/src, app.stet is the page, and has the claims about all of it. desk.stet has the saved
state, and the compiler checks that nothing is saved in any other way, that only an entry's form
deletes it, and that only their own buttons undo or redo. asking.stet, report.stet and words.stet
have most of the other wording, example.stet has the example, and views/ draws the screens.

Tests are beside the code, in files that are named for a module or a subject. helpers.tests and
views/pupil.tests have their shared helpers, and jottings.tests has the parts of random diaries. The
made-up pupil is in world.tests, and honest.tests has its diaries. known_limits.tests keeps examples
of a few of the limits.

Never merge a spec function or a test's model with the code that it checks, since one slip would
then change both. That goes for the literal 500 in the claims too.

The page uses Stet's look, icons, tabs, dialog, menus, toasts, tooltips, uploads, extra/data_table,
extra/sortable and extra/undo. The charts and the shelf are drawn by hand, since this copy of Stet
has no part for charts.
