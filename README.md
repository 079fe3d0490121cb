# Crystal Contest Entry

An entry form for a school's alum crystal contest. It follows the powder through every jar, top-up
and spill, to check that the entered crystal's weight is possible. It runs in the browser, with no
server. It's written in Stet, whose pages are experimental.

    stet run --watch    # serves the page, and needs Node 22.15 or later
    stet prove          # proves the claims
    stet test           # runs the tests, some of which need Chromium
    stet release        # writes the site to site/dist

slow/plant_mistakes.py checks that the tests and proofs catch some known mistakes. It needs Python
3, and takes about fifteen minutes.

## Using it

- **Diary.** Say what happened, in any order and in your own units. The shelf shows where the alum
  is, and its slider replays the diary. A number that looks odd gets a question, often with a guess
  such as "I meant 64 °F". Take the guess, change the entry, or keep it and tell the judges why.
  "Explore an example" opens a diary that has two slips in it.
- **My entry.** Once you've added "Final crystal", this is the sheet to print. It has the verdict,
  the yield, the growth chart, a note for the judges and every entry, without its own note.
- **The check.** This explains the checking. Enter your contest's amount of powder, its table and
  its fastest growth here. The page starts with 100 g, approximate figures for potassium alum, and
  5 g a day.

Work is kept in the browser. The folder button saves a copy as a file, or opens one.

## The rules, and what's proved

The claims are in site/src/rules, apart from those on the whole page, in site/src/app.stet. They say
nothing about a call that panics. What the page draws is only tested.

**The alum always adds up.** It's proved that:

- After every entry of any diary, the bag, jars, crystals, leftovers and losses add up to the amount
  issued, and none is negative.
- Each place is under its own total, and the five totals still add up when they're rounded to
  hundredths of a gram.
- A mix, a weighing, weighed crust, a redissolving or lost powder moves its amount between the two
  places that it names, as far as there's alum for it. Moving a crystal moves no alum.
- A pour or a spill moves its share of the dissolved alum, or of all the jar's alum if the solids go
  too. Washing out loses all of a drained jar's alum, and none if the jar has liquid.
- At a break, the crystal gets its alum first, and the rest goes, once, where the piece went.
- A crystal or crust that's weighed may also get back alum that was thought to have been poured or
  spilled away, and a moved crystal may collect some from its earlier jars. None gets more than it's
  short of. That alum comes from jars or losses, and never from the bag, the leftovers or another
  crystal.
- Alum comes back after a pour or a spill only as far as the fastest drying, or a moved crystal,
  could explain it.
- A jar that's drained and washed out, or emptied with its solids, is left with no alum and no claim
  to any that it had. That it then gives only what's mixed in afterward is tested on random diaries.

**Redissolving, a broken piece or crust is never new powder.** It's proved that what's out of the
bag is just what the diary mixes or loses from it, as far as the bag has it, less the crust that it
puts back. It's also proved that the powder used is the most that this has been after any entry, and
that redissolving moves all of a crystal into its jar. The judges' note is only tested.

**A doubtful measurement stays as written.** It's proved that:

- A number keeps its digits and its unit when it's read, checking a diary passes every entry through
  unchanged, and the entered weight and size are those of a final crystal in the diary.
- Saving or deleting an entry changes no other, nor one that another tab has changed meanwhile.
  Nothing else that a diary can do, such as answering or reordering, changes a measurement.
- A guess changes no number but those that it names.
- Undo and Redo aside, the page replaces the notebook only if the pupil has just said yes, or no
  entry, name, note or contest figure would be lost. That it asks while Redo could bring one back is
  only tested.

The compiler also checks that only an entry's form and a question's buttons can rewrite an entry,
that only the form can delete one, that only their own buttons can undo or redo, and that everything
is saved through the functions of desk.stet. It's only tested that those controls wait for a click,
that the form keeps what it's opened with, and that desk.stet saves the change that it's asked for.

**An impossible crystal doesn't pass,** apart from the cases under "Limits". It's proved that:

- Whatever the pupil answers, a crystal passes only if all but half a gram of it can be traced. It
  can't outweigh the powder mixed from the bag, or the most that has been out of the bag at once.
- The yield counts just the alum that's traced, which is never more than what's out of the bag less
  the losses and the leftovers.
- "This weight is possible" means that no entry raised a question, and "with notes" that every
  question has an answer. Answering adds nothing to another entry, topic or finding, and new numbers
  or a new date take an entry's answers back.
- A question counts as answered just if the pupil answered it in the words that it has now, or in a
  diary from before the words were kept.
- A weighing or a break raises a question if it gains over half a gram more than its jar could
  release, not counting what it collects from earlier jars. A crystal that's out of the liquid may
  gain only the half gram.
- A crystal in a jar isn't questioned over the table if it leaves that jar saturated, unless it
  needs another jar's drying after a top-up.
- The table is read exactly at its rows, and between two rows stays between their figures.
- A level raises a question if it's under half of the water that the fastest drying would leave.
- Washing out a jar raises a question about its liquid just if the jar has some.
- A question about growth, a low level or washing out can't be skipped by answering another one.
- No crystal passes if any weighing or break is over the most that the contest's pace allows, unless
  that very question has an answer. One within the limit isn't asked it. Working out the limit is
  only tested: from weighings and nights out against a model that goes a day at a time, and after a
  break by examples.

**A moved crystal gains only what its jars could release.** It's proved that:

- A move leaves its crystal in the one place that it names, and an entry about one crystal never
  moves another.
- As a crystal leaves a jar, it's promised no more than that jar could release, counting alum that
  could come back after earlier pours. Nothing else promises it any.
- A weighing or a break marks its crystal, and a move promises nothing to one that's marked. That
  the mark lasts for just that day is only tested.
- The crystal collects no more than it was promised, and its next weighing, break or redissolving
  ends the promise.
- An entry that's found to disagree with the previous move is asked about it.

It's only tested that the crystal does get all of that, that the earliest jar gives first, that two
promises or a promise and crust don't count the same alum, that there's one half gram in all, and
which entries disagree with a move. Nothing proves that a moved crystal is spared a question when it
keeps within its promises, and after a doubtful weighing it may not be.

**No crystal grows without water.** It's proved that a diary that mixes and adds no water is never
called "This weight is possible", whatever levels it gives. It's also proved that alum that's mixed,
poured or redissolved into a dry jar raises a question, unless water is found to go in that day. A
broken piece doesn't. Finding that water is only tested, and nothing proves that it came before the
crystal. So dry powder can pass as a crystal, if its jar gets water later that day.

**The growth chart has room for the crystal.** It's proved that the weight that its axis has to
reach is at least every weighing that's at most twice its own limit. If any weighing is within its
limit, that weight is also no more than twice the heaviest of those, counting what's left at a
break. Working out each limit, rounding the axis up, the lines and the legend are only tested.

**Where the proofs stop.** What a jar "could release" is all that its water wouldn't hold, when it's
as cool and as dry as it can have been now or that morning. So a jar that's still hot counts as
cooled, and powder that never dissolved counts too.

The proofs take a jar's water, volume and temperature as the check has them. Working those out from
the diary is only tested, as is converting units. The main tests of that are in honest.tests, where
a made-up pupil works at random at a bench with its own arithmetic, in a contest that allows any
pace. The pupil stands by any mix that's asked how warm it was, and that question is left out here:

- An honest diary passes with no question if a level is read before liquid leaves a jar that has
  stood, and a temperature is taken when warm and cool liquids meet. The ledger then has each place
  right to 0.05 g.
- One with no levels passes too, however often its liquid is poured on or spilled, if the amounts
  are given in percent.
- Once all that dried has been harvested, a further crystal is questioned, however the liquid was
  poured about. That allows 0.6 g for each harvest.
- A crystal that's fed and moved without being weighed passes, whatever then happens to its jars, if
  there are no levels and amounts are in percent.
- One that's also weighed and broken on the way passes if it takes all the solid of jars that dry as
  fast as allowed, and a level is read before each pour. It's questioned if it's 0.6 g more than
  that. This leaves out the measurements in millilitres that "Limits" names.
- Once its jar is emptied or rinsed, a crystal may read half a gram high, however often it's
  weighed, and no more.
- A crystal passes if it's weighed after its jar was drained and refilled that day.
- A final crystal that's 0.6 g more than its jar could give is questioned, if the jars dried as fast
  as allowed, or a level is read just before. So is one that's 0.7 g more, if the weighing, a level
  and a pour or a spill come in any order on one day.

**Also only tested:** that leaving Temperature blank never spares a mix a question that it would get
at every temperature in the table, how much water a mix is checked against, which mixes are asked
how warm they were, all the other doubts, that alum comes back through later pours, that the same
drying doesn't grow crystals in two jars, that where crust went never changes its own question, that
washing out a drained jar bears on later entries just as a spill does, how much of a jar's solid was
its own before a top-up, the weight of a blank Piece, giving an old answer its words, which guesses
are offered, which final crystal is entered, the percentages, the rest of the charts, the wording,
saving and undo.

**Checked as the page runs:** a saved diary is refused if its ids repeat, a number can't be read,
crust that was kept has no weight, or its contest's figures are out of range.

## When an entry is questioned

A mix is questioned if its powder is more than twice what the water would dissolve, even if a box is
blank.

- If Water is blank, the check counts the water that's already in the jar, and any that's mixed,
  added or poured into it later the same day. Water that's poured out and back counts once. If
  there's no water at all, the question says so, and asks how much was used.
- If Temperature is blank, the check uses the table's hottest row, for this question only.
- A redissolved crystal is checked as if it were powder, with both boxes blank.

A mix whose Temperature is blank is asked how warm it was, if its jar is poured into another later
that day without the solids, the diary gives that jar no temperature that day before the pour, and
the check has over half a gram of that jar's alum undissolved just then. The question gives the
temperature that was assumed at the pour. It's the mix's last, offers no guess and takes none from
the others, and neither it nor its answer moves any alum.

A level is questioned if it's less than half of the water that the jar would still hold, had it
dried as fast as the contest allows. Exactly half isn't questioned. The question says roughly how
much was expected, and asks whether a spill or a pour is missing. The level is still followed as
written, so a later one that's right may be questioned too, until the low one is changed. While the
low one's question is open, that jar's later levels are offered no guess.

A weighing is questioned if it gains more than Fastest growth allows since that crystal's last
weighing on an earlier day, as it's written. Exactly the limit passes, with no half gram added. A
crystal that has no such weighing, or was redissolved since, counts from nothing on the day before
the diary's first mix. This is an entry's last question, and it moves no alum. Crust has no such
limit. The figure can be from 0.1 to 1,000 g a day, and is 5 in diaries saved before there was one.

An entry gets one question at a time about its numbers, the most basic first, and the next once
that's answered. Of several numbers that are far out of range, only the first is named. A guess is
offered only if it would leave no question about them.

## Moving and breaking a crystal

**Move a crystal** has no weight, and moves no alum. From and To differ, and each is a jar or "Out
of the liquid". The crystal may be a new seed. The forms offer the place where the diary last had
it.

- Its next weighing may draw on each jar that it has left since its last, for what that jar could
  have released by then, whatever has happened to the jar since. The earliest jar gives first, and
  the rest comes from the jar that the weighing names.
- Once a crystal is weighed or broken, its moves for the rest of that day give it nothing from the
  jars that it leaves.
- Crust or another crystal that's taken from the same liquid meanwhile comes off that, gram for
  gram, unless later drying or feeding explains it.
- A crystal that's out stays out until it's moved back or redissolved. Its weighings name the jar
  that it last left.
- Fastest growth counts only the nights that weren't spent out, but always allows one day. A move
  from "Out of the liquid" says that the crystal has been out since the diary last had it in a jar,
  or all along if it's new.
- A move, a weighing or a break that disagrees with where the previous move left the crystal is
  asked whether a move is missing, before anything is asked about its numbers. It's followed as
  written: since that move, the crystal has been in the named place. Once it's weighed, a crystal
  that isn't out may next name any jar. After a Final crystal, it may come from "Out of the liquid"
  too.

**Break a crystal** gives what's left, perhaps the piece, and whether the piece went to the
leftovers, was lost or went into the jar.

- The two weights together are checked as one weighing. A blank Piece is the crystal's traced weight
  less what's left, or nothing. If there's too little alum for both, what's left is traced first.
- Later weighings are compared with what's left. For the rest of that day, the piece comes off the
  pace's limit.
- The judges' note gives the alum that's traced to all the pieces, from any crystal.

A crystal that has been moved or broken has one half gram for the scales in all. What it needed in a
jar that it has left, or for a piece, isn't given again.

## Taking out crust

**Take out crust** says where it went: to the leftovers, back in the bag, or thrown away, which is a
loss. In diaries saved before there was a choice, it went to the leftovers.

- Weighed crust gets the same questions and guesses wherever it went, and comes off what a crystal
  could have gained in the same way. No later weighing brings any of it back from the losses.
- Crust in the bag can be mixed or lost like the rest, but is never new powder. The powder used is
  the most that has been out of the bag at once, and the judges' note says how much crust went back
  in all. The powder mixed, which no crystal may outweigh, doesn't go down either, and the next mix
  from the bag counts as that crust first.
- Weight may be blank only if the crust was thrown away, and then the jar was washed out. If the
  diary has no liquid in that jar, this counts as a spill of 100% with its solids, and isn't asked
  about missing liquid. If it has any, the entry is asked whether a pour or a spill is missing.
- Once a drained jar is washed out, or all of any jar is poured or spilled with its solids, a
  crystal or crust that's weighed from it gets only alum that went in afterward. A crystal that was
  moved out beforehand still draws on it, so the form says to weigh or move a crystal first.

## What the brief left open

- The yield is the crystal's share of the powder issued. The judges' note also gives its share of
  the powder used. Both count only the alum that the diary can bring to the crystal.
- The growth chart reaches every weighing that's at most twice its own limit, and one that's off the
  chart gets an arrow. The limit is drawn, and named in the legend, only if the main crystal was
  weighed on two days and some of that line is on the chart.
- A doubtful entry is followed as written, as far as there's alum for it. So one slip can raise
  later questions too.
- Growth gets the benefit of the doubt. A jar may have dried by 5 ml a day unless its level was
  measured, and half a gram is allowed for rough scales. A jar is at 20 °C until its temperature is
  taken, and one that's heated, or over 45 °C, has cooled by the next day. Beyond the table, its
  nearest row is used.
- A weighing may be half a gram over all the alum that can reach it, but not over the powder mixed
  by then. It's the same half gram, so a jar whose water must hold some alum still gets a question.
  No alum moves for it, and the judges' note says how much was put down to the scales.
- Pouring leaves solid alum behind unless the pupil says otherwise. If a later weighing shows that
  more had grown before a pour or a spill, the estimate of what left the jar is lowered, by no more
  than drying could explain. The alum comes back from wherever the liquid has got to, nearest first,
  unless it has since been counted as crystal or crust. Other alum can't stand in for that.
- An empty jar takes on the temperature of the liquid that's poured into it.
- A crystal may have grown before that day's top-up, refill or warming, but only from alum that was
  in its jar that morning, even if that has been poured out and back. Solid that drying left in
  another jar's liquid counts only as far as all the water, top-ups included, would release it. What
  the top-up or warming would dissolve goes with any pour that follows it, so the weighing or the
  move has to come before that pour.
- A level counts from the start of the day that it's read, even if it comes after the weighing, or
  after most of the liquid was poured into the jar that's measured. It doesn't reach back if it's
  questioned, or past a pour or a spill in millilitres, or a spill of more than half.
- Unless it's been moved, a crystal's growth since its last weighing comes from the one jar that the
  weighing names. Seeds have to be grown from the issued powder.
- The latest final crystal is the one entered, unless it's then weighed again, broken, moved into a
  jar or redissolved.
- Changing anything in an entry but its note takes back the answers to its questions.
- An answer belongs to the finding that the pupil was shown. While that reads differently, the
  question is open, and offers the last reason to keep. Each finding keeps its own answer, which
  stands whenever those words come back. An answer in an older diary stands, and belongs from then
  on to the finding that it's first shown with.
- If another tab changes an entry while its form is open, Save adds a new entry, and Delete does
  nothing. The page says so. The contest's figures are simply those that were saved last.
- A diary can have 26 jars and 26 crystals.

## Limits

REVIEWS.md has example diaries for most of these.

- **An amount in millilitres is an estimate.** If a jar has dried and its level wasn't read, the
  check can't tell what share of it a pour or a spill in millilitres was. So an honest crystal can
  be questioned, or not accounted for. Giving the amount in percent, or a level first, avoids that.
  It may not drain a jar either, so use 100% before washing one out.
- **So is a level or an amount in millilitres from a jar that an unweighed crystal has left,** once
  that jar is warmed or topped up. The check can't tell how much of the liquid is alum, so it may be
  out by a small part of what the crystal took. Weighing the crystal first avoids that.
- **Small excesses may add up,** since each entry gets its own allowance. Levels of 270, 135 and
  68 ml pass, the day after 60 g went into 500 ml, and so do four mixes of 24 g into the same 100 ml
  at 20 °C. Any number of half-gram scrapes can come from a weak solution. And a crystal that had
  half a gram over the table from its jar may still read half a gram high once that jar is emptied,
  unless it has been moved or broken.
- **A level doesn't count against earlier days.** A crystal that needs its jar to have dried by half
  passes, though the next day's level shows that it hadn't.
- **A poured amount isn't a level.** After "Poured 213 ml", the check still allows that the jar had
  dried.
- **A mix's Temperature is the whole jar's, once stirred,** as the form says. If a pupil writes the
  temperature of a splash of cold water, the check takes the whole jar to be that cold.
- **A crystal that's new or redissolved counts from the first mix,** so late in a diary its first
  weighing may be large without a question about its pace.
- **The earliest jar gives first.** The check can't tell where a moved crystal really grew. If it
  was mostly in a later jar, crust or another crystal that's taken from the earlier one after the
  weighing can be questioned, or not accounted for. Weighing the crystal on the day that it's moved
  avoids that.
- **A move on a later day than the weighing draws on all that the jar could release.** A crystal
  that weighs 2 g on day 19, and is moved into plain water on day 20, can pass at 23 g on day 25.
- **Redissolving moves only the traced weight.** What a crystal has gained since its last weighing
  stays with the jars that it grew in, so weigh it first.
- **A piece that goes into a jar counts as that jar's alum,** even if the jar is dry. So a crystal
  that hangs there may take it up, at the contest's pace.
- **Washing out a jar that still has liquid moves nothing,** even once its question is answered. The
  check can't tell how much crust went, so the jar keeps all its alum, and a crystal may still draw
  on it. Writing the pour or the spill first, or weighing the crust, avoids that.
- **Whether a level reaches back is judged as if that day's weighed crust went to the leftovers,**
  or else where it went could change its own question. So if crust goes back in an empty bag and is
  mixed again that day, a true level that follows may not count against the day's earlier entries.
- **Only emptying all of a jar ends its claim on earlier pours.** After 99% is tipped out with its
  solids, a crystal may still get back all that drying could have left there.
- **Dry alum can pass as a crystal,** if it's weighed between a mix with Water blank and that day's
  water. A blank Temperature also excuses a paste, such as 100 g in 30 ml, and a night in a dry jar
  counts toward a moved crystal's pace.
- **A temperature that's taken as a hot mix cools lasts,** unless it's over 45 °C or "I heated the
  jar" is ticked. So the jar may seem too warm to grow anything.
- **A level is of the liquid alone.** Solid under it raises the mark, so a true reading can be
  questioned. A jar that has dried up can't be recorded without a question.
- **After a kept, doubtful weighing, a moved crystal's limit can follow whatever weight is
  written.** Its guess may then be what's already there, and leave the question open.
- **After a pour, the chart's limit can be too low,** as little as half a gram above the crystal.
- **A limit is rounded when it's shown,** so 16.48 g can be told "16.48 g at most". A near miss can
  also get a guess that's a thousand times smaller.
- **Each pour rounds to the milligram,** so after several a limit can be a milligram high.
- **A date in the future isn't questioned,** and the sheet gives only day numbers.
- **On a wide screen, the sheet's table cuts off amounts of 1,000 g or more.** They print in full.
- The check can't tell whether a diary is true.

## The code

site/src/rules has the rules, with no vars or views. Read ledger.stet, bench.stet, doubt.stet and
review.stet first. estimates.stet has how alum comes back after a pour, and how it reaches a moved
crystal. site/src/desk.stet has the saved state, and site/src/views draws it.

The page uses Stet's look, icons, tabs, dialog, menus, toasts, tooltips, uploads, extra/data_table,
extra/sortable and extra/undo. The charts and the shelf are drawn by hand, since this copy of Stet
has no part for charts.
