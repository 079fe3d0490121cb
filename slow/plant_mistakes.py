#!/usr/bin/env python3
"""Plants each mistake in a copy of the project, and fails unless its check catches it.

Run it from the project's top. It takes some minutes, so the gate leaves it out.
"""
import shutil
import subprocess
import sys
import tempfile
from pathlib import Path

PROVE = "prove"

# Each has its name, the check that should catch it, its file, the right code and the wrong code.
MISTAKES = [
    # The page's forms, shelf and sheet.
    ("the yield is of 100 g, whatever was issued", "views/contest_screen.tests",
     "views/sheet.stet",
     "outcome.accounted, desk.contest.issued)", "outcome.accounted, 100_000)"),
    ("a new diary forgets the contest", "views/contest_screen.tests", "views/file_menu.stet",
     "Notebook { ..Notebook.blank(), contest: desk.contest }", "Notebook.blank()"),
    ("a spill's solids stay behind", "views/diary_screen.tests", "rules/bench/events.stet",
     "spill.portion), spill.with_solids)", "spill.portion), false)"),
    ("the box for solids does nothing", "views/diary_screen.tests", "views/editor_fields.stet",
     "edit @draft.with_solids", "edit @draft.was_heated"),
    ("the box for heating does nothing", "views/diary_screen.tests", "views/editor_fields.stet",
     "edit @draft.was_heated", "edit @draft.with_solids"),
    ("the final crystal stays in its jar", "views/diary_screen.tests", "rules/whereabouts.stet",
     "{ :entered } else { :weighed }", "{ :weighed } else { :weighed }"),

    # Where the alum goes.
    ("losses are shown as leftovers", PROVE, "rules/ledger.stet",
     ":lost => totals.lost += amount", ":lost => totals.leftovers += amount"),
    ("leftovers are mixed from the losses", PROVE, "rules/event.stet",
     ":leftovers => :leftovers\n  }", ":leftovers => :lost\n  }"),
    ("scraped crust is lost", PROVE, "rules/bench/events.stet",
     "scraping.destination.place(), crust)", ":lost, crust)"),
    ("a pour always takes the crust", PROVE, "rules/bench/events.stet",
     "taken_from(if with_solids { @alum_in(from) } else { @dissolved_in(from) })",
     "taken_from(@alum_in(from))"),

    # Alum that comes back after a pour or a spill.
    ("the same alum is taken back twice", PROVE, "rules/estimates.stet",
     "home.leeway.after(amount)", "home.leeway"),
    ("all that's poured can be taken back", PROVE, "rules/bench/coming_back.stet",
     "@contest.capacity(jar.least_water, jar.temperature())", "0"),
    ("alum can't come back through a second pour", "rules/honest.tests",
     "rules/bench/coming_back.stet",
     "min(least, driest), jar", "min(@alum_in(from), driest), jar"),
    ("alum that's been harvested can come back", "rules/honest.tests",
     "rules/bench/coming_back.stet",
     "confirm(jar, max(0, unsure - taken))",
     "confirm(jar, max(0 * unsure, @alum_in(jar) - taken))"),
    ("alum that's poured into water can't come back", "rules/honest.tests",
     "rules/bench/events.stet",
     "filled.add_alum(alum - goes.less)",
     "@estimates.confirm(label, 0)\n    filled.add_alum(alum)"),

    # What a jar could release: its drying, its levels and its morning.
    ("today's alum grew this morning", "rules/honest.tests", "rules/jar.stet",
     "morning.added_alum += alum", "morning.added_alum += 0"),
    ("a level doesn't count on its own day", "rules/honest.tests", "rules/jar.stet",
     "max(morning.least_water, @water - morning.added_water)", "morning.least_water"),
    ("jars dry for a day too many", "rules/honest.tests", "rules/review.stet",
     "bench.stand(gap)", "bench.stand(if gap > 0 { gap + 1 } else { 0 })"),
    ("a level doesn't follow a pour", "rules/honest.tests", "rules/levels.stet",
     "trail.after(it.from, it.to, it.portion)", "trail.after(it.from, none, it.portion)"),
    ("a drained jar forgets its morning", "rules/honest.tests", "rules/jar.stet",
     "Jar { ..poured, morning: @morning }", "poured"),
    ("another jar's drying survives a top-up", "rules/pours.tests", "rules/bench/events.stet",
     "and goes != Leeway {} {", "and goes == Leeway {} {"),

    # The half gram.
    ("growth gets twice the half gram", PROVE, "rules/bench/limits.stet",
     "min(most, @heaviest_possible", "min(most + half_gram, @heaviest_possible"),
    ("rough scales can outweigh the powder", PROVE, "rules/outcome.stet",
     "over <= half_gram and weight.amount() <= mixed", "over <= half_gram and mixed >= 0"),
    ("weighing again adds up the half gram", "rules/half_gram.tests", "rules/half_gram.stet",
     "min(believed_weight, max(@exact_weight, from + could_release))", "believed_weight"),
    ("each move brings another half gram", "rules/moves.tests", "rules/bench/crystal_events.stet",
     "  @crystals[move.crystal].allowance.note_move()\n", ""),

    # The pace.
    ("the pace gets half a gram", PROVE, "rules/doubt.stet",
     "weight > most { :too_fast", "weight > most + half_gram { :too_fast"),
    ("the pace counts from a weighing that day", "rules/pace.tests", "rules/pace.stet",
     "day_of(entry) < day_of(entries[at])", "day_of(entry) <= day_of(entries[at])"),
    ("nights out count toward the pace", "rules/pace.tests", "rules/pace.stet",
     "nights += day - spell_began", "nights += 0"),

    # Questions and their answers.
    ("a dry jar's level is believed", PROVE, "rules/doubt.stet",
     "if check_liquid(bench, level.jar, level.liquid) is some(doubt) {",
     "if bench.liquid_in(level.jar) > 0 and check_liquid(bench, level.jar, level.liquid) is some(doubt) {"),
    ("a crystal redissolves in no water", PROVE, "rules/doubt.stet",
     ":redissolve(it) if bench.crystals.has(it.crystal) =>",
     ":redissolve(it) if not bench.crystals.has(it.crystal) =>"),
    ("a temperature before the mix doesn't count", "rules/filtering.tests", "rules/warmth.stet",
     "events_on(date, entries[..at])", "events_on(date, entries[at..at])"),
    ("an answer hides the next doubt", PROVE, "rules/review.stet",
     "if asked.answer is none and doubt.holds_back_the_rest() {",
     "if (asked.answer is none or doubt.is_about_numbers()) and doubt.holds_back_the_rest() {"),
    ("an answer stands whatever the finding", PROVE, "rules/review.stet",
     "given.is_about(doubt.topic(), words)", "given.topic == doubt.topic()"),
    ("one answer settles every entry", PROVE, "rules/diary.stet",
     "if entry.id != id { continue }\n    entry.answers.retain", "entry.answers.retain"),

    # Moves and breaks.
    ("a move promises all of a jar's alum", PROVE, "rules/bench/crystal_events.stet",
     "most = best.could_release(jar)", "most = best.alum_in(jar)"),
    ("a promise can be collected twice", PROVE, "rules/estimates.stet",
     "most: promise.most - amount,", "most: promise.most,"),
    ("crust doesn't come off a promise", "rules/moves.tests", "rules/bench/coming_back.stet",
     "max(promised, solid)", "min(promised + taken, @alum_in(jar))"),
    ("an unused promise passes for drying", "rules/moves.tests", "rules/estimates.stet",
     "  @narrow()\n", "  if @promises.size < 0 { @narrow() }\n"),
    ("a crystal grows while it's out", PROVE, "rules/bench/limits.stet",
     "most = if @is_out_of(crystal, jar) {\n    ungrown",
     "most = if @is_out_of(crystal, jar) {\n    max(grown, ungrown)"),
    ("a missing move isn't asked about", PROVE, "rules/doubt.stet",
     "  if check_place(bench, event) is some(doubt) { doubts.push(doubt) }\n", ""),
    ("a lost piece goes to the leftovers", PROVE, "rules/bench/crystal_events.stet",
     "@ledger.move(:crystal(crystal), :lost, traced)",
     "@ledger.move(:crystal(crystal), :leftovers, traced)"),
    ("a crystal that's just been weighed is promised more", PROVE,
     "rules/bench/crystal_events.stet",
     "if not @is_weighed_today(move.crystal) {", "if @broken_off_today(:move(move)) == 0 {"),
    ("a weighing bars the next day's move too", "rules/moves.tests", "rules/crystal.stet",
     "  @is_weighed_today = false\n", ""),

    # Where crust went.
    ("crust that's thrown away is kept", PROVE, "rules/event.stet",
     ":lost => :lost", ":lost => :leftovers"),
    ("crust from the bag is new powder", PROVE, "rules/bag.stet",
     "@new_powder_mixed += taken - reused", "@new_powder_mixed += taken"),
    ("where crust went reaches back through a level", "rules/crust.tests", "rules/levels.stet",
     "destination: :leftovers }", "destination: it.destination }"),
    ("the form forgets where crust went", "views/crust.tests", "rules/draft.stet",
     "    :scrape(scraping) => draft.destination = scraping.destination\n", ""),

    # Washing out or emptying a jar.
    ("washing out takes a jar's liquid too", PROVE, "rules/bench/events.stet",
     "} else if @liquid_in(scraping.jar) == 0 {", "} else {"),
    ("a little liquid is washed out unasked", PROVE, "rules/doubt.stet",
     "bench.liquid_in(jar) > 0 { :not_drained", "bench.liquid_in(jar) > 1000 { :not_drained"),
    ("washed-out alum can come back", PROVE, "rules/bench/coming_back.stet",
     "if with_solids and share.is_whole() { 0 } else { leeway.more + left_behind }",
     "leeway.more + left_behind"),
    ("an emptied jar keeps its own solid", "rules/crust.tests", "rules/own_solid.stet",
     "@amount = min(@amount, 0)", "@amount = max(@amount, 0)"),

    # What the judges read: the yield, the note and the chart.
    ("the yield counts what was lost", PROVE, "rules/outcome.stet",
     "accounted = review.bench.ledger.at(:crystal(crystal))",
     "accounted = review.bench.ledger.at(:crystal(crystal)) + review.bench.ledger.at(:lost)"),
    ("the powder used falls when crust goes back", "report.tests", "report.stet",
     "review.most_out_of_bag()", "ledger.out_of_bag()"),
    ("the chart stops at twice the seed", PROVE, "rules/growth.stet",
     "max(tame, min(", "max(min(tame, 0), min("),

    # What the pupil wrote.
    ("a stale form overwrites another entry", PROVE, "rules/diary.stet",
     "if seen is some(entry) and @still_has(entry) {", "if seen is some(entry) {"),
    ("the page takes a guess by itself", PROVE, "views/timeline.stet",
     "pub view Timeline() {",
     """task correct_slips {
  step = desk.review.steps.first_where(it => it.open_questions() > 0) else return
  guess = step.questions[0].guesses.first() else return
  var writing = copy step.entry.writing
  writing.event = guess.event
  desk.write(copy step.entry, writing)
}

pub view Timeline() {"""),
    ("the page saves by a way of its own", PROVE, "desk.stet",
     "pub fn today() -> Date {", "pub fn today() -> Date {\n  @store.set(Notebook.blank())"),
    ("the contest's figures are replaced unasked", PROVE, "rules/notebook.stet",
     "@contest == Contest {} or", "replacement.contest == Contest {} or"),
    ("the diary is replaced after a no", PROVE, "views/file_menu.stet",
     "if not await dialog.confirm(", "if await dialog.confirm("),
]


def run_check(check, folder):
    words = ["prove"] if check == PROVE else ["test", f"site/src/{check}"]
    done = subprocess.run(["stet", *words], cwd=folder, capture_output=True, text=True)
    return done.returncode == 0, (done.stdout + done.stderr).splitlines()


def outcome(folder, check, file, right, wrong):
    path = Path(folder, "site/src", file)
    source = path.read_text()
    if source.count(right) != 1:
        return "OUT OF DATE"

    path.write_text(source.replace(right, wrong))
    has_passed, lines = run_check(check, folder)
    path.write_text(source)

    # The compiler itself checks `claim never uses`. Any other error means that nothing was tried.
    if any(": error: " in line and "other-route" not in line for line in lines):
        return "DOESN'T COMPILE"
    return "MISSED" if has_passed else "caught"


def main():
    with tempfile.TemporaryDirectory() as folder:
        for name in subprocess.check_output(["git", "ls-files"], text=True).splitlines():
            Path(folder, name).parent.mkdir(parents=True, exist_ok=True)
            shutil.copy(name, Path(folder, name))

        for check in sorted({mistake[1] for mistake in MISTAKES}):
            if not run_check(check, folder)[0]:
                sys.exit(f"{check} fails with no mistake planted")

        outcomes = []
        for name, *mistake in MISTAKES:
            outcomes.append(outcome(folder, *mistake))
            print(f"{outcomes[-1]}: {name}", flush=True)

    sys.exit(0 if set(outcomes) == {"caught"} else 1)


main()
