# Basketball Minutes Planner

This page helps a college coach plan who is on the floor in each minute of a game. You draw each
player's minutes on a chart, and it shows which lineups lack a role and who goes too long without
rest. If you lose a player, it redraws the rest of the game and makes a substitution card for the
bench.

It runs in the browser with no server, and saves your game there. It's written in Stet, whose pages
are experimental, and it has only been tried in Chromium.

    stet run --watch    # serves the page at http://127.0.0.1:8080
    stet test           # runs the tests, some of them in Chromium
    stet prove          # proves the claims

## A first game

The page opens on an example. If you've changed it, choose **⋯ → Load the example** to get it back.

The chart has a row for each player. Each bar is a **stint,** which is a stretch that she plays, and
the gaps between her stints are her **rests.** A stretch with fewer than five on the floor is a
**hole,** and is shown in red. The **playhead** is the minute that you're looking at. Click the
clock above the rows to move it, and the court shows who fills which role then.

1. **Mend a flaw by hand.** "Needs attention" lists two flaws. The lineup at Q2 6:00–3:00 needs a
   shooter, and Cole goes 11 minutes without rest. Click Dani Brooks's stint at Q2 6:00–3:00. A menu
   says who could take over and at what cost: Whitaker would go too long without rest, but Lind
   fits. Choose Sam Lind, and the first flaw is gone.
2. **Mark a player out.** Suppose that Reyes is hurt with five minutes left. Click **Mark out,**
   choose Reyes, set "Out from" to Q4 5:00, and click **Mark out and replan.**
3. **Read the card** that opens. You can print it, and **Copy** gives this text:

       Harbor State vs. Northfield · Maya Reyes is out from Q4 5:00
       Q4 5:00: #1 Nair for #3 Reyes (1 14 24 32 35)
       Q4 4:00: #50 Okafor for #35 Haddad, #11 Whitaker for #24 Cole (1 11 14 32 50)

   Each line has the time, who goes in for whom, and the jerseys that are then on the floor. On the
   screen, Nair's and Whitaker's substitutions are boxed, because they're new.

Click **Done.** The replan has rested Cole too, so nothing needs attention. The "Played until" flag
above the clock has moved to Q4 5:00. That flag is the **mark,** and the shaded minutes before it
count as played.

To plan your own game, choose **⋯ → New team** and add your players. Then draw their stints, or let
**Replan** draft the whole game.

## The rules

A rule that begins with **Proved** holds for every input. The others are only tested.
[How far the proofs and tests go](#how-far-the-proofs-and-tests-go) says what that leaves out.

### The game and the team

- A game has 40 whole minutes, counted from the opening **tip,** and no overtime. **Setup** chooses
  halves or quarters, and the roles that every lineup needs.
- A team has up to 15 players. Click a name to set that player's roles, her minute limit and her
  **longest run,** which is the most that she should play without a rest.
- **Proved:** No plan has more than five on the floor, a player who plays after she's out, or two
  players with one jersey. That goes for a plan from a file too.
- Where there's little room, a player goes by her surname, with her jersey before it if a teammate
  has the same one. A final Jr, Sr, II, III or IV is dropped, in any case and with or without a
  period or a comma, unless it's the whole name. The surname is then whatever comes before a comma,
  or else the last word. So write "Van Lith, Hailey", since "Hailey Van Lith" would be called
  "Lith".

### Lineups, totals and flaws

- **Proved:** The holes that are listed cover just the minutes with fewer than five, and say how
  many are missing.
- **Proved:** Nobody is given two roles in a lineup, or one that she doesn't know. No other way of
  matching players to roles would fill more of them, and the rest are reported missing.
- If a player could fill either of two missing roles, she takes her main one, which is the first
  that was ticked. The other is reported with the reason.
- **Proved:** Each minute is listed once, under the lineup that plays it, and no lineup is listed
  twice. The lineup check under the chart has each minute's own lineup too.
- **Proved:** The total for a player or a pair counts just the minutes that they play, even if one
  of them has since been marked out.
- **Proved:** A player is overdue for rest in just the minutes that she plays beyond her longest
  run. Halftime ends a run, and so does one minute on the bench. The break between quarters doesn't.
- **Proved:** Each flaw has an alert, and no alert is false. A flaw is a hole, a missing role, a
  player who is over her limit or overdue for rest, or a lock that's broken from the mark on. A
  minute with a hole has no alert for its missing roles.
- "Needs attention" grows to show about seven alerts, or more if the chart is taller, and then
  scrolls.
- In high-contrast mode, rests look like stints, and overdue rest has no stripes.

### Editing by hand

A hand edit may break a limit, a longest run or a lock, and the page then flags it.

**Drag the edge of a stint** to move a substitution, or **drag its middle** to slide all of it.
Escape abandons a drag.

- **Proved:** Moving a substitution puts both players' edges at the new time, and changes nobody
  else's minutes. It only stops short where it can't go on. Only an edge with no substitute can open
  a hole, and such edges are only at the start or the end of the game, or where the number on the
  floor changes.
- When several players change at once, those with the most roles in common are paired, and having
  the same main role counts as one more. Your own pairings aren't remembered, so the card or a later
  drag may not use them.
- **Proved:** A stint that slides keeps its length, and changes only its player and the substitutes
  at its ends. A minute that had five still has five, because each slide is checked for that and cut
  short.
- A stint slides as far as it can, so a starter's usually stays put, while one with no substitute
  can slide where the floor is short already. If it can't slide, the page says why, unless it has
  only gone as far as this drag's substitutes allow.

**The left and right arrow keys** move the edge or stint that has the focus.

- Presses in a row add up to one drag, and stop where that drag would. A press that can't move isn't
  counted, so the next one back moves at once. Leaving the edge or stint starts a new drag, and so
  does Undo.
- **Proved:** Presses in a row change only that player and the substitutes that she had before the
  first press.

**Click a stint** to hand it over, **click a hole** to fill it, or **click or drag in a rest** to
add a stint. A click in a rest proposes up to three minutes from there, and Enter does that from the
playhead. Each of these opens a menu.

- The menu says what each choice would cost, including any lock that it breaks, even in the played
  part. It names a missing role only once, even if two of them would be missing.
- **Proved:** A choice changes just its two players, in just the minutes where they can swap.
- The focus then goes to the stint that has taken the first minute, or to the hole if nobody has.

### The mark

The page has no running clock, and only knows what has been played from the mark. So minutes that
were played since the mark last moved can be redrawn, unless you move it or start the replan later.

- The mark can stand at any minute from the tip to the last, Q4 1:00. Drag the flag either way, or
  click its lane. The arrow keys, Home and End move it too, and Page Up and Page Down go by a
  period. Moving it changes nothing else.
- Besides that, only "Redraw the plan" and Mark out move it. They put it at the minute that they
  start from, even if they find nothing better.
- **Proved:** A stint or a hole that runs across the mark is offered to the menu from the mark on. A
  span counts as a correction just when it has a played minute.
- The menu's costs and locks go by the span that's offered, and it warns you if that corrects the
  record, as for a stint that's over or a new one that starts before the mark. Drags and the arrow
  keys change played minutes with no warning.

### Locks

A **lock** tells a replan that a player must **Play,** or must **Sit,** for a span of minutes. The
**Locks** form sets or clears a span for several players in one step, and the menus of stints and
rests open it too.

- A player has one lock at most in any minute, so a new lock replaces the old where they overlap.
  Locks can be set in the played part, and they follow their player through changes to the team.
- **Proved:** No minute has a sixth Play lock, and nobody has a lock after she's out.
- The form refuses just those two things, so clearing is never refused. It names the first such
  minute, and changes nothing for anyone.
- **Proved:** Setting or clearing locks changes just the chosen players' locks in that span, and
  nobody's minutes. No edge, slide or choice in the menu moves a lock.
- **Proved:** From a replan's minute on, nobody plays in a Sit lock, and everyone plays the Play
  locks that her limit leaves room for. If it hasn't room for them all, she keeps the latest.
- So a lock comes before rest, roles and a full five, and a limit comes before a lock. A player who
  has too few minutes for her Play locks spends none outside them.
- The chart shows locks in a lane under each player's stints. Play is solid, and Sit is hollow and
  dashed. The minutes that are listed as broken are striped, and have a cross in place of the
  padlock.

### Every replan

There are three ways to replan: "Redraw the plan" and "Repeat the first half", which are both under
**Replan,** and **Mark out.** Each opens the card if it changes the plan, and one Undo takes back
all that it did.

- **Proved:** A replan changes nothing before its own minute or before the mark, nor anyone's roles
  or limits.
- **Proved:** It never exceeds a minute limit, even if that leaves a hole. A player who has passed
  hers already plays no more.
- **Proved:** It only leaves a place open if nobody on the bench is free. A player is **free**
  unless she's out, is locked to sit, or has used up her limit, in earlier minutes or in later ones.
- It leaves no more open places than any plan must that keeps the locks.
- Whatever it leaves wrong is listed under "Needs attention".

### Redrawing the plan and marking a player out

- Both forms open at the mark or the playhead, whichever is later, and offer nothing before the
  mark.
- They search for a plan that spends minutes where roles need them, rests players and changes
  little. The search has a fixed seed and may miss the best plan, so a second replan can mend what
  the first missed.
- **Proved:** From their minute on, a lineup only lacks a role if no free player could help fill it,
  or if everyone on the floor is locked to play or needed for another role.
- A role comes before rest. The only ball handler stays on for a whole half if her limit allows.
- **Proved:** Mark out takes the player out and drops her locks from that minute on. With a "Back
  at" minute, as for foul trouble, she isn't out but gets a Sit lock until then. Neither form
  changes any other absence or lock.
- An earlier "Back at" doesn't shorten a Sit lock that she already has. The field reads "Not in this
  game" whenever "Out from" has been moved to it or past it.
- The replan that sits her down tries to keep her later minutes as they were, and not to give back
  those that she lost. They change to keep a lock or mend a flaw. With a short bench they may also
  change, or grow, where another plan would have left them alone. A later replan treats her like
  anyone else.
- "Bring back", in the Mark out form, lets a player who was out be given minutes again. It gives her
  none, and doesn't restore her locks.

### Repeating the first half

A repeat gives each minute of the second half the five who played 20 minutes earlier. It starts at
halftime or the mark, whichever is later. It goes by the mark alone, even if the playhead or "Replan
from" is later, and it doesn't move the playhead.

- **Proved:** If the whole pattern fits everyone's limits, locks and absences, a repeat follows it
  exactly.
- **Proved:** It never changes the first half, a lock or an absence, and a second repeat gives the
  same plan.
- **Proved:** It's refused just when the first half has a hole.
- The form names the first minute of that hole. If there's nothing to change, the page says so and
  adds no step to Undo.
- It copies stints as they are, so a missing role, a long run or a first-half spell of foul trouble
  comes back. Later edits to one half don't carry over to the other.
- Where the pattern clashes with a limit, a lock or an absence, the pattern gives way, and the card
  names the first minute that differs. A player's minutes go to her Play locks first, then to her
  own stints from the earliest on, and only then to standing in for someone else.
- An open place goes to whoever on the bench fills the most roles, and then to someone who isn't due
  for a rest. A Play lock displaces the player who's needed least, by the same measure. Other
  minutes only move to close a hole.
- Stand-ins are chosen a minute at a time, and closing a hole ignores roles and rest. So a repeat
  can leave a role missing, or a run too long, that someone on the bench could have mended. It can
  also bunch its holes.

### The card

- **Sub card** opens the card at the playhead, and a redraw or Mark out opens it at its own minute.
  After a repeat, it starts at the playhead or where the repeat did, whichever is earlier. Its count
  of the problems in "the rest of the game" starts there too, and so may include played ones.
- **Proved:** It has a line, in order, for every minute from its start at which the players change.
  Each line gives who is then on the floor. After the tip, it names just those who leave or enter,
  once each.
- It lists the floor by jersey number, and boxes each substitution that the latest replan brought
  in. The chart underlines the minutes that it added.
- Its heading names who is out, and who has a Sit lock at the mark or the playhead, whichever is
  later. It goes by the whole of that lock, however it was set, and says when she may return or that
  she sits for the rest of the game. A lock that's kept until she's out isn't named.
- **Proved:** From the minute that it counts from, the heading never has a player sit out a minute
  that the plan gives her. Her Sit lock is called broken just if she plays before it ends, and at
  the first such minute.

### Saving, Undo and other tabs

- The browser keeps one game, with its mark and its locks, and that outlasts a crash. **⋯ → Save or
  open a file** downloads it, or opens another in its place, in every tab.
- **Proved:** No plan that the page can make is refused as breaking the rules. Once its text has
  been read, a game opens with the plan and the mark that were saved. With no mark saved, it gets
  the last time that someone went out, or else the tip.
- A game that was saved without locks opens with none. A file is refused without asking if it can't
  be read, if its mark is at no minute of the game, or if it has locks that the form would refuse.
- **Proved:** A file's game, a new one or the example only replaces yours after you answer yes to a
  question.
- A new game or a new team starts with the mark and the playhead at the tip. "New game, same team"
  keeps the Play locks that are there, so not one that Mark out has dropped, and it drops the Sit
  locks.
- **Ctrl+Z** undoes the last 200 changes, until the page is reloaded. Each press of a key that moves
  something is one change, and older ones are forgotten without notice.
- All tabs share the game. A change in one clears Undo and closes any dialog in the others, along
  with whatever was typed in it. Only "Replace this game?" stays open, and a yes then replaces
  nothing.
- A tab hears of another's change a moment late. In that moment, a choice in the menu, a lock or a
  replan is refused with a notice, and the mark moves in the newer game. Any other edit is saved
  over the other tab's change.

## How far the proofs and tests go

The proofs are about the code in site/src/rules, whenever it gives an answer. They don't say that
the search for a plan comes to an end. Three things about the page are proved too, and those rest on
Stet's experimental model of pages:

- Any plan that a replan hands on to be saved keeps the proved rules for the open game.
- The mark that goes with it is the replan's minute, or after a repeat, the one that was there.
- The function that replaces the game is only called after a yes.

**That a replan takes effect is only tested.** The proofs would let "Redraw the plan" or a repeat
keep the old plan, with any broken limit or lock in it, and say that there was nothing to change.

**All else that the page draws or does is only tested.** That includes each clock time and all of
its words, that it passes the right player, minute and span to the rules, and that it saves their
answers and reads back the latest game. The order of the alerts, where each starts and ends, and
each lineup's total are only tested too.

The page's tests read back the example and a second, ragged game, and try the menu and the arrow
keys on generated games. Slides, the menu's costs, the alerts, the lineups' totals and a replan's
open places are compared with plain models on generated plans. That a player in foul trouble keeps
her later minutes is tested only on the example's full team. Where a rule above admits a
shortcoming, such as the look in high-contrast mode, that may have been seen by hand and have no
test.

Adding or editing a player is checked at run time for a full team or a jersey that's taken. The page
refuses both before that.

## The code

All of it is in site/src.

| Where | What's there |
|-|-|
| rules/ | These are the rules and their claims, with no vars or views. |
| rules/replan_rules.stet | This says what a replan has to keep. search.stet and repeat.stet propose plans, following.stet holds a proposal to the rules, and replan.stet fills the roles that the search missed. |
| session.stet | This holds the open game, Undo and a drag's preview. replanning.stet replans that game, and other_tabs.stet says which edits check for another tab's change. |
| chart/ | This draws the chart. drags.stet, arrow_keys.stet and chooser.stet, which is the menu, edit it, and played.stet has the mark's flag. |
| dialogs/, reports/ | These have the forms and the card, and the tables under the chart. |
| testing/ | These are the helpers for the page's tests: games.tests opens and stores games, acting.tests acts on the page, reading.tests reads it, and controls.tests lists the chart's buttons. |

The tests of x.stet are beside it in x.tests, and a large topic has its own file, such as
chooser_mark.tests. Tests of the whole page are in app.tests and paper.tests. The rules' tests share
the plans in rules/fixtures.tests and the plain models in rules/models.tests.

The page uses Stet's look, data_table, sortable and its dragging, undo, uploads, icons, dialog,
menus, tabs, toasts, tooltips and shortcuts. It leaves these parts:

- It leaves **range_slider,** since a stint's edge is tied to an edge in another row, and stints
  merge and vanish as it moves. The mark is dragged as the stints are, so that Escape and Undo treat
  them alike.
- It doesn't use **data_table** for the chart, which is a drawing, or for the card, which is a list
  to print in a fixed order.
- It leaves **combobox's MultiSelect,** since 15 players fit as tiles to tick, and nobody has to
  type a name.
- It leaves **panes,** since the chart always needs all the width that there is.
