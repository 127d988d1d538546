# Basketball Minutes Planner

A game-clock chart on which a college coach plans who is on the floor in each minute. It lists every
lineup, checks that each can fill the required roles, shows who goes too long without rest, and
totals minutes for players and pairs. It runs in the browser with no server, and saves there.

It's written in Stet, whose pages are experimental, and has only been tried in Chromium. In
high-contrast mode, rests look like stints, and overdue rest has no stripes.

    stet run --watch    # serves it at http://127.0.0.1:8080
    stet prove          # proves the claims
    stet test           # runs the tests, some of them in Chromium

## Using it

The page opens on an example that has two flaws to mend. To enter your own players, choose **⋯ → New team**.

- **Drag the edge of a stint,** and the substitute's edge moves with it. Drag its middle to slide all
  of it, as far as it can go without opening a hole. Escape abandons a drag. The arrow keys do the
  same, and presses in a row add up to one drag, with the same substitutes. They stop where that drag
  would, and a press that can't move isn't counted, so the next one back moves at once. Leaving the edge
  or stint and coming back starts a new drag, as does Undo. If a stint can't slide, the page says why,
  unless it has only gone as far as this drag's substitutes allow.
- **Click a stint** to hand it to someone else. **Click or drag in a gap** to add one, and **click a
  red hole** to fill it. The menu says what each choice would cost, though it names a missing role
  only once, even if two of them would be missing. The focus then goes to the stint that has taken the
  first minute, or to the hole if nobody has. If a stint or a hole runs across the "played until" mark,
  the menu is for just the part from the mark on, and so are its costs and locks.
- **Click the clock** to see who fills which role at that minute.
- **Mark out** takes a player out from a given minute, redraws the rest of the game, and opens the
  substitution card to print or copy. **Replan** does that with nobody out, and can draft a whole game.
  The card lists the floor by jersey number, and boxes each substitution that the latest replan brought in.
- **Repeat the first half,** in the Replan form, runs the first half's rotation again in the second.
- **Locks** tells a replan who must play or sit, and when.
- **The "Played until" flag** above the clock marks how much of the game has been played. That part is
  shaded, and no replan touches it. Drag the flag or click its lane to move it. The arrow keys, Home
  and End move it too, and Page Up and Page Down go by a period.
- **Click a name** to set that player's roles, minute limit and longest run. **If a surname has two words,**
  put it first, as in "Van Lith, Hailey", since the card calls "Hailey Van Lith" just "Lith".
- **Setup** has the required roles, and halves or quarters.
- **Ctrl+Z** undoes the last 200 changes, until the page is reloaded or another tab changes the game. Each
  press of a key that moves something is one change, and older ones are forgotten without notice.
- **⋯ → Save or open a file** downloads the game, or opens another in its place. That replaces the game in
  every tab, so the page asks first, and Cancel changes nothing. A file that can't be read is refused
  without asking.

## The "played until" mark

**The page knows only what the mark says, and has no running clock.** Minutes that have been played
since the mark last moved can still be redrawn, unless the coach moves it or starts the replan later.

- Each game has one mark, which can stand at any minute from the tip to the last, Q4 1:00. A new game
  or a new team starts with it at the tip.
- Replan and Mark out open at the mark or the playhead, whichever is later, and offer nothing before
  the mark. They move it to the minute that they start from, even if nothing better is found. One Undo
  takes back the plan and the mark together. "Repeat the first half" is the one replan that doesn't move it.
- The coach can move it either way, and undo that. It changes nobody's minutes or absence.
- The played part can still be edited by hand. A menu whose minutes include played ones, as for a stint
  that's over or a new one that starts before the mark, says that it corrects the record. Drags and the
  arrow keys give no such warning.
- Hand edits, the playhead, Setup and "Bring back" never move the mark.
- It's saved with the game, in the browser and in its file. A game that was saved without one opens
  with it at the last time that someone went out, or else at the tip. A file whose mark is at no
  minute of the game is refused.

## Locks

A lock says that a player must **Play**, or must **Sit**, for a span of minutes. She has one at most
in any minute, so a new lock replaces the old where they overlap.

- **Locks** opens the form, which sets or clears a span for several players in one step that can be
  undone. The menus of stints and rests open it too. It changes nobody's minutes.
- A sixth Play lock in any minute is refused, as is any lock on a player after she's out. The form
  names the first such minute, and changes nothing for anyone.
- The chart shows locks in a lane under each player's stints. Play is solid, and Sit is hollow and dashed.
  The minutes that "Needs attention" lists as broken are striped, and have a cross in place of the padlock.
- Hand edits stay free, and move no lock. The menu counts a broken lock among a choice's costs, and
  "Needs attention" lists each one from the "played until" mark on.
- Replan and Mark out keep the locks from their minute on. **A lock comes before rest, roles and a
  full five, and a limit comes before a lock.** A replan saves a player's minutes for her Play locks.
  If she has too few left, she spends them all on her latest locked minutes.
- **For foul trouble,** give Mark out a "Back at" minute. She isn't out, but gets a Sit lock until
  then. The game is replanned, with an effort to leave her later stints alone, and the card says when she
  may return. One Undo takes it all back. An earlier "Back at" doesn't shorten a Sit lock that she already has.
- Marking someone out for the game drops her locks from that minute on. "Bring back" doesn't restore them.
- Locks are saved with the game, and follow their player. Older games open with none, and a file with
  locks that the form would refuse is refused. "New game, same team" keeps Play locks, and drops Sit locks.
  A Play lock that Mark out has dropped doesn't come back with it.

## Repeating the first half

"Repeat the first half" gives each minute of the second half the five who played 20 minutes earlier.

- It never changes the first half, and repeating twice gives the same plan as repeating once.
- It doesn't hunt for improvements, so a missing role or a long run comes back, and is listed.
- If the first half has a hole, the form names its first minute, and nothing changes.
- It doesn't use "Replan from", and moves neither the mark nor the playhead. It repeats stints and not
  locks, and later edits to one half don't carry over to the other.
- The card opens and the changes are pointed out, and one Undo takes it back. If there's nothing to
  change, the page says so, and adds no step to Undo.
- **It's a replan, so the mark, limits, locks and absences come before the pattern.** If the mark is
  in the second half, it starts there. A player sits out her Sit locks, and stops when she's out or has
  no minutes left. Her minutes go to her Play locks first, then to her own stints from the earliest
  on, and only then to standing in for someone else.
- A place that this leaves open goes to whoever on the bench fills the most roles, and then to someone
  who isn't due for a rest. A Play lock displaces the player who's needed least, by the same measure.
  Other minutes are only moved if that closes a hole. The card names the first minute that differs.
- **Stand-ins are chosen a minute at a time, and closing a hole ignores roles and rest.** So a repeat can
  leave a role missing, or a run too long, that someone on the bench could have mended. It's listed.
- A repeat can bunch its holes, and it copies a first-half spell of foul trouble.
- A repeat goes by the mark alone, even if the playhead is later.
- The card starts at the playhead, or where the repeat did if that's earlier, so it has every change.
  Its count of the problems in "the rest of the game" starts there too, and may include played ones.

## The rules that it keeps

### Proved

These are proved of the code in site/src/rules, whenever it gives an answer. What the page draws from
those answers is only tested.

**Every plan,** even one that's read from a file:

- **Five on the floor, or a hole.** No minute has more than five. The list of holes covers just the
  minutes that have fewer, and says how many are missing.
- Nobody plays or has a lock after she's out, no minute has a sixth Play lock, and no two players share
  a jersey.

**What's reported:**

- **One player, one role.** Nobody is given two roles in a lineup, or one that she doesn't know. No other
  way of matching players to roles would fill more of them, and the rest are reported missing.
- **Lineups.** Each minute is listed once, under the lineup that plays it, and no lineup is listed twice.
  The lineup check under the chart has each minute's own lineup too.
- **Totals** for a player and for a pair count just the minutes that they play, even if one of them has
  since been marked out.
- **Rest.** A player is overdue in just the minutes that she plays beyond her longest run. Halftime ends a run.
- **Alerts.** Each flaw has an alert, and no alert is false. A flaw is a hole, a missing role, a player over
  her limit or overdue for rest, or a lock that's broken from the mark on. A minute with a hole has no
  alert for its missing roles.
- **The card** has a line, in order, for every minute from its start at which the players change. Each line
  gives who is then on the floor. After the tip, it names just those who leave or enter, once each.
- **The card's heading never has a player sit out a minute that the plan gives her,** from the minute that
  it counts from. A Sit lock that she has then is reported as broken just if she plays before it ends, and
  at the first such minute. That the page counts from the right minute is only tested.

**Editing by hand:**

- **Both edges move.** Moving a substitution puts both players' edges at the new time, and changes nobody
  else's minutes. It only stops short where it can't go on. Only an edge with no substitute can open a
  hole, and those are only at the tip, at the horn, or where the number on the floor changes.
- **Sliding a stint** keeps its length, and changes only that player and the substitutes at its ends.
  A minute that had five still has five, because each slide is checked for that and cut short.
- **Presses of the arrow keys** in a row change only the player whose edge or stint it is, and the
  substitutes that she had before the first press. How far they go, and that the page counts them as in
  a row until the focus leaves, is only tested.
- **Handing over a span** changes just those two players, in just the minutes where they can swap.
- **The span that's offered** for a stint or a hole across the mark is just the part from the mark on. A span
  counts as a correction just when it has a played minute. That the menu uses that span, and shows the
  warning, is only tested.
- No edge, slide or handover moves a lock. **Setting or clearing locks** changes just the chosen players'
  locks in that span, and nobody's minutes.

**Every replan,** whether it's "Redraw the plan", Mark out or a repeat:

- **It leaves the past alone.** Nothing before its minute changes, nor anyone's roles or limits.
- **It never exceeds a minute limit.** A player who has passed hers already plays no more.
- **It keeps the locks** from its minute on. Nobody plays in a Sit lock, and a Play lock is only broken if
  the player has no minutes left. Her latest locked minutes are the ones that she keeps.
- **It only leaves a place open if nobody on the bench is free.** A player is free unless she's out, is
  locked to sit, or has used up her limit, in earlier minutes or in later ones.

**"Redraw the plan" and Mark out:**

- **They leave no help on the bench.** From their minute on, a lineup only lacks a role if no free player
  could help fill it, or if everyone on the floor is locked to play or needed for another role.
- The minute that's offered for them is the later of the mark and the playhead.
- Mark out takes that player out and drops her later locks, or else gives her a Sit lock until she's back.
  No other absence or lock changes.

**"Repeat the first half":**

- **It follows the pattern.** From halftime or the mark, whichever is later, each minute has the five of
  20 minutes earlier. That's only proved if the whole pattern fits everyone's limits, locks and absences.
  With even one clash, it's only tested that the other minutes still follow it.
- **It never changes the first half,** a lock or an absence, and **a second repeat gives the same plan.**
- It's refused just when the first half has a hole.

**Opening a game.** No plan that the page can make is refused as breaking the rules. Once its text has been
read, a game opens with the plan and the mark that were saved. With no mark saved, it gets the last time
that someone went out, or else the tip.

**On the page.** Two more proofs, in replanning.stet, rest on Stet's experimental model of pages. Any plan
that a replan hands on to be saved keeps the rules above for the open game, and **changes no minute before
the mark.** The mark that goes with it is the replan's minute, or after a repeat, the one that was there.
A proof in app.stet rests on the same model: the function that opens a file's game, a new one or the example
is **only called after a yes** to a question. What the question says is only tested.

### Only tested

- **That "Redraw the plan" or a repeat takes effect.** The proofs allow the page to keep the old plan, with
  any broken limit or lock in it, and say that nothing better was found or that there's nothing to change.
- That the forms open at the minute that's offered and pass on the right minutes and player, and that the
  new plan and mark are saved.
- That the open game's mark is the latest one, after a reload or another tab's change. That moving the
  mark changes nothing else, and that other edits don't move it.
- That a replan is a good one: that it spends minutes where roles need them, rests players, changes
  little and comes to an end. It's a search with a fixed seed, and may miss the best plan. Whatever it
  leaves wrong is listed under "Needs attention", and a second replan can mend what the first missed.
- That a replan or a repeat leaves no more open places than any plan must that keeps the locks. That's
  compared with an exact bound on generated teams.
- That a repeat names the first minute of a hole, leaves the playhead alone, and adds no step to Undo
  if it has nothing to change. After a clash: who stands in or makes way, and which minutes a player keeps.
- That a game without locks is replanned as it was before there were any, on 15 recorded games.
- That a player in foul trouble keeps her later stints. That's tested on the example's full team, and
  doesn't always hold with a shorter bench.
- That a lock is only refused when it has to be, and that the first such minute is named. That a player
  with too few minutes spends none outside her locks. That locks follow their player, are saved, and
  go into the next game as they should.
- That a stint slides as far as it can, what its substitutes are left with, and whether anything is
  in its way. That, the menu's forecasts, each lineup's total, and where an alert starts and ends
  are compared with plain versions on generated plans.
- That an edge goes to the minute that it's dragged to, that presses of the arrow keys end where one drag
  would, that a name gives the right surname, and that no two players get one short name.
- Who is paired with whom, the order of the alerts, the reason given for a missing role, and that a
  game's JSON reads back the same, also as earlier versions wrote it.
- All that the page draws, including each clock time and the words of the card's heading, and all else
  that it does, such as passing the right player and minute to the rules. Its tests read back the example,
  and a second game in ragged.tests. The menu and the arrow keys are also tried on generated games.

Adding or editing a player is checked at run time for a full team or a jersey that's taken. The page
refuses both before that.

## Where the brief was silent

- Time is in whole minutes, the game has 40 of them, and there's no overtime. A team has up to 15 players.
- Halftime counts as a rest, and so does even one minute on the bench. The break between quarters doesn't.
- The coach may drag a player past their limit or their longest run, and the page flags it. Only a
  replan is bound by limits. It would rather leave a hole than break one.
- A role comes before rest. A replan keeps the only ball handler on for a whole half if her limit
  allows, and flags it.
- "Elapsed" is whatever comes before the minute that a replan starts from, which is never before the mark.
- A stint doesn't slide if that would leave four where there were five, so a starter's usually stays
  put. Its edges can still be dragged, which marks the hole. Where the floor is short already, as in
  a draft, a stint with no substitute can slide.
- When several players change at once, those with the most roles in common are paired. Having the same
  main role counts as one more. The coach's own pairings aren't remembered, so the card or a later
  drag may not use the pair that she chose.
- Where there's little room, a player goes by her surname. A final Jr, Sr, II, III or IV is dropped, in any
  case and with or without a period or a comma, unless it's the whole name. The surname is then whatever
  comes before a comma, or else the last word. Players who share one have their jerseys put before it.
- If a versatile player could fill either of two missing roles, they take their main one, and the
  other is reported with the reason.
- Bringing back a player who was out gives them no minutes until the coach or a replan does.
- Locks can be set in the played part, where a broken one isn't listed. The menu counts it there all
  the same, as it does every other cost. Clearing is never refused.
- A replan tries to keep the later minutes of a player in foul trouble as they were planned, and not to give
  her back those that she lost. They change to keep a lock or mend a flaw, such as a run that's too long.
  With a short bench they may also change, or grow, where another plan would have left them alone. That
  goes for the replan that sits her down, and a later one treats her like anyone else.
- "Back at" reads "Not in this game" whenever "Out from" has been moved to it or past it.
- The card's heading names each player who has a Sit lock at the mark or the playhead, whichever is later.
  If the plan keeps her off from then until the lock ends, it says when she may return, or that she sits
  for the rest of the game. Otherwise it says that her lock is broken, and at which minute first. That
  goes by the whole of the lock, however it was set, and a kept lock that lasts until she's out isn't named.
- "Needs attention" grows to show about seven alerts, or more if the chart beside it is taller, and then scrolls.
- The browser keeps one game, which its tabs share and which outlasts a crash. A change in one tab
  clears Undo and closes any dialog in the others, along with whatever was typed in it. Only
  "Replace this game?" stays open, and a yes then replaces nothing.

## The code

site/src/rules has the rules, with no vars or views. session.stet holds the open game, chart/ draws
and edits it, reports/ has the tables, and dialogs/ has the forms and the card. For a replan,
search.stet proposes a plan, and replan.stet follows it only as far as the rules allow.
repeat.stet has no search, and lays the first half over the second within the same rules.

The page uses Stet's look, data_table, sortable and its dragging, undo, uploads, icons, dialog, menus,
tabs, toasts, tooltips and shortcuts. It leaves these parts:

- **range_slider,** since a stint's edge is tied to an edge in another row, and stints merge and vanish as it moves.
  The mark has one thumb, and is dragged as the stints are, so that Escape and Undo treat them alike.
- **data_table for the chart and the card.** The chart is a drawing, and the card is a list to print,
  whose order mustn't be changed.
- **combobox's MultiSelect,** since a team has 15 players at most. The form for locks shows them all as
  tiles to tick, as Mark out does, and nobody has to type a name.
- **panes,** since the chart always needs all the width that there is.
