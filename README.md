# Basketball Minutes Planner

A game-clock chart on which a college coach plans who is on the floor in each minute. It lists every
lineup, checks that each can fill the required roles, shows who goes too long without rest, and
totals minutes for players and pairs. It runs in the browser with no server, and saves there.

It's written in Stet, whose pages are experimental, and has only been tried in Chromium.

    stet run --watch    # serves it at http://127.0.0.1:8080
    stet prove          # proves the claims
    stet test           # runs the tests, some of them in Chromium

## Using it

The page opens on an example that has two flaws to mend. To enter your own players, choose **⋯ → New team**.

- **Drag the edge of a stint,** and the substitute's edge moves with it. Drag its middle to slide all
  of it, as far as it can go without opening a hole. Escape abandons a drag. The arrow keys do the
  same, and presses in a row add up to one drag, with the same substitutes. If a stint can't slide,
  the page says why.
- **Click a stint** to hand it to someone else. **Click or drag in a gap** to add one, and **click a
  red hole** to fill it. The menu says what each choice would cost. The focus then goes to the stint
  that has taken the first minute, or to the hole if nobody has.
- **Click the clock** to see who fills which role at that minute.
- **Mark out** takes a player out from a given minute, redraws the rest of the game, and opens the
  substitution card to print or copy. **Replan** does that with nobody out, and can draft a whole game.
  The card lists the floor by jersey number, and boxes each substitution that the replan brought in.
- **Repeat the first half,** in the Replan form, runs the first half's rotation again in the second.
- **Locks** tells a replan who must play or sit, and when.
- **The "Played until" flag** above the clock marks how much of the game has been played. That part is
  shaded, and no replan touches it. Drag the flag or click its lane to move it. The arrow keys, Home
  and End move it too, and Page Up and Page Down go by a period.
- **Click a name** to set that player's roles, minute limit and longest run. **Setup** has the required
  roles, and halves or quarters. Ctrl+Z undoes any change until the page is reloaded.

## The "played until" mark

**The page knows only what the mark says, and has no running clock.** Minutes that have been played
since the mark last moved can still be redrawn, unless the coach moves it or starts the replan later.

- Each game has one mark, which can stand at any minute from the tip to the last, Q4 1:00. A new game
  or a new team starts with it at the tip.
- Replan and Mark out open at the mark or the playhead, whichever is later, and offer nothing before
  the mark. They move it to the minute that they start from, even if nothing better is found. One Undo
  takes back the plan and the mark together. "Repeat the first half" is the one replan that doesn't move it.
- The coach can move it either way, and undo that. It changes nobody's minutes or absence.
- The played part can still be edited by hand, to correct the record. Hand edits, the playhead, Setup
  and "Bring back" never move the mark.
- It's saved with the game, in the browser and in its file. A game that was saved without one opens
  with it at the last time that someone went out, or else at the tip. A file whose mark is at no
  minute of the game is refused.

## Locks

A lock says that a player must **Play**, or must **Sit**, for a span of minutes. She has one at most
in any minute, so a new lock replaces the old where they overlap.

- **Locks** opens the form, which sets or clears a span for several players in one step that can be
  undone. The menus of stints and rests open it too. It changes nobody's minutes.
- A sixth Play lock in any minute is refused, as is any lock on a player after she's out. The form
  names the first such minute, and changes nothing for anyone.
- The chart shows locks in a lane under each player's stints. Play is solid, and Sit is hollow and dashed.
  The minutes that "Needs attention" lists as broken are striped, and have a cross in place of the padlock.
- Hand edits stay free, and move no lock. The menu counts a broken lock among a choice's costs, and
  "Needs attention" lists each one from the "played until" mark on.
- Replan and Mark out keep the locks from their minute on. **A lock comes before rest, roles and a
  full five, and a limit comes before a lock.** A replan saves a player's minutes for her Play locks.
  If she has too few left, she spends them all on her latest locked minutes.
- **For foul trouble,** give Mark out a "Back at" minute. She isn't out, but gets a Sit lock until
  then. The game is replanned, her later stints change no more than they need to, and the card says
  when she may return. One Undo takes it all back.
- Marking someone out for the game drops her locks from that minute on. "Bring back" doesn't restore them.
- Locks are saved with the game, and follow their player. Older games open with none, and a file with
  locks that the form would refuse is refused. "New game, same team" keeps Play locks, and drops Sit locks.

## Repeating the first half

"Repeat the first half" gives each minute of the second half the five who played 20 minutes earlier.

- It never changes the first half, and repeating twice gives the same plan as repeating once.
- It doesn't hunt for improvements, so a missing role or a long run comes back, and is listed.
- If the first half has a hole, the form names its first minute, and nothing changes.
- It doesn't use "Replan from", and moves neither the mark nor the playhead. It repeats stints and not
  locks, and later edits to one half don't carry over to the other.
- The card opens and the changes are pointed out, and one Undo takes it back. If there's nothing to
  change, the page says so, and adds no step to Undo.
- **It's a replan, so the mark, limits, locks and absences come before the pattern.** If the mark is
  in the second half, it starts there. A player sits out her Sit locks, and stops when she's out or has
  no minutes left. Her minutes go to her Play locks first, then to her own stints from the earliest
  on, and only then to standing in for someone else.
- A place that this leaves open goes to whoever on the bench fills the most roles, and then to someone
  who isn't due for a rest. A Play lock displaces the player who's needed least, by the same measure.
  Other minutes are only moved if that closes a hole. The card names the first minute that differs.
- The card starts at the playhead, or where the repeat did if that's earlier, so it has every change.

## The rules that it keeps

These are proved, of the code in site/src/rules, for calls that return:

- **Five on the floor, or a hole.** No plan has more than five in any minute, plays someone after
  they're out, or has two players in one jersey, even one that's read from a file. The list of holes
  covers just the minutes that have fewer than five, and says how many are missing.
- **One player, one role.** Nobody is given two roles in a lineup, or one that they don't know. No
  other way of matching players to roles would fill more of them, and the rest are reported missing.
- **Every minute has its own lineup, once,** both in the shifts that the lineup check is drawn from
  and in the list of lineups. That list has no lineup twice.
- **The totals** for a player and for a pair count just the minutes that they play, including those
  of someone who's since been marked out.
- **Rest.** A minute counts as overdue just when the player has played it and their whole longest run
  before it, in the same half.
- **No plan has a sixth Play lock in a minute, or a lock on a player after she's out,** even one that's
  read from a file. Setting or clearing locks changes just those players' locks in that span, and
  nobody's minutes. Moving a substitution, sliding a stint and handing over a span move no lock.
- **The list of alerts is empty just when the plan has no flaw:** no hole, no lineup that can't fill
  its roles, nobody over their limit or overdue for rest, and no lock broken from the mark on. Each
  flaw has an alert, and no alert is false. A hole's alert stands in for the roles that the hole
  leaves unfilled.
- **A replan leaves the time before its minute untouched,** and changes nobody's roles or limits.
  The minute that's offered for it is the later of the mark and the playhead.
- **A replan never exceeds a minute limit.** A player who passed theirs before the replan's minute
  plays no more. It only leaves a place open if everyone on the bench is out, has no minutes left or
  is locked to sit.
- **A replan keeps the locks.** From its minute on, nobody plays in a Sit lock. A player plays each
  minute of a Play lock if what's left of her limit covers it and all her later ones. So a Play lock
  is only left broken if she has no minutes left.
- **A replan leaves no help on the bench.** From its minute on, a lineup only lacks a role if every
  benched player who could help fill it is out, has no minutes left or is locked to sit, or if
  someone on the floor has a Play lock and all of those who don't are needed for other roles. Whether
  their minutes are spent in the best places is only tested. This is the one rule of replans that
  "Repeat the first half" doesn't keep, since it brings a missing role back.
- **A repeat follows the pattern.** From halftime or the mark, whichever is later, every minute has
  the five of 20 minutes earlier, so long as that would break nobody's limit, lock or absence. Who
  plays when it would is only tested, beyond the rules of replans above.
- **A repeat never changes the first half,** what's been played, a lock or an absence, and **a second
  repeat gives the same plan.** It's refused just when the first half has a hole.
- **Both edges move.** Moving a substitution puts both players' edges at the new time, and changes
  nobody else's minutes. It opens no hole if it has two players, and only stops short where it can't
  go on. Between the tip and the horn, it has two unless the number on the floor changes there.
- **Sliding a stint** keeps its length, and changes only that player and the substitutes at its ends.
  A minute that had five still has five, because each slide is checked for that and cut short.
- **Handing over a span** changes just those two players, in just the minutes where they can swap.
- **The card** has a line, in order, for every minute from its start at which the players change, with
  who is then on the floor. Each line after the tip, the first included, names everyone who leaves or
  enters then, once, and nobody else.
- **The loader accepts the rows of every plan** that the page can make. Once a game's fields have been
  read, it opens with the plan and the mark that were saved, or with no mark, as above.

Two proofs reach into the page, and rest on Stet's experimental model of pages. "Redraw the plan" and
Mark out go through `redraw` in replanning.stet, and the plan that it adopts keeps all of the replan's rules
above, for the open game, its needs and the minute that `redraw` was given. It marks out the player
that it's given and drops her later locks, or gives her a Sit lock until she's back. It changes no
other absence or lock. **It changes no minute before the open game's mark,** and the mark that it hands on to be saved is the minute that it was given.

A repeat goes through `repeat_first_half` in the same file. The plan that it adopts follows the
pattern, and keeps the past, the limits and the locks, as above, for the open game and its mark. It
hands that mark on to be saved as it was, and adopts nothing if it's refused.

These are only tested:

- That the forms open at the minute that's offered, that they give `redraw` the right minutes and
  player, and that the plan and the mark that it adopts are saved.
- That the open game's mark is the latest one, after a reload or another tab's change. That moving the
  mark changes nothing else, and that other edits don't move it.
- That a replan is a good one: that it spends minutes where roles need them, rests players, changes
  little and comes to an end. It's a search with a fixed seed, and may miss the best plan. Whatever it
  leaves wrong is listed under "Needs attention".
- That a replan leaves no more open places than any plan must that keeps the locks. That's compared
  with an exact bound on generated teams.
- That a repeat names the first minute of a hole, leaves the playhead alone, and adds no step to Undo
  if it has nothing to change. Where the pattern clashes with a rule: who stands in or makes way, which
  of her minutes a player keeps, and that no more places are left open than must be.
- That a game without locks is replanned as it was before there were any, on 15 recorded games.
- That a player in foul trouble keeps her later stints, on the example's team.
- That a lock is only refused when it has to be, and that the first such minute is named. That a player
  with too few minutes spends none outside her locks. That locks follow their player, are saved, and
  go into the next game as they should.
- That a stint slides as far as it can, what its substitutes are left with, and whether anything is
  in its way. That, the menu's forecasts, each lineup's total, and where an alert starts and ends
  are compared with plain versions on generated plans.
- That presses of the arrow keys end where one drag would, and that no two players get one short name.
- Who is paired with whom, the order of the alerts, the reason given for a missing role, and that a
  game's JSON reads back the same, also as earlier versions wrote it.
- All that the page draws, and all else that it does, including that it passes the right player and
  minute to the rules. Its tests read back the example, and a second game in ragged.tests.

Adding or editing a player is checked at run time for a full team or a jersey that's taken. The page
refuses both before that.

## Where the brief was silent

- Time is in whole minutes, the game has 40 of them, and there's no overtime. A team has up to 15 players.
- Halftime counts as a rest, and so does even one minute on the bench. The break between quarters doesn't.
- The coach may drag a player past their limit or their longest run, and the page flags it. Only a
  replan is bound by limits. It would rather leave a hole than break one.
- A role comes before rest. A replan keeps the only ball handler on for a whole half if her limit
  allows, and flags it.
- "Elapsed" is whatever comes before the minute that a replan starts from, which is never before the mark.
- A stint doesn't slide if that would leave four where there were five, so a starter's usually stays
  put. Its edges can still be dragged, which marks the hole. Where the floor is short already, as in
  a draft, a stint with no substitute can slide.
- When several players change at once, those with the most roles in common are paired. Having the same
  main role counts as one more. The coach's own pairings aren't remembered, so the card or a later
  drag may not use the pair that she chose.
- Players who share a surname have their jerseys put before it.
- If a versatile player could fill either of two missing roles, they take their main one, and the
  other is reported with the reason.
- Bringing back a player who was out gives them no minutes until the coach or a replan does.
- Locks can be set in the played part, where a broken one isn't listed. The menu counts it there all
  the same, as it does every other cost. Clearing is never refused.
- A player in foul trouble keeps her later minutes as they were planned, and isn't given back those
  that she lost. They only change to keep a lock or mend a flaw, such as a run that's too long. That
  goes for the replan that sits her down, and a later one treats her like anyone else.
- "Back at" reads "Not in this game" whenever "Out from" has been moved to it or past it.
- The card says when a player may return if a Sit lock has her on the bench at the mark or the
  playhead, whichever is later. That's when the whole of the lock ends, however it was set.
- "Needs attention" grows to show about seven alerts, or more if the chart beside it is taller, and then scrolls.
- The browser keeps one game, which its tabs share and which outlasts a crash. A change in one tab
  clears Undo and closes any dialog in the others, along with whatever was typed in it.

## The code

site/src/rules has the rules, with no vars or views. session.stet holds the open game, chart/ draws
and edits it, reports/ has the tables, and dialogs/ has the forms and the card. For a replan,
search.stet proposes a plan, and replan.stet follows it only as far as the rules allow.
repeat.stet has no search, and lays the first half over the second within the same rules.

The page uses Stet's look, data_table, sortable and its dragging, undo, uploads, icons, dialog, menus,
tabs, toasts, tooltips and shortcuts. It leaves these parts:

- **range_slider,** since a stint's edge is tied to an edge in another row, and stints merge and vanish as it moves.
  The mark has one thumb, and is dragged as the stints are, so that Escape and Undo treat them alike.
- **data_table for the chart and the card.** The chart is a drawing, and the card is a list to print,
  whose order mustn't be changed.
- **combobox's MultiSelect,** since a team has 15 players at most. The form for locks shows them all as
  tiles to tick, as Mark out does, and nobody has to type a name.
- **panes,** since the chart always needs all the width that there is.
