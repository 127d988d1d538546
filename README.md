# Basketball Minutes Planner

A game-clock chart on which a college coach plans who is on the floor in each minute. It lists every
lineup, checks that each can fill the required roles, shows who goes too long without rest, and
totals minutes for players and pairs. It runs in the browser with no server, and saves there.

It's written in Stet, whose pages are experimental, and has only been tried in Chromium.

    stet run --watch    # serves it at http://127.0.0.1:8080
    stet prove          # proves the claims
    stet test           # runs the tests, some of them in Chromium

## Questions for the owner

- **Should the page know how much of the game has been played?** It only knows when someone went out.
  So a Replan at halftime with nobody out isn't remembered, and after a reload the form opens at the
  tip. A saved "played until" mark could lock the past, but the coach would have to keep it current.
- **Are whole minutes and 40 of them enough?** A foul-out at 7:23 has to be rounded, and there's no
  way to plan overtime.
- **Should a role always come before rest?** A replan keeps the only ball handler on for a whole half
  if her limit allows, and flags it. It could go without the role for a minute to rest her.
- **Is one minute on the bench a rest?** It starts a run afresh, and replans make use of that. There
  could be a shortest rest for each player.
- **Should the page remember who goes in for whom?** When several change at once, it pairs them by
  their roles. So the card, or a later drag, may not use the pair that the coach chose.

## Using it

The page opens on an example that has two flaws to mend. To enter your own players, choose **⋯ → New team**.

- **Drag the edge of a stint,** and the substitute's edge moves with it. Drag its middle to slide all
  of it, as far as it can go without opening a hole. Escape abandons a drag. The arrow keys do the
  same, and presses in a row add up to one drag, with the same substitutes.
- **Click a stint** to hand it to someone else. **Click or drag in a gap** to add one, and **click a
  red hole** to fill it. The menu says what each choice would cost.
- **Click the clock** to see who fills which role at that minute.
- **Mark out** takes a player out from a given minute, redraws the rest of the game, and opens the
  substitution card to print or copy. **Replan** does that with nobody out, and can draft a whole game.
- **Click a name** to set that player's roles, minute limit and longest run. **Setup** has the required
  roles, and halves or quarters. Ctrl+Z undoes any change until the page is reloaded.

## The rules that it keeps

These are proved, of the code in site/src/rules, for calls that return:

- **Five on the floor, or a hole.** No plan has more than five in any minute, plays someone after
  they're out, or has two players in one jersey, even one that's read from a file. The list of holes
  covers just the minutes that have fewer than five, and says how many are missing.
- **One player, one role.** Nobody is given two roles in a lineup, or one that they don't know. No
  other way of matching players to roles would fill more of them, and the rest are reported missing.
- **Every minute has its own lineup, once,** both in the shifts that the lineup check is drawn from
  and in the list of lineups. That list has no lineup twice.
- **The totals** for a player and for a pair count just the minutes that they play, including those
  of someone who's since been marked out.
- **Rest.** A minute counts as overdue just when the player has played it and their whole longest run
  before it, in the same half.
- **The list of alerts is empty just when the plan has no flaw:** no hole, no lineup that can't fill
  its roles, and nobody over their limit or overdue for rest. Each flaw has an alert, and no alert is
  false. A hole's alert stands in for the roles that the hole leaves unfilled.
- **A replan leaves the time before its minute untouched,** and changes nobody's roles or limits.
  The minute that's offered for it is never before the playhead, or before anyone went out.
- **A replan never exceeds a minute limit.** A player who passed theirs before the replan's minute
  plays no more. It only leaves a place open if everyone on the bench is out or has no minutes left.
- **A replan leaves no help on the bench.** From its minute on, a lineup only lacks a role if every
  benched player who could help fill it is out or has no minutes left. Whether their minutes are spent
  in the best places is only tested.
- **Both edges move.** Moving a substitution puts both players' edges at the new time, and changes
  nobody else's minutes. It opens no hole if it has two players, and only stops short where it can't
  go on. Between the tip and the horn, it has two unless the number on the floor changes there.
- **Sliding a stint** keeps its length, and changes only that player and the substitutes at its ends.
  A minute that had five still has five, because each slide is checked for that and cut short.
- **Handing over a span** changes just those two players, in just the minutes where they can swap.
- **The card** has a line, in order, for every minute from its start at which the players change, with
  who is then on the floor. Each line after the tip, the first included, names everyone who leaves or
  enters then, once, and nobody else.
- **The loader accepts the rows of every plan** that the page can make.

One proof reaches into the page, and rests on Stet's experimental model of pages. Every replan goes
through `redraw` in replanning.stet, and the plan that it adopts keeps all of the replan's rules
above, for the open game, its needs and the minute that `redraw` was given. It marks out the player
that it's given, and changes nobody else's absence.

These are only tested:

- That the forms open at the minute that's offered, that they give `redraw` the right minute and
  player, and that the plan it adopts is saved.
- That a replan is a good one: that it spends minutes where roles need them, rests players, changes
  little and comes to an end. It's a search with a fixed seed, and may miss the best plan. Whatever it
  leaves wrong is listed under "Needs attention".
- That a replan leaves no more open places than any plan must. That's compared with an exact bound on
  generated teams.
- That a stint slides as far as it can, and what its substitutes are left with. That, the menu's
  forecasts, each lineup's total, and where an alert starts and ends are compared with plain versions
  on generated plans.
- That presses of the arrow keys end where one drag would, and that no two players get one short name.
- Who is paired with whom, the order of the alerts, the reason given for a missing role, and that a
  game's JSON reads back the same.
- All that the page draws, and all else that it does, including that it passes the right player and
  minute to the rules. Its tests read back the example, and a second game in ragged.tests.

Adding or editing a player is checked at run time for a full team or a jersey that's taken. The page
refuses both before that.

## Where the brief was silent

- Time is in whole minutes, the game has 40 of them, and there's no overtime. A team has up to 15 players.
- Halftime and any minute on the bench count as rest. The break between quarters doesn't.
- The coach may drag a player past their limit or their longest run, and the page flags it. Only a
  replan is bound by limits. It would rather leave a hole than break one, and rather tire a player
  than leave a role unfilled.
- "Elapsed" is whatever comes before the minute that a replan starts from. The forms open at the
  playhead or at the last time that someone went out, whichever is later, and warn if the coach picks
  a minute before someone went out. The chart can still be edited there by hand, to correct the record.
- A stint doesn't slide if that would leave four where there were five, so a starter's usually stays
  put. Its edges can still be dragged, which marks the hole. Where the floor is short already, as in
  a draft, a stint with no substitute can slide.
- When several players change at once, those with the most roles in common are paired. Having the same
  main role counts as one more.
- Players who share a surname have their jerseys put before it.
- If a versatile player could fill either of two missing roles, they take their main one, and the
  other is reported with the reason.
- Bringing back a player who was out gives them no minutes until the coach or a replan does.
- The browser keeps one game, which its tabs share and which outlasts a crash. A change in one tab
  clears Undo and closes any dialog in the others, along with whatever was typed in it.

## The code

site/src/rules has the rules, with no vars or views. session.stet holds the open game, chart/ draws
and edits it, reports/ has the tables, and dialogs/ has the forms and the card. For a replan,
search.stet proposes a plan, and replan.stet follows it only as far as the rules allow.

The page uses Stet's look, data_table, sortable and its dragging, undo, uploads, icons, dialog, menus,
tabs, toasts, tooltips and shortcuts. It leaves these parts:

- **range_slider,** since a stint's edge is tied to an edge in another row, and stints merge and vanish as it moves.
- **data_table for the chart and the card.** The chart is a drawing, and the card is a list to print,
  whose order mustn't be changed.
- **panes,** since the chart always needs all the width that there is.
