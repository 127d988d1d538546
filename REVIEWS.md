# Reviews

## 2027-01-09, at 99d2eeb

**Tried.** I read all of the code, and drove the page, mostly in Chromium: repeats with locks, absences
and a mark in either half, foul trouble, Undo's key under a form, full storage, odd names, files that
were empty, cut short or doubled, a phone's screen, and a card printed on two sheets. Through the rules
I ran several thousand foul-trouble replans, 400 generated teams, and 80,000 repeats of the example with
changed limits, Sit locks and absences. I saw no panic, and nothing that broke a proved rule.

### Bugs, worst first

Each starts from the example, and was seen on the page.

1. **The card says that a player sits, and then sends her in.**
   - Input: lock Mbeki to sit Q1 10:00–Q4 0:00, and open Sub card.
   - Right: the card is what the bench follows, so it mustn't contradict itself. README.md gives it such
     a line when a Sit lock "has her on the bench", and this plan doesn't keep her there.
   - Seen: the heading says "Kit Mbeki sits for the rest of the game". The lines put her in at Q1 5:00,
     Q2 6:00 and Q3 5:00, and nothing on the card warns of that. With Reyes locked to sit the first half
     instead, the copied card says "Maya Reyes may return at Q3 10:00", and lists her among the starters.

2. **A repeat picks a stand-in who leaves a role missing, while one who'd fill it sits.**
   - Input: mark Whitaker and then Novak out from Q3 10:00. Lock Okafor to sit Q4 10:00–0:00, and Lind
     to sit Q4 5:00–0:00. Repeat the first half.
   - Right: Brooks plays Q3 10:00–9:00. README.md says that an open place "goes to whoever on the bench
     fills the most roles". Putting her in for Nair by hand clears the alert, and adds no other.
   - Seen: Nair, a third ball handler, stands in for that minute, and "Needs a rebounder Q3 10:00–9:00"
     is listed. The first half has no such flaw. Brooks sits, and ends on 21 of her 22 minutes.

3. **A player in foul trouble has her later minutes changed for nothing.**
   - Input: mark Mbeki and then Lind out from Q1 10:00. Reyes now plays Q3 10:00–3:00 and Q4 10:00–4:00
     in the second half. Mark her out from Q1 5:00, back at Q3 10:00.
   - Right: her second half is as it was. README.md says that she "isn't given back" minutes, and that her
     later ones "only change to keep a lock or mend a flaw". If she's first locked to sit Q4 4:00–0:00,
     the same step leaves her second half alone, and gives the very same single alert.
   - Seen: she gains a new stint, Q4 2:00–0:00. Likewise, with Mbeki and then Whitaker out from Q1 10:00,
     sitting Brooks from Q2 5:00 until Q3 10:00 stretches her Q3 10:00–5:00 to Q3 4:00, though there's a
     plan with no flaw that doesn't.

4. **Undo forgets, without saying so.**
   - Input: remove Mbeki. On the "Played until" flag, press Right 39 times and Left 39 times, and do that
     three times over. Then press Ctrl+Z until Undo is disabled.
   - Right: Mbeki is back. README.md says "Ctrl+Z undoes any change until the page is reloaded".
   - Seen: Undo stops after 200 steps, with the mark at Q4 6:00 and Mbeki gone for good.

5. **The card calls a player by a suffix.**
   - Input: rename Reyes "Marcus Reyes Sr", Whitaker "JOE WHITAKER JR." and Mbeki "Kit Mbeki jr.". Copy the card.
   - Right: their surnames, as for "Jr", "Jr." and "Sr.".
   - Seen: "#14 Lind for #11 JR.", "#1 Nair for #3 Sr" and "#44 jr.".

6. **After a repeat, the card counts a flaw that's been played as still to come.**
   - Input: mark Reyes out from Q3 5:00, reload, and repeat the first half.
   - Right: 1 problem, the missing ball handler in Q4 6:00–3:00.
   - Seen: "The rest of the game still has 2 problems". The other is Q2 6:00–3:00, before the mark.

### For the owner to decide

README.md allows each of these, but they could hurt.

- **A repeat can end the game with two on the floor.** Mark Nair, Whitaker, Lind and Cole out from
  Q3 10:00, and the plan is never more than one short. Repeat, and it's three short for Q4 2:00–0:00.
  Should a repeat spread its holes, as Mark out does?
- **A repeat copies a spell of foul trouble.** Mark Reyes out from Q2 7:00, back at Q3 10:00, and repeat.
  She also sits Q4 7:00–0:00, and falls from 24 minutes to 18. Should the form warn of that?
- **A stand-in can lose the rest between her own stints.** Mark Haddad out from Q3 10:00, and repeat.
  Whitaker goes 11 minutes without rest, while Lind, a rested shooter, sits. Should it look ahead?
- **A repeat goes by the mark alone.** With the playhead at Q4 5:00 and the mark at the tip, "Replan from"
  opens at Q4 5:00, but a repeat rewrites Q3. A coach who keeps time by the playhead loses her record,
  unless she undoes it.
- **One replan can miss what a second finds.** Mark Reyes out from Q2 8:00, and Nair from Q2 5:00. Lind has
  two runs that are too long. "Redraw the plan" then mends both, with no more minutes short of a role.
- **Opening a file replaces the game without asking,** unlike "New team". Undo brings the old game back,
  but not after a reload.

## 2027-01-09, at d80e933

The code is the same as in the review above, so what it found stands, and isn't repeated here.

**Tried.** That review looked mostly at replans, so this one looked at hand edits, the menu, the tables
and saving, on the built page in Chromium. I compared the arrow keys with a drag on every edge and stint
of the example, through the rules. I took 650 random steps on 13 generated teams, and checked the totals,
the three tables, the court and the card against the saved plan. I also tried double clicks, touch, a tab
that was frozen or reached by Back while another changed the game, a browser crash just after an edit,
a 200 MB file, and drafts for 15 players, which took under a second each. I saw no panic, and nothing that
broke a proved rule. I didn't go through README.md's proved section again.

### Bugs, worst first

Each starts from the example, and was seen on the page. None is severe.

1. **The arrow keys change substitutes midway, and pressing back doesn't restore the plan.**
   - Input: focus the edge where Cole goes in at Q2 8:00. Press Right three times, then Left three times.
   - Right: the example's plan, as after one drag out and back. README.md says that "presses in a row add
     up to one drag, with the same substitutes". A drag stops at Q2 6:00, and changes only Cole and Brooks.
   - Seen: the third press goes on to Q2 5:00, with Whitaker as the substitute. After the presses back, Cole
     is where she began, but Whitaker has lost Q2 8:00–6:00, and Brooks goes 10 minutes without rest.
     A test in nudging.tests asks for the change of substitute, so it and README.md disagree.

2. **The menu says "needs a shooter" of a choice that needs two.**
   - Input: in Setup, ask for no wing defender and two shooters. Click Brooks's stint at Q2 6:00–3:00.
   - Right: Okafor and "Nobody" read "needs 2 shooters". README.md says that the menu "says what each
     choice would cost". Nair, Lind, Whitaker and Novak would each leave just one missing.
   - Seen: all six read "needs a shooter". Choose Okafor, and the alert says "Needs 2 shooters".

3. **The card cuts a surname of two words in half.**
   - Input: rename Reyes "Hailey Van Lith", and Nair "Nair, Priya", as a roster lists her. Open Sub card.
   - Right: "#1 Nair for #3 Van Lith" at Q1 3:00. Neither name has a suffix, unlike those in bug 5 above.
   - Seen: "#1 Priya for #3 Lith".

### For the owner to decide

README.md allows each of these or is silent, but they could hurt.

- **Handing over a stint that's under way rewrites its played minutes, with no warning.** Move the mark to
  Q3 4:00, and hand Reyes's Q3 10:00–3:00 to Nair. Six minutes that Reyes has played become Nair's. Then mark
  Lind and Nair out from Q3 4:00. The chart gives Reyes 28 of her 32, but she'd really play 34. Should the
  menu offer just the part after the mark, or say that it changes the record?
- **Opening a file in a second tab loses the first tab's game at once.** Edit tonight's game, open last
  week's file in another tab to compare, and close that tab. The first now shows last week's game, with
  Undo disabled and no notice. Tonight's is gone, unless it was downloaded.
- **An earlier "Back at" is ignored.** Mark Reyes out from Q2 7:00, back at Q4 10:00. Do it again, back at
  Q3 10:00. The form says "locked to sit until Q3 10:00", but the plan is the same, and the card says that
  she may return at Q4 10:00. Should the second replace the first?
- **One night's foul-out drops a Play lock from later games.** Lock Reyes and Cole to play Q4 4:00–0:00,
  and mark Reyes out from Q4 8:00. "New game, same team" says that Play locks are kept, but has only Cole's.
- **Dragging an edge back can move a different player.** Drag Cole's start from Q2 8:00 to Q2 6:00, let go,
  and drag it back. Whitaker loses two minutes, and Brooks keeps a run of 10. Should pairs be remembered?
- **With two players out at once, the card points out only the second one's changes.** Mark Reyes out from
  Q3 5:00, and then Mbeki. "#14 Lind for #3 Reyes" is new to the bench, but is no longer boxed.
- **In high-contrast mode, a rest is drawn like a stint.** With forced colors, both are outlined boxes that
  differ only by the stint's number, and the stripes for overdue rest are gone.
