# Reviews

## 2027-01-09, at e0492bb

### What I tried
- **On the built server:** about 20 oddly laid out imports, pools of 600 and 2,000 questions (6,000, at 2.7 MB, is refused as too large), one answer sent four times at once, a kill and restart in the middle of an exam, instructors' calls from a student and a visitor, and an instructor acting on an admin's invitation.
- **On the page, in scenes:** an exam sheet across a restart, an outage, a hidden tab and an ended session; slow picks that race a change; two tabs and double presses; Edit and Delete while another instructor moves the question; a confirmation running out on an open screen; and long text at 320 pixels.

I saw no wrong score, mastery or confirmation, and no leak. The bugs are below, worst first. Where one doesn't give its pool, that's ORB01 to ORB03, ANT01 and ANT02.

### Bugs
1. **Deleting a group destroys a question that was moved in after the confirmation opened, with everyone's answers.**
   - Input: Ann has mastered ORB01. Ivy presses Delete on ANT, and switches to another tab while it asks. Ida moves ORB01 to ANT, and ANT01 to ORB. Ivy comes back, and a minute later confirms.
   - Right: it's refused, because the group has changed since she saw it. That's what happens if her tab stays in view, or if only the first move is made. She never agreed to delete ORB01, and there's no undo.
   - Seen: ANT is deleted with no warning, and ORB01 and Ann's mastery of it go too. It's the same if Ivy is offline during the moves.
2. **Updating an exam drops the answered question, and keeps the unanswered one.**
   - Input: Ann's exam has ORB01 and ANT01, and she picks an answer to both. An instructor rewords ANT01, which clears that pick on her sheet, and moves ORB01 to ANT, as ANT03. Her sheet says "1 of 2 answered". She presses "Update the exam".
   - Right: ANT03 stays, with its pick. The sheet says that updating keeps one of the two, "answered if possible", and ANT03 is the only one with a pick that can be handed in.
   - Seen: ANT03 and its pick are gone, ANT01 stays with nothing chosen, and the sheet says "0 of 2 answered".
3. **An import doesn't recognize a label past 99 that the app itself gave.**
   - Input: ORB has ORB99, and a question is moved there, so the instructor is told that it's ORB100. They paste a question labeled `ORB100 (C)`.
   - Right: it's skipped. NOTES.md says that an import skips any question whose label is already in the pool.
   - Seen: it's added to a new group ORB1, so two questions are labeled ORB100, and the exam grows by one. The preview does show the new group. A fresh paste of ORB99, ORB100 and ORB101 is split in the same way.
4. **A choice that names others in small letters is shuffled.**
   - Input: import a question with the choices `A. One`, `B. Two`, `C. Three` and `D. (a) and (b)`, whose answer is D, and practice it.
   - Right: the order stays. NOTES.md says that choices aren't shuffled if one names two of the letters A to D.
   - Seen: they're served as Three, (a) and (b), Two, One. So the right answer names a wrong choice and itself.
5. **A line that begins "A.C." or "D.C." can make a sound import fail.**
   - Input: `T8B01 (C)`, the prompt `A.C. power is what?`, and then four ordinary choices. Or a choice C that wraps onto a line `D.C. power`.
   - Right: it's imported. That line is radio text and not a choice, so by NOTES.md it continues what's above it.
   - Seen: the whole import is refused, and blames the real choice that follows: "Line 3: this is out of place. A question has choices A to D, in that order."

### For the owner to decide
These are known or look deliberate. I tried each, and each could hurt someone.
- **A move can interrupt an exam, though the ticket says that it mustn't.** Ann has answered ORB01 and ANT01, and ORB01 is moved to ANT. She can't hand in until she updates the exam, which throws one right pick away and draws her a new question. This is the open question in NOTES.md.
- **A moved question can keep a new one out of an import.** Move ORB02 to ANT, as ANT03, and paste the pool again with a new ANT03. The moved question is then in the pool twice, and the new one isn't added. The preview only counts it as "skipped as already in the pool", and doesn't name it.
- **An import can put the answer into choice D.** Lines such as `Answer: A` and `Explanation: One is right.` straight after `D. Four` become part of that choice, which students then read. That follows NOTES.md, but the preview shows no wording, and doesn't warn.
- **An Edit form can't be saved once another instructor has both reworded and moved its question.** Each Save says to check it and try again, and is refused again. The edit has to be typed afresh in the new group.
