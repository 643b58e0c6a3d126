# Reviews

Bugs 1, 2 and 4 of the first review have since been fixed, and so have 1 and 3 of the second. An exam's being updated after a move is settled as built.

## 2027-01-09, at e0492bb

### What I tried
- **On the built server:** about 20 oddly laid out imports, pools of 600 and 2,000 questions (6,000, at 2.7 MB, is refused as too large), one answer sent four times at once, a kill and restart in the middle of an exam, instructors' calls from a student and a visitor, and an instructor acting on an admin's invitation.
- **On the page, in scenes:** an exam sheet across a restart, an outage, a hidden tab and an ended session; slow picks that race a change; two tabs and double presses; Edit and Delete while another instructor moves the question; a confirmation running out on an open screen; and long text at 320 pixels.

I saw no wrong score, mastery or confirmation, and no leak. The bugs are below, worst first. Where one doesn't give its pool, that's ORB01 to ORB03, ANT01 and ANT02.

### Bugs
1. **Deleting a group destroys a question that was moved in after the confirmation opened, with everyone's answers.**
   - Input: Ann has mastered ORB01. Ivy presses Delete on ANT, and switches to another tab while it asks. Ida moves ORB01 to ANT, and ANT01 to ORB. Ivy comes back, and a minute later confirms.
   - Right: it's refused, because the group has changed since she saw it. That's what happens if her tab stays in view, or if only the first move is made. She never agreed to delete ORB01, and there's no undo.
   - Seen: ANT is deleted with no warning, and ORB01 and Ann's mastery of it go too. It's the same if Ivy is offline during the moves.
2. **Updating an exam drops the answered question, and keeps the unanswered one.**
   - Input: Ann's exam has ORB01 and ANT01, and she picks an answer to both. An instructor rewords ANT01, which clears that pick on her sheet, and moves ORB01 to ANT, as ANT03. Her sheet says "1 of 2 answered". She presses "Update the exam".
   - Right: ANT03 stays, with its pick. The sheet says that updating keeps one of the two, "answered if possible", and ANT03 is the only one with a pick that can be handed in.
   - Seen: ANT03 and its pick are gone, ANT01 stays with nothing chosen, and the sheet says "0 of 2 answered".
3. **An import doesn't recognize a label past 99 that the app itself gave.**
   - Input: ORB has ORB99, and a question is moved there, so the instructor is told that it's ORB100. They paste a question labeled `ORB100 (C)`.
   - Right: it's skipped. NOTES.md says that an import skips any question whose label is already in the pool.
   - Seen: it's added to a new group ORB1, so two questions are labeled ORB100, and the exam grows by one. The preview does show the new group. A fresh paste of ORB99, ORB100 and ORB101 is split in the same way.
4. **A choice that names others in small letters is shuffled.**
   - Input: import a question with the choices `A. One`, `B. Two`, `C. Three` and `D. (a) and (b)`, whose answer is D, and practice it.
   - Right: the order stays. NOTES.md says that choices aren't shuffled if one names two of the letters A to D.
   - Seen: they're served as Three, (a) and (b), Two, One. So the right answer names a wrong choice and itself.
5. **A line that begins "A.C." or "D.C." can make a sound import fail.**
   - Input: `T8B01 (C)`, the prompt `A.C. power is what?`, and then four ordinary choices. Or a choice C that wraps onto a line `D.C. power`.
   - Right: it's imported. That line is radio text and not a choice, so by NOTES.md it continues what's above it.
   - Seen: the whole import is refused, and blames the real choice that follows: "Line 3: this is out of place. A question has choices A to D, in that order."

### For the owner to decide
These are known or look deliberate. I tried each, and each could hurt someone.
- **A move can interrupt an exam, though the ticket says that it mustn't.** Ann has answered ORB01 and ANT01, and ORB01 is moved to ANT. She can't hand in until she updates the exam, which throws one right pick away and draws her a new question. This is the open question in NOTES.md.
- **A moved question can keep a new one out of an import.** Move ORB02 to ANT, as ANT03, and paste the pool again with a new ANT03. The moved question is then in the pool twice, and the new one isn't added. The preview only counts it as "skipped as already in the pool", and doesn't name it.
- **An import can put the answer into choice D.** Lines such as `Answer: A` and `Explanation: One is right.` straight after `D. Four` become part of that choice, which students then read. That follows NOTES.md, but the preview shows no wording, and doesn't warn.
- **An Edit form can't be saved once another instructor has both reworded and moved its question.** Each Save says to check it and try again, and is refused again. The edit has to be typed afresh in the new group.

## 2027-01-09, a second review, at 8c92f5b

### What I tried
I looked where the review above didn't. The code is the same, so its bugs are still open, and aren't repeated here.
- **Accounts, on the built server:** inviting a member, joining over an invitation, withdrawn and disabled invitations, two admins demoting each other at once, and restarts with a member's address as ADMIN_EMAIL.
- **The built page, in Chromium:** joining, a password reset, Back after signing out, two people in one browser, and a demotion with the pool open. Answering by key, on a slow line and with double clicks. The class screen's search, sorting and pass mark, with 30 students. Two instructors editing one question, and saving an imported question unchanged.
- **Imports:** about 20 more, most with notes or wrapped lines that look like a heading or a label. I also read the sample's 28 answers.
- **Size and storage:** 60 students who have each mastered 600 questions, where the class loads in 39 ms and a kill loses nothing. A journal that's cut short or damaged, a missing folder and a second server are each refused with a reason, and a linked folder works.
- **Not tried:** backups, since `stet deploy docker` needs a tool that this toolchain lacks.

I saw no wrong score or mastery, and no leak. The bugs are below, worst first. The pool is again ORB01 to ORB03, ANT01 and ANT02.

### Bugs
1. **An import silently cuts the end off a choice, if its last line begins with the next group's code.**
   - Input: add a group RF, "RF safety". Then paste this, and add it:

         ORB04 (D)
         What does a ferrite choke do?
         A. One
         B. Two
         C. Three
         D. It blocks
         RF current on the shield

         RF01 (A)
         What?
         A. One
         B. Two
         C. Three
         D. Four

   - Right: choice D is "It blocks RF current on the shield". By NOTES.md, a line with no letter continues the one above it, and the preview lists any line that's left out.
   - Seen: the right answer is saved as "It blocks", and students are asked it so. The preview is that of a sound import, and the lost words are nowhere in it.
   - An explanation is cut in the same way, even at a word in small letters, such as `sun cannot charge the battery.` before SUN01. If that group is new, the lost words become its title. A note between questions, such as `RF exposure limits are in the handout.`, is also left out without being listed.
2. **An Edit form closes, unsaved, when the group that it was opened from is deleted, even though its question was moved out first.**
   - Input: Ivy opens Edit on ANT01, and changes its prompt, choice D and right answer. Ida merges the groups: she moves ANT01 and ANT02 to ORB, and deletes the empty ANT.
   - Right: Ivy keeps her form, and can save it to what's now ORB04. NOTES.md says so of a moved question, and that the form stays even if the question is deleted.
   - Seen: the form outlasts the moves, but at the deletion the screen becomes "That group is no longer in the pool." A notice quotes the words that she typed, but there's nothing to save, and she isn't told that the question still exists. The form also goes if ANT is deleted with ANT01 in it.
3. **A wrapped line that begins like a label makes a sound import fail.**
   - Input: a question whose last choice is `D. See section`, and wraps onto `301(a) of the Act`. Or an explanation that wraps onto `AO07 (B) when it is in sunlight.`
   - Right: it's imported, since that line is the rest of a sentence, and no question follows it.
   - Seen: the whole import is refused, for a question that isn't there: "Line 8: 301 needs four choices, on lines that begin A. to D."
4. **"Find a student" finds people by a date that the table doesn't show.**
   - Input: in January, in a class of 30 where 22 have just answered something, search for `Jan`, to find Jan Berg.
   - Right: just Jan Berg, since no other row reads "Jan" anywhere. Their last answers read "now".
   - Seen: 23 rows, with Jan Berg last. The search matches outlooks too, so `Pen` lists everyone whose pass "Depends on the draw".

### For the owner to decide
These may be deliberate. I tried each, and each could hurt someone.
- **An instructor can't tell which of two students with one name is passing.** Any student can take a classmate's name. Ann, who passes, renames herself Bo, and the class screen then has one Bo who passes and one who doesn't. Neither it nor a student's page gives an address, and People, which does, has no scores or links to them.
- **A disabled admin can come back through an invitation that they sent earlier.** Eve invites a second address of hers as an admin, and Ida disables Eve. The link still works, and makes her an admin again, who may disable Ida. People lists the invitation, but not who sent it.
- **A pick on a mock exam can be changed, but not taken back.** A blank leaves mastery alone, and a wrong pick takes it away. So after a stray tap, a student who isn't sure has to guess, or discard the whole exam.
