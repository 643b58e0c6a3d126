# Notes

## Rules that always hold

### Who may see and do what
- A visitor sees nothing but the forms for signing in and joining. Anyone may join, as a student.
- A student practices, rechecks, takes mock exams, and sees their own scores. They see nothing of another student's.
- A student isn't told a question's right answer until they've answered it, or handed in an exam that has it.
- Only an instructor changes the groups, the questions, the pass mark or how long a confirmation lasts, or moves a question. Instructors see every student's progress and mock exam scores, whose lowest score already passes, and who has a confirmed pass.
- Nobody can answer for someone else, not even an instructor.
- An admin is an instructor who also gives out roles.

### Mastery and scores
- A question is mastered when the student's last two answers to it were right, and at no other time.
- When an instructor changes a question, its mastery resets for everyone. Changing it back doesn't bring that back.
- An answer to the old wording is refused, in practice, in a recheck and on a mock exam. It never counts toward a wording that replaced the one on the student's screen, unless they've been told of the change.
- One answer counts once, however many times it's sent.
- The lowest score counts only fully mastered groups, and the highest counts groups with any mastered question. No draw has fewer mastered questions than the lowest, or more than the highest.
- Nobody is shown as passing if some draw could fail them.
- Practice serves an unmastered question from the group nearest completion.

### Confirming
- A question is confirmed while it's mastered and its latest confirming answer is less than the days allowed old, and at no other time. A confirming answer is a right one in practice or a recheck, never on a mock exam, that comes 12 hours or more after the student's previous answer of any kind to that wording. A wrong answer wipes out the confirming answers before it, and so does a change to the question.
- The confirmed score is never above the lowest score.
- A recheck serves only what's due.

### Mock exams
- A mock exam takes one question from each group, both when it's drawn and when it's marked. If a deletion, a move or a new group has left it otherwise, the sheet says so, and the student has to update it before they hand in. That draws a question for each group that's missing, and keeps just one where a group has several. It never keeps one that the sheet counts as unanswered over one that it counts as answered. After that it prefers one that was changed after a pick to a blank, and then the lower number. The rest drop off with their picks, and all other picks stay.
- An exam is only marked on the choices that the student's screen showed when they handed in.

### Changing the pool
- A move never gives or takes away anyone's mastery or confirmation of a question.
- Deleting a group takes only questions that were in it when the instructor pressed Delete.
- If the pool hasn't changed in between, an import adds just the groups and questions that its preview showed, and leaves the exam at the size that it gave.
- An import drops no line unseen. Each line with words in it is read as part of a question, gives a title that the preview shows, or is listed as left out. Lines that begin `~~` are exempt.

## Other rules

### The class
- The class is every student who has joined or accepted an invitation, and isn't disabled. Instructors can practice too, but aren't in it. Admins can demote or disable each other.
- A pass is 74% of the exam, rounded up to a whole question, as on the US license exams (26 of 35). An instructor can change the percentage.
- A group with no questions isn't on the exam, and counts toward no score. With no questions at all, nobody passes.
- Times go by the server's clock, and a day is 24 hours. A screen that's left open catches up with the passing of time within a minute.

### Practice
- The group nearest completion is the unfinished one with the fewest questions left to master. A tie goes to the group that needs the fewest right answers, and then to the one that was entered first. A student may choose another group in its place.
- Within a group, practice asks the unmastered question that has waited longest, so the last one left is asked twice running. Where everything is mastered, practice is a review, and a wrong answer takes mastery away.
- In practice or a recheck, a question stays on the screen as it was served, with the same label and order of choices, until the student answers it, chooses another group, or leaves or reloads the screen. The scores and the group beside it keep up with the pool. If it has been changed or deleted meanwhile, or answered in another window, the answer is refused, and the student is told why and shown whatever is due now, with nothing chosen. Otherwise the answer counts, even if the question has been moved or is no longer due, or another group has become the nearest.
- A question's choices are shuffled for each try, in practice, in a recheck and on an exam. They stay as they were entered if any of them begins with "All", "None", "Both" or "Neither", says "the above", or has two different letters from A to D standing alone, capital or small. A letter stands alone if neither a digit nor a letter from A to Z touches it. Only the choices' words count, and not their meaning, so "(a) and (b)" and "a class B amplifier" keep the order, and "Same as B" and "the first two" don't.

### Rechecks
- A confirmation lasts 14 days, as a student's progress and their recheck tell them. An instructor can change that for the whole class, to a whole number from 3 to 90. It applies at once to past answers too, so it can bring back a confirmation that had run out.
- Answers that were saved before there were rechecks confirm nothing, but count as previous answers.
- A question is due when it's mastered, its last answer is at least 12 hours old, and it's either unconfirmed or has two days or less of its confirmation left.
- Among the groups that have a due question, the recheck takes fully mastered ones first, then the one with the fewest unconfirmed questions, mastered or not, and then the one that was entered first. Within the group it asks the due question that has waited longest since its last answer, and a tie goes to the lower number.
- A recheck answer is an ordinary answer, so a wrong one takes mastery away. After each, the student is told whether the question is now confirmed.
- With nothing due, the recheck says when the next question will be, or that nothing is mastered yet.
- The confirmed score counts the groups on the exam in which every question is confirmed. It's a confirmed pass when it reaches the pass mark.

### Mock exams
- A mock exam is a random draw, or the student's unluckiest, which takes an unmastered question from each group that has one. It isn't timed, and a student has one under way at a time.
- A pick is an answer that's given at the hand-in. A blank loses the point, and the result shows its right answer, but it changes no mastery or confirmation.
- If a question changes in any way while an exam sheet is open, the new wording appears with a notice on that question, picked or not. The notice counts the changes, and stays until the student leaves or reloads the sheet, even once they pick. If they had already picked an answer to it, they can't hand in until they've picked again, but a blank can be handed in.
- A deleted question drops off an exam that's under way. A moved one keeps its place and its pick, and shows its new label with no notice.
- A result keeps the wording, the labels and the pass mark that it was marked with. Each student's latest 20 are kept.

### Editing the pool
- A question has four different choices.
- Any edit to a question's prompt, choices, right answer or explanation is a change, even mending a typo. Saving it as it was isn't, and nor is moving it or renaming its group.
- Adding a question to a mastered group reopens it. Deleting a question or a group deletes everyone's answers to it.
- Deleting a group is refused if it has been renamed, or any question has joined or left it, since the instructor pressed Delete. They're told that it has changed, and can press again. An answer or a rewording doesn't stop it.
- An instructor moves a question from its group's page, by choosing another group. It takes the number after the highest there, or 1 if there's none, and they're told its new label. No other question is renumbered, and a group that's left empty stays in the pool. The question keeps everyone's answers, falls due when it would have, and counts in its new group at once, which can take away a sure pass.
- Moving a question to the group that it's in does nothing. If the question or the chosen group has been deleted meanwhile, the move is refused, and the instructor is told which. If someone else has moved it meanwhile, it's moved from where it is now.
- While the group that it was opened from is in the pool, an Edit form stays open if its question is moved or deleted. A question that has only been moved can be saved, and saving a deleted one says that it's gone.

### Importing
- An import adds all of its new questions or none. A label's last two digits are read as the question's number and the rest as its group's code, and the question is skipped if that group already has that number.
- The preview marks each group whose code isn't in the pool as new. For any other group, it names each question that will be added. It says from what size to what size the exam will grow, and nothing of its size if it won't. Nothing can be added until it has caught up with the text.
- A question is a label such as `T8B01 (C)`, its prompt, choices `A.` to `D.`, and an optional `Why:`. A line that begins with the next of those markers starts that part, with or without a space, and a marker that's out of order and has a space after it is refused. Any other line continues the one above. The question ends at a line that begins `~~`, at a blank line after its choices, at the next label, or at the next group's heading.
- A `Why:` line is the explanation if only blank lines part it from choice D. After `~~` or a note, it's refused. A blank line in the middle of choice D or of the explanation ends the question, and the rest is left out.
- Inside a question, a line is only a label if its answer is followed by nothing, or by just a reference in square brackets, as in `ORB05 (D) [97.3(a)]`. So a sentence can wrap onto `301(a) of the Act`, but not onto just `301(a)`. A label that has other words after it needs a blank line or `~~` above it, and those words are left out.
- A heading is a group's code, a space and its title, as in `SUN - Solar power`, so `SUN-Solar power` isn't one. A long dash counts as a dash, and a tab or a no-break space as a space.
- A group that's already in the pool keeps its title. A new one takes it from its last heading that has a dash, or else from the last line between questions that begins with its code, even if that's a note. A title of over 120 characters is cut, at its first semicolon if it can be.
- If a line comes straight after a question's text, begins with another group's code, and has only blank lines between it and that group's label, it's a heading just when a dash follows the code. Otherwise the import is refused, and says which line to mend and how. A heading that has no blank line above it, and a note or `~~` below it, is taken for the end of the question.
