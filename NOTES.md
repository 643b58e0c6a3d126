# Notes

## Open questions
None.

## Rules that always hold

### Who may see and do what
- A visitor sees nothing but the forms for signing in and joining. Anyone may join, as a student.
- A student practices, rechecks, takes mock exams, and sees their own scores. They see nothing of another student's.
- A student isn't told a question's right answer until they've answered it, or handed in an exam that has it.
- Only an instructor changes the groups, the questions, the pass mark or how long a confirmation lasts, or moves a question. Instructors see every student's progress and mock exam scores, whose lowest score already passes, and who has a confirmed pass.
- Nobody can answer for someone else, not even an instructor.
- An admin is an instructor who also gives out roles.

### Mastery
- A question is mastered when the student's last two answers to it were right, and at no other time.
- When an instructor changes a question, its mastery resets for everyone. Changing it back doesn't bring that back.
- A move never gives or takes away anyone's mastery or confirmation of a question.
- An answer to the old wording is refused, in practice, in a recheck and on a mock exam.
- A student's answer never counts toward a wording that replaced the one on their screen, unless they've been told of the change.
- One answer counts once, however many times it's sent.
- An exam is only marked on the choices that the student's screen showed when they handed in.

### Scores
- A mock exam takes one question from each group, both when it's drawn and when it's marked. So a student updates one that a move has left otherwise.
- Of two questions from one group, updating an exam never keeps one that the sheet counts as unanswered over one that it counts as answered.
- The lowest score counts only fully mastered groups, and the highest counts groups with any mastered question.
- No draw has fewer mastered questions than the lowest score, or more than the highest.
- Nobody is shown as passing if some draw could fail them.
- Practice serves an unmastered question from the group nearest completion.

### Confirming
- A question is never confirmed without a right answer, 12 hours or more after the one before, within the days allowed.
- A right pick on a mock exam never confirms.
- The confirmed score is never above the lowest score.
- A recheck serves only what's due.

### Deleting
- Deleting a group takes only questions that were in it when the instructor pressed Delete.

### Importing
- If the pool hasn't changed in between, an import adds just the groups and questions that its preview showed, and leaves the exam at the size that it gave.
- An import drops no line unseen. Each line with words in it is read as part of a question, gives a title that the preview shows, or is listed as left out. Lines that begin `~~` are exempt.

## Other rules
- A pass is 74% of the exam, rounded up to a whole question, as on the US license exams (26 of 35). An instructor can change the percentage.
- The group nearest completion is the unfinished one with the fewest questions left to master. A tie goes to the group that needs the fewest right answers, and then to the one that was entered first.
- Any edit to a question's prompt, choices, right answer or explanation is a change, even mending a typo. Saving it as it was isn't, and nor is moving it or renaming its group.
- The two right answers needn't be any time apart. The last question left in a group is asked twice running.
- A group with no questions isn't on the exam, and counts toward no score. With no questions at all, nobody passes.
- A student may choose a group to practice, in place of the nearest. Where everything is mastered, practice is a review, and a wrong answer takes mastery away.
- Within a group, practice asks the unmastered question that has waited longest.
- In practice, a question stays on the screen as it was served, with its choices in the same order, until the student answers it, chooses another group, or leaves or reloads the screen. The scores beside it keep up with the pool.
- If that question has been changed or deleted meanwhile, or they've answered it in another window, their answer is refused. They're told why, and shown whatever is due now, with nothing chosen. Otherwise it counts, even if another group has become the nearest.
- A question has four different choices. They're shuffled for each try, unless one refers to the others, as README.md says under "When choices are shuffled".
- Adding a question to a mastered group reopens it. Deleting a question or a group deletes everyone's answers to it.
- Deleting a group is refused if it has been renamed, or any question has joined or left it, since the instructor pressed Delete. They're told that it has changed, and can press again. An answer or a rewording doesn't stop it.
- An import adds all of its new questions or none. It skips any whose label, such as T8B01, is already in the pool. It doesn't remember what was deleted, moved or given another code.
- An import's preview marks each group whose code isn't in the pool as new. For any other group, it names each question that will be added. It says from what size to what size the exam will grow, and nothing of its size if it won't. Nothing can be added until it has caught up with the text.
- README.md has the rules for pasted text, under "How pasted text is read".
- The class is every student who has joined or accepted an invitation, and isn't disabled. Instructors can practice too, but aren't in it.
- A mock exam is a random draw, or the student's unluckiest, which takes an unmastered question from each group that has one. It isn't timed, and a student has one under way at a time.
- A mock exam is open-book: a student can practice while one is under way.
- Answers on a mock exam count toward mastery once it's handed in. A blank loses the point, but isn't an answer, so it leaves mastery alone.
- An exam is marked against the pool as it is at the hand-in. If a deletion, a move or a new group has left it without a question from some group, the student has to draw one first, and keeps their other picks.
- If a question changes in any way while an exam sheet is open, the new wording appears with a notice on that question, picked or not. The notice counts the changes, and stays until the student leaves or reloads the sheet, even once they pick. A blank can still be handed in.
- If a question is changed after a student has picked an answer to it, they can't hand in until they've picked again. If it's deleted, it drops off their exam, and is only replaced if its group has others.
- A result keeps the wording and the pass mark that it was marked with. Each student's latest 20 are kept.

### Rechecks
- A right answer confirms a question if it's given in practice or in a recheck, at least 12 hours after the student's previous answer to that wording. So a first answer never does. One that comes sooner neither confirms nor ends anything, but the 12 hours start again.
- A question is confirmed while it's mastered and its latest confirming answer is less than 14 days old. A day is 24 hours. Any wrong answer wipes out the confirming answers before it, and so does a change to the question.
- An instructor can change the 14 days for the whole class, to a whole number from 3 to 90. That applies at once to past answers too, so it can bring back a confirmation that had run out.
- A pick on a mock exam is an answer, given at the hand-in. A right one starts the 12 hours again, and a wrong one wipes out the confirmation. A blank changes nothing, though the result shows its answer.
- Answers that were saved before there were rechecks confirm nothing, but count as previous answers.
- A question is due when it's mastered, its last answer is at least 12 hours old, and it's either unconfirmed or has two days or less of its confirmation left.
- Among the groups that have a due question, the recheck takes fully mastered ones first, then the one with the fewest unconfirmed questions, mastered or not, and then the one that was entered first. Within the group it asks the due question that has waited longest since its last answer, and a tie goes to the lower number.
- A recheck answer is an ordinary answer, so a wrong one takes mastery away. After each, the student is told whether the question is now confirmed.
- A recheck's question stays on the screen, and an answer to it is counted or refused, just as in practice. It was due when it was served, so it stays and counts even if an instructor then makes confirmations last longer.
- A student's progress and their recheck say how many days a confirmation lasts.
- With nothing due, the recheck says when the next question will be, or that nothing is mastered yet.
- The confirmed score counts the groups on the exam in which every question is confirmed. It's a confirmed pass when it reaches the pass mark, and never with no questions.
- Times go by the server's clock. A screen that's left open catches up with the passing of time within a minute.

### Moving a question
- An instructor moves a question from its group's page, by choosing another group. It takes the number after the highest there, or 1 if there's none, and they're told its new label. No other question is renumbered, and a group that's left empty stays in the pool.
- Its wording stays, and so do everyone's answers and when it's due. Scores, practice, the recheck and the class screen count it in its new group at once.
- Moving a question to the group that it's in does nothing. If the question or the chosen group has been deleted meanwhile, the move is refused, and the instructor is told which. If someone else has moved it meanwhile, it's moved from where it is now.
- In practice or a recheck it stays on the screen, under the label that it was served with, and its answer counts. The group that's shown beside it is its new one.
- An instructor who is editing it keeps their form, and can save it. The form stays if it's deleted too, and saving then says so.
- An exam that's under way keeps its questions and picks, in the same order, and shows the new label with no notice. It's handed in as usual if it still has one question from each group.
- If a move has put two of an exam's questions in one group, the sheet says so, and the student has to update the exam before they hand in. That keeps one of the two: one that's answered if there is one, and otherwise one that was changed after they'd picked an answer to it, rather than a blank. A tie goes to the lower number. The other drops off, and its pick counts for nothing. Any group that's missing gets a question, and their other picks stay.
- A result keeps the labels that it was marked with.
