# Your Worst Possible Exam

A web app for a radio club's license class. The exam takes one question from each group in a pool, so each student is shown the score that they'd get on the unluckiest draw and on the luckiest, counting only the questions that they've mastered. Practice serves the group that's nearest completion, and a student can sit a random mock exam or their worst possible one. A recheck asks mastered questions again after 12 hours or more, to confirm that they've stuck. Instructors write the pool or paste it in, move questions between its groups, and see whose lowest score already passes, and whose pass is confirmed. NOTES.md has the rules, and what was decided where the brief is silent.

## Starting it
It's written in Stet. Its tests and `stet run --watch` need Node 22.15 or later.

    ADMIN_EMAIL=you@example.com ADMIN_PASSWORD=a-long-password stet run --watch

Open http://127.0.0.1:8081 and sign in. Under Pool, choose Import and then "Use the satellite sample" for 28 questions to try. They're our own, and not the official pool. Students join from the first screen, with a mailed code that `stet run` prints. The admin makes instructors under People, and admins can demote or disable each other. With no settings the server still starts, but has no instructor.

    stet prove              # proves the claims
    stet test --scripts     # runs the tests, and then the built server with a full-size class
    stet accept             # records the saved types, after they change

## What instructors should know
- **A mock exam is open-book.** A student can practice while one is under way, learn an answer there, and pick it on the exam. So don't rely on a mock result as you would on a supervised one.
- **Look for a confirmed pass before you send anyone to the real exam.** A question can be mastered seconds after its answer was shown. It's only confirmed by a right answer 12 hours or more after the one before, and that lasts 14 days, which you can change on the class screen. Answers from before there were rechecks confirm nothing, so everyone starts at 0.
- **The app can't tell that a student guessed, or looked an answer up.** A lucky guess confirms a question, and so does an answer read from notes or from a mock exam's result. A confirmed pass is good evidence from an honest student, and no more.
- **Moving a question keeps everyone's answers to it.** Use the folder button on its group's page. Scores follow at once, so moving an unmastered question into a mastered group can take away a sure pass. A mock exam is always marked with one question from each group, so if a move leaves one that's under way with two from a group, or none, the student has to update it before handing in. One of the two then drops off, with its pick, but an answered one is never dropped for an unanswered one.
- **An import remembers nothing,** and knows a question only by its label. Pasting a pool again brings back any question that you've deleted, and adds a second copy of a group whose code you've changed. Pasting a moved question's old label adds a copy of it too, and a pasted question that has its new label is skipped. What's added can take away a student's sure pass, so read the preview. It doesn't show the questions' wording, so it won't warn you of a note that has run into the question above for want of a blank line.

## What's proved
The proofs are about the server: what it saves, and what it replies. The page is only tested. Below, a question's *wording* is its prompt, choices, right answer and explanation. Each change makes a new wording, even one that changes it back. A *pick* is a choice on a mock exam that hasn't been handed in yet.

### Whatever anyone saves
These also hold for any call that's added later (src/state.stet).
- Only an instructor changes the groups, the questions, the pass mark or how long a confirmation lasts, or moves a question.
- Changing a question's wording leaves nobody with it mastered. Moving it to another group never changes its wording.
- An answer is only ever saved against the current wording. One call adds at most one answer to a question, so nothing is mastered in one go.
- Only a right answer confirms, and only 12 hours or more after the one before to that wording. A wrong answer or a new wording ends the confirmation.
- Nobody saves an answer or an exam for someone else. Answers are erased only along with their question.

### Scores and practice
These and the rules for exams are measured against the saved pool and that student's own answers (src/facts.stet defines the terms).
- **Mastery.** A question is shown as mastered exactly when the last two answers were right, and both were to its current wording.
- **Scores.** The lowest score counts just the fully mastered groups, and the highest those with any mastered question. No draw from the pool as it is then has fewer mastered questions than the lowest, or more than the highest. "Every draw is a pass" is given exactly when the lowest reaches the pass mark, and never with no questions. That holds on a student's progress, the class screen and the instructor's page for a student.
- **Confirmation.** A question is shown as confirmed exactly when it's mastered, and its latest confirming answer is less than the days allowed old. A student is told the number of days that's saved.
- **The confirmed score** counts just the fully confirmed groups, and is never above the lowest. It's a pass exactly when it reaches the pass mark, and never with no questions. That holds on the same three screens.
- **Practice** serves an unmastered question from the group that the student chose, or else from an unfinished group with the fewest questions left. It serves a mastered one only where all is mastered, and nothing only where there are no questions.
- **A recheck** serves a due question whenever there is one, and no other. Otherwise it says truly when the next will be due, or that nothing is mastered. The number shown as due is right.
- **A question is sent** with its current prompt and choices, in practice, in a recheck and on an exam.
- **An answer** in practice or a recheck is accepted exactly when the question is still in the pool, unchanged, and the student hasn't answered it since it was served. It's marked by the instructor's right answer. A right one confirms exactly when the one before is at least 12 hours old, and otherwise keeps the confirmation that was there.
- **A move** by an instructor is accepted exactly when the question and the group are both in the pool. The question takes the number after that group's highest, or 1, and the reply is its new label. Nobody gains or loses a mastery or a confirmation, and everything falls due when it would have. No other question, and no group, answer, pick or result changes, though an exam under way may then need updating. Moving a question to its own group changes nothing.
- **Deleting a group** takes only questions that are both in it and on the list that the page sends, and erases no answer to any other.

### Mock exams
- **An exam can be drawn** exactly when there are questions and none is under way. It has one question from each group that has any, and the unluckiest has an unmastered one wherever it can.
- **Drawing the missing questions, or updating an exam,** leaves it with one from each group again. A group that still had one keeps it, with its pick. A group that had several keeps one. That's one with a pick for its current wording if any had that, and otherwise one with a pick for an old wording if any had that.
- **A pick** is accepted exactly when it's for the current wording of a question on that exam, and is saved as it was made.
- **A hand-in** is accepted exactly when the exam is under way, has one question from each group that has any by then, and has no pick for an old wording, and the saved picks are those that the page says it showed. An exam with no questions is refused.
- **Marking** turns each pick into one answer, and a blank into none. No pick confirms, and a right one keeps the confirmation that was there. The result has a point for each right pick, and the pass mark of that moment.

### What a student mustn't learn
These cover refusals too (src/privacy.stet).
- Their progress, their next practice question, their recheck and their exam sheet don't depend on any other student's work.
- Their exam sheet, a pick and a refused practice answer don't depend on any right answer or explanation. Nor does what a pick saves.

The compiler also checks, by the claims in src/main.stet and the read-only tables in src/state.stet, that:
- Only a practice answer, a hand-in or an instructor's call opens a question's right answer. The right to read that, or a student's answers or exams, comes only from src/access.stet or from the rules in src/state.stet.
- Outside src/state.stet, only a practice answer or a hand-in saves an answer, only a draw, an update or a pick saves an exam that's under way, and only a hand-in saves a result.

**Where the proofs stop.** They begin at a call's arguments, and end at its result. They trust Stet's store and sign-in and the server's clock, and say nothing of a call that panics, or of how long one takes. The server only knows which wording a student saw because the page sends back its number.

## What's checked as it runs
- That only an instructor sets someone else's name.
- That deleting a group leaves none of its questions behind. That nothing else leaves a question without a group is proved.
- That the data which a new release starts with is sound: every question is in a group, and every answer is to a wording that a question in the pool has had. That answers stay so is proved.

## What's only tested
src/model.tests plays generated lessons on the server and on a plain model, with moves and rewordings in the middle of exams, src/pool_changes.tests changes the pool while a student is reading, and src/access.tests looks for leaks in the routes.
- Everything on the page, including that it sends back the wording's number and the picks that it showed, keeps a question in practice or a recheck as it was served, catches up with the time, and puts a notice on an exam's question that changes.
- That an import does what its preview showed, and drops no line unseen.
- That the page sends the questions that it had for a group when Delete was pressed, and that the deletion is refused just if the group has changed since. That deleting a question takes only that one.
- Ties between groups, which question of a group comes next, the order of a recheck, that an updated exam keeps the lower number on a tie, when choices are shuffled, and that a random draw can take any question.
- That a question, the pass mark and the days are saved as the instructor typed them, and that saving a question unchanged resets nothing.
- Who is in the class, the class screen's tallies, how a label is spelled and which one a screen shows, and the standings short of mastered, such as "Right once".
- The wording that a result keeps, and the lists of a student's latest 20 results that they and their instructors see.
- That the other replies give away no classmate's work and no right answer, such as the next practice question's, or in the words of a refused hand-in.
- That data from before rechecks opens with nothing confirmed. src/before_rechecks.journal is such data.
- Accounts, including that only an admin can make someone an instructor.
- Restarts, lost replies, calls that race and reading a pasted pool.

## Reading the code
Start at src/mastery.stet, src/scoring.stet and src/confirming.stet, which are the idea, and then src/state.stet, which has the saved data and its rules. src/facts.stet says what those rows mean, for the claims. The files that src/routes.stet lists export what the screens in site/src/ call. package.stet limits what the server and the page can access.

The page uses Stet's look, data table, dialogs, menus, toasts, tooltips, shortcuts and icons. It leaves out extra/sortable, since the order of groups changes no score, and widgets/tabs, since each screen has an address of its own. A move's group is chosen in a plain select and not widgets/combobox, since even a large pool has only about 50 groups, and a phone's own picker needs no typing. A recheck gives its next time as a date, since widgets/relative_time rounds down, and says 11 hours when there are nearly 12 to go. The score arc is drawn by hand, as there's no part for charts.

## Putting it online
Stet's pages are experimental. Anyone who can reach the site may join as a student, unless share/joining.stet says otherwise.

For a hosting service, run `stet release --verify --target x86_64-linux-gnu` and then `stet deploy docker`, which adds a Dockerfile and out/backup. Ship everything in out/, and give it these settings. `stet doc DEPLOY BACKUPS` has the rest.
- HOST=0.0.0.0 serves other machines, and PORT is 8080 by default. HOSTS lists the names that people call it by, separated by commas, such as notes.example.com or a router's nas.lan or nas.fritz.box. The server refuses any other, apart from an address or a local name such as localhost.
- STET_BEHIND_PROXY=https says that a proxy in front of it handles TLS. With no proxy, as on a local network, set it to `none`. Passwords and cookies then travel unencrypted.
- DATA is the folder that it saves in, which has to be on a disk that lasts. After the first start, set DATA_THERE=1, so that it won't start empty if that disk is missing. Back it up with `out/backup --from FOLDER --to NEW_FOLDER`, and never with cp.
- ADMIN_EMAIL and ADMIN_PASSWORD add an admin. Use an address that's yours, since its mail can reset the password. If no admin can sign in, a new address adds another.
- SMTP is the mail relay's HOST:PORT, and SMTP_LOGIN is user:password@HOST if it needs a login. MAIL_FROM is the sender's address, and SITE_URL is where a mail's links lead.
