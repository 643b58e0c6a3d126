# Your Worst Possible Exam

A web app for a radio club's license class. The exam takes one question from each group in a pool, so each student is shown the score that they'd get on the unluckiest draw and on the luckiest, counting only the questions that they've mastered. Practice serves the group that's nearest completion, and a student can sit a random mock exam or their worst possible one. A recheck asks mastered questions again after 12 hours or more, to confirm that they've stuck. Instructors write the pool or paste it in, move questions between its groups, and see whose lowest score already passes, and whose pass is confirmed. NOTES.md has the rules, and what was decided where the brief is silent.

## Starting it
It's written in Stet. Its tests and `stet run --watch` need Node 22.15 or later.

    ADMIN_EMAIL=you@example.com ADMIN_PASSWORD=a-long-password stet run --watch

Open http://127.0.0.1:8081 and sign in. Under Pool, choose Import and then "Use the satellite sample" for 28 questions to try. They're our own, and not the official pool. Students join from the first screen, with a mailed code that `stet run` prints. The admin makes instructors under People, and admins can demote or disable each other. With no settings the server still starts, but has no instructor.

    stet prove              # proves the claims
    stet test --scripts     # runs the tests, and then the built server with a full-size class
    stet accept             # records the saved types, after they change

## What instructors should know
- **A mock exam is open-book.** A student can practice while one is under way, learn an answer there, and pick it on the exam. So don't rely on a mock result as you would on a supervised one.
- **Look for a confirmed pass before you send anyone to the real exam.** A question can be mastered seconds after its answer was shown. It's only confirmed by a right answer 12 hours or more after the one before, and that lasts 14 days, which you can change on the class screen. Answers from before there were rechecks confirm nothing, so everyone starts at 0.
- **The app can't tell that a student guessed, or looked an answer up.** A lucky guess confirms a question, and so does an answer read from notes or from a mock exam's result. A confirmed pass is good evidence from an honest student, and no more.
- **Moving a question keeps everyone's answers to it.** Use the folder button on its group's page. Scores follow at once, so moving an unmastered question into a mastered group can take away a sure pass. A mock exam is always marked with one question from each group, so if a move leaves one that's under way with two from a group, or none, the student has to update it before handing in. One of the two then drops off, with its pick.
- **An import remembers nothing,** and knows a question only by its label. Pasting a pool again brings back any question that you've deleted, and adds a second copy of a group whose code you've changed. Pasting a moved question's old label adds a copy of it too, and a pasted question that has its new label is skipped. What's added can take away a student's sure pass, so read the preview. It marks new groups, names the questions that other groups will gain, and says if the exam will grow.

## What's proved
For every mutation, including any that's added later (src/state.stet):
- Only an instructor changes the groups, the questions, the pass mark or how long a confirmation lasts, or moves a question.
- Every change to a question, other than to its group or number, makes a new revision, and leaves nobody with that question mastered. A question that changes group keeps its wording, its key and its revision.
- An answer is only ever saved against the current revision. One call adds at most one answer to a question, so nothing is mastered in one go.
- A confirming answer is only ever saved for a right answer, at its own time, 12 hours or more after the one before to that wording. None survives a wrong answer, or passes to a new wording.
- Nobody saves an answer or an exam for someone else. Answers are erased only along with their question.

For what students and instructors are sent, measured against the saved pool and that student's own records (src/facts.stet defines the terms):
- **Scores.** On a student's own progress, the instructor's roster and the instructor's page for a student, the lowest score counts just the fully mastered groups, and the highest those with any mastered question. "Every draw is a pass" is given exactly when the lowest reaches the pass mark, and never with no questions. No draw from the pool as it is then has fewer mastered questions than the lowest, or more than the highest.
- **Mastery.** A question is shown as mastered exactly when the last two answers were right, and both were to its current revision.
- **Confirmation.** A question is shown as confirmed, on a student's progress and after their answer, exactly when it's mastered and its latest confirming answer is less than the days allowed old. On the three screens that show scores, the confirmed score counts just the fully confirmed groups, is never above the lowest, and is a pass exactly when it reaches the pass mark, and never with no questions. A student's progress has the days that are saved.
- **A move** is accepted exactly when the question and the group are both in the pool. The question takes the number after that group's highest, or 1, and the reply is its label. No other question, and no group, answer, exam or result changes, so nobody gains or loses a mastery or a confirmation, and everything falls due when it would have. Moving a question to its own group changes nothing.
- **A recheck** serves a question exactly when some question is due, and the one that it serves is. Otherwise it gives the moment at which the next will be, or says that nothing is mastered, and that's true. The number shown as due is the number that are.
- **Practice** serves an unmastered question from an unfinished group with the fewest questions left, or from the group that the student chose. It serves a mastered one only where all is mastered, and nothing only where there are no questions.
- **Wording.** In practice, in a recheck and on an exam, a question is sent with the prompt and the choices of the revision that it names.
- **Answers.** An answer in practice or a recheck is accepted exactly when it names the current revision and hasn't been counted already. It's saved as right exactly when its choice is the key's, and confirms exactly when it's right and the one before is at least 12 hours old. A right one that comes sooner keeps the confirmation that was there.
- **Drawing an exam** is accepted exactly when there are questions and none is under way. The exam has exactly one question from each group that has any, and the unluckiest has an unmastered one wherever it can.
- **Drawing the missing questions, or updating an exam,** leaves it with one from each group again. A group that still had one keeps it, with its pick. A group that had several keeps one of them, and that's a blank only if they all were.
- **A pick** is accepted exactly when it's for a question on that exam, and names its current revision. It's saved with that choice and that revision.
- **A hand-in** is accepted exactly when the exam is under way, it has one question from each group that has any by then, in any order (and there is such a group), no pick is to an old wording, and the saved choices are those that the page says it showed. Each pick then becomes one answer, marked by the key, and a blank becomes none. No pick confirms, and a right one keeps the confirmation that was there. The result has a point for each right pick, and the pass mark of that moment.

For what a student mustn't learn (src/privacy.stet), refusals included:
- Their progress, their next practice question, their recheck and their exam sheet don't depend on any other student's rows.
- Their exam sheet, a pick and a refused practice answer don't depend on any answer key. Nor does what a pick saves.

The compiler also checks, by the claims in src/main.stet and the read-only tables in src/state.stet, that:
- The right to read an answer key, or a student's answers or exams, comes only from src/access.stet or from the rules. Only a practice answer, a hand-in or an instructor's call opens a key.
- Outside src/state.stet, only a practice answer or a hand-in saves an answer, only a draw or a pick saves an exam that's under way, and only a hand-in saves a result.

**Where the proofs stop.** They begin at a query's or a mutation's arguments, and end at its result. They trust Stet's store and sign-in and the server's clock, and say nothing of a call that panics, or of how long one takes. The server knows which wording a student saw only by the revision that the page sends back.

## What's checked as it runs
- That only an instructor sets someone else's name.
- That the rows which a new release starts with are sound: every question is in a group, and every answer is to a question in the pool, at a revision that it has reached. That no mutation breaks those is proved.

## What's only tested
src/model.tests plays generated lessons on the server and on a plain model, with moves in the middle of exams, src/reading.tests changes the pool while a student is reading, and src/access.tests looks for leaks in the routes.
- Everything on the page, including that it sends back the revision and the choices that it showed, keeps a question in practice or a recheck as it was served, catches up with the time, and puts a notice on an exam's question that changes.
- That an import does what its preview showed.
- Ties between groups, which question of a group comes next, the order of a recheck, which of two answered or two blank questions an updated exam keeps, when choices are shuffled, and that a random draw can take any question.
- That a question is saved as the instructor typed it, and that saving it unchanged resets nothing.
- Who is in the class, the roster's tallies, how a label is spelled and which one a screen shows, and the standings short of mastered.
- The wording that a result keeps, and the list of a student's latest 20.
- That the other replies give away no classmate's work and no answer key, such as the next practice question's key, or the words of a refused hand-in.
- That the days are saved as the instructor typed them, and that data from before rechecks opens with nothing confirmed. src/before_rechecks.journal is such data.
- Restarts, lost replies, calls that race, importing and accounts.

## Reading the code
Start at src/mastery.stet, src/scoring.stet and src/confirming.stet, which are the idea, and then src/state.stet, which has the saved data and its rules. src/facts.stet says what those rows mean, for the claims. The files that src/routes.stet lists export what the screens in site/src/ call. package.stet limits what the server and the page can access.

The page uses Stet's look, data table, dialogs, menus, toasts, tooltips, shortcuts and icons. It leaves out extra/sortable, since the order of groups changes no score, and widgets/tabs, since each screen has an address of its own. A move's group is chosen in a plain select and not widgets/combobox, since even a large pool has only about 50 groups, and a phone's own picker needs no typing. A recheck gives its next time as a date, since widgets/relative_time rounds down, and says 11 hours when there are nearly 12 to go. The score arc is drawn by hand, as there's no part for charts.

## Putting it online
Stet's pages are experimental. Anyone who can reach the site may join as a student, unless share/joining.stet says otherwise.

For a hosting service, run `stet release --verify --target x86_64-linux-gnu` and then `stet deploy docker`, which adds a Dockerfile and out/backup. Ship everything in out/, and give it these settings. `stet doc DEPLOY BACKUPS` has the rest.
- HOST=0.0.0.0 serves other machines, and PORT is 8080 by default. HOSTS lists the names that people call it by, separated by commas, such as notes.example.com or a router's nas.lan or nas.fritz.box. The server refuses any other, apart from an address or a local name such as localhost.
- STET_BEHIND_PROXY=https says that a proxy in front of it handles TLS. With no proxy, as on a local network, set it to `none`. Passwords and cookies then travel unencrypted.
- DATA is the folder that it saves in, which has to be on a disk that lasts. After the first start, set DATA_THERE=1, so that it won't start empty if that disk is missing. Back it up with `out/backup --from FOLDER --to NEW_FOLDER`, and never with cp.
- ADMIN_EMAIL and ADMIN_PASSWORD add an admin. Use an address that's yours, since its mail can reset the password. If no admin can sign in, a new address adds another.
- SMTP is the mail relay's HOST:PORT, and SMTP_LOGIN is user:password@HOST if it needs a login. MAIL_FROM is the sender's address, and SITE_URL is where a mail's links lead.
