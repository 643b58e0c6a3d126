# Your Worst Possible Exam

A web app for a radio club's license class. The exam takes one question from each group in a pool, so each student is shown the score that they'd get on the unluckiest draw and on the luckiest, counting only the questions that they've mastered. Practice serves the group that's nearest completion, and a student can sit a random mock exam or their worst possible one. Instructors write the pool or paste it in, and see whose lowest score already passes. NOTES.md has the rules, and what was decided where the brief is silent.

## Starting it
It's written in Stet. Its tests and `stet run --watch` need Node 22.15 or later.

    ADMIN_EMAIL=you@example.com ADMIN_PASSWORD=a-long-password stet run --watch

Open http://127.0.0.1:8081 and sign in. Under Pool, choose Import and then "Use the satellite sample" for 28 questions to try. They're our own, and not the official pool. Students join from the first screen, with a mailed code that `stet run` prints. The admin makes instructors under People, and admins can demote or disable each other. With no settings the server still starts, but has no instructor.

    stet prove              # proves the claims
    stet test --scripts     # runs the tests, and then the built server with a full-size class
    stet accept             # records the saved types, after they change

## What's proved
For every mutation (src/state.stet):
- Only an instructor changes the groups, the questions or the pass mark.
- Every change to a question makes a new revision, and an answer is only ever saved against the current one.
- Nobody saves an answer or an exam for someone else. Answers are erased only along with their question.
- One call adds at most one answer to a question, so nothing is mastered in one go.

For the functions that decide (src/mastery.stet, scoring.stet, paper.stet and cards.stet):
- A question is mastered exactly when the last two answers were right, and both were to its current revision.
- No draw has fewer mastered questions than the lowest score, or more than the highest, and the unluckiest and luckiest draws have exactly those.
- "Every draw is a pass" is given exactly when the unluckiest draw reaches the pass mark. With no questions, it isn't given.
- The group that's picked as nearest completion is unfinished, and no other unfinished group has fewer questions left.
- The unluckiest draw chooses only among a group's unmastered questions, if it has any.
- Marking refuses an answer that names any revision but the current one.

Answer keys, students' answers and their exams are private rows. The compiler checks that the right to read one comes only from src/access.stet, or from the rules.

## What's only tested
- Gathering a student's answers for those functions, passing them the revision that the student saw, and telling a right answer from a wrong one.
- That the same answer sent twice counts once, that an exam has one question from each group, and its score.
- That no reply shows a student someone else's progress, or an answer before they've tried the question.
- Ties between groups, which question of a group comes next, importing, accounts, and everything on the page.

## Reading the code
Start at src/mastery.stet and src/scoring.stet, which are the idea, and then src/state.stet, which has the saved data and its rules. The files that src/routes.stet lists export what the screens in site/src/ call. package.stet limits what the server and the page can access.

The page uses Stet's look, data table, dialogs, menus, toasts, tooltips, shortcuts and icons. It leaves out extra/sortable, since the order of groups changes no score, and widgets/tabs, since each screen has an address of its own. The score arc is drawn by hand, as there's no part for charts.

## Putting it online
Stet's pages are experimental. Anyone who can reach the site may join as a student, unless share/joining.stet says otherwise.

For a hosting service, run `stet release --verify --target x86_64-linux-gnu` and then `stet deploy docker`, which adds a Dockerfile and out/backup. Ship everything in out/, and give it these settings. `stet doc DEPLOY BACKUPS` has the rest.
- HOST=0.0.0.0 serves other machines, and PORT is 8080 by default. HOSTS lists the names that people call it by, separated by commas, such as notes.example.com or a router's nas.lan or nas.fritz.box. The server refuses any other, apart from an address or a local name such as localhost.
- STET_BEHIND_PROXY=https says that a proxy in front of it handles TLS. With no proxy, as on a local network, set it to `none`. Passwords and cookies then travel unencrypted.
- DATA is the folder that it saves in, which has to be on a disk that lasts. After the first start, set DATA_THERE=1, so that it won't start empty if that disk is missing. Back it up with `out/backup --from FOLDER --to NEW_FOLDER`, and never with cp.
- ADMIN_EMAIL and ADMIN_PASSWORD add an admin. Use an address that's yours, since its mail can reset the password. If no admin can sign in, a new address adds another.
- SMTP is the mail relay's HOST:PORT, and SMTP_LOGIN is user:password@HOST if it needs a login. MAIL_FROM is the sender's address, and SITE_URL is where a mail's links lead.
