# Ripple

A company question board that learns who knows what. You ask under a topic, and your question lands in the inboxes of the three available colleagues who have the most accepted answers there. They answer or pass, and each sets how many open questions they'll hold. You watch it spread in widening circles, and either accept an answer or send it to the next few.

SPEC.md is the brief, and NOTES.md has the rules.

## Starting it
It's written in Stet. Its tests and `stet run --watch` need Node 22.15 or later.

    ADMIN_EMAIL=you@example.com ADMIN_PASSWORD=a-long-password stet run --watch

Open the address that it prints, sign in as that admin, and add a topic. Colleagues join with a code that's mailed to them, and `stet run` prints the mail. The server starts with no settings too, but then nobody can add a topic.

Admins name curators on the People screen. Any admin can demote or disable another.

    stet prove          # proves the claims
    stet test           # runs the tests; add --scripts to open the built app in Chromium too
    stet accept         # records the saved types, after they change
    stet release        # writes a release of the server, with the page in it, to out/

## What's proved
No mutation or job can break these rules. They're in src/rules.stet, and are also checked on every save.
- A question never goes to its asker, or to someone who has switched its topic off.
- A question is never handed to someone who has already answered it.
- A question never returns to someone who passed on it, or to any other inbox that it has left.
- Whoever is handed a question is then within their limit.
- A solved or withdrawn question is in nobody's inbox, and its wording and answers don't change.
- Only the asker rewords a question or accepts an answer, and the credit goes to someone who answered it. Nobody answers their own question.
- Nobody asks, answers, comments or passes from another's account, or changes another's limit.
- Only curators and admins change the topics.

These are proved too:
- Of the people who could take a question, the one who is picked has the most accepted answers on its topic, and between equals the oldest recorded turn. A pick finds nobody only if nobody could take it (src/choosing.stet). Recording each turn is only tested.
- A note that's left with a pass can only be opened for the asker.

The proofs take Stet's store on trust, including that it makes one change at a time. That's what carries them over to two people who ask at once.

## What's only tested
- When a question goes out: that it goes to three at a time, moves on after passes or a day, and waits for room. src/model.tests compares every inbox with a plain model, and src/routing.tests covers time, races and restarts.
- That answering from the board costs no turn, and puts nobody in a circle.
- That people who are disabled, or only invited, are handed nothing.
- That no route shows others who passed, a withdrawn question or an email address (src/access.tests).
- Accounts, emails, search, and everything on the screens.

## Finding your way
- src/ is the server. state.stet and rows/ are what it saves, access.stet says who may see and do what, choosing.stet picks helpers, and routing.stet moves questions.
- site/ is the page, which starts in site/src/app.stet. share/ has what both sides use.

The page uses Stet's look, icons, avatars, data table, code view, combobox, dialogs, menus, tabs, toasts and relative times. It leaves out these parts:
- uploads, since questions and answers are text, with links.
- zoomable and tooltips, since the list under the drawing of a spread names everyone in it.
- diff_view, since an edited answer keeps no earlier version.
- shortcuts, since people drop in for a question or two.

The board is a list and not a data table, since it's a feed that has just one order.

## Putting it online
Stet's pages are experimental, and `stet doc KNOWN.pages` lists their known bugs.

For a hosting service, run `stet release --verify --target x86_64-linux-gnu` and then `stet deploy docker`, which adds a Dockerfile and out/backup. Ship everything in out/, and give it these settings. `stet doc DEPLOY BACKUPS` has the rest.
- HOST=0.0.0.0 serves other machines, and PORT is 8080 by default. HOSTS lists the names that people call it by, separated by commas, such as notes.example.com or a router's nas.lan or nas.fritz.box. The server refuses any other, apart from an address or a local name such as localhost.
- STET_BEHIND_PROXY=https says that a proxy in front of it handles TLS. With no proxy, as on a local network, set it to `none`. Passwords and cookies then travel unencrypted.
- DATA is the folder that it saves in, which has to be on a disk that lasts. After the first start, set DATA_THERE=1, so that it won't start empty if that disk is missing. Back it up with `out/backup --from FOLDER --to NEW_FOLDER`, and never with cp.
- ADMIN_EMAIL and ADMIN_PASSWORD add an admin. Use an address that's yours, since its mail can reset the password. If no admin can sign in, a new address adds another.
- COMPANY_DOMAIN, such as example.com, lets only addresses at that domain join uninvited. **Without it, anyone who can reach the server can join and read the board.** To take only people who are invited, change share/joining.stet.
- SMTP is the mail relay's HOST:PORT, and SMTP_LOGIN is user:password@HOST if it needs a login. MAIL_FROM is the sender's address, and SITE_URL is where a mail's links lead.
