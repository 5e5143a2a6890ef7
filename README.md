# Ripple

A company question board that learns who knows what. You ask under a topic, and your question lands in the inboxes of the three available colleagues who have the most accepted answers there. They answer or pass, and each sets how many open questions they'll hold. You watch it spread in widening circles, and either accept an answer or send it to the next few. If it's under the wrong topic, you move it, and it goes to the right one's experts. A question moves on from someone who doesn't reply in 96 hours, or who is away.

SPEC.md is the brief, and NOTES.md has the rules.

## Starting it
It's written in Stet. Its tests and `stet run --watch` need Node 22.15 or later.

    ADMIN_EMAIL=you@example.com ADMIN_PASSWORD=a-long-password stet run --watch

Open the address that it prints, sign in as that admin, and add a topic. Colleagues join with a code that's mailed to them, and `stet run` prints the mail. The server starts with no settings too, but then nobody can add a topic.

Admins name curators on the People screen. Any admin can demote or disable another, which withdraws that admin's unaccepted invitations. **An invitation that was saved before senders were recorded stays,** since nobody knows whose it is. Withdraw it on the People screen, or send it again to make it yours.

A curator or admin can take down a question, an answer or a comment from the question's page. That overwrites its words, but **a password that was pasted should still be changed.** The words may survive:
- in backups, and a restore brings them back to the board;
- in the server's own files for up to two days, and after that in disk blocks that are no longer used;
- in emails that had been sent, or were just being handed to the relay. Those have only a question's title, and with SMTP=log they're in the log;
- in a page that hasn't refreshed, or in unsent typing that a browser has kept;
- wherever someone has quoted them, as in another post, which can be taken down too, or in a note left with a pass, which can't.

**A web address in a post becomes a link.** It starts with http:// or https://, and ends at a space, a backtick, or a closing bracket that it didn't open, in any script. Quotes, asterisks and . , ; : ! ? at its end are left out, and all of these marks still show as text. The text can't always tell where an address ends:
- One that really ends in such a mark, or has a backtick or an unopened bracket, is cut short. Write that character with a percent code, such as %2A for an asterisk.
- Words that follow with no space, backtick or closing bracket between are taken in, even after a comma, a quote or asterisks. Put a space after the address.

These commands check it and build it:

    stet prove          # proves the claims
    stet test           # runs the tests; add --scripts to flood the built app, and open it in Chromium
    stet accept         # records the saved types, after they change
    stet release        # writes a release of the server, with the page in it, to out/

## What's proved
A question's *holders* are the people who have it in their inbox, and a *circle* is one group that it went to. A *change* is one save, whether a person or the clock caused it.

### Rules that no change can break
These hold for features that are added later too. They're in src/rules.stet, and are also checked on every save.

**Handing out questions**
- A question never goes to its asker, or to someone who has already answered it, has switched its topic off, is away or is marked as disabled.
- A question never returns to someone who passed on it, or to anyone else who has had it.
- Nobody is handed more than their limit.
- Whoever is handed a question goes to the back of the line, and nothing else moves anyone in it.
- One change fills at most 63 places in inboxes.

**Holding a question**
- A holder keeps a question until they answer or pass, their time is up, they become away or are disabled, or it closes.
- Their time is 96 hours from being handed it, and never changes. For a question that an earlier release handed out, it's 96 hours from when its clock is started.
- Becoming away or being disabled empties an inbox. Only an admin marks someone as disabled or enabled.
- No other person sets, changes or ends someone's time away. The app may end it once its saved time has come, and may only begin it when a question runs out on them.
- Someone who is recorded as having answered a question has an answer to it.

**A question's life**
- A question keeps the time that it was asked, and only a new answer marks it as answered.
- The app only gives up on a question that nobody holds, that has six or more circles on record, and that isn't marked as waiting or answered.
- A solved or withdrawn question is in nobody's inbox. Its wording and answers don't change, unless they're taken down.

**Who may do what**
- Nobody asks, answers, comments or passes from another's account, or changes another's limit.
- Only the asker rewords a question or accepts an answer. The credit goes to someone who answered it, and nobody answers their own question.
- Only the asker moves a question, only while it's open, and only to a topic that exists and isn't archived.
- Asking or moving a question takes one of the asker's 20 *uses*. Each comes back 24 hours later, by the server's clock.
- Nobody leaves more than 100 comments on a question.
- Only curators and admins change the topics, or take a post down.
- Taking a post down replaces its saved words with a notice for good. An open question is also withdrawn, and nothing else about the post changes. An answer that's taken down can't then be accepted.

### Who is chosen
- Each person who is picked is the best available at that moment. The best has the most accepted answers on the topic and, between equals, was asked less recently (src/choosing.stet).
- A feature that's added later is held to a little less. After any change, nobody who could still take a question had a better right to it than someone who was just handed it (src/fairness.stet).

### What each action does
- **Asking** succeeds under any topic that isn't archived, if the asker has a use left.
- **Moving** their open question to another such topic succeeds too, if they have a use left. It's then under that topic. It keeps its holders and their deadlines, its wording, answers and comments, and the time that it was asked. Nobody's count of accepted answers changes.
- **Sending on** needs a use, and takes it.
- After any of those three, the question goes to three more people, or else to everyone who could take it.
- **Passing** succeeds until the holder's time is up. From that moment it's refused, and the question is no longer listed in their inbox.
- **Passing or answering** takes the question out of that person's inbox.
- **Accepting** credits the author whom the asker chose, for the answer as they read it.
- **A step of one's limit** is never refused, and moves the saved limit up or down by one, stopping at 0 and 20. That each press sends just one step is only tested.

### Who sees what
- Only its asker can tell who else has had a question, and who passed, didn't reply or left it by being away. Nor can anyone look up whose turn is next, or who else is away. This is proved for what the page can look up today (src/privacy.stet), and a new lookup has to be added there. It leaves out the admins' list of people, the order of one's own inbox, how many circles a question has reached, and whether it's waiting or has stopped.
- A note that's left with a pass can only be opened for the asker.
- Everyone who is shown in a question's spread was handed that question, and is shown with what they did.
- The check on who may do what to a question gives the right answer (src/access.stet). For one, it lets only the asker, curators and admins read a withdrawn question. That each request goes through this check is only tested.

### Where the proofs stop
- **They go by what's on record.** That the record is right is only tested for a question's count of circles, its mark as waiting or answered, and a person's mark as disabled. So it's only tested that an answer stops a question from spreading, and that the app doesn't give up on one too soon.
- **Only asking, moving, passing and stepping a limit are proved to succeed when they should.** That any other action isn't wrongly refused is only tested, as is that a new question is saved with the topic and words that were given.
- **They say nothing of the page,** or of the counts in a topic's list of experts, which are added up apart from those that choose helpers.
- They trust Stet's store, including that it makes one change at a time. That's why they hold when two people ask at once. They also trust Stet's sign-in to say who is calling, and src/roles.stet to rank the roles.
- They don't cover a request that crashes, which saves nothing, or data that an earlier release saved.

## What's checked as it runs
- That only an admin sets someone else's name is checked on every save, and isn't proved.
- So is this: no change demotes an admin, or marks them as disabled, and leaves an invitation that's recorded as theirs. That inviting makes that record, and that a withdrawn link is refused, are only tested (src/people.tests).
- And this: a second miss marks someone as away in the same change, and a first doesn't. That answering, passing and coming back clear a miss, and that nothing else does, is only tested.
- A new release checks all the saved rows, and doesn't start if an "answered" has no answer, or someone's turn is later than the latest handoff.

## What's only tested
- When a question goes out by itself: after passes, running out, going away, a disabling or a day, or once someone has room or is back, including what one change leaves over. src/model.tests compares every inbox and open question's spread with a plain model, over days in which people also join, switch topics off and are disabled, and the server restarts or is off.
- That a question whose time is up is then taken out, which is when its asker sees "No reply" and its place is freed. That's usually at once, and within seconds behind a backlog. That the earliest handed moves on first, that it stops short of a seventh circle, and that those held at an upgrade get their 96 hours (src/deadlines.tests, src/upgrade.tests).
- That going away and "I'm back" take effect, which days can be chosen, when such a day starts in the person's zone, and that they're back then (src/away.tests).
- That nothing but asking, sending on and moving takes a use, which that model also checks, and what someone is told when they have none left.
- That a moved question's circles carry on from where they were, that lists show it under its new topic alone, and that a refused move changes nothing and takes no use (src/moving.tests, and that model).
- That among people who have never been asked, the oldest account goes first.
- That the asker is shown everyone whom their question has reached, each in the right circle.
- That someone whose account is disabled is marked so, and that someone who is only invited is handed nothing.
- That no mutation's reply tells others whom a question went to or who passed, and that no mail tells who passed. That no route shows them who didn't reply or is away, whether it was sent on, a withdrawn question or an email address (src/access.tests). Some of those tests find no way to try taking down a question, and one to try setting a password by a link.
- Races, which `--thorough` runs many times each in varying orders.
- That the board keeps working behind 7,200 of the longest questions, or after a member has left all the comments that they can (test/floods.mjs). That someone with 7,000 of their own can still list them (src/spread.tests).
- That a curator's take-down is accepted, and that no other copy of the words gets out: not in a search, a suggestion, a waiting email or the reply to a repeated edit (src/take_down.tests).
- That a sentence's punctuation changes nothing that a search or a suggestion finds (src/punctuation.tests).
- That the Ask form keeps what was entered through Back and a reload, and that a sign-out erases it (src/ask_form.tests).
- That each press of − or + counts once, at any pace, over a bad network and on two devices, or else is reported (src/limit.tests).
- That every word of a post is shown, and where its links end (site/src/prose.tests, src/posts.tests).
- Accounts, emails, the rest of search, and everything else on the screens.

## Finding your way
- src/ is the server. state.stet and rows/ are what it saves, access.stet says who may see and do what, choosing.stet picks helpers, routing.stet moves questions, and deadlines.stet runs what's due by the clock.
- site/ is the page, which starts in site/src/app.stet. share/ has what both sides use.

The page uses Stet's look, icons, avatars, data table, code view, combobox, drafts, dialogs, menus, tabs, toasts and relative times. It leaves out these parts:
- uploads, since questions and answers are text, with links.
- zoomable and tooltips, since the list under the drawing of a spread names everyone in it.
- diff_view, since an edited answer keeps no earlier version.
- shortcuts, since people drop in for a question or two.

The board is a list and not a data table, since it's a feed that has just one order.

## Putting it online
Stet's pages are experimental, and `stet doc KNOWN.pages` lists their known bugs.

Each circle ranks the whole company while other saves wait. With 3,000 people, that measured about 15 ms, and the slowest change under a second. It grows in step with the company, and a change is refused after ten seconds, so measure it before you go past some 20,000 people. Disabling or demoting an admin withdraws their invitations in one change too, which took 4 s for 99,000.

**Every question that's held when you upgrade to the 96 hours runs out at the same moment,** four days later, and anyone who still holds two of them is marked as away. So tell people first. With 3,000 people holding 60,000, the first start took under a second. Moving them all on took 40 s, during which no other save waited over 15 ms.

Time zones come from a copy of the tz database that's built into the server. After a country changes its clocks, people there come back at the old midnight until it's built with a newer Stet.

Earlier releases refuse to start on data that has a question's deadline, someone's time away, anyone's uses, an invitation's sender or something taken down. So take a backup before you upgrade, and to go back, see `stet doc STORE-MIGRATIONS.back`.

**Whoever reads the server's log can tell who passed on which question, and who went away or came back,** since it has the account's id and the question's for each change. It doesn't have their notes.

For a hosting service, run `stet release --verify --target x86_64-linux-gnu` and then `stet deploy docker`, which adds a Dockerfile and out/backup. Ship everything in out/, and give it these settings. `stet doc DEPLOY BACKUPS` has the rest.
- HOST=0.0.0.0 serves other machines, and PORT is 8080 by default. HOSTS lists the names that people call it by, separated by commas, such as notes.example.com or a router's nas.lan or nas.fritz.box. The server refuses any other, apart from an address or a local name such as localhost.
- STET_BEHIND_PROXY=https says that a proxy in front of it handles TLS. With no proxy, as on a local network, set it to `none`. Passwords and cookies then travel unencrypted.
- DATA is the folder that it saves in, which has to be on a disk that lasts. After the first start, set DATA_THERE=1, so that it won't start empty if that disk is missing. Back it up with `out/backup --from FOLDER --to NEW_FOLDER`, and never with cp.
- ADMIN_EMAIL and ADMIN_PASSWORD add an admin. Use an address that's yours, since its mail can reset the password. If no admin can sign in, a new address adds another.
- COMPANY_DOMAIN, such as example.com, lets only addresses at that domain join uninvited. **Without it, anyone who can reach the server can join and read the board.** To take only people who are invited, change share/joining.stet. An address with a + before its @ needs an invitation either way. **Other aliases aren't detected,** so someone who has two addresses can have two accounts.
- SMTP is the mail relay's HOST:PORT, and SMTP_LOGIN is user:password@HOST if it needs a login. MAIL_FROM is the sender's address, and SITE_URL is where a mail's links lead.
