# Ripple

Ripple is a question board for a company, and it learns who knows what. In a large company, the same three people get asked everything. Here you post a question under a topic, and Ripple puts it in the inboxes of a few colleagues who have the most accepted answers on that topic. They answer or pass, and you watch the question spread until you accept an answer.

SPEC.md is the owner's brief, and NOTES.md has the detailed rules.

## Try it
Ripple is written in Stet, so you need the `stet` command. Start the server from this folder:

    ADMIN_EMAIL=admin@example.com ADMIN_PASSWORD=a-long-password stet run

Once it prints `listening on`, open http://127.0.0.1:8080. You'll play four people in turn.

1. Sign in as `admin@example.com`, with the password `a-long-password`. Go to **Topics**, press **New topic**, name it `Travel`, and press **Save**. Press **Sign out**.
2. Press **Create an account**. Enter `bo@example.com`, the name `Bo` and the password `a-long-password`, and press **Join**. The server prints its mail instead of sending it, so look in the terminal for a code such as `ti73-q725-rj3c`. Enter the code, press **Join** again, and then sign out.
3. Join in the same way as `cy@example.com`, named `Cy`, and sign out. Then join as `ann@example.com`, named `Ann`.
4. As Ann, go to **Ask**, choose the topic Travel, type `Who books trains?` as your question, and press **Send it out**. The page says "Reached 2 colleagues", and shows that Bo and Cy have it. Sign out.
5. Sign in as Bo, who finds the question in his inbox. Press **Answer**, type `Ask Pat.`, and press **Post answer**. Sign out.
6. Sign in as Ann, and open her question under "Your open questions". Press **Accept**, and then **Accept it**.

The question is now solved, and has left Cy's inbox. **Topics** shows Bo with one accepted answer on Travel, so he'll be the first choice for the next question there.

Ctrl-C stops the server. It keeps its data in the folder data/, so delete that to start afresh.

## How it works
**People.** Everyone who has joined is a *member*. A *curator* also looks after the topics, and an *admin* also invites people, gives roles and disables accounts, on the People screen. Any admin can demote or disable another. A curator can *archive* a topic, so that it takes no new questions.

**Being asked.** Someone who has a question in their inbox is its *holder*. A holder answers, or *passes* and may leave a note for the asker. Otherwise the question *runs out* on them after 96 hours, which counts as a *miss*. Each person sets a *limit*, from 0 to 20, on how many questions they'll hold, and can switch topics off or say that they're *away*. Two misses in a row also mark them as away.

**Who is chosen.** A colleague is *available* for a question if they have room under their limit, haven't had it or answered it, haven't switched its topic off, and aren't away or disabled. A question goes to the three available colleagues who have the most accepted answers on its topic, or to fewer if there aren't three. Each such group is a *circle*. Between equals, people take turns, so whoever is handed a question goes to the back of the *line*.

**Spreading.** A question that has no answer goes to another circle once nobody holds it. It also does after each 24 hours, as far as a third circle. Earlier circles keep it meanwhile. If nobody is available, it *waits*, and if it runs out on its last holder after six or more circles, it *stops*. Its asker sees its *spread*, which is everyone whom it has reached and what they did.

**What the asker can do.** The asker can *send it on* to the next circle, or *move* it to another topic, which sends it to that topic's experts. Asking, sending on and moving each take one of a person's 20 daily *uses*. A question is *open* until it's *solved*, by accepting an answer, or is *withdrawn*. Either of those *closes* it.

**Posts.** A *post* is a question, an answer, or a comment under an answer. A curator or admin can *take down* a post from its question's page, which replaces its words with a notice.

## What's proved
Stet's prover checks a claim for every possible input, while a test tries only some. A *change* is one save to the server's data, whether a person or the clock caused it.

### The brief's promises
These four are proved:
- **A question never goes to its asker.**
- **A question never returns to someone who passed on it.**
- **Nobody is handed more than their limit,** even when two people ask at once.
- **Each person who is picked is the best available at that moment.** The best has the most accepted answers on the topic and, between equals, was asked less recently (src/choosing.stet).

It's also proved that a question which is asked, sent on or moved reaches three more people, or else everyone who is available. When a question goes out by itself is only tested, and so is everything on the screens.

### Rules that no change can break
These hold for features that are added later too, and the server also checks them on every change. src/rules.stet has them in this order.

**People and topics**
- Nobody changes another person's limit, or their other choices.
- Only an admin marks someone as disabled or enabled.
- No other person sets, changes or ends someone's time away. The app may end it once its saved time has come, and may only begin it when a question runs out on them.
- Only curators and admins change the topics.

**Posts**
- Nobody asks from another's account, and only the asker rewords a question or accepts an answer.
- A closed question and its answers don't change, unless they're taken down.
- Nobody answers or comments from another's account, or answers their own question.
- Nobody leaves more than 100 comments on a question.
- The credit for a solved question goes to someone who answered it, and an answer that's taken down can't then be accepted.
- Only curators and admins take a post down. That replaces its saved words with a notice for good. An open question is also withdrawn, and nothing else about the post changes.

**A question's course**
- Asking a question takes one of the asker's 20 uses. Each comes back 24 hours later, by the server's clock.
- Only the asker moves a question, only while it's open, and only to a topic that exists and isn't archived. That takes a use too.
- A question keeps the time that it was asked, and only a new answer marks it as answered.
- A question only stops if nobody holds it, it has six or more circles on record, and it isn't marked as waiting or answered.

**Handing out questions**
- A question never goes to its asker, or to someone who has switched its topic off, is away, is marked as disabled or has already answered it.
- A question never returns to anyone who has had it.
- Nobody is handed more than their limit.
- One change fills at most 63 places in inboxes.

**Holding a question**
- Nobody passes from another's account.
- A holder keeps a question until they answer or pass, their time is up, they become away or are disabled, or it closes.
- Their time is 96 hours from being handed it, and never changes. For a question that an earlier release handed out, it's 96 hours from when its clock is started.
- A closed question is in nobody's inbox, and being disabled or becoming away empties an inbox.

**Taking turns**
- Whoever is handed a question goes to the back of the line, and nothing else moves anyone in it.
- After any change, nobody who is still available for a question had a better right to it than someone who was just handed it (src/fairness.stet). This is a little less than the last of the four promises above. It's only proved, since checking it on every change would be slow.

**All the saved data**
- Someone who is recorded as having answered a question has an answer to it.
- Nobody's place in the line is later than the latest handing out. A new release checks these two on all the saved data, and doesn't start if either is false.

### What each action does
- **Asking** succeeds under any topic that isn't archived, if the asker has a use left.
- **Moving** their open question to another such topic succeeds too, if they have a use left. It's then under that topic. It keeps its holders and their deadlines, its wording, answers and comments, and the time that it was asked. Nobody's count of accepted answers changes.
- **Sending on** needs a use, and takes it.
- **Passing** succeeds until the holder's time is up. From that moment it's refused, and the question is no longer listed in their inbox.
- **Passing or answering** takes the question out of that person's inbox.
- **Accepting** credits the author whom the asker chose, for the answer as they read it.
- **Raising or lowering one's limit by a step** is never refused, and moves the saved limit by one, stopping at 0 and 20. That each press of − or + sends just one step is only tested.

### Who sees what
- Only its asker can tell who else has had a question, and who passed, didn't reply or left it by being away. Nor can anyone look up whose turn is next, or who else is away. This is proved for what the page can look up today (src/privacy.stet), and a new lookup has to be added there. It leaves out the admins' list of people, the order of one's own inbox, how many circles a question has reached, and whether it's waiting or has stopped.
- A note that's left with a pass can only be opened for the asker.
- Everyone who is shown in a question's spread was handed that question, and is shown with what they did.
- The check on who may do what to a question gives the right answer (src/access.stet). For one, it lets only the asker, curators and admins read a withdrawn question. That each request goes through this check is only tested.

### Where the proofs stop
- **They go by what's on record.** That the record is right is only tested for a question's count of circles, its mark as waiting or answered, and a person's mark as disabled. So it's only tested that an answer keeps a question from spreading, and that a question doesn't stop too soon.
- **Only asking, moving, passing and stepping a limit are proved to succeed when they should.** That any other action isn't wrongly refused is only tested, as is that a new question is saved with the topic and words that were given.
- **They say nothing of the page,** or of the counts in a topic's list of experts, which are added up apart from those that choose holders.
- They trust Stet's store, including that it makes one change at a time. That's why they hold when two people ask at once. They also trust Stet's sign-in to say who is calling, and src/roles.stet to rank the roles.
- They don't cover a request that crashes, which saves nothing, or data that an earlier release saved.

## What's checked, but not proved
The server refuses any change that would break one of these three rules.
- Only an admin sets someone else's name.
- No change demotes an admin, or marks them as disabled, and leaves an invitation that's recorded as theirs. That inviting makes that record, and that a withdrawn link is refused, are only tested (src/people.tests).
- A second miss marks someone as away in the same change, and a first doesn't. That answering, passing and coming back clear a miss, and that nothing else does, is only tested.

## What's only tested
**Where questions go**
- A question goes out by itself when it should: after passes, running out, going away, a disabling or a day, or once someone has room or is back, including what one change leaves over. src/model.tests compares every inbox and open question's spread with a plain model, over days in which people also join, switch topics off and are disabled, and the server restarts or is off.
- A question whose time is up is then taken out, which is when its asker sees "No reply" and its place is freed. That's usually at once, and within seconds behind a backlog. The earliest handed moves on first, it stops short of a seventh circle, and those held at an upgrade get their 96 hours (src/deadlines.tests, src/upgrade.tests).
- Going away and "I'm back" take effect, only the right days can be chosen, and a person is back when that day starts in their time zone (src/away.tests).
- Nothing but asking, sending on and moving takes a use, and someone who has none left is told when they can go on (src/daily_uses.tests, and the model).
- A moved question's circles carry on from where they were, lists show it under its new topic alone, and a refused move changes nothing and takes no use (src/moving.tests, and the model).
- Among people who have never been asked, the oldest account goes first.
- Someone whose account is disabled is marked so, and someone who is only invited is handed nothing (src/availability.tests).
- Requests that race each other give a right result, in each of the many orders that `--thorough` tries.

**What people can find out**
- The asker is shown everyone whom their question has reached, each in the right circle.
- No reply to an action tells others whom a question went to or who passed, and no mail tells who passed. No request shows them who didn't reply or is away, whether it was sent on, a withdrawn question or an email address (src/access.tests). Some of those tests find no way to try taking down a question, and one to try setting a password by a link.
- A curator's take-down is accepted, and no other copy of the words gets out in a search, a suggestion, a waiting email or the reply to a repeated edit (src/take_down.tests).

**The screens, and size**
- A sentence's punctuation changes nothing that a search finds, or which solved questions the Ask form suggests (src/search.tests, src/similar.tests).
- The Ask form keeps what was entered through Back and a reload, and a sign-out erases it (src/ask_form.tests).
- Each press of a limit's − or + counts once, at any pace, over a bad network and on two devices, or else is reported (src/limit.tests).
- Every word of a post is shown, and its links end where they should (site/src/prose.tests, src/posts.tests).
- The board keeps working behind 7,200 of the longest questions, or after a member has left all the comments that they can (test/floods.mjs). Someone with 7,000 of their own can still list them (src/spread.tests).
- Accounts, emails, the rest of search and everything else on the screens are only tested too.

## Known limits
- A right-to-left name scrambles the numbers that follow it.
- A question that was answered before it reached anyone is listed as "Waiting for someone to have room".
- A long unbroken word in a topic's description overflows its card.
- A miss counts even on an answered question, or during an outage.
- A question doesn't spread again when its only answer is taken down.
- An asker gets no mail when everyone has passed, while every comment is mailed.
- An admin can't change the name of someone who has joined.
- The Ask form doesn't keep a half-typed topic.
- An address with a + before its @ can only join by invitation, but other aliases aren't detected. So someone who has two addresses can have two accounts.

**Taking a post down doesn't erase every copy,** so a password that was pasted should still be changed. The words may survive:
- in backups, and a restore brings them back to the board;
- in the server's own files for up to two days, and after that in disk blocks that are no longer used;
- in emails that had been sent, or were just being handed to the mail relay. Those have only a question's title, and if the server prints its mail, they're in its log;
- in a page that hasn't refreshed, or in unsent typing that a browser has kept;
- wherever someone has quoted them, as in another post, which can be taken down too, or in a note left with a pass, which can't.

**A link in a post can end in the wrong place.** A web address becomes a link if it starts with http:// or https://. It ends at a space, a backtick, or a closing bracket that it didn't open, in any script. Quotes, asterisks and . , ; : ! ? at its end are left out, and all of these marks still show as text. So:
- An address that really ends in such a mark, or has a backtick or an unopened bracket, is cut short. Write that character with a percent code, such as %2A for an asterisk.
- Words that follow with no space, backtick or closing bracket between are taken in, even after a comma, a quote or asterisks. Put a space after the address.

## Working on it
The tests and `stet run --watch` need Node 22.15 or later.

    stet run --watch    # runs it again after each edit
    stet prove          # proves the claims
    stet test           # runs the tests; add --scripts to flood the built app, and open it in Chromium
    stet accept         # records the saved types, after they change
    stet release        # writes a release of the server, with the page in it, to out/

The server is in src/, the page is in site/ and starts in site/src/app.stet, and share/ has what both use. AGENTS.md says what to keep in mind when you change them. These are the files to read first in src/:

| File | What it does |
|-|-|
| state.stet and rows/ | They define what's saved. |
| rules.stet | It says what every change has to satisfy. |
| access.stet | It says who may see and do what. |
| choosing.stet | It picks who is asked next. |
| routing.stet | It puts questions in inboxes, and takes them out. |
| availability.stet | It handles joining, being disabled and being away. |
| deadlines.stet | It runs all that happens by the clock. |

The page uses Stet's look, icons, avatars, data table, code view, combobox, drafts, dialogs, menus, tabs, toasts and relative times. The board is a list and not a data table, since it's a feed that has just one order. The page also leaves out these parts:
- uploads, since questions and answers are text, with links.
- zoomable and tooltips, since the list under the drawing of a spread names everyone in it.
- diff_view, since an edited answer keeps no earlier version.
- shortcuts, since people drop in for a question or two.

## Putting it online
For a hosting service, run `stet release --verify --target x86_64-linux-gnu` and then `stet deploy docker`, which adds a Dockerfile and out/backup. Ship everything in out/, and give it these settings. `stet doc DEPLOY BACKUPS` has the rest.
- HOST=0.0.0.0 serves other machines, and PORT is 8080 by default. HOSTS lists the names that people call it by, separated by commas, such as ripple.example.com. The server refuses any other, apart from an address or a local name such as localhost.
- STET_BEHIND_PROXY=https says that a proxy in front of it handles TLS. With no proxy, as on a local network, set it to `none`. Passwords and cookies then travel unencrypted.
- DATA is the folder that it saves in, which has to be on a disk that lasts. After the first start, set DATA_THERE=1, so that it won't start empty if that disk is missing. Back it up with `out/backup --from FOLDER --to NEW_FOLDER`, and never with cp.
- ADMIN_EMAIL and ADMIN_PASSWORD add an admin, without whom nobody can add a topic. Use an address that's yours, since its mail can reset the password. If no admin can sign in, a new address adds another.
- COMPANY_DOMAIN, such as example.com, lets only addresses at that domain join uninvited. **Without it, anyone who can reach the server can join and read the board.** To take only people who are invited, change share/joining.stet.
- SMTP is the mail relay's HOST:PORT, or `log` to print the mail, and SMTP_LOGIN is user:password@HOST if it needs a login. MAIL_FROM is the sender's address, and SITE_URL is where a mail's links lead.

**Whoever reads the server's log can tell who passed on which question, and who went away or came back,** since it has the account's id and the question's for each change. It doesn't have their notes.

Each circle ranks the whole company while other changes wait. With 3,000 people, that measured about 15 ms, and the slowest change under a second. It grows in step with the company, and a change is refused after ten seconds, so measure it before you go past some 20,000 people. Disabling or demoting an admin withdraws their unaccepted invitations in one change too, which took 4 s for 99,000.

Time zones come from a copy of the tz database that's built into the server. After a country changes its clocks, people there come back at the old midnight until it's built with a newer Stet.

Stet's pages are experimental, and `stet doc KNOWN.pages` lists their known bugs.

## Upgrading from an earlier release
Take a backup first. Earlier releases refuse to start on data that has a question's deadline, someone's time away, anyone's uses, an invitation's sender or something taken down. To go back, see `stet doc STORE-MIGRATIONS.back`.

- **Every question that's held when you upgrade to the 96 hours runs out at the same moment,** four days after the first start, and anyone who still holds two of them is marked as away. So tell people first. With 3,000 people holding 60,000, the first start took under a second. Moving them all on took 40 s, during which no other change waited over 15 ms.
- **An invitation that was saved before senders were recorded stays** when its sender is disabled or demoted, since nobody knows whose it is. Withdraw it on the People screen, or send it again to make it yours.
- Questions that were asked or sent on before there were uses don't count toward anyone's 20.
