# Reviews

## 2027-01-08, of commit 94fc493

I found three bugs, all in what the page shows. I found no break of the spec's rules on who is handed a question, and no loss of saved data.

### What I tried
- **The built server:** 3,200 random calls from 12 people, eight at a time, with five kills and restarts. Inboxes and spreads always agreed, and no question waited while someone could take it. Also a repeated call, two admins demoting each other at once, invitations that meet joining and disabling, odd addresses and topic names, and going away in every time zone that Node lists and on days when the clocks change.
- **Mail,** through a test relay: titles with line breaks, control characters or 160 emoji, and one mailbox that refuses.
- **Size:** 360 people and 7,000 solved questions, where a search took 50 ms, and posts of 10,000 characters that are all links or code.
- **Chromium,** at a desktop's width and a phone's: moving, two tabs editing one answer, taking down odd text or text that's being edited, and typing through a reload, a move and a withdrawal.
- **Scenes:** a five-day outage, and moves that meet going away, running out and the sixth circle.

### Bugs, worst first
**1. A word that directly follows three backticks can vanish from a post.** Bo posts this answer:

    Connect to this:
    ```vpn.example.com
    ```

- *Right:* readers see `vpn.example.com`, as code or as text. It's the point of the answer, and nobody took it down.
- *Seen:* the page shows "Connect to this:" and nothing more, with no warning. The word is still saved, and a search finds the question by it, so a curator can't see a password that was pasted this way either. A question's details lose it too, as does a post whose last line is `` ```ipconfig `` with no closing line.

**2. A link takes in the marks round its address, and leads to the wrong place.** Put each of these in a question or an answer.

- *Right:* the link leads to the address that was written, as it already does inside quotes or brackets.
- *Seen:*

| Written | The link leads to |
|-|-|
| `` `https://wiki.example.com/vpn` `` | `https://wiki.example.com/vpn%60` |
| `**https://b.example/y**` | `https://b.example/y**` |
| `[https://a.example/x](https://a.example/x)` | `https://a.example/x](https://a.example/x)` |
| `（https://f.example/x）を見て` | `https://f.example/x%EF%BC%89%E3%82%92%E8%A6%8B%E3%81%A6` |

**3. An asker is told that their question is waiting to go out, when it never will.** Everyone has a limit of 0. Di asks, and Bo answers from the board. Cy raises his limit to 20, and Di opens her inbox.

- *Right:* "Your open questions" doesn't say that it's waiting. By NOTES.md an answer stops it until she sends it on, and its own page says so.
- *Seen:* it says "Waiting for someone to have room", beside "1 answer". Cy has room, and rightly isn't handed it. If the answer didn't help, she's left waiting for nothing.

### For the owner to decide
Each of these works as NOTES.md or README.md says, and could still hurt someone.
1. **One member can stop every open question from spreading.** Answering has no limit, and any answer stops a question. Ed answered 30 with "x", and all stayed stopped after he was disabled. Taking the answer down doesn't restart one either: its holders then all passed, and for two weeks it went to nobody, and its asker got no further mail. Should a question carry on once its only answer is taken down?
2. **One member can flood colleagues' mail.** The limit of 100 comments is for each question. Ed left 3,000 on those 30 in five seconds, and each was mailed. Disabling him left them up, and a curator takes them down one at a time.
3. **A moved question skips the expert who passed because its topic was wrong.** Payroll's only expert passed on it under Travel. Moved to Payroll, it went to three people with no accepted answers. This is the open question in NOTES.md.
4. **An outage counts against holders.** After the server was off for five days, all three people who held two questions were marked as away with no end day, though they couldn't have replied.
5. **A note left with a pass can't be taken down.** The asker still had it after the question itself was taken down. A taken-down answer's words were also still in the server's files, where they may stay for two days.
6. **A second address lets someone make an expert.** Ann joined again as ann.smith@, took the name "bo", and accepted that account's answers. It then led the topic's experts, under a colleague's name.
7. **Without COMPANY_DOMAIN, a stranger can join and read the board,** and the server starts that way.
8. **The server's log shows who passed,** by id, while the page tells them that only the asker is told.
9. **A disabled person's questions still go out,** and take up places in inboxes, though nobody can accept an answer to them.

## 2027-01-08, a second review, of commit 72f31d5

I looked where the review above didn't, and found four more bugs: one in the search, and three on the page. I found no break of the rules on who is handed a question, and no loss of saved data. I didn't try the three bugs above again.

### What I tried
- **Upgrades:** data saved by builds of 8c75078 and cfe31d1, which were killed and replaced by this one while a page had an answer half typed. Inboxes, spreads, comments, an invitation and the typing all came through. Going back was refused, as README.md says.
- **The data folder:** each file cut short, damaged or removed, and a second server on the same folder. Whenever rows were missing, it said so or refused to start.
- **Settings and mail:** forms of SITE_URL and COMPANY_DOMAIN, addresses that try to slip past the domain, and a kill while the relay was down. Each mail that was still wanted came once.
- **Many open pages:** 500 people, 9,500 solved questions, and 400 simulated pages following changes, with a save every two seconds. No save took over 40 ms. With all 400 on the inbox the server was nearly idle, and with 100 on Topics and 100 on a search it kept four cores busy.
- **Chromium:** quick presses, Back and reload in the Ask form, the topic picker, joining, the Topics and People screens, being disabled or demoted with a page open, HTML in a title, and long or right-to-left names.
- **Search and suggestions** with punctuation, accents and other scripts, and **a scene** in which a question runs out under an open page, across a change of the clocks.
- **Not tried:** backups and the Docker image, since this machine lacks the tools for `stet deploy`.

### Bugs, worst first
**1. A search finds nothing if a word has punctuation next to it.** The board has the solved question "How do I reset my VPN token?", with the details "It shows error 809 on login". Search for each of these:

    How do I reset my VPN?
    error 809, login
    error 809.
    "error 809"

- *Right:* each finds it. By NOTES.md a search finds the questions that have every word of it, and this one does. People will type a question, or paste an error message.
- *Seen:* "There are no questions here." Without its question mark, the first one finds it.

**2. A name in a right-to-left script scrambles the numbers after it.** Someone named `אבי כהן` asks a question, and leaves the comments below.

- *Right:* the comments read as they were typed, and the time reads "2 minutes ago". Any name is allowed.
- *Seen,* from left to right, where NAME stands for theirs:

| What it should say | What the page shows |
|-|-|
| NAME 020 7946 0123 is the number | 0123 7946 020 NAME is the number |
| NAME 10 - 4 = 6 days left | 6 = 4 - 10 NAME days left |
| Travel · NAME · 2 minutes ago | Travel · 2 · NAME minutes ago |

**3. The limit's − and + buttons drop quick presses.** Di's limit is 3, and she wants no more questions. She clicks − three times, 0.2 or 0.4 seconds apart, which a browser counts as a triple click.

- *Right:* her limit is 0. Each press is a step, and these buttons are the only way to set it.
- *Seen:* it's 2, so she can still be handed questions. The page shows 2, and says nothing of the dropped presses. Three quick taps at a phone's width left it at 1, and seven quick presses of Enter on + raised it from 3 to 7, and not to 10. Presses 0.7 seconds apart all count.

**4. A web address in a topic's description runs off the page.** A curator gives a topic the description `https://wiki.example.com/spaces/FINANCE/pages/123456789/Reisekostenabrechnung_und_Genehmigung_2027`.

- *Right:* it wraps inside its card, as the topic's name does.
- *Seen:* it runs out of the card, and the Topics screen scrolls sideways: it's 1,641 pixels wide in a window of 1,280, and 736 in one of 360. A person's name of 79 characters with no space does the same on a question's page, where it also runs under an answer's button.

### For the owner to decide
1. **People are marked as away over questions that someone else has already answered.** Bo answered both of Ann's at once, and she accepted neither. Cy and Di also held them, and left them alone. Four days later both were away with no end day. Should an answered question count as a miss?
2. **An asker gets no mail when everyone has passed.** All six of Ann's colleagues passed, and in two weeks she was sent nothing. Its page says "It will go out as soon as someone is" available, which only a new colleague could be. A question that stops after six circles does send a mail.
3. **Reading a suggested question empties the Ask form.** Pick a topic, type a question, open one under "Has it been solved already?", and press Back. The fields are blank, and the text is only quoted in a notice, to be copied back by hand. Someone who came by "Ask about this" keeps it with Back, but gets a blank form and no notice if they return by "Ask".
4. **Nobody can take down a name.** Someone named "Rude words" was disabled, and their answer taken down. The name still shows above it, and an admin has no way to change it.
