# Reviews

## 2027-01-08, of commit 94fc493

I found three bugs, all in what the page shows. I found no break of the spec's rules on who is handed a question, and no loss of saved data.

### What I tried
- **The built server:** 3,200 random calls from 12 people, eight at a time, with five kills and restarts. Inboxes and spreads always agreed, and no question waited while someone could take it. Also a repeated call, two admins demoting each other at once, invitations that meet joining and disabling, odd addresses and topic names, and going away in every time zone that Node lists and on days when the clocks change.
- **Mail,** through a test relay: titles with line breaks, control characters or 160 emoji, and one mailbox that refuses.
- **Size:** 360 people and 7,000 solved questions, where a search took 50 ms, and posts of 10,000 characters that are all links or code.
- **Chromium,** at a desktop's width and a phone's: moving, two tabs editing one answer, taking down odd text or text that's being edited, and typing through a reload, a move and a withdrawal.
- **Scenes:** a five-day outage, and moves that meet going away, running out and the sixth circle.

### Bugs, worst first
**1. A word that directly follows three backticks can vanish from a post.** Bo posts this answer:

    Connect to this:
    ```vpn.example.com
    ```

- *Right:* readers see `vpn.example.com`, as code or as text. It's the point of the answer, and nobody took it down.
- *Seen:* the page shows "Connect to this:" and nothing more, with no warning. The word is still saved, and a search finds the question by it, so a curator can't see a password that was pasted this way either. A question's details lose it too, as does a post whose last line is `` ```ipconfig `` with no closing line.

**2. A link takes in the marks round its address, and leads to the wrong place.** Put each of these in a question or an answer.

- *Right:* the link leads to the address that was written, as it already does inside quotes or brackets.
- *Seen:*

| Written | The link leads to |
|-|-|
| `` `https://wiki.example.com/vpn` `` | `https://wiki.example.com/vpn%60` |
| `**https://b.example/y**` | `https://b.example/y**` |
| `[https://a.example/x](https://a.example/x)` | `https://a.example/x](https://a.example/x)` |
| `（https://f.example/x）を見て` | `https://f.example/x%EF%BC%89%E3%82%92%E8%A6%8B%E3%81%A6` |

**3. An asker is told that their question is waiting to go out, when it never will.** Everyone has a limit of 0. Di asks, and Bo answers from the board. Cy raises his limit to 20, and Di opens her inbox.

- *Right:* "Your open questions" doesn't say that it's waiting. By NOTES.md an answer stops it until she sends it on, and its own page says so.
- *Seen:* it says "Waiting for someone to have room", beside "1 answer". Cy has room, and rightly isn't handed it. If the answer didn't help, she's left waiting for nothing.

### For the owner to decide
Each of these works as NOTES.md or README.md says, and could still hurt someone.
1. **One member can stop every open question from spreading.** Answering has no limit, and any answer stops a question. Ed answered 30 with "x", and all stayed stopped after he was disabled. Taking the answer down doesn't restart one either: its holders then all passed, and for two weeks it went to nobody, and its asker got no further mail. Should a question carry on once its only answer is taken down?
2. **One member can flood colleagues' mail.** The limit of 100 comments is for each question. Ed left 3,000 on those 30 in five seconds, and each was mailed. Disabling him left them up, and a curator takes them down one at a time.
3. **A moved question skips the expert who passed because its topic was wrong.** Payroll's only expert passed on it under Travel. Moved to Payroll, it went to three people with no accepted answers. This is the open question in NOTES.md.
4. **An outage counts against holders.** After the server was off for five days, all three people who held two questions were marked as away with no end day, though they couldn't have replied.
5. **A note left with a pass can't be taken down.** The asker still had it after the question itself was taken down. A taken-down answer's words were also still in the server's files, where they may stay for two days.
6. **A second address lets someone make an expert.** Ann joined again as ann.smith@, took the name "bo", and accepted that account's answers. It then led the topic's experts, under a colleague's name.
7. **Without COMPANY_DOMAIN, a stranger can join and read the board,** and the server starts that way.
8. **The server's log shows who passed,** by id, while the page tells them that only the asker is told.
9. **A disabled person's questions still go out,** and take up places in inboxes, though nobody can accept an answer to them.
