# Notes

## Rules that always hold
1. A question never goes to the person who asked it.
2. A question never comes back to someone who passed on it, or to anyone else who has had it. Nor is it ever handed to someone who has already answered it.
3. Nobody is handed more open questions than their limit, even when two people ask at once.
4. A question goes to the available people who have the most accepted answers on its topic. Between equals, it goes to the one who was asked less recently.
5. Nobody is handed a question on a topic that they've switched off, or while their account is disabled.
6. A question that's solved or withdrawn is in nobody's inbox, and its wording and answers stay as they are, unless they're taken down.
7. Only the asker can reword a question or accept an answer, and the answer has to be someone else's.
8. Nobody can ask, answer, comment or pass from someone else's account.
9. Only curators and admins can change the topics.
10. The asker sees by name whom a question went to and who passed, with the notes that they left. The app shows that to nobody else.
11. A holder keeps a question until they answer or pass, it closes, or an admin disables them.
12. Someone who is shown as having answered a question has an answer to it.
13. Being handed a question counts as being asked, and nothing else does.
14. An invitation stops working once its sender is no longer an enabled admin. One that was saved with no known sender stays.
15. Nobody asks or sends on more than 20 times in any 24 hours, even from two tabs at once.
16. Only a curator or admin takes words down, and they never come back. It lets nobody put words of their own in someone else's post.

Who may see and do what:

| Who | Sees | Does |
|-|-|-|
| A visitor | The sign-in form | Joins, signs in, resets a password |
| A member | Topics and their experts, open and solved questions, answers, comments, and their own inbox | Asks, answers any open question but their own, comments, passes, sets their limit, switches topics off |
| The asker | Also how far their question has spread | Rewords it, sends it to the next few, accepts an answer, withdraws it |
| A curator | Also withdrawn questions | Adds, edits and archives topics, withdraws anyone's open question, and takes down any question, answer or comment |
| An admin | Also everyone's email address | What a curator does, and invites people, gives roles and disables accounts |

## Other rules
- Anyone who can join counts as an employee. Whoever runs the server should limit that, as README.md says.
- An address with a + before its @ can't join uninvited. An admin can invite one, and an account that already has one carries on.
- An invitation belongs to whoever sent it last. When an admin is disabled or demoted, each of theirs that hasn't been accepted is withdrawn, whatever its role. Enabling or promoting them brings none back.
- "A few" is three. Each group that a question goes to is a *circle*, which is smaller if fewer people are available.
- Earlier circles keep a question when it goes to the next.
- Asking and sending on share the 20 uses of rule 15, whatever the person's role. Each counts until exactly 24 hours later, even if the question only waits or has since closed. A refused try doesn't count, nor a question that goes out by itself, nor anything from before the release that brought the limit.
- The 21st use is refused and changes nothing. The page says when they can go on, and keeps what they typed. They can still do everything else.
- When a topic has no experts yet, everyone is equally qualified, so people are asked in turn. Only accepted answers make an expert, and nobody can declare themselves one.
- "Asked less recently" counts questions on every topic. Among people who have never been asked, the oldest account goes first.
- A limit is from 0 to 20, and starts at 3. At 0 a person is handed nothing. The admin who comes from the settings starts at 0.
- Someone who lowers their limit below what they hold keeps those questions, and is handed no more until they're under it.
- Answering a question or passing on it takes it out of the inbox, which makes room.
- A question goes to the next circle by itself when the last person who holds it passes. It also does after 24 hours with no answer, but only as far as a third circle.
- An answer stops a question from spreading by itself, until the asker sends it on.
- If nobody is available, a question waits, and goes out as soon as someone is. The oldest goes first. If room opens for more than 20 questions at once, the rest follow within seconds, and a new question may take one of those places first.
- Someone who passed can still answer from the board.
- Answering from the board doesn't count as being asked. It costs no turn, and puts nobody in a circle or in the number reached.
- Someone who has answered a question isn't available for it, however it goes out, so the next best person takes that place. Someone who has only commented is still available.
- Anyone whom saved data shows holding a question that they've answered keeps it until they pass or it closes.
- Each person has one answer to a question, which they can edit while the question is open.
- An answer isn't accepted if it has been edited since the asker read it, and a question isn't withdrawn if it has been reworded or answered since it was read. Taking one down is refused in the same cases, and the curator can press again.
- Comments go under an answer, can't be edited, and can still be added once the question is solved. Each person may leave 100 on a question, counting those that were taken down.
- A curator confirms before taking something down, and can do so whether its question is open, solved or withdrawn. Its words, which for a question are the title and details, give way to "Taken down by a curator". No later reply, search, suggestion or email has them, for anyone.
- An open question that's taken down is also withdrawn. A solved one stays solved, with its answers.
- An answer that's taken down can't be edited or accepted. Its author still counts as having answered, and keeps the credit if it was already accepted. Its comments stay, and more can be added.
- A question's topic can't be changed. A withdrawn question leaves the board.
- An archived topic takes no new questions, and its open ones carry on. No two topics have the same name, whatever their capitals.
- Disabling someone empties their inbox, and those questions move on as if they had passed. The questions that they asked stay open until a curator withdraws them, and they stay in the lists of experts.
- Unless they've turned emails off, people are mailed when they're handed a question, when theirs is answered, and when someone else comments on their answer or under their question. An email that's out of date before it's sent is dropped.
- A search finds the questions that have every word of it, in their own text or their answers. It uses only the first 200 bytes that were typed. The notice on what's taken down matches no search or suggestion.
- People choose their own names and can change them. Two may have the same name.
- The server's log may have the ids of who changed what, including who passed on which question.
