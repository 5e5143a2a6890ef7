# Notes

## Open questions
- **Should there be a limit on how much one person asks?** There's none. A member with a script can fill every inbox in a company of 3,000 in about a minute, and everyone else's questions then wait behind theirs. Disabling them doesn't help, since a curator has to withdraw each question. They can also use up the server's memory, or slow everyone's searches, to three seconds with 20,000 of the longest questions. The alternative is a limit on a person's open questions and on how many they ask in a day, with a disabled person's questions withdrawn.
- **Is 100 comments from one person on one question the right limit?** Without one, a member could make any question's page too large to open. The alternative is to show comments a page at a time, which wouldn't limit their emails.
- **Is ann+2@ the same employee as ann@?** For now each address is its own person. So Ann can answer her question from a second account, accept that answer, and make that account an expert. The alternative is to refuse a + in an address that joins uninvited, which wouldn't stop other aliases.
- **Should an admin's invitations end when they're disabled or demoted?** For now a link works for its week. So a departing admin who invited another address of theirs as an admin can come back, unless someone withdraws it on the People screen. The alternative is to withdraw their invitations for them.
- **May the server's log show who passed?** It has the account's id and the question's id for each pass, though not the note. So whoever reads the log sees what rule 10 keeps from the app's users. The alternative is to log no ids of what was changed, which would also hide whom an admin disabled.
- **Should a curator be able to take down an answer, a comment or a solved question?** For now nobody can, even if it has a password in it, except by withdrawing a question that's still open. The alternative is an exception to rule 6.

## Rules that always hold
1. A question never goes to the person who asked it.
2. A question never comes back to someone who passed on it, or to anyone else who has had it. Nor is it ever handed to someone who has already answered it.
3. Nobody is handed more open questions than their limit, even when two people ask at once.
4. A question goes to the available people who have the most accepted answers on its topic. Between equals, it goes to the one who was asked less recently.
5. Nobody is handed a question on a topic that they've switched off, or while their account is disabled.
6. A question that's solved or withdrawn is in nobody's inbox, and its wording and answers stay as they are.
7. Only the asker can reword a question or accept an answer, and the answer has to be someone else's.
8. Nobody can ask, answer, comment or pass from someone else's account.
9. Only curators and admins can change the topics.
10. The asker sees by name whom a question went to and who passed, with the notes that they left. Nobody else does.
11. A holder keeps a question until they answer or pass, it closes, or an admin disables them.
12. Someone who is shown as having answered a question has an answer to it.
13. Being handed a question counts as being asked, and nothing else does.

Who may see and do what:

| Who | Sees | Does |
|-|-|-|
| A visitor | The sign-in form | Joins, signs in, resets a password |
| A member | Topics and their experts, open and solved questions, answers, comments, and their own inbox | Asks, answers any open question but their own, comments, passes, sets their limit, switches topics off |
| The asker | Also how far their question has spread | Rewords it, sends it to the next few, accepts an answer, withdraws it |
| A curator | Also withdrawn questions | Adds, edits and archives topics, and withdraws anyone's open question |
| An admin | Also everyone's email address | What a curator does, and invites people, gives roles and disables accounts |

## Other rules
- Anyone who can join counts as an employee. Whoever runs the server should limit that, as README.md says.
- "A few" is three. Each group that a question goes to is a *circle*, which is smaller if fewer people are available.
- Earlier circles keep a question when it goes to the next.
- An asker may send a question on as often as they like. Only the helpers' limits hold it back.
- When a topic has no experts yet, everyone is equally qualified, so people are asked in turn. Only accepted answers make an expert, and nobody can declare themselves one.
- "Asked less recently" counts questions on every topic. Among people who have never been asked, the oldest account goes first.
- A limit is from 0 to 20, and starts at 3. At 0 a person is handed nothing. The admin who comes from the settings starts at 0.
- Someone who lowers their limit below what they hold keeps those questions, and is handed no more until they're under it.
- Answering a question or passing on it takes it out of the inbox, which makes room.
- A question goes to the next circle by itself when the last person who holds it passes. It also does after 24 hours with no answer, but only as far as a third circle.
- An answer stops a question from spreading by itself, until the asker sends it on.
- If nobody is available, a question waits, and goes out as soon as someone is. The oldest goes first. If room opens for more than 20 questions at once, the rest follow within seconds, and a new question may take one of those places first.
- Someone who passed can still answer from the board.
- Answering from the board doesn't count as being asked. It costs no turn, and puts nobody in a circle or in the number reached.
- Someone who has answered a question isn't available for it, however it goes out, so the next best person takes that place. Someone who has only commented is still available.
- Anyone whom saved data shows holding a question that they've answered keeps it until they pass or it closes.
- Each person has one answer to a question, which they can edit while the question is open.
- An answer isn't accepted if it has been edited since the asker read it, and a question isn't withdrawn if it has been reworded or answered since it was read.
- Comments go under an answer, can't be edited, and can still be added once the question is solved. Each person may leave 100 on a question.
- A question's topic can't be changed. A withdrawn question leaves the board.
- An archived topic takes no new questions, and its open ones carry on. No two topics have the same name, whatever their capitals.
- Disabling someone empties their inbox, and those questions move on as if they had passed. The questions that they asked stay open until a curator withdraws them, and they stay in the lists of experts.
- Unless they've turned emails off, people are mailed when they're handed a question, when theirs is answered, and when someone else comments on their answer or under their question. An email that's out of date before it's sent is dropped.
- A search finds the questions that have every word of it, in their own text or their answers. It uses only the first 200 bytes that were typed.
- People choose their own names and can change them. Two may have the same name.
