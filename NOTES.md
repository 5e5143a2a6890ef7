# Notes

## Open questions
None.

## Rules that always hold
1. A question never goes to the person who asked it.
2. A question never comes back to someone who passed on it, or to anyone else who has had it. Nor is it ever handed to someone who has already answered it. Moving it to another topic changes neither.
3. Nobody is handed more open questions than their limit, even when two people ask at once.
4. A question goes to the available people who have the most accepted answers on its topic. Between equals, it goes to the one who was asked less recently.
5. Nobody is handed a question on a topic that they've switched off, or while their account is disabled.
6. A question that's solved or withdrawn is in nobody's inbox, and its wording and answers stay as they are, unless they're taken down.
7. Only the asker can reword a question or accept an answer, and the answer has to be someone else's.
8. Nobody can ask, answer, comment or pass from someone else's account.
9. Only curators and admins can change the topics.
10. The asker sees by name whom a question went to, who didn't reply, who left it by being away, and who passed, with the notes that they left. The app shows that to nobody else, and nothing else shows others that someone is away.
11. A holder keeps a question for its 96 hours and no longer, unless they answer, pass, become away or are disabled, or it closes.
12. Someone who is shown as having answered a question has an answer to it.
13. Being handed a question counts as being asked, and nothing else does.
14. An invitation stops working once its sender is no longer an enabled admin. One that was saved with no known sender stays.
15. Nobody asks, sends on or moves a question more than 20 times in any 24 hours, even from two tabs at once.
16. Only a curator or admin takes words down, and they never come back. It lets nobody put words of their own in someone else's post.
17. Someone who is away holds no question and is handed none, even if it's asked just as they leave.
18. No other person can set or end someone's time away, not even an admin.
19. Only its asker moves a question to another topic, and only while it's open.
20. A move never changes anyone's count of accepted answers.
21. A refused move changes nothing, and takes no use.
22. A moved question never goes back to anyone who has had or answered it, even its new topic's best expert. The next best take their places.
23. A sentence's punctuation round the words of a search never hides a question that those words would find.
24. Each press of a limit's − or + counts exactly once, or the page says that it failed.
25. Every word of a post is shown to its readers, unless it's been taken down.

Who may see and do what:

| Who | Sees | Does |
|-|-|-|
| A visitor | The sign-in form | Joins, signs in, resets a password |
| A member | Topics and their experts, open and solved questions, answers, comments, and their own inbox | Asks, answers any open question but their own, comments, passes, sets their limit, switches topics off, goes away and comes back |
| The asker | Also how far their question has spread | Rewords it, moves it to another topic, sends it to the next few, accepts an answer, withdraws it |
| A curator | Also withdrawn questions | Adds, edits and archives topics, withdraws anyone's open question, and takes down any question, answer or comment |
| An admin | Also everyone's email address | What a curator does, and invites people, gives roles and disables accounts |

## Other rules
- Anyone who can join counts as an employee. Whoever runs the server should limit that, as README.md says.
- An address with a + before its @ can't join uninvited. An admin can invite one, and an account that already has one carries on.
- An invitation belongs to whoever sent it last. When an admin is disabled or demoted, each of theirs that hasn't been accepted is withdrawn, whatever its role. Enabling or promoting them brings none back.
- "A few" is three. Each group that a question goes to is a *circle*, which is smaller if fewer people are available.
- Earlier circles keep a question when it goes to the next.
- Asking, sending on and moving share the 20 uses of rule 15, whatever the person's role. Each counts until exactly 24 hours later, even if the question only waits or has since closed. A refused try doesn't count, nor a question that goes out by itself, nor anything from before the release that brought the limit.
- The 21st use is refused and changes nothing. The page says when they can go on, and keeps what they typed. They can still do everything else.
- When a topic has no experts yet, everyone is equally qualified, so people are asked in turn. Only accepted answers make an expert, and nobody can declare themselves one.
- "Asked less recently" counts questions on every topic. Among people who have never been asked, the oldest account goes first.
- A limit is from 0 to 20, and starts at 3. At 0 a person is handed nothing. The admin who comes from the settings starts at 0.
- Each press of − or + is one step from the saved limit, in order, and a step past 0 or 20 does nothing. The page shows a step at once, and takes it back if it can't be saved.
- Someone who lowers their limit below what they hold keeps those questions, and is handed no more until they're under it.
- Answering a question or passing on it takes it out of the inbox, which makes room.
- A question goes to the next circle by itself when the last person who holds it passes. It also does after 24 hours with no answer, but only as far as a third circle.
- A question *runs out* 96 hours after it was handed to someone, and its asker sees "No reply" by their name. That works as a pass does. The inbox card and the question's page tell the holder when, and the card says how many answers it has.
- A question that was held before the release that brought the 96 hours has them from that release's first start.
- When many run out together, or did while the server was off, they all leave their inboxes first, and then move on from the earliest handed.
- If running out would send a question to a seventh or later circle, it *stops* instead, whether or not anyone is available. Its page and its asker's list say that nobody has it, and they can send it on. One that's already waiting keeps waiting.
- From their inbox, anyone can say that they're away until a day from tomorrow to 365 days ahead, and can change that day. Other days are refused, and so is a time zone that the server doesn't know. They're back at the start of that day, in the zone where they chose it, or when they press "I'm back".
- Going away empties an inbox at once. Each question moves on as after a pass, oldest first, and its asker sees "Away" by their name.
- Someone who is away keeps their limit, topics, accepted answers and place in line. They can ask, answer and comment, and that doesn't end it. Every screen tells them that they're away and until when, and offers "I'm back".
- Waiting questions reach someone as soon as they're back. Those who are due back at the same moment all count as available then.
- When a second question runs out on someone who hasn't answered, passed or come back since the first did, they're marked as away with no end day, before they can be handed another. Any new answer counts, even from the board. An edit, a comment or being enabled again doesn't.
- A second miss doesn't send that person's other questions past their sixth circle, so they stop. A pass, a disabling or choosing to be away does send one on.
- When two run out on someone together, they're marked as away before the first one's place is filled. A third that ran out with those two shows "Away", since the earliest handed go first.
- An answer stops a question from spreading by itself, until the asker sends it on or moves it.
- If nobody is available, a question waits, and goes out as soon as someone is. The oldest goes first. If room opens for more than 20 questions at once, the rest follow within seconds, and a new question may take one of those places first.
- Someone who passed, didn't reply or went away can still answer from the board, and is then shown as having answered.
- Answering from the board doesn't count as being asked. It costs no turn, and puts nobody in a circle or in the number reached.
- Someone who has answered a question isn't available for it, however it goes out, so the next best person takes that place. Someone who has only commented is still available.
- Anyone whom saved data shows holding a question that they've answered keeps it like any other, so it can run out on them.
- Each person has one answer to a question, which they can edit while the question is open.
- An answer isn't accepted if it has been edited since the asker read it, and a question isn't withdrawn if it has been reworded or answered since it was read. Taking one down is refused in the same cases, and the curator can press again.
- Comments go under an answer, can't be edited, and can still be added once the question is solved. Each person may leave 100 on a question, counting those that were taken down.
- A curator confirms before taking something down, and can do so whether its question is open, solved or withdrawn. Its words, which for a question are the title and details, give way to "Taken down by a curator". No later reply, search, suggestion or email has them, for anyone.
- An open question that's taken down is also withdrawn. A solved one stays solved, with its answers.
- An answer that's taken down can't be edited or accepted. Its author still counts as having answered, and keeps the credit if it was already accepted. Its comments stay, and more can be added.
- From its page, an asker can *move* their open question to any other topic that isn't archived. Before they confirm, the page says that it will go to more people. An unknown topic, or the one that it has, is refused.
- A move counts as sending it on, by the new topic's experts, even if it had been answered, was waiting or had stopped. Its circles don't start again from one.
- Those who hold a moved question keep it, with their deadlines, even if they've switched its new topic off. Its wording, answers, comments, link and the time that it was asked stay.
- Every screen, list and count has a moved question under its new topic alone, even the line on an earlier holder's card that says why they were asked. An answer that's then accepted counts there, even one that was written before the move.
- A withdrawn question leaves the board.
- An archived topic takes no new or moved questions. Its open ones carry on, and can be moved out. No two topics have the same name, whatever their capitals.
- Disabling someone empties their inbox, and those questions move on as if they had passed. The questions that they asked stay open until a curator withdraws them, and they stay in the lists of experts.
- Unless they've turned emails off, people are mailed when they're handed a question, once when it has 24 hours left, when they're marked as away after two misses, when theirs is answered or stops, and when someone else comments on their answer or under their question. An email that's out of date before it's sent is dropped.
- In a question's details or an answer, one word right after three opening backticks labels the code under it. If there's none, the word is shown as the code.
- The Ask form keeps its topic, question and details through Back and a reload, until the question is sent or they're discarded. If it's opened by another way than it was begun, such as Ask after "Ask about this", it offers them under "Continue here".
- Unsent typing is kept in the browser for that account alone. It's erased at a sign-out, when someone else signs in, or when the app is opened after the session has ended.
- A search finds the questions that have every word of it, in their own text or their answers. It uses only the first 200 bytes that were typed. The notice on what's taken down matches no search or suggestion.
- A search ignores quotes and brackets at either end of a word, and . , ; : ! ? at its end, in any script. Those include backticks, < >, … and a leading ¿ or ¡. A word that's only such marks, or dashes, is ignored, and a search with nothing else is like a blank one. Other marks count, as in `C++`, `.NET` and `10.0.0.1`.
- The wide marks of Chinese and Japanese, such as ，、 and 「」, separate a search's words as a space does. Suggestions ignore all of these marks too.
- People choose their own names and can change them. Two may have the same name.
- The server's log may have the ids of who changed what, including who passed on which question, and who went away or came back.
