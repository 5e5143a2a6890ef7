# Notes

## Open questions
None.

## Rules that always hold
1. A question never goes to the person who asked it.
2. A question never goes to someone who has had it, whether or not they passed, or to someone who has answered it. That holds after a move too, even for the new topic's best expert. The next best take their places.
3. Nobody is handed more open questions than their limit, even when two people ask at once.
4. A question goes to the available people who have the most accepted answers on its topic. Between equals, it goes to the one who was asked less recently. Being handed a question, on any topic, counts as being asked, and nothing else does.
5. Nobody is handed a question on a topic that they've switched off, or while they're disabled or away. Someone who is away holds none, even if it's asked just as they leave.
6. A holder keeps a question for its 96 hours and no longer, unless they answer, pass, become away or are disabled, or it closes.
7. A question that's solved or withdrawn is in nobody's inbox, and its wording and answers stay as they are, unless they're taken down.
8. Someone who is shown as having answered a question has an answer to it.
9. Only its asker can reword a question, move it or accept an answer, and only while it's open. The answer has to be someone else's.
10. A move never changes anyone's count of accepted answers, and a refused move changes nothing.
11. Nobody, whatever their role, asks, sends on or moves a question more than 20 times in any 24 hours, even from two tabs at once. Each use counts until exactly 24 hours later, even if the question only waits or has since closed. A refused try takes none, nor does a question that goes out by itself. The 21st is refused and changes nothing: the page says when they can go on and keeps what they typed, and they can still do everything else.
12. Nobody can ask, answer, comment or pass from someone else's account, or set or end someone else's time away, not even an admin.
13. Only curators and admins can change the topics.
14. Only a curator or admin takes words down, and they never come back. It lets nobody put words of their own in someone else's post.
15. An invitation belongs to whoever sent it last. Unless it has been accepted, it's withdrawn for good once they're no longer an enabled admin, whatever role it gives. One that was saved with no known sender stays.
16. The asker sees by name whom a question went to, who didn't reply, who left it by being away, and who passed, with the notes that they left. The app shows that to nobody else, and nothing else shows others that someone is away.
17. A sentence's punctuation round the words of a search never hides a question that those words would find.
18. Each press of a limit's − or + counts exactly once, as one step from the saved limit and in order, or the page says that it failed.
19. Every word of a post is shown to its readers, unless it's been taken down.

Who may see and do what:

| Who | Sees | Does |
|-|-|-|
| A visitor | The sign-in form | Joins, signs in, resets a password |
| A member | Topics and their experts, open and solved questions, answers, comments, and their own inbox | Asks, answers any open question but their own, comments, passes, sets their limit, switches topics off, goes away and comes back |
| The asker | Also how far their question has spread, and can still read it once it's withdrawn | Rewords it, moves it to another topic, sends it to the next few, accepts an answer, withdraws it |
| A curator | Also everyone's withdrawn questions | Adds, edits and archives topics, withdraws anyone's open question, and takes down any question, answer or comment |
| An admin | Also everyone's email address | What a curator does, and invites people, gives roles and disables accounts |

## Other rules

### Handing out questions
- A limit starts at 3, but the admin who comes from the settings starts at 0.
- The page shows a press of − or + at once, and takes it back if it can't be saved.
- Someone who lowers their limit below what they hold keeps those questions, and is handed no more until they're under it.
- An answer keeps a question from spreading by itself, until the asker sends it on or moves it.
- Questions that wait go out as soon as someone is available, from the oldest. If room opens for more than 20 questions at once, the rest follow within seconds, and a new question may take one of those places first.
- A disabled person's own questions stay open and go on spreading until a curator withdraws them, and they stay in the lists of experts.

### Running out
- The inbox card and the question's page tell a holder when their time is up, and the card says how many answers the question has.
- When many run out together, or did while the server was off, they all leave their inboxes first, and then move on from the earliest handed.
- A question that stops does so whether or not anyone is available. Its page and its asker's list say that nobody has it, and they can send it on. One that's already waiting keeps waiting.
- A second miss marks someone as away with no end day, before they can be handed another. Any new answer clears the first, even from the board. An edit, a comment or being enabled again doesn't.
- When two run out on someone together, they're marked as away before the first one's place is filled. A third that ran out with those two shows "Away", since the earliest handed go first.
- A second miss doesn't send that person's other questions past their sixth circle, so they stop. A pass, a disabling or choosing to be away does send one on.

### Being away
- From their inbox, anyone can say that they're away until a day from tomorrow to 365 days ahead, and can change that day. Other days are refused, and so is a time zone that the server doesn't know. They're back at the start of that day, in the zone where they chose it, or when they press "I'm back".
- When someone goes away, each question in their inbox moves on as after a pass, oldest first, and its asker sees "Away" by their name.
- Someone who is away keeps their limit, topics, accepted answers and place in line. They can ask, answer and comment, and that doesn't end it. Every screen tells them that they're away and until when, and offers "I'm back".
- Those who are due back at the same moment all count as available then.

### Answers and comments
- Each person has one answer to a question, which they can edit while the question is open.
- Someone who passed, didn't reply or went away can still answer from the board, and is then shown as having answered. Answering from the board puts nobody in a circle or in the number reached.
- An answer isn't accepted if it has been edited since the asker read it, and a question isn't withdrawn if it has been reworded or answered since it was read. Taking one down is refused in the same cases, and the curator can press again.
- Comments go under an answer, can't be edited, and can still be added once the question is solved. Those that were taken down count toward their author's 100.
- In a question's details or an answer, one word right after three opening backticks labels the code under it. If there's none, the word is shown as the code.

### Taking down
- A curator confirms before taking something down, and can do so whether its question is open, solved or withdrawn. Its words, which for a question are the title and details, give way to "Taken down by a curator". No later reply, search, suggestion or email has them, for anyone, and that notice matches no search or suggestion.
- An answer that's taken down can't be edited. Its author still counts as having answered, and keeps the credit if it was already accepted. Its comments stay, and more can be added.

### Topics and moves
- An archived topic's open questions carry on, and can be moved out. A curator can restore it. No two topics have the same name, whatever their capitals.
- Before an asker confirms a move, the page says that the question will go to more people. A move to the topic that it already has is refused.
- A move sends a question on even if it had been answered, was waiting or had stopped.
- Those who hold a moved question keep it even if they've switched its new topic off, and its link stays the same.
- After a move, even the line on an earlier holder's card that says why they were asked goes by the new topic. An answer that's then accepted counts there, even one that was written before the move.

### Searches and suggestions
- A withdrawn question leaves the board, though its asker still finds it under "Mine".
- A search finds the questions that have every word of it, in their own text or their answers, even as part of a longer word. It uses only the first 200 bytes that were typed.
- A search ignores quotes and brackets at either end of a word, and . , ; : ! ? at its end, in any script. Those include backticks, < >, … and a leading ¿ or ¡. A word that's only such marks, or dashes, is ignored, and a search with nothing else is like a blank one. Other marks count, as in `C++`, `.NET` and `10.0.0.1`.
- The wide marks of Chinese and Japanese, such as ，、 and 「」, separate a search's words as a space does.
- The Ask form suggests up to four solved questions whose titles share the most whole words with the new one, and the newest of equals. Every mark separates those words, and very short or common ones don't count.

### Mail, typing and names
- Unless they've turned emails off, people are mailed when they're handed a question, once when it has 24 hours left, when they're marked as away after two misses, when theirs is answered or stops, and when someone else comments on their answer or under their question. An email that's out of date before it's sent is dropped.
- The Ask form keeps its topic, question and details until the question is sent or they're discarded. If it's opened by another way than it was begun, such as Ask after "Ask about this", it offers them under "Continue here".
- Unsent typing is kept in the browser for that account alone. It's erased at a sign-out, when someone else signs in, or when the app is opened after the session has ended.
- People choose their own names and can change them. Two may have the same name.
