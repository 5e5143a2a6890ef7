// The list of topics.
import ../../src/topics
import ./layout { Shell }

view TopicsScreen() at "/topics" in Shell {
  live listed = await Server.topics.list()

  <title>"Topics"</title>
  <h1>"Topics"</h1>
  if @listed.is_empty() { <p class="empty">"There are no topics yet."</p> }
  for topic in @listed { <h2>{topic.label.name}</h2> }
}

view HomeScreen() at "/" in Shell { <h1>"Welcome"</h1> }
