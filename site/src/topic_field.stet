// The field in which an asker chooses a topic.
import calls
import editing { Draft }
import text_search
import widgets/combobox
import ../../src/topics { TopicChoice }

const choose_one = "Choose one of the topics."

// A draft's topic is optional, since it starts blank.
pub fn chosen_topic(topic_id: Text?) -> Text {
  topic_id else fail calls.invalid(choose_one, field: "topic_id")
}

// An archived topic isn't offered, but keeps its name if it had been chosen.
pub view TopicField(listed: List<TopicChoice>, edit topic_id: Draft<Text?>) {
  var typed = ""
  live offered = listed.filter(it => not it.is_archived and text_search.contains(it.name, @typed))

  <div>
    <label>
      "Topic"
      <combobox.SelectField
        value={edit @topic_id}
        aria-label="Topic"
        required
        placeholder="Choose a topic, or type to search"
        style.width="100%"
        options={@offered.map(option_for)}
        saved={listed.first_where(it => it.id == @topic_id.value()).map(option_for)}
        not_an_option={choose_one}
        on.search={@typed = value}
      />
    </label>
  </div>
}

fn option_for(topic: TopicChoice) -> combobox.Option {
  combobox.Option { value: topic.id, label: topic.name }
}
