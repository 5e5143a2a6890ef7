// The field in which an asker chooses a topic. Its form gets the choice as `topic_id`.
import text_search
import widgets/combobox
import ../../src/topics { TopicChoice }

pub view TopicField(offered: List<TopicChoice>, initial_id: Str = "") {
  var typed = ""
  live options = offered.map(it => combobox.Option { value: it.id, label: it.name })

  <div>
    <label>
      "Topic"
      <combobox.SearchableSelect
        name="topic_id"
        required
        placeholder="Choose a topic, or type to search"
        style.width="100%"
        options={@options.filter(it => text_search.contains(it.label, @typed))}
        initial={@options.first_where(it => it.value == initial_id)}
        not_an_option="Choose one of the topics."
        on.search={@typed = value}
      />
    </label>
  </div>
}
