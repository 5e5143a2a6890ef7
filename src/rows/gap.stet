// A question that has run out on these helpers, and is yet to move on. Nor have the places that it
// left been filled. Its key is the question's id.
import server/store

// `handed_at` is the latest of their handoffs'.
pub data Gap { handed_at: Moment, helper_ids: List<Text> }

pub data GapIndexes { handed_at: store.Index<Moment> }

pub GapIndexes is store.Indexes<Text, Gap> {
  fn add_keys(edit self, _id: Text, gap: Gap) { @handed_at.add(gap.handed_at) }
}
