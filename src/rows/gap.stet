// A question that has run out on these helpers, or left them at their second miss. It is yet to
// move on. Nor have the places that it left been filled. Its key is the question's id.
import server/store

// `handed_at` is that of the latest handoff whose running out made the gap.
pub data Gap { handed_at: Moment, helper_ids: List<Text> }

pub data GapIndexes { handed_at: store.Index<Moment> }

pub GapIndexes is store.Indexes<Text, Gap> {
  fn add_keys(edit self, _id: Text, gap: Gap) { @handed_at.add(gap.handed_at) }
}
