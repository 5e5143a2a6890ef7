// Who last sent an invitation that hasn't been accepted. Its key is the id of the invitee's
// account. An invitation that was saved before senders were recorded has no row.
import server/store

pub data SentInvitation { sender_id: Text }

pub data InvitationIndexes { sender: store.Index<Text> }

pub InvitationIndexes is store.Indexes<Text, SentInvitation> {
  fn add_keys(edit self, _id: Text, sent: SentInvitation) { @sender.add(sent.sender_id) }
}
