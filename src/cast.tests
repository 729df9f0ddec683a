// The people who are in most of the longer scenes.
import server/scenarios { Checkpoint, TestClient, checkpoint }
import ./account { joined }
import ./duplicates { moving }
import ./mailboxes { mailed_matches, mailed_replies }
import ./people { id_of, invited }
import ./samples { kent }
import ./scenes { ask }

// Mo is a moderator, and the others are members. `opened` is just after they all joined.
pub data Forum {
  ann: TestClient,
  bo: TestClient,
  cy: TestClient,
  mo: TestClient,
  opened: Checkpoint,
}

// Nobody has listed or posted anything yet.
pub fn Forum.new() -> Forum {
  (mo, _) = invited("mo", :moderator)
  Forum { ann: joined("ann"), bo: joined("bo"), cy: joined("cy"), mo, opened: checkpoint() }
}

// Ann has asked query 1, and Cy query 2.
pub fn with_two_queries() -> Forum {
  forum = Forum()
  ask(forum.ann, kent("Smith"), "A miller")
  ask(forum.cy, kent("Smith"), "The miller again")
  forum
}

// Those who reply to Ann in generated histories.
pub type Author = bo | cy

pub fn Forum.client(self, author: Author) -> TestClient {
  if author is :bo { copy @bo } else { copy @cy }
}

pub fn Forum.disable(self, name: Str) {
  @mo.send(Server.people.set_disabled(id_of(@mo, name), true))
}

pub fn Forum.enable(self, name: Str) {
  @mo.send(Server.people.set_disabled(id_of(@mo, name), false))
}

pub fn Forum.move(self, duplicate: Int, kept: Int) { @mo.send(moving(@mo, duplicate, kept)) }

pub fn Forum.mailed_matches(self, name: Str) -> List<List<Int>> { mailed_matches(@opened, name) }

pub fn Forum.mailed_replies(self, name: Str) -> List<Text> { mailed_replies(@opened, name) }
