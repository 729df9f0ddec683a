import calls { Edit }
import tasks
import test_tabs { role }
import server/scenarios { TestClient, becomes_true, set_disk_fault, stored_rows, wait }
import ./account { joined, signed_in }
import ./dismissals { dismissal }
import ./front_page { titles }
import ./main { play }
import ./replies
import ./samples { about, kent }
import ./scenes { ask, researcher, restart }
import ./threads

with scenarios

fn is_seen(member: TestClient, thread: Int) -> Bool {
  member.send(Server.threads.one(thread)).is_seen
}

// The figures on the member's tabs: Waiting, New and Dismissed.
pub fn counts(member: TestClient) -> (Int, Int, Int) {
  front = member.send(Server.front_page.get(:waiting, none, 1))
  (front.waiting_count, front.new_count, front.dismissed_count)
}

pub fn new_for(member: TestClient) -> List<Int> {
  member.send(Server.front_page.get(:new, none, 1)).cards.map(card => card.summary.number)
}

pub fn mark_all(member: TestClient) {
  member.send(Server.sightings.mark(member.send(Server.front_page.get(:new, none, 1)).to_mark))
}

type Way = open | reply | dismiss | mark

test "however a thread was seen, and though it didn't match, it stays seen" with test_tabs {
  play(() => {
    (ann, bo, cy) = (joined("ann"), joined("bo"), joined("cy"))
    for _ in 0..2 { ask(ann, kent("Smith"), "A miller") }
    expect is_seen(ann, 1) and not is_seen(bo, 1)
    match each(Way.open, :reply, :dismiss, :mark) {
      :open => {
        tab = bo.open_tab("/queries/1")
        wait(1s)
        tab.close()
      }
      :reply => {
        bo.send(Server.replies.add(1, "Oops"))
        bo.send(replies.removal(1, 1, "Oops"))
      }
      :dismiss => bo.send(dismissal(1, 0))
      :mark => bo.send(Server.sightings.mark([1]))
    }

    expect not is_seen(cy, 1)
    change = Edit.of(about(kent("Smith"), "A miller"), about(kent("Jones")))
    _ = ann.send(Server.threads.change(1, change))
    cy.send(Server.replies.add(1, "Try Wye."))
    restart()
    expect is_seen(bo, 1) and not is_seen(bo, 2)
  })
}

test "a thread can't be seen before it has been asked" {
  play(() => {
    (ann, bo) = (joined("ann"), joined("bo"))
    ask(ann, kent("Smith"), "A miller")
    bo.send(Server.sightings.mark([-1, 0, 1, 1, 2]))
    ask(ann, kent("Smith"), "A baker")
    expect is_seen(bo, 1) and not is_seen(bo, 2)
  })
}

test "the forum can be read while the disk is full, and a thread is seen once there's room"
    with test_tabs {
  play(() => {
    ask(joined("ann"), kent("Smith"), "A miller")
    bo = joined("bo")
    set_disk_fault(:full)
    tab = bo.open_tab("/queries/1")
    wait(1m)
    expect tab.is_visible("I've tried the parish registers.") and not is_seen(bo, 1)
    tab.click("Queries")
    expect tab.is_visible("Everything that members have asked, with the latest activity first.")
    tab.click("A miller")
    wait(1m)
    set_disk_fault(:ok)
    expect becomes_true(2m, () => is_seen(bo, 1))
  })
}

test "marking all as seen covers every page, for the chosen line or for all" with test_tabs {
  play(() => {
    (admin, bo) = (signed_in("admin"), researcher("bo", [kent("Smith"), kent("Jones")]))
    for number in 1..=46 {
      ask(admin, kent(if number <= 21 { "Jones" } else { "Smith" }), "A miller")
    }

    tab = bo.open_tab("/?line=1")
    expect not tab.is_visible("Mark all as seen")
    tab.click("New (25)")
    tab.click("Next page")
    tab.click("Mark all as seen")
    expect tab.texts(role(:tab)) == ["Waiting (25)", "New (0)", "Dismissed (0)"]
    expect not tab.is_visible("Mark all as seen") and counts(bo) == (46, 21, 0)

    tab.visit("/?shelf=new")
    tab.click("Mark all as seen")
    expect titles(tab).is_empty() and counts(bo) == (46, 0, 0)
  })
}

test "marking all as seen leaves what has arrived, even if the count is the same" with test_tabs {
  play(() => {
    (ann, bo) = (joined("ann"), researcher("bo", [kent("Smith")]))
    for surname in ["Jones", "Smith", "Smith"] { ask(ann, kent(surname), "A miller") }
    tab = bo.open_tab("/?shelf=new")
    tab.set_network(:late_request(2s))
    tab.click("Mark all as seen")

    // An old query comes to match, and one of those that were counted goes.
    change = Edit.of(about(kent("Jones"), "A miller"), about(kent("Smith"), "Relabeled"))
    _ = ann.send(Server.threads.change(1, change))
    ann.send(Server.threads.remove(threads.as_seen(ann, 2)))
    expect new_for(bo) == [3, 1]
    expect becomes_true(10s, () => titles(tab) == ["Relabeled"])
  })
}

test "members who mark, ask and leave at the same moment each keep just their own" {
  play(() => {
    (ann, bo, cy) = (joined("ann"), researcher("bo", [kent("Smith")]), joined("cy"))
    ask(ann, kent("Smith"), "A miller")
    simulate(only: [], () => {
      _ = tasks.map_index(4, i => match i {
        0 => bo.post_call(Server.sightings.mark([1]))
        1 => ann.post_call(Server.threads.ask(about(kent("Smith"))))
        2 => cy.post_call(Server.sightings.mark([1]))
        else => cy.post_call(Server.account.leave())
      })
    })

    expect new_for(bo) == [2] and stored_rows("sightings").size == 3  // two of Ann's, and Bo's
  })
}
