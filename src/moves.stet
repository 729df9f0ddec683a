// A screen or a mail may name a reply by the key that it had before it was moved.
import ./state { Move, Moves, Replies, Reply }

pub data Found { key: (Int, Int), reply: Reply }

// Returns the reply that has or once had this key, unless it has been removed.
pub fn find_reply(moves: Moves, replies: Replies, key: (Int, Int)) -> Found? {
  current = try current_key(moves, key)
  reply = try replies.get(current)

  // A number that its thread never gave out can lead to a reply that was never there.
  first = reply.first_thread else current.0
  was_there = first == key.0 or moves_from(moves, first).any(move => move.kept == key.0)
  if was_there { Found { key: current, reply } } else { none }
}

// Where the reply that had this key is now, or would be if it hadn't been removed.
pub fn current_key(moves: Moves, key: (Int, Int)) -> (Int, Int)? {
  var current = key
  for move in moves_from(moves, key.0) {
    current = (move.kept, try current.1.checked_add(move.offset))
  }

  current
}

// Whether replies have been moved to this key's thread since the key was given out.
pub fn has_had_arrivals(moves: Moves, key: (Int, Int)) -> Bool {
  moves.all_with_key(it => it.replies_to, key.0).values().any(move => move.offset >= key.1)
}

// The moves that this thread's replies have been through, in order.
fn moves_from(moves: Moves, thread: Int) -> List<Move> {
  var route = List<Move>()
  while moves.get(route.last()?.kept else thread) is some(move) { route.push(move) }
  route
}
