import ./fleet { Fleet }
import ./samples { receipt }

const pair = Fleet { scanners: 2 }

// Delivers one request, and its reply.
fn pull(edit asker: Node, edit peer: Node) {
  request = asker.ask_next_peer() else panic("it has a peer")
  if peer.receive(request) is some(reply) { _ = asker.receive(reply) }
}

test "a crash keeps a node's own records, and what it loses is fetched again" {
  var ann = Node(0, pair), bob = Node(1, pair)
  ann.enter(receipt(1))
  bob.enter(receipt(2))
  pull(edit ann, edit bob)
  expect ann.journal.held() == [1, 1]
  ann.crash()
  expect ann.journal.held() == [1, 0]
  pull(edit ann, edit bob)
  expect ann.journal.held() == [1, 1]
}

test "what a record had seen is saved with it" {
  var ann = Node(0, pair), bob = Node(1, pair)
  bob.enter(receipt(2))
  pull(edit ann, edit bob)
  ann.enter(receipt(1))
  ann.crash()
  expect ann.journal.held() == [1, 1]
}

test "a long backlog comes a message at a time" {
  var ann = Node(0, pair), bob = Node(1, pair)
  for _ in 0..150 { bob.enter(receipt(1)) }
  pull(edit ann, edit bob)
  expect ann.journal.held() == [0, 100]
  pull(edit ann, edit bob)
  expect ann.journal.held() == [0, 150]
}

test "a node asks each of its peers in turn" {
  var node = Node(1, Fleet { scanners: 3 }), alone = Node(0, Fleet { scanners: 1 })
  for peer in [2, 0, 2] { expect node.ask_next_peer()?.to == peer }
  expect alone.ask_next_peer() is none
}
